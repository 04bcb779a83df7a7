// Sets of integers, held as separate ranges, that can be added, multiplied and divided as wholes.

pub module

must only panic explicitly

import ./spans { Span, far, holds, is_normal }

// The integers from low to high, including both. An end that's none has no bound.
pub data Range { low: Int?, high: Int? }

pub fn Range.new(low: Int?, high: Int?) -> Range { Range { low, high } }

Range is Shown {
  fn text(self) -> Text {
    match (@low, @high) {
      (some(low), some(high)) => if low == high { "{low}" } else { "{low}..={high}" }
      (some(low), none) => "{low}.."
      (none, some(high)) => "..={high}"
      (none, none) => ".."
    }
  }
}

// A set of integers.
pub type RangeSet { spans: List<Span> }
  claim is_normal(@spans)
  claim every span in @spans { has_int_ends(span) }

pub RangeSet is Equal

pub RangeSet is Shown {
  fn text(self) -> Text {
    if @is_empty() { "empty" } else { @ranges().map(range => "{range}").join(", ") }
  }
}

// Returns the set of the integers that are in any of the ranges. They may overlap and be in any
// order, and one whose low is above its high is empty.
pub fn RangeSet.of(ranges: [Range]) -> RangeSet {
  claim every n: Int {
    result.has(n) == any range in ranges { range.covers(n) }
  }

  RangeSet { spans: spans.normalize(ranges.filter_map(range => range.to_span())) }
}

pub fn RangeSet.of_values(values: [Int]) -> RangeSet {
  RangeSet.of(values.map(value => Range(value, value)))
}

pub fn RangeSet.between(low: Int, high: Int) -> RangeSet { RangeSet.of([Range(low, high)]) }
pub fn RangeSet.at_least(low: Int) -> RangeSet { RangeSet.of([Range(low, none)]) }
pub fn RangeSet.at_most(high: Int) -> RangeSet { RangeSet.of([Range(none, high)]) }
pub fn RangeSet.all() -> RangeSet { RangeSet.of([Range(none, none)]) }
pub fn RangeSet.empty() -> RangeSet { RangeSet.of([]) }

pub fn RangeSet.has(self, n: Int) -> Bool {
  claim result == holds(@spans, n)

  spans.find(@spans, n) is not none
}

pub fn RangeSet.is_empty(self) -> Bool { @spans.is_empty() }

// Returns the set's pieces, which are in order and never touch.
pub fn RangeSet.ranges(self) -> List<Range> { @spans.map(span => to_range(span)) }

// Returns the smallest range that covers the set, or none if the set is empty.
pub fn RangeSet.bounds(self) -> Range? {
  Range(to_range(try @spans.first()).low, to_range(try @spans.last()).high)
}

fn Range.to_span(self) -> Span? {
  low: i128 = if @low is some(n) { n } else { -far }
  high: i128 = if @high is some(n) { n } else { far }
  if low <= high { Span { low, high } } else { none }
}

// The only ends in a set that don't fit in an Int are those with no bound.
fn to_range(span: Span) -> Range { Range(Int.of(span.low), Int.of(span.high)) }

pub spec fn Range.covers(self, n: Int) -> Bool {
  (if @low is some(low) { low <= n }) and (if @high is some(high) { n <= high })
}

spec fn has_int_ends(span: Span) -> Bool {
  (span.low == -far or Int.min_value() <= span.low <= Int.max_value())
    and (span.high == far or Int.min_value() <= span.high <= Int.max_value())
}
