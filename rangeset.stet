// Sets of integers, held as separate ranges, that can be added, multiplied and divided as wholes.

pub module

must not panic

part narrowing, promises

import ./gaps
import ./grids { Grid }
import ./kinds { Kind, can_give, needs_no_search }
import ./piece_pairs { is_within_pair_limit }
import ./reach { is_in_reach }
import ./search
import ./spans {
  Integer, Marked, Span, everything, far, has_int_ends, holds, hull, is_inside, is_normal, is_set,
}
import ./sums { Operator }
import ./tightness { has_only }

// The integers from low to high, including both. An end that's none has no bound.
pub data Range { low: Int?, high: Int? }

pub fn Range.new(low: Int?, high: Int?) -> Range { Range { low, high } }

pub Range is Shown {
  fn text(self) -> Text {
    match (@low, @high) {
      (some(low), some(high)) => if low == high { "{low}" } else { "{low}..={high}" }
      (some(low), none) => "{low}.."
      (none, some(high)) => "..={high}"
      (none, none) => ".."
    }
  }
}

pub type PieceCount = gaps.PieceCount
pub type StepSize = grids.StepSize

pub data Limits {
  // The most ranges that a result may have.
  max_pieces: PieceCount = 64,
  // Roughly how much work to spend looking for gaps when multiplying, dividing or narrowing either.
  // Gaps that aren't found in time stay filled, and the result is approximate. `mul` and `div`
  // never miss one if their operands make no more pairs of values than this. If it's over a
  // million, it's also how many pairs of pieces two sets may make before their gaps are closed.
  max_steps: Size = 1_000_000,
}

// A set of integers. If it isn't exact, it has all the values that it should, and maybe others.
pub type RangeSet { internal readonly spans: List<Span>, pub readonly is_exact: Bool }
  claim is_set(@spans)
  claim if @spans.is_empty() { @is_exact }

pub RangeSet is Equal

pub RangeSet is Shown {
  fn text(self) -> Text {
    if @is_empty() { return "empty" }
    pieces = @ranges().map(range => "{range}").join(", ")
    if @is_exact { pieces } else { "{pieces} (approximate)" }
  }
}

// Returns the set of the integers that are in any of the ranges. They may overlap and be in any
// order, and one whose low is above its high is empty.
pub fn RangeSet.of(ranges: [Range]) -> RangeSet {
  claim terminates
  claim result.is_exact
  claim every n: Integer {
    result.includes(n.value) == any range in ranges { range.covers(n.value) }
  }

  RangeSet { spans: spans.normalize(ranges.filter_map(range => range.to_span())), is_exact: true }
}

pub fn RangeSet.of_values(values: [Int]) -> RangeSet {
  claim terminates
  claim result.is_exact
  claim every n: Integer {
    result.includes(n.value) == any value in values { value == n.value }
  }

  RangeSet.of(values.map(value => Range(value, value)))
}

pub fn RangeSet.between(low: Int, high: Int) -> RangeSet {
  claim result.is_exact
    and every n: Integer { result.includes(n.value) == (low <= n.value <= high) }

  RangeSet.of([Range(low, high)])
}

pub fn RangeSet.at_least(low: Int) -> RangeSet {
  claim result.is_exact and every n: Integer { result.includes(n.value) == (n.value >= low) }

  RangeSet.of([Range(low, none)])
}

pub fn RangeSet.at_most(high: Int) -> RangeSet {
  claim result.is_exact and every n: Integer { result.includes(n.value) == (n.value <= high) }

  RangeSet.of([Range(none, high)])
}

pub fn RangeSet.all() -> RangeSet {
  claim result.is_exact and every n: Integer { result.includes(n.value) }

  RangeSet.of([Range(none, none)])
}

pub fn RangeSet.empty() -> RangeSet {
  claim result.is_exact and result.is_empty()

  RangeSet.of([])
}

// Keeps the values that lie a multiple of `step` above or below `start`, which needn't be in the
// set. No cap applies. But `max_steps` limits the work, as it does in Limits: only that many values
// are listed, nearest zero first. The gaps between any others stay filled, which makes the result
// approximate.
pub fn RangeSet.in_steps(
  self,
  step: StepSize,
  start: Int = 0,
  max_steps: Size = Limits {}.max_steps,
) -> RangeSet {
  claim terminates
  claim every n: Integer {
    if @includes(n.value) and (n.value - start) % step == 0 { result.includes(n.value) }
  }

  claim every n: Integer {
    if result.includes(n.value) { @includes(n.value) }
  }

  claim every n: Integer {
    if result.is_exact and result.includes(n.value) { (n.value - start) % step == 0 }
  }

  claim if result.is_exact { result.is_empty() or @is_exact }
  claim if step == 1 { result == self }
  claim if (Grid { spacing: step, start }).can_list(@spans, max_steps) {
    (if @is_exact { result.is_exact }) and every n: Integer {
      if result.includes(n.value) { (n.value - start) % step == 0 }
    }
  }

  if step == 1 { return self }
  found = Grid { spacing: step, start }.thin(@spans, max_steps)
  finish_uncapped(found.spans, @is_exact and found.is_exact, @spans)
}

pub fn RangeSet.has(self, n: Int) -> Bool {
  claim result == @includes(n)

  spans.find(@spans, n) is not none
}

pub fn RangeSet.is_empty(self) -> Bool {
  claim result == every n: Integer { not @includes(n.value) }

  proof spans.ends_are_held(@spans)
  @spans.is_empty()
}

// Returns the set's pieces, which are in order and never touch.
pub fn RangeSet.ranges(self) -> List<Range> {
  claim result.size == @spans.size
  claim every range in result {
    if range.low is some(low) and range.high is some(high) { low <= high }
  }

  claim every at in 1..result.size {
    result[at - 1].high is some(end) and result[at].low is some(start) and end + 1 < start
  }

  claim every n: Integer {
    @includes(n.value) == any range in result { range.covers(n.value) }
  }

  @spans.map(span => to_range(span))
}

// Returns the smallest range that covers the set, or none if the set is empty.
pub fn RangeSet.bounds(self) -> Range? {
  claim (result is none) == @is_empty()
  claim if result is some(range) {
    every n: Integer {
      if @includes(n.value) { range.covers(n.value) }
    }
  }

  // It's no larger than it has to be.
  claim if result is some(range) {
    (if range.low is some(low) { @includes(low) } else { @includes(Int.min_value() - 1) })
      and (if range.high is some(high) { @includes(high) } else { @includes(Int.max_value() + 1) })
  }

  Range(to_range(try @spans.first()).low, to_range(try @spans.last()).high)
}

// Closes the narrowest gaps until no more than max_pieces are left.
pub fn RangeSet.capped(self, max_pieces: PieceCount) -> RangeSet {
  claim terminates
  claim result.spans.size == min(@spans.size, max_pieces)
  claim every n: Integer {
    if @includes(n.value) { result.includes(n.value) }
  }

  claim result.is_exact == (@is_exact and @spans.size <= max_pieces)
  claim if @spans.size <= max_pieces { result == self }
  claim gaps.is_narrowest_first(@spans, result.spans)
  claim gaps.fills_only_what_it_must(@spans, result.spans, max_pieces, [everything])

  RangeSet {
    spans: gaps.close_narrowest(@spans, max_pieces, [everything]),
    is_exact: @is_exact and @spans.size <= max_pieces,
  }
}

// Returns a set with the same values that's marked exact.
pub fn RangeSet.as_exact(self) -> RangeSet {
  claim result.is_exact and every n: Integer { result.includes(n.value) == @includes(n.value) }

  RangeSet { ..self, is_exact: true }
}

pub fn RangeSet.union(self, other: RangeSet, limits: Limits = Limits {}) -> RangeSet {
  claim terminates
  claim result.spans.size <= limits.max_pieces
  claim if result.is_exact { result.is_empty() or @is_exact and other.is_exact }
  claim every n: Integer {
    if @includes(n.value) or other.includes(n.value) { result.includes(n.value) }
  }

  claim every n: Integer {
    if result.is_exact and result.includes(n.value) {
      @includes(n.value) or other.includes(n.value)
    }
  }

  claim result.is_best(n => @includes(n) or other.includes(n), @is_exact and other.is_exact, limits)

  finish(spans.normalize(@spans + other.spans), @is_exact and other.is_exact, limits)
}

pub fn RangeSet.intersection(self, other: RangeSet, limits: Limits = Limits {}) -> RangeSet {
  claim terminates
  claim result.spans.size <= limits.max_pieces
  claim if result.is_exact { result.is_empty() or @is_exact and other.is_exact }
  claim every n: Integer {
    if @includes(n.value) and other.includes(n.value) { result.includes(n.value) }
  }

  claim every n: Integer {
    if result.is_exact and result.includes(n.value) {
      @includes(n.value) and other.includes(n.value)
    }
  }

  claim result.is_best(
    n => @includes(n) and other.includes(n),
    @is_exact and other.is_exact,
    limits,
  )

  finish(spans.intersect(@spans, other.spans), @is_exact and other.is_exact, limits)
}

// Removes the other set's values. If that set is approximate, nothing is removed, since any of its
// values may be one that was only filled in. To remove them anyway, pass `other.as_exact()`.
pub fn RangeSet.difference(self, other: RangeSet, limits: Limits = Limits {}) -> RangeSet {
  claim terminates
  claim result.spans.size <= limits.max_pieces
  claim if result.is_exact { result.is_empty() or @is_exact and other.is_exact }
  claim every n: Integer {
    if @includes(n.value) and not (other.is_exact and other.includes(n.value)) {
      result.includes(n.value)
    }
  }

  claim every n: Integer {
    if result.is_exact and result.includes(n.value) {
      @includes(n.value) and not other.includes(n.value)
    }
  }

  claim result.is_best(
    n => @includes(n) and not (other.is_exact and other.includes(n)),
    @is_exact and other.is_exact,
    limits,
  )

  if not other.is_exact { return finish(@spans, false, limits) }
  finish(spans.difference(@spans, other.spans), @is_exact, limits)
}

// Returns the integers that aren't in the set. As with `difference`, an approximate set rules none
// of them out.
pub fn RangeSet.complement(self, limits: Limits = Limits {}) -> RangeSet {
  claim terminates
  claim result.spans.size <= limits.max_pieces
  claim if result.is_exact { result.is_empty() or @is_exact }
  claim every n: Integer {
    if not (@is_exact and @includes(n.value)) { result.includes(n.value) }
  }

  claim every n: Integer {
    if result.is_exact and result.includes(n.value) { not @includes(n.value) }
  }

  claim result.is_best(n => not (@is_exact and @includes(n)), @is_exact, limits)

  RangeSet.all().difference(self, limits)
}

// Whether the other set has every value that this one has. It doesn't matter if either is exact.
pub fn RangeSet.is_subset_of(self, other: RangeSet) -> Bool {
  claim terminates
  claim result == every n: Integer {
    if @includes(n.value) { other.includes(n.value) }
  }

  spans.difference(@spans, other.spans).is_empty()
}

// Returns every x + y, for x in this set and y in the other.
pub fn RangeSet.add(self, other: RangeSet, limits: Limits = Limits {}) -> RangeSet {
  spec totals = by_sum(self, :plus, other)

  // These always hold.
  claim terminates
  claim before sums.combine(a, _, b) { is_within_pair_limit(a, b, limits.max_steps) }
  claim every_pair(self, other, (x, y) => result.includes(x + y))
  claim result.is_marked_truly(totals) and result.inherits_approximation(self, other)
  claim result.spans.size <= limits.max_pieces and result.keeps_to_bounds(totals, limits)

  // This says more, but only up to the limit on pairs. See promises.stet.
  claim if totals.is_within_pair_limit(limits) { result.keeps_to_pieces(totals, limits) }

  found = piece_pairs.combine(@spans, :plus, other.spans, limits.max_steps)
  finish(found.spans, found.is_exact and @is_exact and other.is_exact, limits)
}

// Returns every x - y, for x in this set and y in the other.
pub fn RangeSet.sub(self, other: RangeSet, limits: Limits = Limits {}) -> RangeSet {
  spec differences = by_sum(self, :minus, other)

  // These always hold.
  claim terminates
  claim before sums.combine(a, _, b) { is_within_pair_limit(a, b, limits.max_steps) }
  claim every_pair(self, other, (x, y) => result.includes(x - y))
  claim result.is_marked_truly(differences) and result.inherits_approximation(self, other)
  claim result.spans.size <= limits.max_pieces and result.keeps_to_bounds(differences, limits)

  // This says more, but only up to the limit on pairs. See promises.stet.
  claim if differences.is_within_pair_limit(limits) { result.keeps_to_pieces(differences, limits) }

  found = piece_pairs.combine(@spans, :minus, other.spans, limits.max_steps)
  finish(found.spans, found.is_exact and @is_exact and other.is_exact, limits)
}

// Returns every -x, for x in this set.
pub fn RangeSet.neg(self, limits: Limits = Limits {}) -> RangeSet {
  claim terminates
  claim result.spans.size <= limits.max_pieces
  claim if result.is_exact { result.is_empty() or @is_exact }
  claim every x: Integer {
    if @includes(x.value) { result.includes(-x.value) }
  }

  claim every n: Integer {
    if result.is_exact and result.includes(n.value) { @includes(-n.value) }
  }

  claim result.is_best(n => @includes(-n), @is_exact, limits)

  zero = RangeSet { spans: [Span { low: 0, high: 0 }], is_exact: true }

  // This is why `neg` has no limit on pairs.
  prove zero.pairs_up_with(self, limits)

  // This hint saves the proof a long search.
  prove every n: Integer {
    sums.can_give(zero.spans, :minus, @spans, n.value) == @includes(-n.value)
  } by {
    if @includes(-n.value) { sums.gives(zero.spans, :minus, @spans, 0, -n.value) }
  }

  zero.sub(self, limits)
}

// Returns every x * y, for x in this set and y in the other.
pub fn RangeSet.mul(self, other: RangeSet, limits: Limits = Limits {}) -> RangeSet {
  spec products = by_search(:product, self, other)

  // These always hold.
  claim terminates
  claim before search.find_values(_, a, b, _, _, _) { is_within_pair_limit(a, b, limits.max_steps) }
  claim every_pair(self, other, (x, y) => result.includes(x * y))
  claim result.is_marked_truly(products) and result.inherits_approximation(self, other)
  claim result.spans.size <= limits.max_pieces and result.keeps_to_bounds(products, limits)

  // This says more, but only up to the limit on pairs. See promises.stet.
  claim if products.is_within_pair_limit(limits) { result.keeps_to_pieces(products, limits) }

  multiply_or_divide(:product, self, other, limits)
}

// Returns every x / y, rounded toward zero, for x in this set and y in the other. A divisor of 0
// gives no value.
pub fn RangeSet.div(self, other: RangeSet, limits: Limits = Limits {}) -> RangeSet {
  spec quotients = by_search(:quotient, self, other)

  // These always hold.
  claim terminates
  claim before search.find_values(_, a, b, _, _, _) { is_within_pair_limit(a, b, limits.max_steps) }
  claim every_pair(self, other, (x, y) => y == 0 or result.includes(x / y))
  claim result.is_marked_truly(quotients) and result.inherits_approximation(self, other)
  claim result.spans.size <= limits.max_pieces and result.keeps_to_bounds(quotients, limits)

  // This says more, but only up to the limit on pairs. See promises.stet.
  claim if quotients.is_within_pair_limit(limits) { result.keeps_to_pieces(quotients, limits) }

  multiply_or_divide(:quotient, self, other, limits)
}

fn multiply_or_divide(kind: Kind, a: RangeSet, b: RangeSet, limits: Limits) -> RangeSet {
  spec values = by_search(kind, a, b)
  claim every n: Integer {
    if values.has(n.value) { result.includes(n.value) }
  }

  claim result.is_marked_truly(values) and result.inherits_approximation(a, b)
  claim result.spans.size <= limits.max_pieces and result.keeps_to_bounds(values, limits)
  claim if values.is_within_pair_limit(limits) { result.keeps_to_pieces(values, limits) }

  Limits { max_pieces, max_steps } = limits
  var searched =
    piece_pairs.find_values(kind, a.spans, b.spans, [everything], max_pieces, max_steps)

  // The search is nearly always quicker, but trying every pair is sure to find every gap.
  if searched.ran_out_of_steps
      and spans.one_by_one(a.spans, max_steps) is some(xs)
      and spans.one_by_one(b.spans, max_steps / max(xs.size, 1)) is some(ys) {
    proof reach.singles_reach_no_further(kind, a.spans, b.spans, xs, ys)
    proof reach.hulls_reach_as_far(kind, a.spans, b.spans, xs, ys)
    searched = search.find_values(kind, xs, ys, [everything], max_pieces, max_steps)
  }

  finish(searched.found.spans, searched.found.is_exact and a.is_exact and b.is_exact, limits)
}

// Turns what an operation worked out into its result. Only gaps that lie in `within` may close.
internal fn finish(
  found: [Span],
  is_exact: Bool,
  limits: Limits,
  within: [Span] = [everything],
) -> RangeSet {
  proved require is_normal(within)
  claim if is_inside(found, within) and has_int_ends(within) {
    every n: Integer {
      if result.includes(n.value) { holds(within, n.value) }
    }
  }

  claim if within == [everything] { result.spans.size <= limits.max_pieces }
  claim gaps.keeps_to_cap(result.spans, limits.max_pieces, within)
  claim every n: Integer {
    if holds(found, n.value) { result.includes(n.value) }
  }

  claim if result.is_exact { result.spans == found and (is_exact or found.is_empty()) }
  claim tightness.is_tight(result.spans, n => holds(found, n), limits.max_pieces, within)
  claim if is_exact and is_normal(found) and is_inside(result.spans, found) { result.is_exact }

  widened = spans.widen_to_ints(found)
  prove every span in found {
    if is_inside(found, within) { holds(within, span.low) and holds(within, span.high) }
  }

  kept = gaps.close_narrowest(widened, limits.max_pieces, within)
  proof tightness.after_closing(found, widened, kept, limits.max_pieces, within)
  prove if is_normal(found) and is_inside(kept, found) { kept == found } by {
    spans.same_values_same_spans(kept, found)
  }

  // No value is ever lost, so an empty result is exact whatever it came from.
  RangeSet { is_exact: (is_exact or found.is_empty()) and kept == found, spans: kept }
}

// This is `finish` with no cap, for what was found in `within`. No set has as many pieces as the
// largest Int, so no gap closes.
internal fn finish_uncapped(found: [Span], is_exact: Bool, within: [Span]) -> RangeSet {
  proved require is_normal(within)

  finish(found, is_exact, Limits { max_pieces: Int.max_value() }, within)
}

fn Range.to_span(self) -> Span? {
  low: i128 = if @low is some(n) { n } else { -far }
  high: i128 = if @high is some(n) { n } else { far }
  spans.between(low, high)
}

// The only ends in a set that don't fit in an Int are those with no bound.
fn to_range(span: Span) -> Range { Range(Int.of(span.low), Int.of(span.high)) }

// This is `has` for an integer of any size. Only an end with no bound has those beyond an Int.
pub spec fn RangeSet.includes(self, n: Int) -> Bool { holds(@spans, n) }

// Two sets are equal just if they have the same values, and both are exact or neither is.
pub proof fn equal_by_values(a: RangeSet, b: RangeSet) {
  claim (a == b)
    == (a.is_exact == b.is_exact
      and every n: Integer { a.includes(n.value) == b.includes(n.value) })

  if every n: Integer { a.includes(n.value) == b.includes(n.value) } {
    spans.same_values_same_spans(a.spans, b.spans)
  }
}

pub spec fn Range.covers(self, n: Int) -> Bool {
  (if @low is some(low) { low <= n }) and (if @high is some(high) { n <= high })
}
