// Thins spans out to evenly spaced values, for `in_steps`.

part proofs/grids

import ./spans {
  Integer, Marked, Point, Span, are_singles, far, has_int_ends, holds, is_inside, is_normal,
}

// This is the public name for a grid's spacing.
pub type StepSize = Int where it >= 1

// The integers that lie a multiple of the spacing above or below the start.
pub data Grid { spacing: StepSize, start: Int }

pub spec fn Grid.has(self, n: Int) -> Bool { (n - @start) % @spacing == 0 }

// The spans are bounded, and have at most max_count values on the grid.
pub spec fn Grid.can_list(self, given: [Span], max_count: Int) -> Bool {
  (every span in given { -far < span.low and span.high < far })
    and given.sum(span => @count(span.low, span.high)) <= max_count
}

spec fn Grid.count(self, low: Int, high: Int) -> Int {
  claim result >= 0
  decreases high - low + 1

  if high < low {
    0
  } else {
    @count(low, high - 1) + if @has(high) { 1 } else { 0 }
  }
}

// The `size` integers that are nearest zero, in the order 0, 1, -1, 2, -2 and so on.
data Window { size: WindowSize }
type WindowSize = i128 where 0 <= it <= all_ints

// A window of this size reaches the lowest Int.
const all_ints: i128 = (1 << 64) + 1

fn Window.high(self) -> Point { @size / 2 }
fn Window.low(self) -> Point { @high() - @size + 1 }

// Returns spans that have all of these spans' values on the grid. The max_count that are nearest
// zero get a span each, and the gaps between any others stay filled.
pub fn Grid.thin(self, given: [Span], max_count: Size) -> Marked {
  proved require has_int_ends(given)
  claim is_normal(result.spans) and @is_thinning(given, result.spans)
  claim if result.is_exact { @has_all(result.spans) }
  claim if @can_list(given, max_count) { result.is_exact }

  window = @widest_window(given, max_count)
  var kept = List<Span>()
  for at, span in given {
    invariant @is_thinning(given[..at], kept) and @has_singles(kept)

    kept.append(@thin_span(span, window))
  }

  Marked { is_exact: kept.all(span => span.low == span.high), spans: spans.normalize(kept) }
}

// Lists the span's values in the window, and only trims what's on either side of it.
fn Grid.thin_span(self, span: Span, window: Window) -> List<Span> {
  proved require has_int_ends([span])
  claim @is_thinning([span], result) and @has_singles(result)
  claim if window.size == all_ints and -far < span.low and span.high < far { are_singles(result) }

  var kept = List<Span>()
  if @trim(span, -far, window.low() - 1) is some(below) { kept.push(below) }
  if @trim(span, window.low(), window.high()) is some(near) { kept.append(@list(near)) }
  if @trim(span, window.high() + 1, far) is some(above) { kept.push(above) }
  kept
}

// Returns the widest window in which the spans have at most max_count values on the grid.
fn Grid.widest_window(self, given: [Span], max_count: Size) -> Window {
  proved require has_int_ends(given)
  claim if @can_list(given, max_count) { result.size == all_ints }

  whole = Window { size: all_ints }
  if @has_at_most(given, whole, max_count) { return whole }

  var fits = Window { size: 0 }, too_wide = whole
  while too_wide.size - fits.size > 1 {
    decreases too_wide.size - fits.size

    middle = Window { size: (fits.size + too_wide.size) / 2 }
    if @has_at_most(given, middle, max_count) { fits = middle } else { too_wide = middle }
  }

  fits
}

fn Grid.has_at_most(self, given: [Span], window: Window, max_count: Size) -> Bool {
  proved require has_int_ends(given)
  claim if @can_list(given, max_count) { result }

  var count: i128 = 0
  for at, span in given {
    invariant count <= given[..at].sum(each => @count(each.low, each.high))

    near = @trim(span, window.low(), window.high()) else continue
    proof counts_each_value(self, span.low, span.high, near.low, near.high)
    count += (near.high - near.low) / @spacing + 1
    if count > max_count { return false }
  }

  true
}

// Returns the part of the span from low to high, with each bounded end moved in to the grid.
fn Grid.trim(self, span: Span, low: Point, high: Point) -> Span? {
  proved require has_int_ends([span])
  proved require (low == -far or low.abs() <= all_ints) and (high == far or high.abs() <= all_ints)
  claim if result is some(part) {
    max(span.low, low) <= part.low
      and part.high <= min(span.high, high)
      and part.low < far
      and -far < part.high
      and (part.low == -far or @has(part.low))
      and (part.high == far or @has(part.high))
  }

  claim every n: Integer {
    if span.has(n.value)
        and @has(n.value)
        and (low == -far or low <= n.value)
        and (high == far or n.value <= high) {
      result is some(part) and part.has(n.value)
    }
  }

  var first: i128 = max(span.low, low), last: i128 = min(span.high, high)
  proof rounds_to_nearest(self, first)
  proof rounds_to_nearest(self, last)
  if first != -far { first += (@start - first).floor_mod(@spacing) }
  if last != far { last -= (last - @start).floor_mod(@spacing) }
  if first <= last { Span { low: first, high: last } } else { none }
}

// Returns a span for each value that a trimmed span has on the grid.
fn Grid.list(self, span: Span) -> List<Span> {
  proved require -far < span.low and span.high < far and @has(span.low)
  claim every n: Integer {
    holds(result, n.value) == (span.has(n.value) and @has(n.value))
  }

  var singles = List<Span>(), next: i128 = span.low
  while next <= span.high {
    invariant span.low <= next and @has(next)
    invariant every n: Integer {
      holds(singles, n.value) == (n.value < next and span.has(n.value) and @has(n.value))
    }

    decreases span.high - next

    proof neighbors_are_evenly_spaced(self, next)
    singles.push(Span { low: next, high: next })
    next += @spacing
  }

  singles
}

// What's kept has every given value that's on the grid, and no value that wasn't given.
pub spec fn Grid.is_thinning(self, given: [Span], kept: [Span]) -> Bool {
  is_inside(kept, given) and every n: Integer {
    if holds(given, n.value) and @has(n.value) { holds(kept, n.value) }
  }
}

pub spec fn Grid.has_all(self, kept: [Span]) -> Bool {
  every n: Integer {
    if holds(kept, n.value) { @has(n.value) }
  }
}

// Each span of one value is on the grid.
spec fn Grid.has_singles(self, kept: [Span]) -> Bool {
  every span in kept {
    if span.low == span.high { -far < span.low < far and @has(span.low) }
  }
}
