// Thins spans out to the values that lie a whole number of steps from a starting point.

import ./spans { Point, Span, far }

pub type StepSize = Int where it >= 1

// The integers that lie a whole number of steps above or below the start.
pub data Grid { step: StepSize, start: Int }

// The `size` integers that are nearest zero, in the order 0, 1, -1, 2, -2 and so on.
data Window { size: WindowSize }
type WindowSize = i128 where 0 <= it <= all_ints

// A window of this size reaches the lowest Int.
const all_ints: i128 = (1 << 64) + 1

fn Window.high(self) -> Point { @size / 2 }
fn Window.low(self) -> Point { @high() - @size + 1 }

// Returns spans that have all of these spans' values on the grid. The max_count that are nearest
// zero get a span each, and the gaps between any others stay filled.
pub fn Grid.thin(self, given: [Span], max_count: Size) -> List<Span> {
  window = @widest_window(given, max_count)
  var kept = List<Span>()
  for span in given {
    if @trim(span, -far, window.low() - 1) is some(below) { kept.push(below) }
    if @trim(span, window.low(), window.high()) is some(near) { kept.append(@list(near)) }
    if @trim(span, window.high() + 1, far) is some(above) { kept.push(above) }
  }

  spans.normalize(kept)
}

// Returns the widest window in which the spans have at most max_count values on the grid.
fn Grid.widest_window(self, given: [Span], max_count: Size) -> Window {
  whole = Window { size: all_ints }
  if @has_at_most(given, whole, max_count) { return whole }

  var fits = Window { size: 0 }, too_wide = whole
  while too_wide.size - fits.size > 1 {
    decreases too_wide.size - fits.size

    middle = Window { size: (fits.size + too_wide.size) / 2 }
    if @has_at_most(given, middle, max_count) { fits = middle } else { too_wide = middle }
  }

  fits
}

fn Grid.has_at_most(self, given: [Span], window: Window, max_count: Size) -> Bool {
  var count: i128 = 0
  for span in given {
    near = @trim(span, window.low(), window.high()) else continue
    count += (near.high - near.low) / @step + 1
    if count > max_count { return false }
  }

  true
}

// Returns the part of the span from low to high, with each bounded end moved in to the grid.
fn Grid.trim(self, span: Span, low: Point, high: Point) -> Span? {
  var first: i128 = max(span.low, low), last: i128 = min(span.high, high)
  if first != -far { first += (@start - first).floor_mod(@step) }
  if last != far { last -= (last - @start).floor_mod(@step) }
  if first <= last { Span { low: first, high: last } } else { none }
}

// Returns a span for each value that a trimmed span has on the grid.
fn Grid.list(self, span: Span) -> List<Span> {
  var singles = List<Span>(), next: i128 = span.low
  while next <= span.high {
    decreases span.high - next

    singles.push(Span { low: next, high: next })
    next += @step
  }

  singles
}
