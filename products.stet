// The products of two spans of positive numbers. Picture them as a multiplication table, with a row
// for each number in one span. The table may be far too large to list, so these functions answer
// questions about it, and look only at the rows that matter.

part proofs/products

import ./kinds { Stretch, gives, is_hull, is_solid, is_stretch_at, is_vacant, witness }
import ./magnitudes { Magnitude, Magnitudes, over_up, times }
import ./spans { Integer, Point, Span, far }

pub fn hull(a: Magnitudes, b: Magnitudes) -> Span {
  claim is_hull(:product, a, b, result)

  if a.is_zero() or b.is_zero() { return Span { low: 0, high: 0 } }
  Span { low: a.low * b.low, high: times(a.high, b.high) }
}

// Returns a span that's all products.
pub fn core(a: Magnitudes, b: Magnitudes) -> Span {
  claim is_solid(:product, a, b, result)

  proof edges_are_products(a, b)
  if a.is_zero() or b.is_zero() { return Span { low: 0, high: 0 } }
  if a.low == 1 and b.low == 1 { return Span { low: 1, high: max(a.high, b.high) } }
  if a.low == 1 { return b.span() }
  if b.low == 1 { return a.span() }
  Span { low: a.low * b.low, high: a.low * b.low }
}

// Finds out whether n is a product. If it isn't, this returns the whole gap that it's in.
pub fn probe(a: Magnitudes, b: Magnitudes, n: Magnitude) -> Stretch {
  proved require a.low >= 1 and b.low >= 1 and hull(a, b).low <= n <= hull(a, b).high
  claim is_stretch_at(:product, a, b, n, result)

  if count_rows(a, b, n) <= count_rows(b, a, n) { scan_rows(a, b, n) } else { scan_rows(b, a, n) }
}

// Returns about how many steps a probe at n takes.
pub fn probe_cost(a: Magnitudes, b: Magnitudes, n: Magnitude) -> i128 {
  proved require a.low >= 1 and b.low >= 1 and n >= 1

  min(count_rows(a, b, n), count_rows(b, a, n)) + 1
}

// Counts the rows that start at or below n, and end at or above it.
fn count_rows(rows: Magnitudes, columns: Magnitudes, n: Magnitude) -> i128 {
  proved require columns.low >= 1 and n >= 1

  min(rows.high, n / columns.low) - max(rows.low, over_up(n, columns.high)) + 1
}

fn scan_rows(rows: Magnitudes, columns: Magnitudes, n: Magnitude) -> Stretch {
  proved require rows.low >= 1 and columns.low >= 1 and n >= 1
  proved require hull(rows, columns).low <= n <= hull(rows, columns).high
  claim is_stretch_at(:product, rows, columns, n, result)

  first = max(rows.low, over_up(n, columns.high))
  last = min(rows.high, n / columns.low)

  // Of the rows that lie wholly on one side of n, only the nearest matters.
  var below: i128 = if first > rows.low { (first - 1) * columns.high } else { 0 }
  var above: i128 = if last < rows.high { (last + 1) * columns.low } else { far }
  for row in u64(first)..u64(last) + 1 {
    // No row so far has a product between below and above.
    invariant every done in first..row { skips(done, n, below, above) }

    remainder = u64(n) % row
    if remainder == 0 {
      proof witness(:product, rows, columns, row, n / row, n)
      return Stretch { span: Span { low: n, high: n }, is_gap: false, steps: row - u64(first) + 1 }
    }

    below = max(below, n - remainder)
    above = min(above, n - remainder + row)
  }

  gap = Span { low: below + 1, high: above - 1 }
  proof gap_is_vacant(rows, columns, n, first, last, gap)
  Stretch { span: gap, is_gap: true, steps: u64(last + 2 - first) }
}

// Returns the middle of the table, in which a probe might have to scan more than about max_rows
// rows. With so many rows crossing it, its gaps tend to be the narrowest.
pub fn crowded_middle(a: Magnitudes, b: Magnitudes, max_rows: u32) -> Span? {
  // The search never looks there, so a probe that would be cheap mustn't be in it.
  claim every n: Magnitude {
    if result is some(span) and span.low <= n <= span.high { probe_cost(a, b, n) > max_rows }
  } by {
    rows_cross(a, b, max_rows, n)
    rows_cross(b, a, max_rows, n)
  }

  if a.high - a.low <= max_rows or b.high - b.low <= max_rows { return none }
  low = max(crowd_start(a, b, max_rows), crowd_start(b, a, max_rows))
  if a.high == far or b.high == far { return Span { low, high: far } }
  spans.between(low, min((a.high - max_rows) * b.high, (b.high - max_rows) * a.high))
}

// Returns about the first place that max_rows rows cross.
fn crowd_start(rows: Magnitudes, columns: Magnitudes, max_rows: u32) -> Point {
  proved require columns.high - columns.low > max_rows

  // A row before this one is too short: it ends before the next max_rows have all started.
  long_enough = columns.low * max_rows / (columns.high - columns.low) + 1
  (max(rows.low, long_enough) + max_rows) * columns.low
}

// No gap between products is wider than this, among those that reach into low..=high.
pub fn widest_gap(a: Magnitudes, b: Magnitudes, low: Magnitude, high: Magnitude) -> i128 {
  proved require a.low >= 1 and b.low >= 1 and 1 <= low <= high

  min(longest_stride(a, b, low, high), longest_stride(b, a, low, high)) - 1
}

// One way to get from low to high is to go along each row to its end, and then jump to the next.
// Each stride on the way lands on a product. Later rows have longer strides, and shorter jumps.
fn longest_stride(rows: Magnitudes, columns: Magnitudes, low: Magnitude, high: Magnitude) -> i128 {
  proved require columns.low >= 1 and 1 <= low <= high

  // These are the first row that reaches high, and the first that a jump past low could land on.
  last = over_up(high, columns.high).clamp(rows.low, rows.high)
  next = max(low / columns.low, rows.low) + 1
  if next > last { last } else { max(last, next * columns.low - (next - 1) * columns.high) }
}
