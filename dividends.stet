// The magnitudes x for which x / y is among some quotients, for some divisor y. Each divisor gives
// a row of them with no gaps, and larger divisors give higher and longer rows.

part proofs/dividends

import ./magnitudes { Magnitude, Magnitudes, largest }
import ./kinds { Stretch, gives, is_hull, is_solid, is_stretch_at, is_vacant, witness }
import ./spans { Integer, Point, Span, far }

// Returns none if the divisor is 0.
pub fn hull(quotients: Magnitudes, divisors: Magnitudes) -> Span? {
  claim is_hull(:dividend, quotients, divisors, result)

  if divisors.is_zero() { return none }
  Span { low: quotients.low * divisors.low, high: row_end(quotients, divisors.high) }
}

// Returns a span that's all dividends.
pub fn core(quotients: Magnitudes, divisors: Magnitudes) -> Span? {
  claim if result is some(span) { is_solid(:dividend, quotients, divisors, span) }

  all = try hull(quotients, divisors)

  // From this divisor on, each row is long enough to touch the next.
  touching = quotients.high / (quotients.high - quotients.low + 1)
  divisor = touching.clamp(divisors.low, divisors.high)
  span = Span { low: quotients.low * divisor, high: all.high }
  prove every n: Integer {
    if span.has(n.value) { gives(:dividend, quotients, divisors, n.value) }
  } by {
    touching_rows_have(quotients, divisors, divisor, n.value)
  }

  span
}

// Returns the dividends or the whole gap around n.
pub fn probe(quotients: Magnitudes, divisors: Magnitudes, n: Magnitude) -> Stretch {
  proved require hull(quotients, divisors) is some(span) and span.low <= n <= span.high
  claim is_stretch_at(:dividend, quotients, divisors, n, result)

  // This is the first divisor whose row ends at or above n.
  divisor = max(divisors.low, n / (quotients.high + 1) + 1)
  row_start = quotients.low * divisor
  if row_start <= n {
    row = Span { low: row_start, high: row_end(quotients, divisor) }
    prove every m: Integer {
      if row.has(m.value) { gives(:dividend, quotients, divisors, m.value) }
    } by {
      row_has(quotients, divisors, divisor, m.value)
    }

    return Stretch { span: row, is_gap: false }
  }

  gap = Span { low: row_end(quotients, divisor - 1) + 1, high: row_start - 1 }
  proof between_rows(quotients, divisors, divisor, gap)
  Stretch { span: gap, is_gap: true }
}

// No gap that reaches n or beyond is wider than this, since the gaps narrow as the divisors grow.
pub fn widest_gap(quotients: Magnitudes, divisors: Magnitudes, n: Magnitude) -> i128 {
  proved require divisors.low >= 1

  if quotients.high == far { return 0 }
  divisor = max(divisors.low, n / (quotients.high + 1))
  max(quotients.low * (divisor + 1) - (quotients.high + 1) * divisor, 0)
}

fn row_end(quotients: Magnitudes, divisor: Point) -> Point {
  proved require 1 <= divisor <= largest + 1 or divisor == far

  if quotients.high == far or divisor == far { far } else { (quotients.high + 1) * divisor - 1 }
}
