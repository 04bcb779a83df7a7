// The magnitudes x for which x / y is among some quotients, for some divisor y. Each divisor gives
// a row of them with no gaps, and larger divisors give higher and longer rows.

import ./magnitudes { Magnitude, Magnitudes, over_up }
import ./products { Stretch }
import ./spans { Point, Span, far }

// Returns none if the divisor is 0.
pub fn hull(quotients: Magnitudes, divisors: Magnitudes) -> Span? {
  if divisors.is_zero() { return none }
  Span { low: quotients.low * divisors.low, high: row_end(quotients, divisors.high) }
}

// Returns a span that's all dividends.
pub fn core(quotients: Magnitudes, divisors: Magnitudes) -> Span? {
  all = try hull(quotients, divisors)
  if quotients.is_zero() or quotients.high == far { return all }

  // From this divisor on, each row is long enough to touch the next.
  touching = over_up(quotients.low, quotients.high - quotients.low + 1)
  Span { low: quotients.low * touching.clamp(divisors.low, divisors.high), high: all.high }
}

// Returns the dividends or the whole gap around n.
pub fn probe(quotients: Magnitudes, divisors: Magnitudes, n: Magnitude) -> Stretch {
  proved require hull(quotients, divisors) is some(span) and span.low <= n <= span.high

  // This is the first divisor whose row ends at or above n.
  divisor = max(divisors.low, n / (quotients.high + 1) + 1)
  row_start = quotients.low * divisor
  if row_start <= n {
    return Stretch {
      span: Span { low: row_start, high: row_end(quotients, divisor) },
      is_gap: false,
    }
  }

  Stretch {
    span: Span { low: row_end(quotients, divisor - 1) + 1, high: row_start - 1 },
    is_gap: true,
  }
}

// No gap that reaches n or beyond is wider than this, since the gaps narrow as the divisors grow.
pub fn widest_gap(quotients: Magnitudes, divisors: Magnitudes, n: Magnitude) -> i128 {
  proved require divisors.low >= 1

  if quotients.high == far { return 0 }
  divisor = max(divisors.low, n / (quotients.high + 1))
  max(quotients.low * (divisor + 1) - (quotients.high + 1) * divisor, 0)
}

fn row_end(quotients: Magnitudes, divisor: Point) -> Point {
  proved require 1 <= divisor <= magnitudes.largest + 1 or divisor == far

  if quotients.high == far or divisor == far { far } else { (quotients.high + 1) * divisor - 1 }
}
