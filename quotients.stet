// The quotients of two spans of magnitudes, rounded down. Each divisor gives a row of quotients
// with no gaps, and larger divisors give lower rows that lie closer together.

import ./magnitudes { Magnitude, Magnitudes, over }
import ./products { Stretch }
import ./spans { Point, Span }

// Returns none if the divisor is 0.
pub fn hull(dividends: Magnitudes, divisors: Magnitudes) -> Span? {
  if divisors.is_zero() { return none }
  Span { low: dividends.low / divisors.high, high: over(dividends.high, divisors.low) }
}

// Returns a span that's all quotients.
pub fn core(dividends: Magnitudes, divisors: Magnitudes) -> Span? {
  if divisors.is_zero() { return none }
  row_and_below(dividends, divisors, divisors.low)
}

// Returns the quotients or the whole gap around n.
pub fn probe(dividends: Magnitudes, divisors: Magnitudes, n: Magnitude) -> Stretch {
  proved require hull(dividends, divisors) is some(span) and span.low <= n <= span.high

  // This is the first divisor whose row starts at or below n.
  divisor = max(divisors.low, dividends.low / (n + 1) + 1)
  row = row_and_below(dividends, divisors, divisor)
  if n <= row.high { return Stretch { span: row, is_gap: false } }
  Stretch {
    span: Span { low: row.high + 1, high: dividends.low / (divisor - 1) - 1 },
    is_gap: true,
  }
}

// Returns a divisor's row, together with all the lower ones if they leave no gaps.
fn row_and_below(dividends: Magnitudes, divisors: Magnitudes, divisor: Point) -> Span {
  proved require 1 <= divisor <= divisors.high

  // If this holds, it holds for each larger divisor too, and each row touches the next.
  is_solid = dividends.low / divisor - divisor <= dividends.high - dividends.low + 1
  Span {
    low: dividends.low / if is_solid { divisors.high } else { divisor },
    high: over(dividends.high, divisor),
  }
}
