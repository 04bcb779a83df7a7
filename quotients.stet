// The quotients of two spans of magnitudes, rounded down. Each divisor gives a row of quotients
// with no gaps, and larger divisors give lower rows that lie closer together.

part proofs/quotients

import ./magnitudes { Magnitude, Magnitudes, largest, over }
import ./kinds { Stretch, gives, is_hull, is_solid, is_stretch_at, is_vacant, witness }
import ./spans { Integer, Point, Span, far }

// Returns none if the divisor is 0.
pub fn hull(dividends: Magnitudes, divisors: Magnitudes) -> Span? {
  claim is_hull(:quotient, dividends, divisors, result)

  if divisors.is_zero() { return none }
  Span { low: dividends.low / divisors.high, high: over(dividends.high, divisors.low) }
}

// Returns a span that's all quotients.
pub fn core(dividends: Magnitudes, divisors: Magnitudes) -> Span? {
  claim if result is some(span) { is_solid(:quotient, dividends, divisors, span) }

  if divisors.is_zero() { return none }
  row_and_below(dividends, divisors, divisors.low)
}

// Returns the quotients or the whole gap around n.
pub fn probe(dividends: Magnitudes, divisors: Magnitudes, n: Magnitude) -> Stretch {
  proved require hull(dividends, divisors) is some(span) and span.low <= n <= span.high
  claim is_stretch_at(:quotient, dividends, divisors, n, result)

  // This is the first divisor whose row starts at or below n.
  divisor = max(divisors.low, dividends.low / (n + 1) + 1)
  row = row_and_below(dividends, divisors, divisor)
  if n <= row.high { return Stretch { span: row, is_gap: false } }
  gap = Span { low: row.high + 1, high: dividends.low / (divisor - 1) - 1 }
  proof between_rows(dividends, divisors, divisor, gap)
  Stretch { span: gap, is_gap: true }
}

// No gap that starts at or below n is wider than this, since the gaps narrow as the divisors grow.
pub fn widest_gap(dividends: Magnitudes, divisors: Magnitudes, n: Magnitude) -> i128 {
  proved require divisors.low >= 1

  if dividends.high == far or n == 0 { return 0 }

  // The highest such gap lies between the rows of this divisor and the next.
  divisor = max(divisors.low, dividends.high / n)

  // Rounding can make a lower gap 1 wider than this one, so the distance between the two rows is
  // worked out as a fraction.
  numerator = dividends.low * (divisor + 1) - dividends.high * divisor
  if numerator <= 0 { 0 } else { (numerator - 1) / (divisor * (divisor + 1)) }
}

// Returns a divisor's row, together with all the lower ones if they leave no gaps.
fn row_and_below(dividends: Magnitudes, divisors: Magnitudes, divisor: Point) -> Span {
  proved require 1 <= divisors.low <= divisor <= min(divisors.high, largest + 1)
  claim is_solid(:quotient, dividends, divisors, result)

  // If this holds, it holds for each larger divisor too, and each row touches the next.
  rows_touch = dividends.low / divisor - divisor <= dividends.high - dividends.low + 1
  span = Span {
    low: dividends.low / if rows_touch { divisors.high } else { divisor },
    high: over(dividends.high, divisor),
  }

  prove every n: Integer {
    if span.has(n.value) { gives(:quotient, dividends, divisors, n.value) }
  } by {
    if n.value < dividends.low / divisor {
      touching_rows_have(dividends, divisors, divisor, n.value)
    } else {
      row_has(dividends, divisors, divisor, n.value)
    }
  }

  span
}
