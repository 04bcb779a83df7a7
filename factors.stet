// The magnitudes x for which x * y is among some products, for some multiplier y. Each multiplier
// gives a row of them with no gaps, which may be empty, and larger multipliers give lower rows.

import ./magnitudes { Magnitude, Magnitudes, over, over_up }
import ./products { Stretch }
import ./spans { Span, far }

// Returns none if there are plainly no factors.
pub fn hull(products: Magnitudes, multipliers: Magnitudes) -> Span? {
  if products.is_zero() {
    return Span { low: 0, high: if multipliers.is_zero() { far } else { 0 } }
  }

  if multipliers.is_zero() { return none }
  spans.between(over_up(products.low, multipliers.high), over(products.high, multipliers.low))
}

// Returns a span that's all factors.
pub fn core(products: Magnitudes, multipliers: Magnitudes) -> Span? {
  all = try hull(products, multipliers)
  if products.is_zero() or products.high == far or multipliers.low == multipliers.high {
    return all
  }

  // Any n numbers in a row include a multiple of n.
  spans.between(all.low, min(all.high, products.high - products.low + 1))
}

// Returns factors around n, or a gap. The rows beside a gap may be empty, so it may go further.
pub fn probe(products: Magnitudes, multipliers: Magnitudes, n: Magnitude) -> Stretch {
  proved require products.low >= 1
  proved require hull(products, multipliers) is some(span) and span.low <= n <= span.high

  // This is the first multiplier that takes n up to the products.
  multiplier = max(multipliers.low, over_up(products.low, n))
  row_high = over(products.high, multiplier)
  if n <= row_high {
    return Stretch {
      span: Span { low: over_up(products.low, multiplier), high: row_high },
      is_gap: false,
    }
  }

  Stretch {
    span: Span { low: row_high + 1, high: over_up(products.low, multiplier - 1) - 1 },
    is_gap: true,
  }
}
