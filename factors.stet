// The magnitudes x for which x * y is among some products, for some multiplier y. Each multiplier
// gives a row of them with no gaps, which may be empty, and larger multipliers give lower rows.

part proofs/factors

import ./magnitudes { Magnitude, Magnitudes, over, over_up }
import ./kinds { Stretch, gives, is_hull, is_solid, is_stretch_at, is_vacant, witness }
import ./spans { Integer, Span, far }

// Returns none if there are plainly no factors.
pub fn hull(products: Magnitudes, multipliers: Magnitudes) -> Span? {
  claim is_hull(:factor, products, multipliers, result)

  if products.is_zero() {
    return Span { low: 0, high: if multipliers.is_zero() { far } else { 0 } }
  }

  if multipliers.is_zero() { return none }
  spans.between(over_up(products.low, multipliers.high), over(products.high, multipliers.low))
}

// Returns a span that's all factors.
pub fn core(products: Magnitudes, multipliers: Magnitudes) -> Span? {
  claim if result is some(span) { is_solid(:factor, products, multipliers, span) }

  all = try hull(products, multipliers)
  if products.is_zero() {
    proof zero_has_factors(products, multipliers, all)
    return all
  }

  // Any n numbers in a row include a multiple of n.
  is_whole = products.high == far or multipliers.low == multipliers.high
  span = if is_whole {
    all
  } else {
    try spans.between(all.low, min(all.high, products.high - products.low + 1))
  }

  prove every n: Integer {
    if span.has(n.value) { gives(:factor, products, multipliers, n.value) }
  } by {
    first_multiplier_fits(products, multipliers, n.value)
  }

  span
}

// Returns factors around n, or a gap. The rows beside a gap may be empty, so it may go further.
pub fn probe(products: Magnitudes, multipliers: Magnitudes, n: Magnitude) -> Stretch {
  proved require products.low >= 1
  proved require hull(products, multipliers) is some(span) and span.low <= n <= span.high
  claim is_stretch_at(:factor, products, multipliers, n, result)

  // This is the first multiplier that takes n up to the products.
  multiplier = max(multipliers.low, over_up(products.low, n))
  row_high = over(products.high, multiplier)
  if n <= row_high {
    row = Span { low: over_up(products.low, multiplier), high: row_high }
    proof row_is_solid(products, multipliers, multiplier, row)
    return Stretch { span: row, is_gap: false }
  }

  gap = Span { low: row_high + 1, high: over_up(products.low, multiplier - 1) - 1 }
  proof between_rows(products, multipliers, multiplier, gap)
  Stretch { span: gap, is_gap: true }
}
