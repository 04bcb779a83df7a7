part of factors

// The first multiplier that takes n up to the products shows that it's a factor, unless it goes
// past.
proof fn first_multiplier_fits(products: Magnitudes, multipliers: Magnitudes, n: Int) {
  require products.low >= 1, multipliers.low >= 1, n >= 1
  require multipliers.high == far or products.low <= n * multipliers.high
  require products.high == far or n * multipliers.low <= products.high
  require products.high == far
    or multipliers.low == multipliers.high
    or n <= products.high - products.low + 1
  claim gives(:factor, products, multipliers, n)

  spec multiplier = max(multipliers.low, (products.low - 1) / n + 1)
  witness(:factor, products, multipliers, n * multiplier, multiplier, n)
}

proof fn row_is_solid(products: Magnitudes, multipliers: Magnitudes, multiplier: Int, row: Span) {
  require products.low >= 1, 1 <= multipliers.low <= multiplier <= multipliers.high
  require (products.low - 1) / multiplier < row.low
  require products.high == far or row.high <= products.high / multiplier
  claim is_solid(:factor, products, multipliers, row)

  prove every n: Integer {
    if row.has(n.value) { gives(:factor, products, multipliers, n.value) }
  } by {
    witness(:factor, products, multipliers, n.value * multiplier, multiplier, n.value)
  }
}

// Between two rows, the one multiplier and those above it go too far, and the rest fall short.
proof fn between_rows(products: Magnitudes, multipliers: Magnitudes, multiplier: Int, gap: Span) {
  require products.low >= 1, products.high < far, multiplier >= 2
  require gap.low > products.high / multiplier, gap.high <= (products.low - 1) / (multiplier - 1)
  claim is_vacant(:factor, products, multipliers, gap)
}

// A product of 0 has the factor 0, and has every factor if the multiplier is 0.
proof fn zero_has_factors(products: Magnitudes, multipliers: Magnitudes, span: Span) {
  require products.is_zero(), span.low == 0, span.high == 0 or multipliers.is_zero()
  claim is_solid(:factor, products, multipliers, span)

  prove every n: Integer {
    if span.has(n.value) { gives(:factor, products, multipliers, n.value) }
  } by {
    witness(:factor, products, multipliers, 0, multipliers.low, n.value)
  }
}
