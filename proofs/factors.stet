part of factors

// The first multiplier that takes n up to the products shows that it's a factor, unless it goes
// past.
proof fn first_multiplier_fits(products: Magnitudes, multipliers: Magnitudes, n: Int) {
  require products.low >= 1, multipliers.low >= 1, 1 <= n <= largest
  require products.low <= n * multipliers.high
  require products.high == far or n * multipliers.low <= products.high
  require products.high == far
    or multipliers.low == multipliers.high
    or n <= products.high - products.low + 1
  claim gives(:factor, products, multipliers, n)

  spec multiplier = max(multipliers.low, (products.low - 1) / n + 1)
  witness(:factor, products, multipliers, n * multiplier, multiplier, n)
}

proof fn row_is_solid(products: Magnitudes, multipliers: Magnitudes, multiplier: Int, row: Span) {
  require products.low >= 1, 1 <= multipliers.low <= multiplier <= min(multipliers.high, largest)
  require (products.low - 1) / multiplier < row.low
  require products.high == far or row.high <= products.high / multiplier
  claim is_solid(:factor, products, multipliers, row)

  prove every n in row.low..min(row.high, largest) + 1 {
    gives(:factor, products, multipliers, n)
  } by {
    prove products.low <= n * multiplier <= products.high
    witness(:factor, products, multipliers, n * multiplier, multiplier, n)
  }
}

// Between two rows, the one multiplier and those above it go too far, and the rest fall short.
proof fn between_rows(products: Magnitudes, multipliers: Magnitudes, multiplier: Int, gap: Span) {
  require products.low >= 1, multiplier >= 2
  require gap.low > products.high / multiplier, gap.high <= (products.low - 1) / (multiplier - 1)
  claim is_vacant(:factor, products, multipliers, gap)

  prove every n in gap.low..gap.high + 1 {
    every y in multipliers.low..multipliers.high + 1 {
      n * y < products.low or products.high < n * y
    }
  }
}
