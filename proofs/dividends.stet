part of dividends

proof fn row_has(quotients: Magnitudes, divisors: Magnitudes, divisor: Int, n: Int) {
  require 1 <= divisors.low <= divisor <= divisors.high
  require quotients.low * divisor <= n < (quotients.high + 1) * divisor
  claim gives(:dividend, quotients, divisors, n)

  witness(:dividend, quotients, divisors, n / divisor, divisor, n)
}

// Once rows touch, the first one that ends at or above n also starts at or below it.
proof fn touching_rows_have(quotients: Magnitudes, divisors: Magnitudes, divisor: Int, n: Int) {
  require 1 <= divisors.low <= divisor <= divisors.high
  require divisor == divisors.high
    or quotients.low <= divisor * (quotients.high - quotients.low + 1)
  require quotients.low * divisor <= n < (quotients.high + 1) * divisors.high
  claim gives(:dividend, quotients, divisors, n)

  spec before = n / (quotients.high + 1)
  prove before * (quotients.high + 1) <= n < (before + 1) * (quotients.high + 1)
  prove before < divisors.high
  if before < divisor {
    mul_monotonic(before + 1, divisor, quotients.high + 1)
    row_has(quotients, divisors, divisor, n)
  } else {
    mul_monotonic(divisor, before, quotients.high - quotients.low + 1)
    row_has(quotients, divisors, before + 1, n)
  }
}

// Between two rows, the one divisor and those above it give too little, and the rest too much.
proof fn between_rows(quotients: Magnitudes, divisors: Magnitudes, divisor: Int, gap: Span) {
  require divisor >= 1
  require gap.low >= (quotients.high + 1) * (divisor - 1), gap.high < quotients.low * divisor
  claim is_vacant(:dividend, quotients, divisors, gap)

  prove every n in gap.low..gap.high + 1 {
    every y in 1..divisors.high + 1 { n / y < quotients.low or quotients.high < n / y }
  } by {
    if y < divisor {
      mul_monotonic(y, divisor - 1, quotients.high + 1)
    } else {
      mul_monotonic(divisor, y, quotients.low)
    }
  }
}
