part of dividends

proof fn row_has(quotients: Magnitudes, divisors: Magnitudes, divisor: Int, n: Int) {
  require divisors.low >= 1, divisors.has(divisor)
  require quotients.low * divisor <= n, quotients.high == far or n < (quotients.high + 1) * divisor
  claim gives(:dividend, quotients, divisors, n)

  witness(:dividend, quotients, divisors, n / divisor, divisor, n)
}

// Once rows touch, the first one that ends at or above n also starts at or below it.
proof fn touching_rows_have(quotients: Magnitudes, divisors: Magnitudes, divisor: Int, n: Int) {
  require 1 <= divisors.low <= divisor <= divisors.high
  require divisor == divisors.high
    or quotients.low <= divisor * (quotients.high - quotients.low + 1)
  require quotients.low * divisor <= n
  require quotients.high == far or divisors.high == far or n < (quotients.high + 1) * divisors.high
  claim gives(:dividend, quotients, divisors, n)

  spec before = n / (quotients.high + 1)
  if quotients.high == far or before < divisor {
    row_has(quotients, divisors, divisor, n)
  } else {
    row_has(quotients, divisors, before + 1, n)
  }
}

// Between two rows, the one divisor and those above it give too little, and the rest too much.
proof fn between_rows(quotients: Magnitudes, divisors: Magnitudes, divisor: Int, gap: Span) {
  require divisor >= 1, quotients.high < far, 0 <= gap.low, gap.high < far
  require gap.low >= (quotients.high + 1) * (divisor - 1), gap.high < quotients.low * divisor
  claim is_vacant(:dividend, quotients, divisors, gap)
}
