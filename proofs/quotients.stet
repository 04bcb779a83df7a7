part of quotients

proof fn row_has(dividends: Magnitudes, divisors: Magnitudes, divisor: Int, n: Int) {
  require divisors.low >= 1, divisors.has(divisor), n >= 0
  require dividends.low < (n + 1) * divisor, dividends.high == far or n * divisor <= dividends.high
  claim gives(:quotient, dividends, divisors, n)

  witness(:quotient, dividends, divisors, max(dividends.low, n * divisor), divisor, n)
}

// Once rows touch, the first one that starts at or below n also reaches it.
proof fn touching_rows_have(dividends: Magnitudes, divisors: Magnitudes, divisor: Int, n: Int) {
  require 1 <= divisors.low <= divisor <= divisors.high
  require dividends.low / divisor - divisor <= dividends.high - dividends.low + 1
  require dividends.low / divisors.high <= n < dividends.low / divisor
  claim gives(:quotient, dividends, divisors, n)

  spec before = dividends.low / (n + 1)
  row_has(dividends, divisors, before + 1, n)
}

// Between two rows, the one divisor and those above it give too little, and the rest too much.
proof fn between_rows(dividends: Magnitudes, divisors: Magnitudes, divisor: Int, gap: Span) {
  require divisor >= 2, divisors.low >= 1, dividends.high < far
  require gap.low > dividends.high / divisor, gap.high < dividends.low / (divisor - 1)
  claim is_vacant(:quotient, dividends, divisors, gap)
}
