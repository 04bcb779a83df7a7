// With the default limits, a result of real size should be just what listing it would give.

import random
import rangeset { Limits, Narrowed, Range, RangeSet }

import ../helpers { values_in }
import ../model { Cap }

data ShortRange { start: Int, length: Int } where -1000 <= start <= 1000 and 1 <= length <= 40
type ShortRanges = List<ShortRange> where 1 <= it.size <= 4

fn expect_as_listed(a: RangeSet, b: RangeSet, max_pieces: Int) {
  ys = values_in(b)
  listed = RangeSet.of_values(values_in(a).flat_map(x => ys.map(y => x * y)))
  expect a.mul(b, Limits { max_pieces }) == listed.capped(max_pieces)
}

test "the product of two long ranges" {
  set_time_limit(120s)
  expect_as_listed(RangeSet.between(1, 500), RangeSet.between(1, 500), 64)
  expect_as_listed(RangeSet.between(-300, 200), RangeSet.between(5000, 5300), 64)
  expect_as_listed(RangeSet.between(6, 10), RangeSet.between(-20_000, 20_000), 64)
}

test "the product of two sets of 64 pieces" {
  set_time_limit(120s)
  a = RangeSet.of(List.filled_by(64, i => Range(i * i * 7, i * i * 7 + i % 5)))
  b = RangeSet.of(List.filled_by(64, i => Range(i * 31 - 500, i * 31 - 497)))
  expect_as_listed(a, b, 64)
}

test "the product of scattered pieces" (left: ShortRanges, right: ShortRanges, extra_pieces: u8) {
  set_time_limit(120s)
  expect_as_listed(scattered_set(left), scattered_set(right), Int(extra_pieces) + 1)
}

fn scattered_set(ranges: ShortRanges) -> RangeSet {
  RangeSet.of(ranges.map(range => Range(range.start, range.start + range.length - 1)))
}

// These have too many pairs to list in a test, so the widths come from listing them once. A search
// that spent its steps in the middle of the table would keep gaps of 27 and 55.
test "a search that runs out of steps has still found the widest gaps" {
  expect narrowest_gap(RangeSet.between(1442, 3683).mul(RangeSet.between(5714, 8365))) == 982
  expect narrowest_gap(RangeSet.between(5208, 8257).mul(RangeSet.between(13_407, 15_240))) == 1274
}

fn narrowest_gap(set: RangeSet) -> Int? {
  set.as_exact()
    .complement(Limits { max_pieces: 65 })
    .ranges()
    .filter_map(gap => (try gap.high) - (try gap.low) + 1)
    .min()
}

// With the fewest steps that are promised to be enough, the search is closest to skipping the
// middle of the table, and with a high cap it would have to keep the gaps there.
test "a step for each pair is enough for a square table" {
  set_time_limit(120s)
  for low in [1, 2, 30, 1000] {
    for size in 1..=24 {
      a = RangeSet.between(low, low + size - 1)
      listed = RangeSet.of_values(model.results(values_in(a), values_in(a), (x, y) => x * y))
      for max_pieces in [2, 5, 20, 64, 1000] {
        expect a.mul(a, Limits { max_pieces, max_steps: size * size }) == listed.capped(max_pieces)
      }
    }
  }
}

data LongTable { first_row: Int, more_rows: Int, start: Int, length: Int, is_negative: Bool }
  where 1 <= first_row <= 12
    and 0 <= more_rows <= 4
    and 1 <= start <= 1_000_000
    and 300 <= length <= 2000

// Where the rows start mustn't matter to how much work it is to find their widest gaps.
test "a few long rows take few steps, wherever they start" (shape: LongTable, cap: Cap) {
  set_time_limit(120s)
  LongTable { first_row, more_rows, start, length, is_negative } = shape
  a = RangeSet.between(first_row, first_row + more_rows)
  columns = RangeSet.between(start, start + length)
  b = if is_negative { columns.neg() } else { columns }
  listed = RangeSet.of_values(model.results(values_in(a), values_in(b), (x, y) => x * y))
  limits = Limits { max_pieces: cap, max_steps: 600 }
  expect a.mul(b, limits) == listed.capped(cap) and b.mul(a, limits) == listed.capped(cap)
}

// Up to five numbers in a row, any two numbers, or one or two in a row times an unbounded range.
type Rows = run | scattered | endless

test "a few long rows take few steps when they start below zero" (seed: u64) {
  set_time_limit(120s)
  var rng = random.new(seed)
  for kind in Rows.all {
    first = 1 + rng.below(16)
    rows = match kind {
      :run => RangeSet.between(first, first + rng.below(5))
      :scattered => RangeSet.of_values([first, rng.below(33) - 16])
      :endless => RangeSet.between(first, first + rng.below(2))
    }

    (start, end) = (-1 - rng.below([3, 60, 500][rng.below(3)]), 300 + rng.below(1000))
    var columns = RangeSet.between(start, end)
    var listed =
      RangeSet.of_values(model.results(values_in(rows), values_in(columns), (x, y) => x * y))
    if kind is :endless {
      // The gaps repeat, so those further out are no wider, and would close first.
      columns = RangeSet.at_least(start)
      listed = RangeSet.of(listed.ranges() + [Range(first * end, none)])
    }

    for max_pieces in 1..=8 {
      limits = Limits { max_pieces, max_steps: 600 }
      expect rows.mul(columns, limits).ranges() == listed.capped(max_pieces).ranges()
      mirrored = listed.neg(Limits { max_pieces })
      expect columns.neg().mul(rows, limits).ranges() == mirrored.ranges()
    }
  }
}

test "a table whose rows lie far apart keeps every gap between them" {
  set_time_limit(120s)
  (low, high) = (1_000_000_000, 1_000_001_001)
  rows = List.filled_by(2500, i => Range((i + 1) * low, (i + 1) * high))
  product = RangeSet.between(1, 2500).mul(RangeSet.between(low, high), Limits { max_pieces: 2500 })
  expect product.ranges().size == rows.size
  for at, range in product.ranges() { expect range == rows[at] }
}

test "a max_steps above the default finds the gaps that the default can't" {
  set_time_limit(120s)
  a = RangeSet.between(1, 1100)
  max_pieces = 1100 * 1100
  expect not a.mul(a, Limits { max_pieces }).is_exact
  expect a.mul(a, Limits { max_pieces, max_steps: 1100 * 1100 }).is_exact
}

test "the quotients of a large dividend" {
  set_time_limit(120s)
  a = RangeSet.of([Range(-9_000_020, -9_000_000), Range(1_000_000_000, 1_000_000_005)])
  b = RangeSet.of([Range(-700, 900), Range(30_000, 33_000)])
  listed = RangeSet.of_values(model.results(values_in(a), values_in(b), model.divide))
  for max_pieces in [64, 100_000] {
    expect a.div(b, Limits { max_pieces }) == listed.capped(max_pieces)
  }
}

data Division { scale: Int, spread: Int, first_divisor: Int, more_divisors: Int, is_negative: Bool }
  where 1 <= scale <= 90_000
    and 0 <= spread <= 1_000_000
    and 1 <= first_divisor <= 100_000
    and 0 <= more_divisors <= 3000

// Each divisor gives one range, so these can be listed by divisor. There may be thousands of gaps
// of much the same width, and there are only steps for a few probes near each one that's kept.
test "a quotient finds its widest gaps without visiting the rest" (division: Division, cap: Cap) {
  set_time_limit(120s)
  Division { scale, spread, first_divisor, more_divisors, is_negative } = division
  size = scale * 100_000_000_000_000
  (low, high) = if is_negative { (-size - spread, -size) } else { (size, size + spread) }
  divisors = RangeSet.between(first_divisor, first_divisor + more_divisors)
  listed = RangeSet.of(values_in(divisors).map(y => Range(low / y, high / y)))
  limits = Limits { max_pieces: cap, max_steps: 500 }
  expect RangeSet.between(low, high).div(divisors, limits) == listed.capped(cap)
}

test "narrowing long ranges finds every gap, and keeps the widest" {
  set_time_limit(120s)
  (a, b) = (RangeSet.between(-6000, 6000), RangeSet.between(40, 140))
  products = RangeSet.of([Range(-55_441, -55_440), Range(200_000, 200_060)])
  expect_narrowed_as_listed(
    rangeset.narrow_mul(a, b, products),
    a,
    b,
    (x, y) => products.has(x * y),
  )
  (divisors, quotients) = (RangeSet.between(-45, 45), RangeSet.of_values([-130, 97]))
  expect_narrowed_as_listed(rangeset.narrow_div(a, divisors, quotients), a, divisors, (x, y) => {
    y != 0 and quotients.has(x / y)
  })
}

// These are too long for the model to cap. Neither operand has gaps of its own, so any gap may
// close.
fn expect_narrowed_as_listed(
  narrowed: Narrowed,
  a: RangeSet,
  b: RangeSet,
  is_solution: fn(Int, Int) -> Bool,
) {
  (xs, ys) = (values_in(a), values_in(b))
  lefts = RangeSet.of_values(xs.filter(x => ys.any(y => is_solution(x, y))))
  rights = RangeSet.of_values(ys.filter(y => xs.any(x => is_solution(x, y))))
  expect lefts.ranges().size > 64
  expect narrowed == Narrowed { left: lefts.capped(64), right: rights.capped(64) }
}

test "a long range that starts below zero keeps its widest gaps in few steps" {
  endless =
    RangeSet.at_least(-34).mul(RangeSet.between(14, 15), Limits { max_pieces: 5, max_steps: 600 })
  expect "{endless}" == "-510, -495, -480..=-14, 0, 14.. (approximate)"

  dozens = RangeSet.between(-10, 1_000_000)
    .mul(RangeSet.of_values([12]), Limits { max_pieces: 8, max_steps: 600 })
  expect "{dozens}" == "-120..=-36, -24, -12, 0, 12, 24, 36, 48..=12000000 (approximate)"
}
