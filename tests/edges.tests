// Short runs of huge numbers can be listed. So these tests compare whole results with the model
// where gaps are enormous, and where only some of the values overflow.

import big { Integer }
import rangeset { Limits, Range, RangeSet }

import ../helpers { bottom, expect_narrowed, top }
import ../model { Cap }
import ./samples { End, Operator, includes }

data HugeRun { start: End, extra: Int } where 0 <= extra <= 5
type HugeRuns = List<HugeRun> where 1 <= it.size <= 3

fn huge_values(runs: HugeRuns) -> List<Int> {
  model.tidy(runs.flat_map(run => run_from(run.start.value(), run.extra + 1)))
}

fn run_from(start: Int, count: Size) -> List<Int> {
  List.filled_by(count, i => start.saturating_add(i))
}

fn give(operator: Operator, x: Int, y: Int) -> Integer? {
  operator.apply(Integer.from_int(x), Integer.from_int(y))
}

fn expect_forward(operator: Operator, xs: [Int], ys: [Int], cap: Int) {
  results = xs.flat_map(x => ys.filter_map(y => give(operator, x, y)))
  beyond = results.filter(n => n.to_int() is none)
  (is_under, is_over) = (beyond.any(n => n.negative), beyond.any(n => not n.negative))

  // A value that overflows becomes an open end, from the nearest Int.
  values = model.tidy(results.map(n => n.to_int() else if n.negative { bottom } else { top }))
  pieces = model.capped(values, cap, (_, _) => true)
  set = operator.forward(RangeSet.of_values(xs), RangeSet.of_values(ys), Limits { max_pieces: cap })
  expect set.ranges() == pieces.map(
    ((low, high)) => Range(
      if is_under and low == bottom { none } else { low },
      if is_over and high == top { none } else { high },
    )
  )

  expect set.is_exact == (beyond.is_empty() and pieces == model.runs(values))
}

test "arithmetic on huge numbers agrees with the model" (a: HugeRuns, b: HugeRuns, cap: Cap) {
  for operator in Operator.all {
    for max_pieces in [Int(cap), cap * 8] {
      expect_forward(operator, huge_values(a), huge_values(b), max_pieces)
    }
  }
}

test "products that straddle an end of Int keep their widest gaps" {
  for factor in [2, 3, 7, 1 << 20, 3_037_000_499] {
    for end in [bottom, top] {
      for shift in 0..4 {
        (xs, ys) = (run_from(end / factor - shift, 4), run_from(factor - 1, 3))
        for cap in 1..=12 { expect_forward(:mul, xs, ys, cap) }
      }
    }
  }
}

// The required values are some of those that the operands give, so that there are solutions.
test "narrowing huge numbers agrees with the model" (
  a: HugeRuns,
  b: HugeRuns,
  picks: [u8; 4],
  cap: Cap,
) {
  (xs, ys) = (huge_values(a), huge_values(b))
  for operator in Operator.all {
    results = model.results(xs, ys, (x, y) => give(operator, x, y)?.to_int())
    required =
      RangeSet.of_values(picks.filter_map(at => results.get(Int(at) % max(results.size, 1))))
    narrowed = operator.backward(RangeSet.of_values(xs), RangeSet.of_values(ys), required, Limits {
      max_pieces: cap,
    })

    expect_narrowed(narrowed, xs, ys, cap, (x, y) => fits(operator, x, y, required))
  }
}

fn fits(operator: Operator, x: Int, y: Int, required: RangeSet) -> Bool {
  give(operator, x, y) is some(n) and includes(required, n)
}

test "a tie far from zero goes to the gap that's further out" {
  for start in [1 << 40, top - 4, bottom] {
    set = RangeSet.of_values([start, start + 2, start + 4]).capped(2)
    expect set.has(start + 3) == (start > 0) and set.has(start + 1) == (start < 0)
  }
}
