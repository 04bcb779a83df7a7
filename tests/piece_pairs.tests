// Sets that make too many pairs of pieces to work through.

import rangeset { Limits, Range, RangeSet }

import ../helpers { singles }
import ./samples { Operator }

fn tens(low: Int, high: Int?) -> RangeSet { RangeSet.of([Range(low, high)]).in_steps(10) }

test "an unbounded set in steps can be multiplied" {
  set_time_limit(60s)
  area = tens(600, none).mul(tens(600, 3000))
  expect area.bounds() == Range(360_000, none) and not area.is_exact
  expect area.has(366_000) and area.has(372_100)
}

test "thousands of values in steps can be multiplied and divided by themselves" {
  set_time_limit(60s)
  size = tens(600, 60_000)
  area = size.mul(size)
  expect area.bounds() == Range(360_000, 3_600_000_000) and not area.is_exact
  expect size.div(size).ranges() == [Range(0, 100)]
}

test "a sum can be required to lie in an unbounded set in steps" {
  set_time_limit(60s)
  width = tens(600, 3000)
  narrowed = rangeset.narrow_add(width, width, RangeSet.at_least(0).in_steps(50))
  for set in [narrowed.left, narrowed.right] {
    expect set.ranges() == singles(600, 10, 241) and not set.is_exact
  }
}

test "a difference can be required to lie in an unbounded set in steps" {
  set_time_limit(60s)
  holes = RangeSet.at_least(0).in_steps(32)
  narrowed = rangeset.narrow_sub(tens(600, 3000), RangeSet.between(18, 18), holes)
  expect narrowed.left.ranges() == singles(690, 160, 15) and not narrowed.left.is_exact
  expect "{narrowed.right}" == "18 (approximate)"
}

test "a sum of unbounded sets in steps keeps its first gaps" {
  set_time_limit(60s)
  high: Int? = each(none, 3000)
  sum = tens(600, none).add(tens(600, high))
  expect sum.ranges() == singles(1200, 10, 63) + [Range(1830, none)] and not sum.is_exact
}

test "a million pairs are still exact" {
  set_time_limit(60s)
  size = tens(600, 10_590)
  sum = size.add(size, Limits { max_pieces: 5000 })
  expect sum.ranges() == singles(1200, 10, 1999) and sum.is_exact
}

test "a step limit above a million allows as many pairs" {
  set_time_limit(60s)
  (a, b) = (tens(600, 10_590), tens(600, 10_600))
  expect not a.add(b, Limits { max_pieces: 5000, max_steps: 1_000_999 }).is_exact
  expect a.add(b, Limits { max_pieces: 5000, max_steps: 1_001_000 }).is_exact
}

test "a low step limit still allows a million pairs" {
  set_time_limit(60s)
  size = tens(600, 10_590)
  expect size.add(size, Limits { max_pieces: 5000, max_steps: 0 }).is_exact
}

test "only as many gaps close as it takes to fit, narrowest first" {
  set_time_limit(60s)
  many = RangeSet.of(singles(0, 10, 1999) + [Range(5002, 5002), Range(7003, 7003)])
  few = RangeSet.of(singles(0, 100_000, 500))
  limits = Limits { max_pieces: 1_000_000 }
  for sum in [many.add(few, limits), few.add(many, limits)] {
    expect sum.has(5001) and not sum.has(7001) and not sum.is_exact
    expect sum.ranges().size == 1_000_000
  }
}

// Across both sets, every gap of 9 would close before any gap of 19.
test "two large sets share the pairs evenly, and each closes its own narrowest gaps" {
  set_time_limit(60s)
  (a, b) = (tens(0, 19_990), RangeSet.between(0, 39_980).in_steps(20))
  limits = Limits { max_pieces: 5000 }
  for sum in [a.add(b, limits), b.add(a, limits)] {
    expect sum.ranges() == singles(0, 10, 999) + [Range(9990, 59_970)] and not sum.is_exact
  }
}

test "a set of any size keeps its gaps beside a single piece" {
  set_time_limit(60s)
  size = RangeSet.between(0, 3_000_000).in_steps(3, max_steps: 2_000_000)
  expect size.neg(Limits { max_pieces: 2_000_000 }).is_exact
}

// Each set has 1,201 pieces, on both sides of zero.
test "past the limit, no value is lost and no operand gains one" {
  set_time_limit(120s)
  operator = each(Operator.all)
  (a, b) = (tens(-4000, 8000), RangeSet.between(-7000, 1400).in_steps(7))
  result = operator.forward(a, b, Limits {})
  plain = operator.forward(a.capped(1), b.capped(1), Limits { max_pieces: 1, max_steps: 0 })
  expect result.is_subset_of(plain) and not result.is_exact

  narrowed = operator.backward(a, b, tens(-6000, 6000), Limits {})
  expect narrowed.left.is_subset_of(a) and narrowed.right.is_subset_of(b)
  for x in -400..=800 by 50 {
    for y in -1000..=200 by 10 {
      (left, right) = (RangeSet.of_values([x * 10]), RangeSet.of_values([y * 7]))
      value = operator.forward(left, right, Limits {}).bounds()?.low else continue
      expect result.has(value)
      if value % 10 == 0 and value.abs() <= 6000 {
        expect narrowed.left.has(x * 10) and narrowed.right.has(y * 7)
      }
    }
  }
}
