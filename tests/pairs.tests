// Sets that make too many pairs of pieces to work through.

import rangeset { Limits, Range, RangeSet }

fn tens(low: Int, high: Int?) -> RangeSet { RangeSet.of([Range(low, high)]).in_steps(10) }

fn singles(first: Int, step: Int, count: Size) -> List<Range> {
  List.filled_by(count, i => Range(first + step * i, first + step * i))
}

test "an unbounded set in steps can be multiplied" {
  set_time_limit(60s)
  area = tens(600, none).mul(tens(600, 3000))
  expect area.bounds() == Range(360_000, none) and not area.is_exact
  expect area.has(366_000) and area.has(372_100)
}

test "thousands of values in steps can be multiplied and divided by themselves" {
  set_time_limit(60s)
  size = tens(600, 60_000)
  area = size.mul(size)
  expect area.bounds() == Range(360_000, 3_600_000_000) and not area.is_exact
  expect size.div(size).ranges() == [Range(0, 100)]
}

test "a sum can be required to lie in an unbounded set in steps" {
  set_time_limit(60s)
  width = tens(600, 3000)
  narrowed = rangeset.narrow_add(width, width, RangeSet.at_least(0).in_steps(50))
  for set in [narrowed.left, narrowed.right] {
    expect set.ranges() == singles(600, 10, 241) and not set.is_exact
  }
}

test "a difference can be required to lie in an unbounded set in steps" {
  set_time_limit(60s)
  holes = RangeSet.at_least(0).in_steps(32)
  narrowed = rangeset.narrow_sub(tens(600, 3000), RangeSet.between(18, 18), holes)
  expect narrowed.left.ranges() == singles(690, 160, 15) and not narrowed.left.is_exact
  expect "{narrowed.right}" == "18 (approximate)"
}

test "a sum of unbounded sets in steps keeps its first gaps" {
  set_time_limit(60s)
  high: Int? = each(none, 3000)
  sum = tens(600, none).add(tens(600, high))
  expect sum.ranges() == singles(1200, 10, 63) + [Range(1830, none)] and not sum.is_exact
}

test "a million pairs are still exact" {
  set_time_limit(60s)
  size = tens(600, 10_590)
  sum = size.add(size, Limits { max_pieces: 5000 })
  expect sum.ranges() == singles(1200, 10, 1999) and sum.is_exact
}
