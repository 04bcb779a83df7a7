import ./model { Cap, Sample, values_of }

const top = Int.max_value()
const bottom = Int.min_value()

test "ranges are sorted, and joined where they overlap or touch" {
  set = RangeSet.of([Range(10, 12), Range(4, 5), Range(2, 3), Range(11, 11), Range(7, 7)])
  expect set.ranges() == [Range(2, 5), Range(7, 7), Range(10, 12)]
  expect "{set}" == "2..=5, 7, 10..=12"
  expect set.bounds() == Range(2, 12)
  expect set == RangeSet.of_values([12, 11, 10, 7, 5, 4, 3, 2, 2])
}

test "a range that ends before it starts is empty" {
  expect RangeSet.between(5, 2).is_empty()
  expect "{RangeSet.empty()}" == "empty"
  expect RangeSet.empty().bounds() is none
}

test "an end may have no bound" {
  set = RangeSet.of([Range(1, none), Range(none, -1)])
  expect "{set}" == "..=-1, 1.."
  expect set.has(bottom) and set.has(top) and not set.has(0)
  expect set.bounds() == Range(none, none)
  expect "{RangeSet.of([Range(0, none), Range(none, -1)])}" == ".."
}

test "the largest Int is an end like any other" {
  expect RangeSet.between(bottom, top).ranges() == [Range(bottom, top)]
  expect RangeSet.between(bottom, top) != RangeSet.all()
  expect RangeSet.at_least(top).ranges() == [Range(top, none)]
  expect RangeSet.at_most(bottom).ranges() == [Range(none, bottom)]
}

// Checks that a result is just what the spec asks for, given the values that are really possible.
fn expect_result(set: RangeSet, possible: [Int], cap: Int) {
  values = model.tidy(possible)
  expect set.ranges() == model.capped(values, cap, (_, _) => true).map(((a, b)) => Range(a, b))
  expect set.is_exact == (model.runs(values).size <= cap)
}

test "the narrowest gap closes first" {
  set = RangeSet.of_values([0, 10, 12, 17, 100])
  expect set.capped(5) == set
  expect "{set.capped(4)}" == "0, 10..=12, 17, 100 (approximate)"
  expect "{set.capped(3)}" == "0, 10..=17, 100 (approximate)"
  expect "{set.capped(1)}" == "0..=100 (approximate)"
  expect "{set.capped(1).as_exact()}" == "0..=100"
}

test "of gaps that are equally narrow, the furthest from zero closes first" {
  set = RangeSet.of_values([-4, -2, 0, 2, 4, 6])
  expect "{set.capped(5)}" == "-4, -2, 0, 2, 4..=6 (approximate)"
  expect "{set.capped(4)}" == "-4..=-2, 0, 2, 4..=6 (approximate)"
}

test "a gap may be wider than the largest Int" {
  set = RangeSet.of([Range(none, bottom), Range(top - 2, top - 2), Range(top, none)])
  expect set.capped(2).ranges() == [Range(none, bottom), Range(top - 2, none)]
}

test "capping agrees with the model" (a: Sample, b: Sample, cap: Cap) {
  values = values_of(a) + values_of(b).map(n => n * 3)
  expect_result(RangeSet.of_values(values).capped(cap), values, cap)
}
