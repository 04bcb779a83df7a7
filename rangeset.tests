const top = Int.max_value()
const bottom = Int.min_value()

test "ranges are sorted, and joined where they overlap or touch" {
  set = RangeSet.of([Range(10, 12), Range(4, 5), Range(2, 3), Range(11, 11), Range(7, 7)])
  expect set.ranges() == [Range(2, 5), Range(7, 7), Range(10, 12)]
  expect "{set}" == "2..=5, 7, 10..=12"
  expect set.bounds() == Range(2, 12)
  expect set == RangeSet.of_values([12, 11, 10, 7, 5, 4, 3, 2, 2])
}

test "a range that ends before it starts is empty" {
  expect RangeSet.between(5, 2).is_empty()
  expect "{RangeSet.empty()}" == "empty"
  expect RangeSet.empty().bounds() is none
}

test "an end may have no bound" {
  set = RangeSet.of([Range(1, none), Range(none, -1)])
  expect "{set}" == "..=-1, 1.."
  expect set.has(bottom) and set.has(top) and not set.has(0)
  expect set.bounds() == Range(none, none)
  expect "{RangeSet.of([Range(0, none), Range(none, -1)])}" == ".."
}

test "the largest Int is an end like any other" {
  expect RangeSet.between(bottom, top).ranges() == [Range(bottom, top)]
  expect RangeSet.between(bottom, top) != RangeSet.all()
  expect RangeSet.at_least(top).ranges() == [Range(top, none)]
  expect RangeSet.at_most(bottom).ranges() == [Range(none, bottom)]
}
