// What tests in several files share. Unlike the model, these use the package.

import ./model
import ./rangeset { Narrowed, Range, RangeSet }

pub const top = Int.max_value()
pub const bottom = Int.min_value()

// Lists a bounded set's values.
pub fn values_in(set: RangeSet) -> List<Int> {
  set.ranges().flat_map(range => {
    (some(low), some(high)) = (range.low, range.high) else panic("the set is bounded")
    List.filled_by(high - low + 1, at => low + at)
  })
}

// Returns evenly spaced ranges of one value each.
pub fn singles(first: Int, spacing: Int, count: Size) -> List<Range> {
  List.filled_by(count, at => Range(first + spacing * at, first + spacing * at))
}

// Checks that a set has the model's pieces, and is marked exact just if those are all possible.
pub fn expect_pieces(set: RangeSet, pieces: [(Int, Int)], possible: [Int]) {
  expect set.ranges() == pieces.map(((low, high)) => Range(low, high))
  expect set.is_exact == (pieces == model.runs(possible))
}

// Checks that a result is just what the spec asks for, given the values that are really possible.
pub fn expect_result(set: RangeSet, possible: [Int], cap: Int) {
  values = model.tidy(possible)
  expect_pieces(set, model.capped(values, cap, (_, _) => true), values)
}

// Checks a narrowed operand or quantity in the same way, given the values that it had before.
pub fn expect_operand(set: RangeSet, before: [Int], possible: [Int], cap: Int) {
  expect_pieces(set, model.narrowed(before, possible, cap), possible)
  expect set.ranges().size <= max(cap, model.runs(before).size)
}

// Checks both operands against every pair of their values.
pub fn expect_narrowed(
  narrowed: Narrowed,
  xs: [Int],
  ys: [Int],
  cap: Int,
  is_solution: fn(Int, Int) -> Bool,
) {
  expect_operand(narrowed.left, xs, xs.filter(x => ys.any(y => is_solution(x, y))), cap)
  expect_operand(narrowed.right, ys, ys.filter(y => xs.any(x => is_solution(x, y))), cap)
}
