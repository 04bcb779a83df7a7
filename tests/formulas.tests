// Formulas of two operations, whose first may give values that don't fit in an Int.

import big { Integer }
import rangeset { RangeSet }

import ../helpers { bottom, top }
import ./samples { Effort, Operator, Pieces, includes, pick, set_of }

fn only(n: Int) -> RangeSet { RangeSet.of_values([n]) }

test "a later operation brings back a value that overflowed" {
  square = only(1 << 40).mul(only(1 << 40))
  expect "{square}" == "{top}.. (approximate)"
  expect "{square.div(only(1 << 40))}" == "{(1 << 23) - 1}.. (approximate)"
  expect "{square.div(square)}" == "0.. (approximate)"
  expect "{square.sub(square)}" == ".. (approximate)"
  expect "{only(top).add(only(5)).sub(only(7))}" == "{top - 7}.. (approximate)"
  expect "{only(bottom).neg().neg()}" == "..={-top} (approximate)"
  expect "{square.mul(only(0))}" == "0 (approximate)"
}

test "narrowing goes back through an operation that overflowed" {
  factor = only(1 << 40)
  quotient = rangeset.narrow_div(factor.mul(factor), only(1 << 50), only(1 << 30))
  expect "{quotient.left}" == "{top}.. (approximate)"
  expect rangeset.narrow_mul(factor, factor, quotient.left).left.has(1 << 40)
}

test "a formula loses no value" (
  sets: [Pieces; 3],
  first: Operator,
  second: Operator,
  effort: Effort,
) {
  (a, b, c) = (set_of(sets[0]), set_of(sets[1]), set_of(sets[2]))
  inner = first.forward(a, b, effort.limits())
  on_left = second.forward(inner, c, effort.limits())
  on_right = second.forward(c, inner, effort.limits())
  zs = pick(c)
  for middle in pick(a).flat_map(x => pick(b).filter_map(y => first.apply(x, y))) {
    for z in zs {
      if second.apply(middle, z) is some(n) { expect includes(on_left, n) }
      if second.apply(z, middle) is some(n) { expect includes(on_right, n) }
    }
  }
}

// Each solution is made to order, since generated sets would seldom have one for a narrow result.
test "narrowing a formula to one result keeps the values that gave it" (
  sets: [Pieces; 3],
  choices: [u8; 3],
  effort: Effort,
) {
  (a, b, c) = (set_of(sets[0]), set_of(sets[1]), set_of(sets[2]))
  (x, y, z) = (choose(a, choices[0]), choose(b, choices[1]), choose(c, choices[2]))
  limits = effort.limits()
  for first in Operator.all {
    middle = first.apply(x, y) else continue
    inner = first.forward(a, b, limits)
    for second in Operator.all {
      n = second.apply(middle, z) else continue
      outer = second.backward(inner, c, around(n), limits)
      narrowed = first.backward(a, b, outer.left, limits)
      expect includes(narrowed.left, x) and includes(narrowed.right, y) and includes(outer.right, z)
    }
  }
}

fn choose(set: RangeSet, choice: u8) -> Integer {
  values = pick(set)
  values[Int(choice) % values.size]
}

// Returns the smallest set that has n.
fn around(n: Integer) -> RangeSet {
  if n.to_int() is some(int) { return only(int) }
  if n.negative { RangeSet.at_most(bottom) } else { RangeSet.at_least(top) }
}
