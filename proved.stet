// Laws about formulas, in which one operation's result is the next one's operand.
//
// An approximate operand has values that can't really occur, so these laws speak of those that can:
// `in_a(n)` says whether n is one of a's. Each law gives for a result just what it asks of the
// operands, so they carry through any number of operations.

import ./kinds { Kind, relates }
import ./rangeset { Limits, Narrowed, RangeSet, narrow_add, narrow_div, narrow_mul, narrow_sub }
import ./spans { Integer }

// The set has every value that can occur, and no others if it's exact.
pub spec fn stands_for(set: RangeSet, can_occur: fn(Int) -> Bool) -> Bool {
  every n: Integer {
    (if can_occur(n.value) { set.includes(n.value) })
      and (if set.is_exact and set.includes(n.value) { can_occur(n.value) })
  }
}

pub proof fn forward_operations_compose(
  a: RangeSet,
  b: RangeSet,
  in_a: fn(Int) -> Bool,
  in_b: fn(Int) -> Bool,
  limits: Limits,
) {
  require stands_for(a, in_a), stands_for(b, in_b)
  claim stands_for(a.capped(limits.max_pieces), in_a)
  claim stands_for(a.union(b, limits), n => in_a(n) or in_b(n))
  claim stands_for(a.intersection(b, limits), n => in_a(n) and in_b(n))
  claim stands_for(a.difference(b, limits), n => in_a(n) and not in_b(n))
  claim stands_for(a.complement(limits), n => not in_a(n))
  claim stands_for(a.neg(limits), n => in_a(-n))
  claim stands_for(a.add(b, limits), n => any_pair(in_a, in_b, (x, y) => x + y == n))
  claim stands_for(a.sub(b, limits), n => any_pair(in_a, in_b, (x, y) => x - y == n))
  claim if a.mul(b, limits) returns product {
    stands_for(product, n => any_pair(in_a, in_b, (x, y) => x * y == n))
  }

  claim if a.div(b, limits) returns quotient {
    stands_for(quotient, n => any_pair(in_a, in_b, (x, y) => y != 0 and x / y == n))
  }

  // These hints save the proof a long search.
  if a.mul(b, limits) returns product { searches_compose(:product, a, b, product, in_a, in_b) }
  if a.div(b, limits) returns quotient { searches_compose(:quotient, a, b, quotient, in_a, in_b) }
}

proof fn searches_compose(
  kind: Kind,
  a: RangeSet,
  b: RangeSet,
  found: RangeSet,
  in_a: fn(Int) -> Bool,
  in_b: fn(Int) -> Bool,
) {
  require stands_for(a, in_a), stands_for(b, in_b)
  require if found.is_exact { found.is_empty() or a.is_exact and b.is_exact }
  require stands_for(
    found,
    n => any_pair(x => a.includes(x), y => b.includes(y), (x, y) => relates(kind, x, y, n)),
  )
  claim stands_for(found, n => any_pair(in_a, in_b, (x, y) => relates(kind, x, y, n)))
}

pub proof fn in_steps_composes(
  a: RangeSet,
  in_a: fn(Int) -> Bool,
  step: rangeset.StepSize,
  start: Int,
  max_steps: Size,
) {
  require stands_for(a, in_a)
  claim if a.in_steps(step, start, max_steps) returns stepped {
    stands_for(stepped, n => in_a(n) and (n - start) % step == 0)
  }
}

pub proof fn backward_operations_compose(
  a: RangeSet,
  b: RangeSet,
  c: RangeSet,
  in_a: fn(Int) -> Bool,
  in_b: fn(Int) -> Bool,
  in_c: fn(Int) -> Bool,
  limits: Limits,
) {
  require stands_for(a, in_a), stands_for(b, in_b), stands_for(c, in_c)
  claim if narrow_add(a, b, c, limits) returns narrowed {
    stands_for_solutions(narrowed, (x, y) => in_a(x) and in_b(y) and in_c(x + y))
  }

  claim if narrow_sub(a, b, c, limits) returns narrowed {
    stands_for_solutions(narrowed, (x, y) => in_a(x) and in_b(y) and in_c(x - y))
  }

  claim if narrow_mul(a, b, c, limits) returns narrowed {
    stands_for_solutions(narrowed, (x, y) => in_a(x) and in_b(y) and in_c(x * y))
  }

  claim if narrow_div(a, b, c, limits) returns narrowed {
    stands_for_solutions(narrowed, (x, y) => in_a(x) and in_b(y) and y != 0 and in_c(x / y))
  }
}

pub spec fn any_pair(
  in_a: fn(Int) -> Bool,
  in_b: fn(Int) -> Bool,
  fits: fn(Int, Int) -> Bool,
) -> Bool {
  any x: Integer {
    any y: Integer { in_a(x.value) and in_b(y.value) and fits(x.value, y.value) }
  }
}

pub spec fn stands_for_solutions(narrowed: Narrowed, is_solution: fn(Int, Int) -> Bool) -> Bool {
  stands_for(narrowed.left, x => any y: Integer { is_solution(x, y.value) })
    and stands_for(narrowed.right, y => any x: Integer { is_solution(x.value, y) })
}
