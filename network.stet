// Formulas and requirements, broken into equations of one operation each, as in out = left + right.
//
// Each quantity, number and equation's result has a slot, which holds the set that it must lie in.
// A name has the same slot wherever it appears.

import ./rangeset { Limits, RangeSet }
import ./spans { Integer, Span, far, holds, is_inside }

// A comparison gives 0 if it holds. Otherwise it gives no value, just as dividing by 0 doesn't.
// A square is a product whose operands are the same name, and so have the same value.
pub type Operation = plus | minus | times | square | over | equal | unequal | less | at_most

// Whether the operation gives z for x and y, in true integers.
pub spec fn Operation.gives(self, x: Int, y: Int, z: Int) -> Bool {
  match self {
    :plus => x + y == z
    :minus => x - y == z
    :times => x * y == z
    :square => x == y and x * y == z
    :over => y != 0 and x / y == z
    :equal => x == y and z == 0
    :unequal => x != y and z == 0
    :less => x < y and z == 0
    :at_most => x <= y and z == 0
  }
}

pub fn Operation.is_comparison(self) -> Bool { self is :equal | :unequal | :less | :at_most }

// It's wider than an Int, so that a product which a later operation brings back is still exact.
pub type Value = i128 where -far < it < far

pub type Outcome = value(Value) | nothing | overflow

pub fn Operation.apply(self, x: Value, y: Value) -> Outcome {
  claim if result is :value(z) { @gives(x, y, z) }
  claim every z: Integer {
    if @gives(x, y, z.value) { result is :overflow or result is :value(n) and n == z.value }
  }

  wide: i128? = match self {
    :plus => i128(x).checked_add(y)
    :minus => i128(x).checked_sub(y)
    :times => i128(x).checked_mul(y)
    :square => if x == y { i128(x).checked_mul(y) } else { return :nothing }
    :over => if y == 0 { return :nothing } else { x / y }
    :equal => if x == y { 0 } else { return :nothing }
    :unequal => if x != y { 0 } else { return :nothing }
    :less => if x < y { 0 } else { return :nothing }
    :at_most => if x <= y { 0 } else { return :nothing }
  }

  if wide is some(n) and -far < n < far { :value(n) } else { :overflow }
}

pub type Slot = Size

pub data Equation { operation: Operation, left: Slot, right: Slot, out: Slot }

pub type Role = left | right | out

// Whether n is in the set that has this role, and fits some values of the other two.
pub spec fn is_supported(
  operation: Operation,
  role: Role,
  left: [Span],
  right: [Span],
  out: [Span],
  n: Int,
) -> Bool {
  match role {
    :left => holds(left, n) and any y: Integer {
      any z: Integer {
        holds(right, y.value) and holds(out, z.value) and operation.gives(n, y.value, z.value)
      }
    }
    :right => holds(right, n) and any x: Integer {
      any z: Integer {
        holds(left, x.value) and holds(out, z.value) and operation.gives(x.value, n, z.value)
      }
    }
    :out => holds(out, n) and any x: Integer {
      any y: Integer {
        holds(left, x.value) and holds(right, y.value) and operation.gives(x.value, y.value, n)
      }
    }
  }
}

pub spec fn Role.pick(self, left: [Span], right: [Span], out: [Span]) -> [Span] {
  match self {
    :left => left
    :right => right
    :out => out
  }
}

pub fn Equation.slot(self, role: Role) -> Slot {
  match role {
    :left => @left
    :right => @right
    :out => @out
  }
}

pub fn is_single(set: RangeSet) -> Bool { set.spans is [span] and span.low == span.high }

pub type Network { pub readonly sets: List<RangeSet>, pub readonly equations: List<Equation> }
  // An equation's result has a new slot, which comes after those of its operands.
  claim every equation in @equations {
    equation.left < equation.out and equation.right < equation.out and equation.out < @sets.size
  }
  claim every j in 0..@equations.size {
    every i in 0..j { @equations[i].out < @equations[j].out }
  }

// A value for each slot, of any size.
pub spec data Assignment { values: List<Int> }

pub spec fn Network.allows(self, values: [Int]) -> Bool {
  values.size == @sets.size and every slot in 0..values.size { @sets[slot].includes(values[slot]) }
}

pub spec fn Equation.is_met(self, values: [Int]) -> Bool {
  max(max(@left, @right), @out) < values.size
    and @operation.gives(values[@left], values[@right], values[@out])
}

pub spec fn Network.is_solution(self, values: [Int]) -> Bool {
  @allows(values) and every equation in @equations { equation.is_met(values) }
}

// Whether the slot has this value in some solution.
pub spec fn Network.can_be(self, slot: Int, n: Int) -> Bool {
  0 <= slot < @sets.size
    and any each: Assignment { @is_solution(each.values) and each.values[slot] == n }
}

// Slots and equations have only been added.
pub spec fn Network.extends(self, before: Network) -> Bool {
  before.sets.is_prefix_of(@sets) and before.equations.is_prefix_of(@equations)
}

// The sets have gained no value, and lost none that a solution has.
pub spec fn Network.is_narrowing_of(self, before: Network) -> Bool {
  @equations == before.equations
    and @sets.size == before.sets.size
    and (every slot in 0..@sets.size { is_inside(@sets[slot].spans, before.sets[slot].spans) })
    and every each: Assignment {
      if before.is_solution(each.values) { @allows(each.values) }
    }
}

pub spec fn Network.is_exact(self) -> Bool {
  every set in @sets { set.is_exact }
}

pub spec fn Network.has_no_empty_set(self) -> Bool {
  every set in @sets { set.spans.size > 0 }
}

pub spec fn Equation.takes(self, slot: Int) -> Bool { slot == @left or slot == @right }

pub spec fn share_no_operand(equations: [Equation]) -> Bool {
  every j in 0..equations.size {
    equations[j].left != equations[j].right and every i in 0..j {
      not equations[i].takes(equations[j].left) and not equations[i].takes(equations[j].right)
    }
  }
}

pub fn Network.new() -> Network { Network { sets: [], equations: [] } }

pub fn Network.add_slot(edit self, take set: RangeSet) -> Slot {
  @sets.push(set)
  @sets.size - 1
}

// Whether no slot is an operand twice, which means that no name appears twice.
pub fn Network.is_tree(self) -> Bool {
  claim result == share_no_operand(@equations)

  var is_used = List.filled(@sets.size, false)
  for at, equation in @equations {
    invariant every slot in 0..is_used.size {
      is_used[slot] == any done in @equations[..at] { done.takes(slot) }
    }

    if is_used[equation.left] or is_used[equation.right] or equation.left == equation.right {
      return false
    }

    is_used[equation.left] = true
    is_used[equation.right] = true
  }

  true
}

// Returns the same equations, with the gaps in each set filled in.
pub fn Network.outline(self) -> Network {
  claim result.equations == @equations and result.sets.size == @sets.size
  claim every slot in 0..@sets.size { is_inside(@sets[slot].spans, result.sets[slot].spans) }

  Network {
    sets: @sets.map(set => rangeset.finish(spans.hull(set.spans), false, Limits {})),
    equations: @equations,
  }
}

// Cuts each set down to the other network's set in the same slot. Returns true if any lost a value.
pub fn Network.trim_to(edit self, other: Network) -> Bool {
  proved require other.sets.size == @sets.size
  claim @equations == old @equations and @sets.size == old @sets.size
  claim every slot in 0..@sets.size { is_overlap(@sets[slot], (old @sets)[slot], other.sets[slot]) }

  var has_changed = false
  for slot, allowed in other.sets {
    own = @sets[slot].spans
    kept = spans.intersect(own, allowed.spans)
    if kept == own { continue }
    @sets[slot] = rangeset.finish_uncapped(kept, false, own)
    has_changed = true
  }

  has_changed
}

// The set has what a and b share, and nothing that a doesn't have.
pub spec fn is_overlap(set: RangeSet, a: RangeSet, b: RangeSet) -> Bool {
  is_inside(set.spans, a.spans) and every n: Integer {
    if a.includes(n.value) and b.includes(n.value) { set.includes(n.value) }
  }
}

pub fn Network.replace_set(edit self, slot: Slot, take set: RangeSet) {
  proved require slot < @sets.size

  @sets[slot] = set
}

pub fn Network.add_number(edit self, n: Int) -> Slot { @add_slot(RangeSet.between(n, n)) }

// Returns the slot of the equation's result, which must lie in `allowed`.
pub fn Network.add_equation(
  edit self,
  left: Slot,
  operation: Operation,
  right: Slot,
  take allowed: RangeSet = RangeSet.all(),
) -> Slot {
  proved require left < @sets.size and right < @sets.size

  out = @add_slot(allowed)
  @equations.push(Equation { operation, left, right, out })
  out
}
