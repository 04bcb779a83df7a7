// Formulas and requirements, broken into steps of one operation each.
//
// Each quantity, number and step's result has a slot, which holds the set that it must lie in. A
// name has the same slot wherever it appears.

import ./rangeset { RangeSet }
import ./spans { far }

// A comparison gives 0 if it holds. Otherwise it gives no value, just as dividing by 0 doesn't.
pub type Operation = plus | minus | times | over | equal | unequal | less | at_most

pub fn Operation.is_comparison(self) -> Bool { self is :equal | :unequal | :less | :at_most }

// It's wider than an Int, so that a product which a later step brings back is still exact.
pub type Value = i128 where -far < it < far

pub type Outcome = value(Value) | nothing | overflow

pub fn Operation.apply(self, x: Value, y: Value) -> Outcome {
  wide: i128? = match self {
    :plus => i128(x).checked_add(y)
    :minus => i128(x).checked_sub(y)
    :times => i128(x).checked_mul(y)
    :over => if y == 0 { return :nothing } else { x / y }
    :equal => if x == y { 0 } else { return :nothing }
    :unequal => if x != y { 0 } else { return :nothing }
    :less => if x < y { 0 } else { return :nothing }
    :at_most => if x <= y { 0 } else { return :nothing }
  }

  if wide is some(n) and -far < n < far { :value(n) } else { :overflow }
}

pub type Slot = Size

pub data Step { operation: Operation, left: Slot, right: Slot, out: Slot }

pub type Role = left | right | out

pub fn Step.slot(self, role: Role) -> Slot {
  match role {
    :left => @left
    :right => @right
    :out => @out
  }
}

pub fn is_single(set: RangeSet) -> Bool { set.spans is [span] and span.low == span.high }

pub type Network { pub readonly sets: List<RangeSet>, pub readonly steps: List<Step> }

pub fn Network.new() -> Network { Network { sets: [], steps: [] } }

pub fn Network.add_slot(edit self, take set: RangeSet) -> Slot {
  @sets.push(set)
  @sets.size - 1
}

// Whether no slot is an operand twice, which means that no name appears twice.
pub fn Network.is_tree(self) -> Bool {
  var is_used = List.filled(@sets.size, false)
  for step in @steps {
    if is_used[step.left] or is_used[step.right] or step.left == step.right { return false }
    is_used[step.left] = true
    is_used[step.right] = true
  }

  true
}

pub fn Network.replace_set(edit self, slot: Slot, take set: RangeSet) { @sets[slot] = set }

pub fn Network.add_number(edit self, n: Int) -> Slot { @add_slot(RangeSet.between(n, n)) }

// Returns the slot of the step's result, which must lie in `allowed`.
pub fn Network.add_step(
  edit self,
  left: Slot,
  operation: Operation,
  right: Slot,
  take allowed: RangeSet = RangeSet.all(),
) -> Slot {
  out = @add_slot(allowed)
  @steps.push(Step { operation, left, right, out })
  out
}
