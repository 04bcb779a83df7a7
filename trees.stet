// Says, for claims, why one round is enough when no name appears twice. The equations then form
// trees, and a value that fits its own equation can be extended to a solution, one equation at a
// time.

part proofs/trees

import ./network { Assignment, Network, Role, is_single, is_supported, share_no_operand }
import ./spans { Integer, is_inside }

// Each value of the set that has this role in the equation fits some values of the other two.
pub spec fn has_support(network: Network, at: Int, role: Role) -> Bool {
  opaque
  equation = network.equations.get(at) else return false
  every n: Integer {
    if network.sets[equation.slot(role)].includes(n.value) { fits(network, at, role, n.value) }
  }
}

pub spec fn fits(network: Network, at: Int, role: Role, n: Int) -> Bool {
  equation = network.equations.get(at) else return false
  sets = network.sets
  is_supported(
    equation.operation,
    role,
    sets[equation.left].spans,
    sets[equation.right].spans,
    sets[equation.out].spans,
    n,
  )
}

pub spec fn is_undone(network: Network, at: Int) -> Bool {
  equation = network.equations.get(at) else return false
  (is_single(network.sets[equation.left]) or has_support(network, at, :left))
    and (is_single(network.sets[equation.right]) or has_support(network, at, :right))
}

// This is what a round leaves if it fills nothing in.
pub spec fn is_settled(network: Network, required_count: Int) -> Bool {
  share_no_operand(network.equations)
    and (every at in 0..network.equations.size { has_support(network, at, :out) })
    and every at in 0..required_count { is_undone(network, at) }
}

// The set that has this role in the equation has lost only values that don't fit, and no other
// changed.
pub spec fn shrinks(before: Network, after: Network, at: Int, role: Role) -> Bool {
  equation = before.equations.get(at) else return false
  slot = equation.slot(role)
  after.equations == before.equations
    and after.sets.size == before.sets.size
    and (every other in 0..after.sets.size {
      other == slot or after.sets[other] == before.sets[other]
    })
    and is_inside(after.sets[slot].spans, before.sets[slot].spans)
    and every n: Integer {
      if fits(before, at, role, n.value) { after.sets[slot].includes(n.value) }
    }
}

pub proof fn solutions_are_kept(before: Network, after: Network, at: Int, role: Role) {
  require shrinks(before, after, at, role)
  claim after.is_narrowing_of(before)
}

// In a tree, narrowing one set undoes none of the work that the round has done so far.
pub proof fn support_is_kept(before: Network, after: Network, at: Int, role: Role) {
  require share_no_operand(before.equations), before == after or shrinks(before, after, at, role)
  claim every i in 0..before.equations.size {
    if (role != :out or i <= at) and has_support(before, i, :out) { has_support(after, i, :out) }
  } by {
    one_support_is_kept(before, after, at, role, i, :out)
  }

  claim every i in 0..before.equations.size {
    if role != :out and i >= at {
      (if has_support(before, i, :left) { has_support(after, i, :left) })
        and (if has_support(before, i, :right) { has_support(after, i, :right) })
    }
  } by {
    // No other equation shares the left operand.
    one_support_is_kept(before, after, at, role, i, :left)

    // The reason is the same for the right one.
    one_support_is_kept(before, after, at, role, i, :right)
  }
}

// Each value that's left in the slot is part of a solution. That's so of every slot if all of the
// equations were undone, and otherwise of the last.
pub proof fn settled_is_exact(network: Network, required_count: Int, slot: Int) {
  require is_settled(network, required_count),
    network.has_no_empty_set(),
    0 <= slot < network.sets.size
  require required_count == network.equations.size or slot == network.sets.size - 1
  claim every n: Integer {
    if network.sets[slot].includes(n.value) { network.can_be(slot, n.value) }
  } by {
    extend(network, required_count, 0, slot, n.value)
  }
}

pub proof fn same_solutions(before: Network, after: Network) {
  require after.is_narrowing_of(before)
  claim every slot in 0..before.sets.size {
    every n: Integer {
      before.can_be(slot, n.value) == after.can_be(slot, n.value)
        and if before.can_be(slot, n.value) { after.sets[slot].includes(n.value) }
    }
  }
}

pub proof fn is_witness(network: Network, solution: [Int], slot: Int) {
  require network.is_solution(solution), 0 <= slot < solution.size
  claim network.can_be(slot, solution[slot])
}
