// Finds the values that some of a network's slots have in its solutions. budget.stet says how
// the steps are spent, and what happens when they run out.

import ./budget
import ./combinations
import ./network { Network, Slot }
import ./propagation { Progress }
import ./rangeset { Limits }
import ./spans { Integer, Span, holds, is_inside }
import ./trees

// The values of each slot that was asked for, before any cap.
pub data Answers { values: List<List<Span>>, is_exact: Bool }

// The first required_count equations are those of requirements, and any others are a formula's.
pub fn solve(network: Network, required_count: Size, wanted: [Slot], limits: Limits) -> Answers {
  proved require required_count <= network.equations.size
    and every slot in wanted { slot < network.sets.size }
  proved require required_count == network.equations.size
    or every slot in wanted { slot == network.sets.size - 1 }
  claim terminates
  claim result.values.size == wanted.size
  claim every at in 0..wanted.size {
    is_answer(result.values[at], result.is_exact, network, wanted[at])
  }

  are_sets_exact = network.sets.all(set => set.is_exact)
  var progress = Progress(network, required_count, limits.max_steps)
  for stage in budget.stages {
    invariant progress.network.is_narrowing_of(network)
      and progress.required_count == required_count

    plan = stage.plan(progress.steps_left, limits) else continue
    is_solved = progress.settle(plan)
    if not is_solved and progress.was_cut_short() {
      progress.catch_up_on_bounds(budget.steps_for_bounds(limits))
    }

    proof trees.same_solutions(network, progress.network)
    if progress.network.sets.any(set => set.is_empty()) {
      return Answers { values: wanted.map(_ => List<Span>()), is_exact: true }
    }

    if is_solved {
      prove every slot in wanted {
        every n: Integer {
          if progress.network.sets[slot].includes(n.value) {
            progress.network.can_be(slot, n.value)
          }
        }
      } by {
        trees.settled_is_exact(progress.network, required_count, slot)
      }

      return Answers { values: sets_of(progress.network, wanted), is_exact: are_sets_exact }
    }

    if combinations.try_all(progress.network, wanted, limits.max_steps) is some(values) {
      return Answers { values, is_exact: are_sets_exact }
    }

    if progress.steps_left == 0 { break }
  }

  Answers { values: sets_of(progress.network, wanted), is_exact: false }
}

fn sets_of(network: Network, slots: [Slot]) -> List<List<Span>> {
  proved require every slot in slots { slot < network.sets.size }

  slots.map(slot => copy network.sets[slot].spans)
}

// The spans are a part of the slot's set, with every value that it has in a solution. If they're
// called exact, they have no others, and they're empty unless every set was exact.
pub spec fn is_answer(found: [Span], is_exact: Bool, network: Network, slot: Int) -> Bool {
  0 <= slot < network.sets.size
    and is_inside(found, network.sets[slot].spans)
    and (if is_exact { found.size == 0 or network.is_exact() })
    and every n: Integer {
      (if network.can_be(slot, n.value) { holds(found, n.value) })
        and (if is_exact and holds(found, n.value) { network.can_be(slot, n.value) })
    }
}
