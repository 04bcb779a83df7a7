// Finds the values that some of a network's slots have in its solutions.

import ./combinations
import ./network { Network, Slot }
import ./propagation { Progress }
import ./rangeset { Limits }
import ./spans { Span }

// The values of each slot that was asked for, before any cap.
pub data Answers { values: List<List<Span>>, is_exact: Bool }

// The first required_count steps are those of requirements, and any others are a formula's.
pub fn solve(network: Network, required_count: Size, wanted: [Slot], limits: Limits) -> Answers {
  var progress = Progress { network, required_count, steps_left: limits.max_steps }
  is_solved = progress.settle(limits)
  if progress.network.sets.any(set => set.is_empty()) {
    return Answers { values: wanted.map(_ => List<Span>()), is_exact: true }
  }

  are_sets_exact = network.sets.all(set => set.is_exact)
  if not is_solved
      and combinations.try_all(progress.network, wanted, limits.max_steps) is some(values) {
    return Answers { values, is_exact: are_sets_exact }
  }

  values = wanted.map(slot => copy progress.network.sets[slot].spans)
  Answers { values, is_exact: is_solved and are_sets_exact }
}
