// Finds the values that some of a network's slots have in its solutions.

import ./combinations
import ./network { Network, Slot }
import ./rangeset { Limits }
import ./spans { Span }

// The values of each slot that was asked for, before any cap.
pub data Answers { values: List<List<Span>>, is_exact: Bool }

pub fn solve(network: Network, wanted: [Slot], limits: Limits) -> Answers {
  if network.sets.any(set => set.is_empty()) {
    return Answers { values: wanted.map(_ => List<Span>()), is_exact: true }
  }

  if combinations.try_all(network, wanted, limits.max_steps) is some(values) {
    return Answers { values, is_exact: network.sets.all(set => set.is_exact) }
  }

  Answers { values: wanted.map(slot => copy network.sets[slot].spans), is_exact: false }
}
