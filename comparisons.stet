// Narrows a comparison, which needs no search and pairs no pieces up.

import ./goals { Goal }
import ./network { Operation }
import ./spans { Integer, Marked, Span, everything, far, holds, intersect, is_normal, is_set }

pub fn find(goal: Goal) -> Marked {
  proved require goal.has_sets() and goal.operation.is_comparison()
  claim goal.is_met_by(result)

  Marked { spans: supported_values(goal), is_exact: true }
}

fn supported_values(goal: Goal) -> List<Span> {
  proved require goal.has_sets() and goal.operation.is_comparison()
  claim is_normal(result)
  claim every n: Integer { holds(result, n.value) == goal.supports(n.value) }

  Goal { operation, role, left, right, out } = goal
  if spans.find(out, 0) is none { return [] }
  if role is :right { return intersect(right, partners(operation, false, left)) }
  lefts = intersect(left, partners(operation, true, right))
  proof spans.ends_are_held(lefts)
  if role is :left or lefts.is_empty() { lefts } else { [Span { low: 0, high: 0 }] }
}

// Returns each n that compares as it should with some value of `other`.
fn partners(operation: Operation, is_on_left: Bool, other: [Span]) -> List<Span> {
  proved require operation.is_comparison() and is_set(other)
  claim is_normal(result)
  claim every n: Integer {
    holds(result, n.value) == has_partner(operation, is_on_left, other, n.value)
  } by {
    ends_decide(operation, is_on_left, other, n.value)
  }

  [first, ..] = other else return []
  (low, high) = (first.low, other[other.size - 1].high)
  if operation is :equal { return copy other }
  if operation is :unequal {
    return if low == high { spans.complement(other) } else { [everything] }
  }

  margin = if operation is :less { 1 } else { 0 }
  if is_on_left {
    [Span { low: -far, high: if high == far { far } else { high - margin } }]
  } else {
    [Span { low: if low == -far { -far } else { low + margin }, high: far }]
  }
}

spec fn has_partner(operation: Operation, is_on_left: Bool, other: [Span], n: Int) -> Bool {
  any m: Integer { is_partner(operation, is_on_left, other, n, m.value) }
}

spec fn is_partner(operation: Operation, is_on_left: Bool, other: [Span], n: Int, m: Int) -> Bool {
  holds(other, m) and if is_on_left { operation.gives(n, m, 0) } else { operation.gives(m, n, 0) }
}

// Shows the prover which partners to try.
proof fn ends_decide(operation: Operation, is_on_left: Bool, other: [Span], n: Int) {
  claim if other.size > 0 {
    every m in [n, other[0].low, other[other.size - 1].high, -far - n.abs(), far + n.abs()] {
      if is_partner(operation, is_on_left, other, n, m) {
        has_partner(operation, is_on_left, other, n)
      }
    }
  }
}
