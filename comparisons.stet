// The numbers that can stand on one side of a comparison, given the values on its other side.

import ./network { Operation }
import ./spans { Integer, Span, everything, far, holds, is_normal, is_set }

// Returns each n that compares as it should with some value of `other`.
pub fn partners(operation: Operation, is_on_left: Bool, other: [Span]) -> List<Span> {
  proved require operation.is_comparison() and is_set(other)
  claim is_normal(result)
  claim every n: Integer {
    holds(result, n.value) == has_partner(operation, is_on_left, other, n.value)
  } by {
    ends_decide(operation, is_on_left, other, n.value)
  }

  [first, ..] = other else return []
  (low, high) = (first.low, other[other.size - 1].high)
  if operation is :equal { return copy other }
  if operation is :unequal {
    return if low == high { spans.complement(other) } else { [everything] }
  }

  margin = if operation is :less { 1 } else { 0 }
  if is_on_left {
    [Span { low: -far, high: if high == far { far } else { high - margin } }]
  } else {
    [Span { low: if low == -far { -far } else { low + margin }, high: far }]
  }
}

pub spec fn has_partner(operation: Operation, is_on_left: Bool, other: [Span], n: Int) -> Bool {
  any m: Integer { is_partner(operation, is_on_left, other, n, m.value) }
}

spec fn is_partner(operation: Operation, is_on_left: Bool, other: [Span], n: Int, m: Int) -> Bool {
  holds(other, m) and if is_on_left { operation.gives(n, m, 0) } else { operation.gives(m, n, 0) }
}

// Shows the prover which partners to try.
proof fn ends_decide(operation: Operation, is_on_left: Bool, other: [Span], n: Int) {
  claim if other.size > 0 {
    every m in [n, other[0].low, other[other.size - 1].high, -far - n.abs(), far + n.abs()] {
      if is_partner(operation, is_on_left, other, n, m) {
        has_partner(operation, is_on_left, other, n)
      }
    }
  }
}
