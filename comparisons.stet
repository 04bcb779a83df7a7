// The numbers that can stand on one side of a comparison, given the values on its other side.

import ./network { Operation }
import ./spans { Span, everything, far }

// Returns each n that compares as it should with some value of `other`.
pub fn partners(operation: Operation, is_on_left: Bool, other: [Span]) -> List<Span> {
  [first, ..] = other else return []
  (low, high) = (first.low, other[other.size - 1].high)
  if operation is :equal { return copy other }
  if operation is :unequal {
    return if low == high { spans.complement(other) } else { [everything] }
  }

  margin = if operation is :less { 1 } else { 0 }
  if is_on_left {
    [Span { low: -far, high: if high == far { far } else { high - margin } }]
  } else {
    [Span { low: if low == -far { -far } else { low + margin }, high: far }]
  }
}
