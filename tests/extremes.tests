// Sets that are huge, unbounded or at the edge of an Int can't be listed. So these tests pick
// values from them, and work out what those give.

import rangeset { Limits, RangeSet }

import ./samples { Effort, Operator, Pieces, includes, pick, set_of }

test "no value is lost, however little effort is allowed" (
  left: Pieces,
  right: Pieces,
  effort: Effort,
) {
  (a, b) = (set_of(left), set_of(right))
  limits = effort.limits()
  for operator in Operator.all {
    result = operator.forward(a, b, limits)
    expect result.ranges().size <= effort.max_pieces
    for x in pick(a) {
      for y in pick(b) {
        if operator.apply(x, y) is some(n) { expect includes(result, n) }
      }
    }
  }
}

test "narrowing loses no solution and adds no value" (
  left: Pieces,
  right: Pieces,
  required: Pieces,
  effort: Effort,
) {
  (a, b, c) = (set_of(left), set_of(right), set_of(required))
  limits = effort.limits()
  for operator in Operator.all {
    narrowed = operator.backward(a, b, c, limits)
    expect narrowed.left.is_subset_of(a) and narrowed.right.is_subset_of(b)
    for x in pick(a) {
      for y in pick(b) {
        if operator.apply(x, y) is some(n) and includes(c, n) {
          expect includes(narrowed.left, x) and includes(narrowed.right, y)
        }
      }
    }
  }
}

test "what comes from an approximate set is approximate" {
  (rough, exact) = (RangeSet.of_values([1, 3]).capped(1), RangeSet.between(0, 3))
  for operator in Operator.all {
    expect not operator.forward(rough, exact, Limits {}).is_exact
    expect not operator.forward(exact, rough, Limits {}).is_exact
    for (a, b, c) in [(rough, exact, exact), (exact, rough, exact), (exact, exact, rough)] {
      narrowed = operator.backward(a, b, c, Limits {})
      expect not narrowed.left.is_exact and not narrowed.right.is_exact
    }
  }
}
