// A number times itself, forward and backward.

import ./budget { Allowance }
import ./goals { Goal, Work, is_right, search_in }
import ./network { is_supported }
import ./rangeset { Limits }
import ./search { Searched }
import ./spans {
  Integer, Marked, Span, far, has_int_ends, holds, hull, intersect, is_inside, is_normal, is_set,
}

// Finds the supported values for an equation whose two operands are the same name.
pub fn find(goal: Goal, allowance: Allowance) -> Work {
  proved require goal.has_sets() and goal.operation is :square
  claim goal.is_met_by(result.found)

  match goal.role {
    :out => forward(goal, allowance)
    :left | :right => Work { found: backward(goal) }
  }
}

// Each piece of the result has its own roots, so this pairs no pieces up, and needs no search.
fn backward(goal: Goal) -> Marked {
  proved require goal.has_sets() and goal.operation is :square and goal.role is not :out
  claim goal.is_met_by(result)

  Marked { spans: intersect(intersect(goal.left, goal.right), roots(goal.out)), is_exact: true }
}

fn forward(goal: Goal, allowance: Allowance) -> Work {
  proved require goal.has_sets() and goal.operation is :square and goal.role is :out
  claim goal.is_met_by(result.found)

  Goal { left, right, out, .. } = goal
  piece_pairs = goal.count_piece_pairs(allowance.max_pairs) else {
    // This goes by bounds, but a square's lower bound depends on the gap around zero.
    rough = search_products(hull_of_each_side(left), hull(right), out, allowance.limits)
    return Work { found: rough.found, search_steps: rough.steps }
  }

  searched =
    goal.search_or_list(allowance.limits, limits => search_products(left, right, out, limits))
  Work { found: searched.found, piece_pairs, search_steps: searched.steps }
}

// Every square is also a product, so the gaps between products are gaps between squares too.
fn search_products(left: [Span], right: [Span], out: [Span], limits: Limits) -> Searched {
  proved require is_set(left) and is_set(right) and is_set(out)
  claim is_right(result.found, out, n => is_supported(:square, :out, left, right, out, n))
  claim not result.found.is_exact

  products = search_in(intersect(out, squares_of(left)), :product, left, right, limits)
  Searched { ..products, found: products.found.as_approximate() }
}

// Fills in every gap but the one that follows the last negative span.
fn hull_of_each_side(spans: [Span]) -> List<Span> {
  proved require is_set(spans)
  claim is_set(result) and is_inside(spans, result)

  negatives = spans.partition_point(span => span.high < 0)
  hull(spans[..negatives]) + hull(spans[negatives..])
}

// Returns spans that have the square of each value. The gaps between the squares of one span stay
// filled.
fn squares_of(given: [Span]) -> List<Span> {
  proved require has_int_ends(given)
  claim is_normal(result)
  claim every n: Integer {
    if holds(given, n.value) { holds(result, n.value * n.value) }
  }

  spans.normalize(given.map(span => square(span)))
}

fn square(span: Span) -> Span {
  proved require has_int_ends([span])
  claim every n: Integer {
    if span.has(n.value) { result.has(n.value * n.value) }
  }

  nearest = max(max(span.low, -span.high), 0)
  furthest = max(-span.low, span.high)
  Span { low: nearest * nearest, high: if furthest == far { far } else { furthest * furthest } }
}

// Returns the numbers, of either sign, whose squares are given.
fn roots(given: [Span]) -> List<Span> {
  proved require has_int_ends(given)
  claim is_normal(result)
  claim every n: Integer { holds(result, n.value) == holds(given, n.value * n.value) }

  var found = List<Span>()
  for at, span in given {
    invariant every n: Integer {
      holds(found, n.value) == holds(given[..at], n.value * n.value)
    }

    if root(span) is some(positive) { found.extend([positive, positive.negated()]) }
  }

  spans.normalize(found)
}

// Returns the roots that aren't negative.
fn root(span: Span) -> Span? {
  proved require has_int_ends([span])
  claim every n: Integer {
    span.has(n.value * n.value)
      == (result is some(positive) and (positive.has(n.value) or positive.has(-n.value)))
  }

  if span.high < 0 { return none }
  spans.between(
    if span.low <= 0 { 0 } else { Int(span.low - 1).isqrt() + 1 },
    if span.high == far { far } else { Int(span.high).isqrt() },
  )
}
