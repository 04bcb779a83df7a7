// Narrows one of a step's three sets to its supported values: those that fit some values of the
// other two.

import ./comparisons { partners }
import ./kinds { Kind }
import ./network { Operation, Role }
import ./rangeset { Limits }
import ./search { Found }
import ./spans { Span, intersect }
import ./sums { Operator }

// Returns the supported values of the set that has this role. The search may stop early, so there
// are others among them unless the result is exact.
pub fn find(
  operation: Operation,
  role: Role,
  left: [Span],
  right: [Span],
  out: [Span],
  limits: Limits,
) -> Found {
  match (operation, role) {
    (:plus, :out) => by_sum(out, left, :plus, right)
    (:plus, :left) => by_sum(left, out, :minus, right)
    (:plus, :right) => by_sum(right, out, :minus, left)
    (:minus, :out) => by_sum(out, left, :minus, right)
    (:minus, :left) => by_sum(left, out, :plus, right)
    (:minus, :right) => by_sum(right, left, :minus, out)
    (:times, :out) => by_search(out, :product, left, right, limits)
    (:times, :left) => by_search(left, :factor, out, right, limits)
    (:times, :right) => by_search(right, :factor, out, left, limits)
    (:over, :out) => by_search(out, :quotient, left, right, limits)
    (:over, :left) => by_search(left, :dividend, out, right, limits)
    (:over, :right) => by_search(right, :divisor, left, out, limits)
    else => Found { spans: by_comparison(operation, role, left, right, out), is_exact: true }
  }
}

fn by_sum(own: [Span], a: [Span], operator: Operator, b: [Span]) -> Found {
  Found { spans: intersect(own, sums.combine(a, operator, b)), is_exact: true }
}

fn by_search(own: [Span], kind: Kind, a: [Span], b: [Span], limits: Limits) -> Found {
  // Going forward, the search may stop once it has more gaps than the cap would leave. It also
  // counts those at the ends of each piece that the set has already. Going backward it mustn't
  // stop, since gaps that look narrow may join up.
  max_pieces = if kind is :product | :quotient {
    limits.max_pieces.saturating_add(3 * own.size)
  } else {
    Int.max_value()
  }

  search.find_values(kind, a, b, own, max_pieces, limits.max_steps)
}

fn by_comparison(
  operation: Operation,
  role: Role,
  left: [Span],
  right: [Span],
  out: [Span],
) -> List<Span> {
  if spans.find(out, 0) is none { return [] }
  if role is :right { return intersect(right, partners(operation, false, left)) }
  lefts = intersect(left, partners(operation, true, right))
  if role is :left or lefts.is_empty() { lefts } else { [Span { low: 0, high: 0 }] }
}
