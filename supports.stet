// Narrows one of an equation's three sets to its supported values: those that fit some values of
// the other two.

import ./budget { Allowance }
import ./comparisons { partners }
import ./kinds { Kind, can_give }
import ./network { Operation, Role, is_supported }
import ./value_pairs
import ./rangeset { Limits, RangeSet }
import ./search { Searched }
import ./spans { Integer, Marked, Span, holds, hull, intersect, is_inside, is_normal, is_set }
import ./squares
import ./sums { Operator }

// Copying this many pieces takes about as long as a step of a search.
const pieces_per_step = 16

// The set is marked exact if it has only supported values. Finding it took this many steps.
pub data Supported { set: RangeSet, steps: i128 }

pub fn narrow(
  operation: Operation,
  role: Role,
  left: RangeSet,
  right: RangeSet,
  out: RangeSet,
  allowance: Allowance,
) -> Supported {
  claim result.steps >= 0
  claim is_inside(result.set.spans, role.pick(left.spans, right.spans, out.spans))
  claim every n: Integer {
    if is_supported(operation, role, left.spans, right.spans, out.spans, n.value) {
      result.set.includes(n.value)
    }
  }

  claim every n: Integer {
    if result.set.is_exact and result.set.includes(n.value) {
      is_supported(operation, role, left.spans, right.spans, out.spans, n.value)
    }
  }

  Allowance { limits, max_pairs } = allowance
  own = match role {
    :left => left
    :right => right
    :out => out
  }

  (a, b) = match role {
    :left => (right.spans.size, out.spans.size)
    :right => (left.spans.size, out.spans.size)
    :out => (left.spans.size, right.spans.size)
  }

  needs_no_pairs = operation.is_comparison() or operation is :square and role is not :out
  piece_pairs = if needs_no_pairs { 1 } else { i128(a) * b }
  can_pair_up = piece_pairs <= max_pairs
  Searched { found, steps, .. } = if can_pair_up {
    find_or_list(operation, role, left.spans, right.spans, out.spans, limits)
  } else {
    find_by_bounds(operation, role, left.spans, right.spans, out.spans, limits)
  }

  // An equation such as `a + 1` keeps all of its operand's pieces, even over the cap.
  cap = Limits { max_pieces: max(limits.max_pieces, max(a, b)) }
  copying = (own.spans.size + a + b) / pieces_per_step
  Supported {
    set: rangeset.finish(found.spans, found.is_exact, cap, own.spans),
    steps: 1 + copying + (if can_pair_up { piece_pairs } else { 1 }) + steps,
  }
}

// A search is nearly always quicker than trying every pair of values. It gives way to that once it
// has taken as many steps.
fn find_or_list(
  operation: Operation,
  role: Role,
  left: [Span],
  right: [Span],
  out: [Span],
  limits: Limits,
) -> Searched {
  proved require is_set(left) and is_set(right) and is_set(out)
  claim is_right(
    result.found,
    role.pick(left, right, out),
    n => is_supported(operation, role, left, right, out, n),
  )

  count = value_pairs.count(left, right, limits.max_steps)
    else return find(operation, role, left, right, out, limits)
  searched = find(operation, role, left, right, out, Limits { ..limits, max_steps: count })
  if searched.ran_out_of_steps
      and value_pairs.try_all(operation, role, left, right, out, count) is some(all) {
    return Searched { found: Marked { spans: all, is_exact: true }, steps: u64(2 * count) }
  }

  searched
}

// This is `find`, with the gaps in the other two sets filled in.
fn find_by_bounds(
  operation: Operation,
  role: Role,
  left: [Span],
  right: [Span],
  out: [Span],
  limits: Limits,
) -> Searched {
  proved require is_set(left) and is_set(right) and is_set(out)
  claim is_right(
    result.found,
    role.pick(left, right, out),
    n => is_supported(operation, role, left, right, out, n),
  )

  searched = match role {
    :left => find(operation, role, left, hull(right), hull(out), limits)
    :right => find(operation, role, hull(left), right, hull(out), limits)
    // A square's lower bound depends on the gap around zero.
    :out if operation is :square =>
      find(operation, role, hull_of_each_side(left), hull(right), out, limits)
    :out => find(operation, role, hull(left), hull(right), out, limits)
  }

  Searched { ..searched, found: searched.found.as_approximate() }
}

// Fills in every gap but the one that follows the last negative span.
fn hull_of_each_side(spans: [Span]) -> List<Span> {
  proved require is_set(spans)
  claim is_set(result) and is_inside(spans, result)

  negatives = spans.partition_point(span => span.high < 0)
  hull(spans[..negatives]) + hull(spans[negatives..])
}

// Returns the supported values of the set that has this role. The search may stop early, so there
// are others among them unless the result is exact.
fn find(
  operation: Operation,
  role: Role,
  left: [Span],
  right: [Span],
  out: [Span],
  limits: Limits,
) -> Searched {
  proved require is_set(left) and is_set(right) and is_set(out)
  claim is_right(
    result.found,
    role.pick(left, right, out),
    n => is_supported(operation, role, left, right, out, n),
  )

  match (operation, role) {
    (:plus, :out) => by_sum(out, left, :plus, right)
    (:plus, :left) => by_sum(left, out, :minus, right)
    (:plus, :right) => by_sum(right, out, :minus, left)
    (:minus, :out) => by_sum(out, left, :minus, right)
    (:minus, :left) => by_sum(left, out, :plus, right)
    (:minus, :right) => by_sum(right, left, :minus, out)
    (:times, :out) => by_search(out, :product, left, right, limits)
    (:times, :left) => by_search(left, :factor, out, right, limits)
    (:times, :right) => by_search(right, :factor, out, left, limits)
    (:square, :out) => by_square(out, left, right, limits)
    (:square, _) => exactly(intersect(intersect(left, right), squares.roots(out)))
    (:over, :out) => by_search(out, :quotient, left, right, limits)
    (:over, :left) => by_search(left, :dividend, out, right, limits)
    (:over, :right) => by_search(right, :divisor, left, out, limits)
    else => exactly(by_comparison(operation, role, left, right, out))
  }
}

fn by_sum(own: [Span], a: [Span], operator: Operator, b: [Span]) -> Searched {
  proved require is_set(own) and is_set(a) and is_set(b)
  claim is_right(result.found, own, n => holds(own, n) and sums.can_give(a, operator, b, n))

  exactly(intersect(own, sums.combine(a, operator, b)))
}

fn exactly(take spans: List<Span>) -> Searched {
  Searched { found: Marked { spans, is_exact: true } }
}

fn by_search(own: [Span], kind: Kind, a: [Span], b: [Span], limits: Limits) -> Searched {
  proved require is_normal(own) and is_set(a) and is_set(b)
  claim is_right(result.found, own, n => holds(own, n) and can_give(kind, a, b, n))

  // Going forward, the search may stop once it has more gaps than the cap would leave. It also
  // counts those at the ends of each piece that the set has already. Going backward it mustn't
  // stop, since gaps that look narrow may join up.
  max_pieces = if kind is :product | :quotient {
    limits.max_pieces.saturating_add(3 * own.size)
  } else {
    Int.max_value()
  }

  search.find_values(kind, a, b, own, max_pieces, limits.max_steps)
}

// Every square is also a product, so the gaps between products are gaps between squares too.
fn by_square(own: [Span], left: [Span], right: [Span], limits: Limits) -> Searched {
  proved require is_set(own) and is_set(left) and is_set(right)
  claim is_right(result.found, own, n => is_supported(:square, :out, left, right, own, n))

  searched = by_search(intersect(own, squares.of(left)), :product, left, right, limits)
  Searched { ..searched, found: searched.found.as_approximate() }
}

fn by_comparison(
  operation: Operation,
  role: Role,
  left: [Span],
  right: [Span],
  out: [Span],
) -> List<Span> {
  proved require operation.is_comparison() and is_set(left) and is_set(right) and is_set(out)
  claim is_normal(result)
  claim every n: Integer {
    holds(result, n.value) == is_supported(operation, role, left, right, out, n.value)
  }

  if spans.find(out, 0) is none { return [] }
  if role is :right { return intersect(right, partners(operation, false, left)) }
  lefts = intersect(left, partners(operation, true, right))
  proof spans.ends_are_held(lefts)
  if role is :left or lefts.is_empty() { lefts } else { [Span { low: 0, high: 0 }] }
}

// What was found is a part of `own` with every value that's wanted, and no others if it's exact.
spec fn is_right(found: Marked, own: [Span], is_wanted: fn(Int) -> Bool) -> Bool {
  is_normal(found.spans) and is_inside(found.spans, own) and every n: Integer {
    (if is_wanted(n.value) { holds(found.spans, n.value) })
      and (if found.is_exact and holds(found.spans, n.value) { is_wanted(n.value) })
  }
}
