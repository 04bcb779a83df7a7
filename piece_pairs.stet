// Arithmetic and narrowing work through every pair of two sets' pieces. If there would be too many
// pairs, this closes some of the sets' gaps first.

import ./gaps { PieceCount }
import ./kinds { Kind, can_give, needs_no_search }
import ./reach { is_in_reach }
import ./search { Searched }
import ./spans { Integer, Marked, Span, everything, holds, hull, is_inside, is_normal, is_set }
import ./sums { Operator }

// This many pairs are allowed however low the step limit is.
const pairs_always_allowed = 1_000_000

// Whether a call may work through every pair. Pairing a set with one piece costs no more than the
// set does.
pub spec fn is_within_pair_limit(a: [Span], b: [Span], max_steps: Int) -> Bool {
  a.size <= 1 or b.size <= 1 or a.size * b.size <= max(1_000_000, max_steps)
}

// This is `sums.combine`, for sets of any size.
pub fn combine(a: [Span], operator: Operator, b: [Span], max_steps: Size) -> Marked {
  proved require is_set(a) and is_set(b)
  claim is_normal(result.spans) and sums.has_every_sum(result.spans, a, operator, b)
  claim result.is_exact == is_within_pair_limit(a, b, max_steps)
  claim every n: Integer {
    if holds(result.spans, n.value) {
      sums.can_give(hull(a), operator, hull(b), n.value)
        and if result.is_exact { sums.can_give(a, operator, b, n.value) }
    }
  }

  (xs, ys) = coarsen(a, b, max_steps)
    else return Marked { spans: sums.combine(a, operator, b), is_exact: true }
  Marked { spans: sums.combine(xs, operator, ys), is_exact: false }
}

// This is `search.find_values`, for sets of any size.
pub fn find_values(
  kind: Kind,
  a: [Span],
  b: [Span],
  within: [Span],
  max_pieces: PieceCount,
  max_steps: Size,
) -> Searched {
  proved require is_set(a) and is_set(b)
  proved require is_normal(within)
  claim is_normal(result.found.spans)
  claim every n: Integer {
    if can_give(kind, a, b, n.value) and holds(within, n.value) {
      holds(result.found.spans, n.value)
    }
  }

  claim every n: Integer {
    if holds(result.found.spans, n.value) {
      holds(within, n.value)
        and is_in_reach(kind, hull(a), hull(b), n.value)
        and (if is_within_pair_limit(a, b, max_steps) { is_in_reach(kind, a, b, n.value) })
        and (if result.found.is_exact { can_give(kind, a, b, n.value) })
    }
  }

  claim if is_within_pair_limit(a, b, max_steps) and needs_no_search(kind, a, b) {
    result.found.is_exact and not result.ran_out_of_steps
  }

  proof reach.hulls_reach_as_far(kind, a, b, a, b)
  (xs, ys) = coarsen(a, b, max_steps)
    else return search.find_values(kind, a, b, within, max_pieces, max_steps)
  proof reach.hulls_reach_as_far(kind, a, b, xs, ys)
  coarse = search.find_values(kind, xs, ys, within, max_pieces, max_steps)
  Searched { ..coarse, found: coarse.found.as_approximate() }
}

// Closes each set's narrowest gaps until they make few enough pairs. Returns none if they do now.
fn coarsen(a: [Span], b: [Span], max_steps: Size) -> (List<Span>, List<Span>)? {
  proved require is_set(a) and is_set(b)
  claim (result is none) == is_within_pair_limit(a, b, max_steps)
  claim if result is some((xs, ys)) {
    is_within_pair_limit(xs, ys, max_steps) and is_coarser(xs, a) and is_coarser(ys, b)
  }

  max_pairs = max(pairs_always_allowed, max_steps)
  if a.size <= 1 or b.size <= 1 or i128(a.size) * b.size <= max_pairs { return none }

  // Each set has an even share of the pairs, and the use of any that the other doesn't need.
  a_pieces = min(a.size, max(max_pairs.isqrt(), max_pairs / b.size))
  (
    gaps.close_narrowest(a, a_pieces, [everything]),
    gaps.close_narrowest(b, max_pairs / a_pieces, [everything]),
  )
}

// Gaps have been filled in, but the bounds are the same.
spec fn is_coarser(coarse: [Span], fine: [Span]) -> Bool {
  is_set(coarse) and is_inside(fine, coarse) and is_inside(coarse, hull(fine))
}
