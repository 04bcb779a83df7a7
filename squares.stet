// A number times itself, forward and backward.

import ./spans { Integer, Span, far, has_int_ends, holds, is_normal }

// Returns spans that have the square of each value. The gaps between the squares of one span stay
// filled.
pub fn of(given: [Span]) -> List<Span> {
  proved require has_int_ends(given)
  claim is_normal(result)
  claim every n: Integer {
    if holds(given, n.value) { holds(result, n.value * n.value) }
  }

  spans.normalize(given.map(span => square(span)))
}

fn square(span: Span) -> Span {
  proved require has_int_ends([span])
  claim every n: Integer {
    if span.has(n.value) { result.has(n.value * n.value) }
  }

  nearest = max(max(span.low, -span.high), 0)
  furthest = max(-span.low, span.high)
  Span { low: nearest * nearest, high: if furthest == far { far } else { furthest * furthest } }
}

// Returns the numbers, of either sign, whose squares are given.
pub fn roots(given: [Span]) -> List<Span> {
  proved require has_int_ends(given)
  claim is_normal(result)
  claim every n: Integer { holds(result, n.value) == holds(given, n.value * n.value) }

  var found = List<Span>()
  for at, span in given {
    invariant every n: Integer {
      holds(found, n.value) == holds(given[..at], n.value * n.value)
    }

    if root(span) is some(positive) { found.extend([positive, positive.negated()]) }
  }

  spans.normalize(found)
}

// Returns the roots that aren't negative.
fn root(span: Span) -> Span? {
  proved require has_int_ends([span])
  claim every n: Integer {
    span.has(n.value * n.value)
      == (result is some(positive) and (positive.has(n.value) or positive.has(-n.value)))
  }

  if span.high < 0 { return none }
  spans.between(
    if span.low <= 0 { 0 } else { Int(span.low - 1).isqrt() + 1 },
    if span.high == far { far } else { Int(span.high).isqrt() },
  )
}
