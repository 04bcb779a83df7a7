// Adds and subtracts spans. The sum of two spans has no gaps, so this needs no search.

import ./spans { Integer, Span, far, has_int_ends, holds, is_normal }

pub type Operator = plus | minus

pub spec fn apply(operator: Operator, x: Int, y: Int) -> Int {
  match operator {
    :plus => x + y
    :minus => x - y
  }
}

// Whether some x in a and some y in b give n.
pub spec fn can_give(a: [Span], operator: Operator, b: [Span], n: Int) -> Bool {
  any x: Integer {
    any y: Integer {
      holds(a, x.value) and holds(b, y.value) and apply(operator, x.value, y.value) == n
    }
  }
}

pub spec fn has_every_sum(sums: [Span], a: [Span], operator: Operator, b: [Span]) -> Bool {
  every x: Integer {
    every y: Integer {
      if holds(a, x.value) and holds(b, y.value) { holds(sums, apply(operator, x.value, y.value)) }
    }
  }
}

pub fn combine(a: [Span], operator: Operator, b: [Span]) -> List<Span> {
  proved require has_int_ends(a) and has_int_ends(b)
  claim is_normal(result)
  claim has_every_sum(result, a, operator, b)

  claim every n: Integer {
    if holds(result, n.value) { can_give(a, operator, b, n.value) }
  }

  var sums = List<Span>(), joined_size: Size = 0
  for at, left in a {
    invariant has_every_sum(sums, a[..at], operator, b)

    invariant every n: Integer {
      if holds(sums, n.value) { can_give(a, operator, b, n.value) }
    }

    sums.append(combine_with_each(left, operator, b))

    // Sums often overlap, so joining them as they pile up keeps memory near the result's size.
    if sums.size > 2 * joined_size {
      sums = spans.normalize(sums)
      joined_size = sums.size
    }
  }

  spans.normalize(sums)
}

fn combine_with_each(left: Span, operator: Operator, b: [Span]) -> List<Span> {
  proved require has_int_ends([left]) and has_int_ends(b)
  claim has_every_sum(result, [left], operator, b)

  claim every n: Integer {
    if holds(result, n.value) { can_give([left], operator, b, n.value) }
  }

  b.map(right => combine_pair(left, operator, right))
}

fn combine_pair(left: Span, operator: Operator, right: Span) -> Span {
  proved require has_int_ends([left]) and has_int_ends([right])
  claim every n: Integer {
    if result.has(n.value) { can_give([left], operator, [right], n.value) }
  }

  term = if operator == :plus { right } else { right.negated() }
  sum = Span {
    low: if left.low == -far or term.low == -far { -far } else { left.low + term.low },
    high: if left.high == far or term.high == far { far } else { left.high + term.high },
  }

  prove every n: Integer {
    if sum.has(n.value) { can_give([left], operator, [right], n.value) }
  } by {
    // An end with no bound stands in for one that's far enough out.
    spec reach = far + n.value.abs()
    spec x = max(
      if left.low == -far { -reach } else { left.low },
      n.value - if term.high == far { reach } else { term.high },
    )

    spec y = if operator == :plus { n.value - x } else { x - n.value }
    gives([left], operator, [right], x, y)
  }

  sum
}

pub proof fn gives(a: [Span], operator: Operator, b: [Span], x: Int, y: Int) {
  require holds(a, x), holds(b, y)
  claim can_give(a, operator, b, apply(operator, x, y))
}
