// Adds and subtracts spans. The sum of two spans has no gaps, so this needs no search.

import ./spans { Point, Span, far, has_int_ends, holds, is_normal }

pub type Operator = plus | minus

pub spec fn apply(operator: Operator, x: Int, y: Int) -> Int {
  match operator {
    :plus => x + y
    :minus => x - y
  }
}

// Whether some x in a and some y in b give n.
pub spec fn can_give(a: [Span], operator: Operator, b: [Span], n: Int) -> Bool {
  any x: Point {
    any y: Point { holds(a, x) and holds(b, y) and apply(operator, x, y) == n }
  }
}

pub spec fn has_every_sum(sums: [Span], a: [Span], operator: Operator, b: [Span]) -> Bool {
  every x: Point {
    every y: Point {
      if holds(a, x) and holds(b, y) and -far <= apply(operator, x, y) <= far {
        holds(sums, apply(operator, x, y))
      }
    }
  }
}

pub fn combine(a: [Span], operator: Operator, b: [Span]) -> List<Span> {
  proved require has_int_ends(a) and has_int_ends(b)
  claim is_normal(result)
  claim has_every_sum(result, a, operator, b)

  claim every n: Int {
    if holds(result, n) { can_give(a, operator, b, n) }
  }

  var sums = List<Span>(), joined_size: Size = 0
  for at, left in a {
    invariant has_every_sum(sums, a[..at], operator, b)

    invariant every n: Int {
      if holds(sums, n) { can_give(a, operator, b, n) }
    }

    sums.append(combine_with_each(left, operator, b))

    // Sums often overlap, so joining them as they pile up keeps memory near the result's size.
    if sums.size > 2 * joined_size {
      sums = spans.normalize(sums)
      joined_size = sums.size
    }
  }

  spans.normalize(sums)
}

fn combine_with_each(left: Span, operator: Operator, b: [Span]) -> List<Span> {
  proved require has_int_ends([left]) and has_int_ends(b)
  claim has_every_sum(result, [left], operator, b)

  claim every n: Int {
    if holds(result, n) { can_give([left], operator, b, n) }
  }

  b.map(right => combine_pair(left, operator, right))
}

fn combine_pair(left: Span, operator: Operator, right: Span) -> Span {
  proved require has_int_ends([left]) and has_int_ends([right])
  claim every n: Int {
    if result.low <= n <= result.high { can_give([left], operator, [right], n) }
  }

  term = if operator == :plus { right } else { right.negated() }
  sum = Span {
    low: if left.low == -far or term.low == -far { -far } else { left.low + term.low },
    high: if left.high == far or term.high == far { far } else { left.high + term.high },
  }

  prove every n: Int {
    if sum.low <= n <= sum.high { can_give([left], operator, [right], n) }
  } by {
    spec x = max(left.low, n - term.high)
    spec y = if operator == :plus { n - x } else { x - n }
    gives([left], operator, [right], Point(x), Point(y))
  }

  sum
}

proof fn gives(a: [Span], operator: Operator, b: [Span], x: Point, y: Point) {
  require holds(a, x), holds(b, y)
  claim can_give(a, operator, b, apply(operator, x, y))
}
