// The operations whose results have gaps, and what the search learns about them.

part proofs/kinds

import ./magnitudes { Magnitudes, Part, is_split, signed }
import ./spans { Integer, Span, are_singles, holds }

pub type Kind = product | quotient | factor | dividend | divisor

// Whether n is a value of this kind for the operands x and y.
pub spec fn relates(kind: Kind, x: Int, y: Int, n: Int) -> Bool {
  match kind {
    :product => x * y == n
    :quotient => y != 0 and x / y == n
    :factor => n * y == x
    :dividend => y != 0 and n / y == x
    :divisor => n != 0 and x / n == y
  }
}

// Whether n is a value for some x in a and some y in b.
pub spec fn gives(kind: Kind, a: Magnitudes, b: Magnitudes, n: Int) -> Bool {
  n >= 0 and any x: Integer {
    any y: Integer {
      a.has(x.value) and b.has(y.value) and relates(kind, x.value, y.value, n)
    }
  }
}

// The span has every value. If it's none, there are no values.
pub spec fn is_hull(kind: Kind, a: Magnitudes, b: Magnitudes, hull: Span?) -> Bool {
  (if hull is some(span) { span.low >= 0 }) and every n: Integer {
    if gives(kind, a, b, n.value) { hull is some(span) and span.has(n.value) }
  }
}

// Every number in the span is a value.
pub spec fn is_solid(kind: Kind, a: Magnitudes, b: Magnitudes, span: Span) -> Bool {
  span.low >= 0 and every n: Integer {
    if span.has(n.value) { gives(kind, a, b, n.value) }
  }
}

pub spec fn is_vacant(kind: Kind, a: Magnitudes, b: Magnitudes, span: Span) -> Bool {
  every n: Integer {
    if span.has(n.value) { not gives(kind, a, b, n.value) }
  }
}

// A span that's all values or all gap, and how many steps it took to find that out.
pub data Stretch { span: Span, is_gap: Bool, steps: u64 = 1 }

// The stretch has n in it, and is what it says it is.
pub spec fn is_stretch_at(
  kind: Kind,
  a: Magnitudes,
  b: Magnitudes,
  n: Int,
  stretch: Stretch,
) -> Bool {
  stretch.span.low <= n <= stretch.span.high
    and if stretch.is_gap {
      is_vacant(kind, a, b, stretch.span)
    } else {
      is_solid(kind, a, b, stretch.span)
    }
}

pub proof fn witness(kind: Kind, a: Magnitudes, b: Magnitudes, x: Int, y: Int, n: Int) {
  require n >= 0, a.has(x), b.has(y), relates(kind, x, y, n)
  claim gives(kind, a, b, n)
}

// Whether n is a value for some x in a and some y in b, of any sign.
pub spec fn can_give(kind: Kind, a: [Span], b: [Span], n: Int) -> Bool {
  any x: Integer {
    any y: Integer {
      holds(a, x.value) and holds(b, y.value) and relates(kind, x.value, y.value, n)
    }
  }
}

// Whether each part of a and each part of b give one row of values with no gaps.
pub spec fn needs_no_search(kind: Kind, a: [Span], b: [Span]) -> Bool {
  kind == :divisor or are_singles(b) and (kind != :product or are_singles(a))
}

pub spec fn is_one_row(kind: Kind, a: Magnitudes, b: Magnitudes) -> Bool {
  kind == :divisor or b.low == b.high and (kind != :product or a.low == a.high)
}

pub spec fn parts_give(kind: Kind, a: Part, b: Part, n: Int) -> Bool {
  gives(kind, a.magnitudes, b.magnitudes, signed(n, a.is_negative != b.is_negative))
}

// The values that two sets give are just those that their parts give.
pub proof fn parts_give_the_same(
  kind: Kind,
  a: [Span],
  b: [Span],
  firsts: [Part],
  seconds: [Part],
  n: Int,
) {
  require is_split(a, firsts), is_split(b, seconds)
  claim can_give(kind, a, b, n) == any first in firsts {
    any second in seconds { parts_give(kind, first, second, n) }
  }

  prove every x: Integer {
    every y: Integer {
      if holds(a, x.value) and holds(b, y.value) and relates(kind, x.value, y.value, n) {
        any first in firsts {
          any second in seconds { parts_give(kind, first, second, n) }
        }
      }
    }
  } by {
    some_parts_give(kind, a, b, firsts, seconds, x.value, y.value, n)
  }

  prove every first in firsts {
    every second in seconds {
      if parts_give(kind, first, second, n) { can_give(kind, a, b, n) }
    }
  } by {
    sets_give(kind, a, b, first, second, n)
  }
}
