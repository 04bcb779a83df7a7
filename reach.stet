// Says, for claims, how far plain interval arithmetic gets. A search may stop before it has found a
// single gap, but it never keeps more than this.

part proofs/reach

import ./dividends
import ./factors
import ./kinds { Kind }
import ./magnitudes { Magnitudes, Part, signed }
import ./products
import ./quotients
import ./spans { Integer, Span, are_singles, far, hull, is_held, is_inside, is_set }

spec type Side = below | above

// Whether n is within the bounds that some range of a and some range of b give, where neither range
// has values of different signs.
pub spec fn is_in_reach(kind: Kind, a: [Span], b: [Span], n: Int) -> Bool {
  opaque
  any first: Part {
    any second: Part {
      first.is_within(a) and second.is_within(b) and parts_reach(kind, first, second, n)
    }
  }
}

pub spec fn parts_reach(kind: Kind, a: Part, b: Part, n: Int) -> Bool {
  reaches(kind, a.magnitudes, b.magnitudes, signed(n, a.is_negative != b.is_negative))
}

// Some values of a and b give no more than is wanted, and some give no less.
pub spec fn reaches(kind: Kind, a: Magnitudes, b: Magnitudes, n: Int) -> Bool {
  opaque
  n >= 0 and can_land(kind, a, b, n, :below) and can_land(kind, a, b, n, :above)
}

spec fn can_land(kind: Kind, a: Magnitudes, b: Magnitudes, n: Int, side: Side) -> Bool {
  any x: Integer {
    any y: Integer {
      a.has(x.value) and b.has(y.value) and is_on_side(kind, x.value, y.value, n, side)
    }
  }
}

// This is `kinds.relates`, with the result allowed to miss on one side.
spec fn is_on_side(kind: Kind, x: Int, y: Int, n: Int, side: Side) -> Bool {
  match kind {
    :product => leans(x * y, n, side)
    :quotient => y != 0 and leans(x / y, n, side)
    :factor => leans(n * y, x, side)
    :dividend => y != 0 and leans(n / y, x, side)
    :divisor => n != 0 and leans(x / n, y, side)
  }
}

spec fn leans(result: Int, target: Int, side: Side) -> Bool {
  match side {
    :below => result <= target
    :above => result >= target
  }
}
