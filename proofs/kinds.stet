part of kinds

// A value keeps its relation to its operands when their signs change to match.
proof fn signs_carry(kind: Kind, x: Int, y: Int, n: Int, x_is_negative: Bool, y_is_negative: Bool) {
  claim relates(kind, x, y, n) == relates(
    kind,
    signed(x, x_is_negative),
    signed(y, y_is_negative),
    signed(n, x_is_negative != y_is_negative),
  )
}

proof fn some_parts_give(
  kind: Kind,
  a: [Span],
  b: [Span],
  firsts: [Part],
  seconds: [Part],
  x: Int,
  y: Int,
  n: Int,
) {
  require is_split(a, firsts),
    is_split(b, seconds),
    holds(a, x),
    holds(b, y),
    relates(kind, x, y, n)
  claim any first in firsts {
    any second in seconds { parts_give(kind, first, second, n) }
  }

  // An operand of 0 takes whichever sign suits n.
  spec x_is_negative = if x == 0 { (n < 0) != (y < 0) } else { x < 0 }
  spec y_is_negative = if y == 0 { (n < 0) != x_is_negative } else { y < 0 }
  signs_carry(kind, x, y, n, x_is_negative, y_is_negative)
}

proof fn sets_give(kind: Kind, a: [Span], b: [Span], first: Part, second: Part, n: Int) {
  require first.is_within(a), second.is_within(b), parts_give(kind, first, second, n)
  claim can_give(kind, a, b, n)

  spec size = signed(n, first.is_negative != second.is_negative)
  prove every x: Integer {
    every y: Integer {
      if first.magnitudes.has(x.value)
          and second.magnitudes.has(y.value)
          and relates(kind, x.value, y.value, size) {
        can_give(kind, a, b, n)
      }
    }
  } by {
    signs_carry(kind, x.value, y.value, size, first.is_negative, second.is_negative)
  }
}
