// Splits sets by sign, so that multiplication and division need only deal with positive numbers.

import ./spans { Integer, Point, Span, far, has_int_ends, holds }

// The magnitude of the lowest Int.
pub const largest: i128 = 1 << 63

pub type Magnitude = i128 where 0 <= it <= largest

// Either just 0, or a span of positive numbers.
pub data Magnitudes { low: Magnitude, high: Point }
  where low <= high and (high <= largest or high == far) and (low >= 1 or high == 0)

pub fn Magnitudes.is_zero(self) -> Bool { @high == 0 }

pub spec fn Magnitudes.has(self, n: Int) -> Bool { @low <= n and (@high == far or n <= @high) }

pub fn Magnitudes.span(self) -> Span { Span { low: @low, high: @high } }

pub data Part { is_negative: Bool, magnitudes: Magnitudes }

pub spec fn signed(n: Int, is_negative: Bool) -> Int {
  if is_negative { -n } else { n }
}

pub spec fn Part.has(self, n: Int) -> Bool { @magnitudes.has(signed(n, @is_negative)) }

pub spec fn Part.is_within(self, spans: [Span]) -> Bool {
  any span in spans {
    span.low <= signed(@magnitudes.low, @is_negative) <= span.high
      and span.low <= signed(@magnitudes.high, @is_negative) <= span.high
  }
}

// The parts have the same values as the spans, each under every sign that it can take.
pub spec fn is_split(spans: [Span], parts: [Part]) -> Bool {
  (every part in parts { part.is_within(spans) })
    and has_side(spans, parts, false)
    and has_side(spans, parts, true)
}

pub spec fn has_side(spans: [Span], parts: [Part], is_negative: Bool) -> Bool {
  every n: Integer {
    if holds(spans, n.value) and signed(n.value, is_negative) >= 0 {
      any part in parts { part.is_negative == is_negative and part.has(n.value) }
    }
  }
}

// Zero gets a part of each sign, since a quotient of 0, say, can come from a dividend of either.
pub fn split(spans: [Span]) -> List<Part> {
  proved require has_int_ends(spans)
  claim is_split(spans, result)

  split_side(spans, false) + split_side(spans, true)
}

fn split_side(spans: [Span], is_negative: Bool) -> List<Part> {
  proved require has_int_ends(spans)
  claim every part in result { part.is_within(spans) }
  claim has_side(spans, result, is_negative)

  var parts = List<Part>()
  for span in spans {
    side = with_sign(span, is_negative)
    if side.low <= 0 <= side.high {
      parts.push(Part { is_negative, magnitudes: Magnitudes { low: 0, high: 0 } })
    }

    if side.high >= 1 {
      parts.push(Part {
        is_negative,
        magnitudes: Magnitudes { low: max(side.low, 1), high: side.high },
      })
    }
  }

  parts
}

pub fn with_sign(span: Span, is_negative: Bool) -> Span {
  if is_negative { span.negated() } else { span }
}

// Multiplies two upper ends, either of which may have no bound.
pub fn times(a: Point, b: Point) -> Point {
  proved require (1 <= a <= largest + 1 or a == far) and (1 <= b <= largest + 1 or b == far)

  if a == far or b == far { far } else { a * b }
}

// Divides an upper end, which may have no bound, and rounds down.
pub fn over(a: Point, b: Point) -> Point {
  proved require a >= 0 and b >= 1

  if a == far { far } else { a / b }
}

// Divides, and rounds up.
pub fn over_up(a: Point, b: Point) -> Point {
  proved require a >= 1 and b >= 1

  (a - 1) / b + 1
}
