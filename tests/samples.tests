// Sets that are huge, unbounded or at the edge of an Int, and arithmetic that can't overflow.

import big { Integer }
import rangeset { Limits, Narrowed, Range, RangeSet }

import ../helpers { bottom, top }

const landmarks: List<Int> = [
  0,
  0,
  7,
  -7,
  1000,
  -1000,
  3_037_000_500,
  -3_037_000_500,
  1 << 32,
  top / 7,
  1 << 62,
  -(1 << 62),
  top,
  bottom,
]

pub data End { landmark: u8, offset: i8 }
pub data Piece { start: End, end: End, shape: Shape }
pub type Shape = short | long | no_low | no_high
pub type Pieces = List<Piece> where 1 <= it.size <= 3

pub data Effort { max_pieces: Int, max_steps: Int }
  where 1 <= max_pieces <= 9 and 0 <= max_steps <= 2000

pub table Operator {
  add
  sub
  mul
  div
}

pub fn End.value(self) -> Int {
  landmarks[Int(@landmark) % landmarks.size].saturating_add(Int(@offset) % 4)
}

fn Piece.range(self) -> Range {
  (a, b) = (@start.value(), @end.value())
  match @shape {
    :short => Range(a, a.saturating_add(Int(@end.landmark) % 4))
    :long => Range(min(a, b), max(a, b))
    :no_low => Range(none, a)
    :no_high => Range(a, none)
  }
}

pub fn set_of(pieces: Pieces) -> RangeSet { RangeSet.of(pieces.map(piece => piece.range())) }

pub fn Effort.limits(self) -> Limits { Limits { max_pieces: @max_pieces, max_steps: @max_steps } }

// Returns values at and near the ends of each range, some between, and some beyond an Int.
pub fn pick(set: RangeSet) -> List<Integer> {
  ints = set.ranges().flat_map(range => {
    (low, high) = (range.low else bottom, range.high else top)
    near = [low, low.saturating_add(1), low / 2 + high / 2, high.saturating_sub(1), high, -1, 0, 1]
    near.filter(n => low <= n <= high)
  })

  huge = [63, 64, 130, 200].map(bits => Integer.from_int(1).shl(bits))
  beyond = huge.flat_map(n => [n, n.neg().sub_int(1)]).filter(n => includes(set, n))
  Set.of(ints).keys().map(n => Integer.from_int(n)) + beyond
}

pub fn Operator.apply(self, x: Integer, y: Integer) -> Integer? {
  match self {
    :add => x.add(y)
    :sub => x.sub(y)
    :mul => x.mul(y)
    :div => x.div_rem_truncated(y)?.quotient
  }
}

pub fn Operator.forward(self, a: RangeSet, b: RangeSet, limits: Limits) -> RangeSet {
  match self {
    :add => a.add(b, limits)
    :sub => a.sub(b, limits)
    :mul => a.mul(b, limits)
    :div => a.div(b, limits)
  }
}

pub fn Operator.backward(self, a: RangeSet, b: RangeSet, c: RangeSet, limits: Limits) -> Narrowed {
  match self {
    :add => rangeset.narrow_add(a, b, c, limits)
    :sub => rangeset.narrow_sub(a, b, c, limits)
    :mul => rangeset.narrow_mul(a, b, c, limits)
    :div => rangeset.narrow_div(a, b, c, limits)
  }
}

// Only an open end has values that don't fit in an Int.
pub fn includes(set: RangeSet, n: Integer) -> Bool {
  if n.to_int() is some(int) { return set.has(int) }
  set.ranges().any(range => if n.negative { range.low is none } else { range.high is none })
}
