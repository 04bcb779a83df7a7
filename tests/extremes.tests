// Sets that are huge, unbounded or at the edge of an Int can't be listed. So these tests pick
// values from them, and work out in an i128 what those give.

import rangeset { Limits, Narrowed, Range, RangeSet }

const top = Int.max_value()
const bottom = Int.min_value()

const landmarks: List<Int> = [
  0,
  0,
  7,
  -7,
  1000,
  -1000,
  3_037_000_500,
  -3_037_000_500,
  1 << 32,
  top / 7,
  1 << 62,
  -(1 << 62),
  top,
  bottom,
]

data End { landmark: u8, offset: i8 }
data Piece { start: End, end: End, shape: Shape }
type Shape = short | long | no_low | no_high
type Pieces = List<Piece> where 1 <= it.size <= 3

data Effort { max_pieces: Int, max_steps: Int }
  where 1 <= max_pieces <= 9 and 0 <= max_steps <= 2000

table Operator {
  add
  sub
  mul
  div
}

fn End.value(self) -> Int {
  landmarks[Int(@landmark) % landmarks.size].saturating_add(Int(@offset) % 4)
}

fn Piece.range(self) -> Range {
  (a, b) = (@start.value(), @end.value())
  match @shape {
    :short => Range(a, a.saturating_add(Int(@end.landmark) % 4))
    :long => Range(min(a, b), max(a, b))
    :no_low => Range(none, a)
    :no_high => Range(a, none)
  }
}

fn set_of(pieces: Pieces) -> RangeSet { RangeSet.of(pieces.map(piece => piece.range())) }

// Returns values at and near the ends of each range, and some between.
fn pick(set: RangeSet) -> List<Int> {
  set.ranges().flat_map(range => {
    (low, high) = (range.low else bottom, range.high else top)
    near = [low, low.saturating_add(1), low / 2 + high / 2, high.saturating_sub(1), high, -1, 0, 1]
    near.filter(n => low <= n <= high)
  })
}

fn Operator.apply(self, x: Int, y: Int) -> i128? {
  match self {
    :add => i128(x) + y
    :sub => i128(x) - y
    :mul => i128(x) * y
    :div => if y == 0 { none } else { i128(x) / y }
  }
}

fn Operator.forward(self, a: RangeSet, b: RangeSet, limits: Limits) -> RangeSet {
  match self {
    :add => a.add(b, limits)
    :sub => a.sub(b, limits)
    :mul => a.mul(b, limits)
    :div => a.div(b, limits)
  }
}

fn Operator.backward(self, a: RangeSet, b: RangeSet, c: RangeSet, limits: Limits) -> Narrowed {
  match self {
    :add => rangeset.narrow_add(a, b, c, limits)
    :sub => rangeset.narrow_sub(a, b, c, limits)
    :mul => rangeset.narrow_mul(a, b, c, limits)
    :div => rangeset.narrow_div(a, b, c, limits)
  }
}

fn includes(set: RangeSet, n: i128) -> Bool {
  set.ranges().any(range => {
    (range.low is none or range.low is some(low) and low <= n)
      and (range.high is none or range.high is some(high) and n <= high)
  })
}

test "no value is lost, however little effort is allowed" (
  left: Pieces,
  right: Pieces,
  effort: Effort,
) {
  (a, b) = (set_of(left), set_of(right))
  limits = Limits { max_pieces: effort.max_pieces, max_steps: effort.max_steps }
  for operator in Operator.all {
    result = operator.forward(a, b, limits)
    expect result.ranges().size <= effort.max_pieces
    for x in pick(a) {
      for y in pick(b) {
        if operator.apply(x, y) is some(n) { expect includes(result, n) }
      }
    }
  }
}

test "narrowing loses no solution and adds no value" (
  left: Pieces,
  right: Pieces,
  required: Pieces,
  effort: Effort,
) {
  (a, b, c) = (set_of(left), set_of(right), set_of(required))
  limits = Limits { max_pieces: effort.max_pieces, max_steps: effort.max_steps }
  for operator in Operator.all {
    narrowed = operator.backward(a, b, c, limits)
    expect narrowed.left.is_subset_of(a) and narrowed.right.is_subset_of(b)
    for x in pick(a) {
      for y in pick(b) {
        if operator.apply(x, y) is some(n) and includes(c, n) {
          expect narrowed.left.has(x) and narrowed.right.has(y)
        }
      }
    }
  }
}

test "what comes from an approximate set is approximate" {
  (rough, exact) = (RangeSet.of_values([1, 3]).capped(1), RangeSet.between(0, 3))
  for operator in Operator.all {
    expect not operator.forward(rough, exact, Limits {}).is_exact
    expect not operator.forward(exact, rough, Limits {}).is_exact
    for (a, b, c) in [(rough, exact, exact), (exact, rough, exact), (exact, exact, rough)] {
      narrowed = operator.backward(a, b, c, Limits {})
      expect not narrowed.left.is_exact and not narrowed.right.is_exact
    }
  }
}
