// With the default limits, a product of real size should be just what listing it would give.

import rangeset { Limits, Range, RangeSet }

data Piece { start: Int, length: Int } where -1000 <= start <= 1000 and 1 <= length <= 40
type Pieces = List<Piece> where 1 <= it.size <= 4

fn list(set: RangeSet) -> List<Int> {
  set.ranges().flat_map(range => {
    (some(low), some(high)) = (range.low, range.high) else panic("the set is bounded")
    List.filled_by(high - low + 1, i => low + i)
  })
}

fn expect_as_listed(a: RangeSet, b: RangeSet, max_pieces: Int) {
  ys = list(b)
  listed = RangeSet.of_values(list(a).flat_map(x => ys.map(y => x * y)))
  expect a.mul(b, Limits { max_pieces }) == listed.capped(max_pieces)
}

test "the product of two long ranges" {
  set_time_limit(120s)
  expect_as_listed(RangeSet.between(1, 500), RangeSet.between(1, 500), 64)
  expect_as_listed(RangeSet.between(-300, 200), RangeSet.between(5000, 5300), 64)
  expect_as_listed(RangeSet.between(6, 10), RangeSet.between(-20_000, 20_000), 64)
}

test "the product of two sets of 64 pieces" {
  set_time_limit(120s)
  a = RangeSet.of(List.filled_by(64, i => Range(i * i * 7, i * i * 7 + i % 5)))
  b = RangeSet.of(List.filled_by(64, i => Range(i * 31 - 500, i * 31 - 497)))
  expect_as_listed(a, b, 64)
}

test "the product of scattered pieces" (left: Pieces, right: Pieces, extra_pieces: u8) {
  set_time_limit(120s)
  expect_as_listed(set_of(left), set_of(right), Int(extra_pieces) + 1)
}

fn set_of(pieces: Pieces) -> RangeSet {
  RangeSet.of(pieces.map(piece => Range(piece.start, piece.start + piece.length - 1)))
}

// These have too many pairs to list in a test, so the widths come from listing them once. A search
// that spent its steps in the middle of the table would keep gaps of 27 and 55.
test "a search that runs out of steps has still found the widest gaps" {
  expect narrowest_gap(RangeSet.between(1442, 3683).mul(RangeSet.between(5714, 8365))) == 982
  expect narrowest_gap(RangeSet.between(5208, 8257).mul(RangeSet.between(13_407, 15_240))) == 1274
}

fn narrowest_gap(set: RangeSet) -> Int? {
  set.as_exact()
    .complement(Limits { max_pieces: 65 })
    .ranges()
    .filter_map(gap => (try gap.high) - (try gap.low) + 1)
    .min()
}
