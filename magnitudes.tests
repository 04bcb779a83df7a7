// Spans of small positive numbers, for the tests of the modules that work on those.
pub fn small_spans() -> List<Magnitudes> {
  var all = List<Magnitudes>()
  for low in [1, 2, 3, 5, 8, 13, 30] {
    for extra in [0, 1, 2, 5, 11] { all.push(Magnitudes { low, high: low + extra }) }
  }

  all
}

pub fn list(magnitudes: Magnitudes) -> List<Int> {
  List.filled_by(Int(magnitudes.high - magnitudes.low) + 1, i => Int(magnitudes.low) + i)
}

test "a span that crosses zero has parts of both signs" {
  parts = split([Span { low: -far, high: 3 }])
  expect parts.map(part => (part.is_negative, part.magnitudes.low, part.magnitudes.high))
    == [(false, 0, 0), (false, 1, 3), (true, 0, 0), (true, 1, far)]
}
