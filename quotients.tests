import ./magnitudes { list, small_spans }
import ./model

// The search passes over whatever this bound says is too narrow to keep.
test "no gap is wider than widest_gap says, at its start or anywhere above" {
  for base in [0, 100, 997] {
    for span in small_spans() {
      dividends = Magnitudes { low: base + span.low, high: base + span.high }
      divisors = Magnitudes { low: 1, high: 40 }
      runs = model.runs(model.results(list(dividends), list(divisors), model.divide))
      for at in 1..runs.size {
        (start, end) = (runs[at - 1].1 + 1, runs[at].0 - 1)
        for n in start..=Int(dividends.high) {
          expect widest_gap(dividends, divisors, n) >= end - start + 1
        }
      }
    }
  }
}
