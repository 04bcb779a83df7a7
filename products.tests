import ./magnitudes { list, small_spans }
import ./model

test "every answer about a small table agrees with listing it" {
  for a in small_spans() {
    for b in small_spans() {
      values = model.results(list(a), list(b), (x, y) => x * y)
      runs = model.runs(values)
      expect hull(a, b) == Span { low: values[0], high: values[values.size - 1] }
      expect runs.any(((low, high)) => low <= core(a, b).low and core(a, b).high <= high)
      for n in values { expect probe(a, b, n).span == Span { low: n, high: n } }
      for n in values { expect not probe(a, b, n).is_gap }
      for at in 1..runs.size {
        gap = Span { low: runs[at - 1].1 + 1, high: runs[at].0 - 1 }
        for n in [gap.low, (gap.low + gap.high) / 2, gap.high] {
          expect probe(a, b, n).is_gap and probe(a, b, n).span == gap
          for (low, high) in [(n, n), (hull(a, b).low, n), (n, hull(a, b).high)] {
            expect widest_gap(a, b, low, high) >= gap.high - gap.low + 1
          }
        }
      }
    }
  }
}

test "outside the crowded middle, a probe scans few rows" {
  for a in small_spans() {
    for b in small_spans() {
      middle = crowded_middle(a, b, 3)
      for n in Int(hull(a, b).low)..=Int(hull(a, b).high) {
        if middle is some(span) and span.low <= n <= span.high { continue }
        expect probe(a, b, n).steps <= 5
      }
    }
  }
}
