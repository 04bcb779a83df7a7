part of spans

// Shows the prover a number to try, in each `every` and `any` over Integers.
pub proof fn is_held(spans: [Span], n: Int) {
  require holds(spans, n)
  claim any held: Integer { held.value == n and holds(spans, held.value) }
}

pub proof fn ends_are_held(spans: [Span]) {
  claim every span in spans { holds(spans, span.low) and holds(spans, span.high) }
  claim spans.size == 0 or any n: Integer { holds(spans, n.value) }
}

// There's only one way to write a set of values as normal spans.
pub proof fn same_values_same_spans(a: [Span], b: [Span]) {
  require is_normal(a), is_normal(b)
  require every n: Integer { holds(a, n.value) == holds(b, n.value) }
  claim a == b
  decreases a.size

  ends_are_held(a)
  ends_are_held(b)
  if a.size > 0 {
    if a[0].high < b[0].high { is_held(b, a[0].high + 1) }
    if b[0].high < a[0].high { is_held(a, b[0].high + 1) }
    prove a[0] == b[0]

    same_values_same_spans(a[1..], b[1..])
  }
}
