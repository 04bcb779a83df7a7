part of gaps

// Each gap between the closed spans is one of the original gaps that wasn't chosen.
spec fn has_unchosen_gaps(closed: [Span], spans: [Span], is_chosen: [Bool]) -> Bool {
  is_chosen.size == spans.size - 1 and every at in 0..closed.size - 1 {
    any i in 0..is_chosen.size {
      not is_chosen[i]
        and closed[at].high == spans[i].high
        and closed[at + 1].low == spans[i + 1].low
    }
  }
}

// If none of the gaps may close, then each span lies in a different one of `within`.
pub proof fn no_more_pieces_than(spans: [Span], max_pieces: PieceCount, within: [Span]) {
  require is_normal(spans), is_normal(within), is_inside(spans, within)
  require keeps_to_cap(spans, max_pieces, within)
  claim spans.size <= max(max_pieces, within.size)

  if spans.size > max_pieces { lies_no_earlier(spans, within, spans.size - 1) }
}

proof fn lies_no_earlier(spans: [Span], within: [Span], at: Int) {
  require is_normal(spans), is_normal(within), is_inside(spans, within), 0 <= at < spans.size
  require every i in 0..spans.size - 1 { not may_close(spans, i, within) }
  claim any i in at..within.size { within[i].has(spans[at].high) }
  decreases at

  is_held(spans, spans[at].high)
  if at > 0 { lies_no_earlier(spans, within, at - 1) }
}
