part of tightness

// Spans that were widened to Ints and then capped are tight around the values that they began with.
pub proof fn after_closing(
  found: [Span],
  widened: [Span],
  kept: [Span],
  max_pieces: Int,
  within: [Span],
) {
  require is_widening(found, widened)
  require gaps.fills_only_what_it_must(widened, kept, max_pieces, within)
  claim is_tight(kept, n => holds(found, n), max_pieces, within)

  prove every span in kept {
    is_needed(span.low, n => holds(found, n)) and is_needed(span.high, n => holds(found, n))
  } by {
    // Closing gaps makes no new end, so both are values of the widened spans.
    widened_value_is_needed(found, widened, span.low)
    widened_value_is_needed(found, widened, span.high)
  }

  prove every run: Span {
    if is_filled_in(run, kept, n => holds(found, n)) {
      gaps.had_to_close(run.high - run.low + 1, kept, max_pieces, within)
    }
  } by {
    run_had_to_close(run, widened, kept, max_pieces, within)
  }
}

proof fn widened_value_is_needed(found: [Span], widened: [Span], end: Int) {
  require is_widening(found, widened), holds(widened, end)
  claim is_needed(end, n => holds(found, n))

  if found.first_where(span => span.high > Int.max_value()) is some(span) {
    is_held(found, span.high)
  }

  if found.first_where(span => span.low < Int.min_value()) is some(span) {
    is_held(found, span.low)
  }
}

// The run is no wider than the gap that it starts in.
proof fn run_had_to_close(
  run: Span,
  spans: [Span],
  closed: [Span],
  max_pieces: Int,
  within: [Span],
) {
  require gaps.fills_only_what_it_must(spans, closed, max_pieces, within)
  require every n: Integer {
    if run.has(n.value) { holds(closed, n.value) and not holds(spans, n.value) }
  }

  claim gaps.had_to_close(run.high - run.low + 1, closed, max_pieces, within)

  is_held([run], run.low)
  prove every i in 0..spans.size - 1 {
    if run.low < spans[i + 1].low { run.high < spans[i + 1].low }
  } by {
    is_held(spans, spans[i + 1].low)
  }
}

pub proof fn nothing_is_filled_in() {
  claim every run: Span {
    any n: Integer { run.has(n.value) }
  } by {
    is_held([run], run.low)
  }
}
