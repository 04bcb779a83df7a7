// Says, for claims, when a result has no more values than it needs to. `is_possible` tells which
// integers the operands can really produce, and only gaps that lie in `within` may close.

part proofs/tightness

import ./gaps
import ./spans { Integer, Span, holds, is_held, is_widening }

// No piece could be trimmed, and what was filled in is what the cap called for.
pub spec fn is_tight(
  spans: [Span],
  is_possible: fn(Int) -> Bool,
  max_pieces: Int,
  within: [Span],
) -> Bool {
  (every span in spans {
    is_needed(span.low, is_possible) and is_needed(span.high, is_possible)
  })
    and every run: Span {
      if is_filled_in(run, spans, is_possible) {
        gaps.had_to_close(run.high - run.low + 1, spans, max_pieces, within)
      }
    }
}

// An end is a possible value, or stands for one that doesn't fit in an Int.
pub spec fn is_needed(end: Int, is_possible: fn(Int) -> Bool) -> Bool {
  is_possible(end) or any n: Integer {
    is_possible(n.value)
      and (end >= Int.max_value() and n.value > Int.max_value()
        or end <= Int.min_value() and n.value < Int.min_value())
  }
}

// The spans have all of the run, though none of it is possible. The lowest and highest Ints don't
// count, since they're filled in for any values beyond them.
pub spec fn is_filled_in(run: Span, spans: [Span], is_possible: fn(Int) -> Bool) -> Bool {
  Int.min_value() < run.low and run.high < Int.max_value() and every n: Integer {
    if run.has(n.value) { holds(spans, n.value) and not is_possible(n.value) }
  }
}

pub spec fn has_only(spans: [Span], is_possible: fn(Int) -> Bool) -> Bool {
  every n: Integer {
    if holds(spans, n.value) { is_possible(n.value) }
  }
}
