// Closes gaps between spans, to keep their number under a cap.

part proofs/gaps

import ./spans { Integer, Span, covers, everything, holds, is_held, is_inside, is_normal, is_set }

pub type PieceCount = Int where it >= 1

// The order in which gaps close: the narrowest first, then the one that's furthest from zero, and
// then the lower one.
pub data Rank { width: i128, nearness: i128, low: Int }

pub Rank is Ordered

// Ranks the gap from low to high, including both.
pub fn rank(low: Int, high: Int) -> Rank {
  Rank { width: i128(high) - low + 1, nearness: min(min(-i128(low), i128(high)), 0), low }
}

// Returns the gap between spans[at] and the next span.
pub fn after(spans: [Span], at: Int) -> Span {
  proved require is_normal(spans) and 0 <= at < spans.size - 1

  Span { low: spans[at].high + 1, high: spans[at + 1].low - 1 }
}

pub fn rank_after(spans: [Span], at: Int) -> Rank {
  proved require is_set(spans) and 0 <= at < spans.size - 1

  gap = after(spans, at)
  rank(Int(gap.low), Int(gap.high))
}

// Closes the narrowest gaps until max_pieces spans are left. Only a gap that lies in `within` may
// close, so more are left if there are too few of those.
pub fn close_narrowest(spans: [Span], max_pieces: PieceCount, within: [Span]) -> List<Span> {
  proved require is_set(spans) and is_normal(within)
  claim is_set(result)
  claim every n: Integer {
    if holds(spans, n.value) { holds(result, n.value) }
  }

  claim every n: Integer {
    if holds(result, n.value) { holds(spans, n.value) or holds(within, n.value) }
  }

  claim if spans.size <= max_pieces { result == spans }
  claim if within == [everything] { result.size == min(spans.size, max_pieces) }
  claim if within == [everything] { is_narrowest_first(spans, result) }
  claim keeps_to_cap(result, max_pieces, within)
  claim fills_only_what_it_must(spans, result, max_pieces, within)

  if spans.size <= max_pieces { return copy spans }
  ranks = List.filled_by(spans.size - 1, at => rank_after(spans, at))
  closable = find_closable(spans, within)
  is_chosen = choose_first(ranks, closable, spans.size - max_pieces)
  closed = close(spans, is_chosen)
  prove every i in 0..ranks.size { holds(closed, spans[i].high + 1) == is_chosen[i] }
  prove every i in 0..ranks.size { ranks[i].width == spans[i + 1].low - spans[i].high - 1 }

  // These hints save the proof a long search, which can fail in a program that imports the package.
  prove every at in 0..closed.size - 1 {
    if may_close(closed, at, within) {
      any j in closable {
        not is_chosen[j] and ranks[j].width == closed[at + 1].low - closed[at].high - 1
      }
    }
  }

  prove every i in 0..ranks.size {
    if is_chosen[i] {
      had_to_close(spans[i + 1].low - spans[i].high - 1, closed, max_pieces, within)
    }
  }

  closed
}

// Returns the index of each span whose following gap lies in `within`.
fn find_closable(spans: [Span], within: [Span]) -> List<Int> {
  proved require is_normal(spans) and is_normal(within) and spans.size > 0
  claim every at in result {
    0 <= at < spans.size - 1 and covers(within, after(spans, at))
  }

  claim every at in 0..spans.size - 1 {
    if may_close(spans, at, within) { result.has(at) }
  }

  claim result.strictly_sorted((a, b) => a < b)
  claim if within == [everything] { result == range_list(0, spans.size - 1) }

  var closable = List<Int>()
  for at in 0..spans.size - 1 {
    if covers(within, after(spans, at)) { closable.push(at) }
  }

  closable
}

// The gap after spans[at] lies in `within`.
pub spec fn may_close(spans: [Span], at: Int, within: [Span]) -> Bool {
  0 <= at < spans.size - 1 and any span in within {
    span.low <= spans[at].high + 1 and spans[at + 1].low - 1 <= span.high
  }
}

// There are more than max_pieces spans only if none of their gaps may close.
pub spec fn keeps_to_cap(spans: [Span], max_pieces: Int, within: [Span]) -> Bool {
  spans.size <= max_pieces or every at in 0..spans.size - 1 { not may_close(spans, at, within) }
}

// No end is new, and each value that was added is in a gap that had to close.
pub spec fn fills_only_what_it_must(
  spans: [Span],
  closed: [Span],
  max_pieces: Int,
  within: [Span],
) -> Bool {
  (every span in closed { holds(spans, span.low) and holds(spans, span.high) })
    and every n: Integer {
      if holds(closed, n.value) and not holds(spans, n.value) {
        any i in 0..spans.size - 1 {
          spans[i].high < n.value < spans[i + 1].low
            and had_to_close(spans[i + 1].low - spans[i].high - 1, closed, max_pieces, within)
        }
      }
    }
}

// Had a gap of this width been left open, there would be more than max_pieces spans, and no gap
// that could close in its place is narrower.
pub spec fn had_to_close(width: Int, spans: [Span], max_pieces: Int, within: [Span]) -> Bool {
  spans.size >= max_pieces and every at in 0..spans.size - 1 {
    if may_close(spans, at, within) { width <= spans[at + 1].low - spans[at].high - 1 }
  }
}

// No gap that was closed is wider than one that was left open.
pub spec fn is_narrowest_first(spans: [Span], closed: [Span]) -> Bool {
  every i in 0..spans.size - 1 {
    every j in 0..spans.size - 1 {
      if holds(closed, spans[i].high + 1) and not holds(closed, spans[j].high + 1) {
        spans[i + 1].low - spans[i].high <= spans[j + 1].low - spans[j].high
      }
    }
  }
}

// Marks the `count` candidates that rank first. Each candidate is an index into ranks.
fn choose_first(ranks: [Rank], candidates: [Int], count: Int) -> List<Bool> {
  proved require count >= 0 and every at in candidates { 0 <= at < ranks.size }
  proved require every j in 0..candidates.size {
    every i in 0..j { candidates[i] != candidates[j] }
  }

  claim result.size == ranks.size
  claim result.count(each => each) == min(count, candidates.size)
  claim every i in 0..ranks.size {
    if result[i] { candidates.has(i) }
  }

  claim if count >= candidates.size {
    every at in candidates { result[at] }
  }

  claim every i in 0..ranks.size {
    every j in candidates {
      if result[i] and not result[j] { ranks[i].width <= ranks[j].width }
    }
  }

  order = candidates.sorted_by(at => ranks[at])
  var is_chosen = List.filled(ranks.size, false)
  for done in 0..min(count, order.size) {
    invariant every i in 0..ranks.size { is_chosen[i] == order[..done].has(i) }

    is_chosen[order[done]] = true
  }

  is_chosen
}

// Joins each span to the next one if the gap between them is chosen.
fn close(spans: [Span], is_chosen: [Bool]) -> List<Span> {
  proved require is_set(spans) and is_chosen.size == spans.size - 1
  claim is_set(result)
  claim result.size == spans.size - is_chosen.count(each => each)
  claim every n: Integer {
    holds(result, n.value)
      == (holds(spans, n.value) or any i in 0..is_chosen.size {
        is_chosen[i] and spans[i].high < n.value < spans[i + 1].low
      })
  }

  claim has_unchosen_gaps(result, spans, is_chosen)
  claim every span in result { holds(spans, span.low) and holds(spans, span.high) }

  var closed: List<Span> = [spans[0]]
  for at, is_closed in is_chosen {
    invariant closed.size > 0 and closed[closed.size - 1].high == spans[at].high
    invariant every n: Integer {
      holds(closed, n.value)
        == (holds(spans[..at + 1], n.value)
          or any i in 0..at { is_chosen[i] and spans[i].high < n.value < spans[i + 1].low })
    }

    if is_closed {
      closed[closed.size - 1].high = spans[at + 1].high
    } else {
      closed.push(spans[at + 1])
    }
  }

  closed
}
