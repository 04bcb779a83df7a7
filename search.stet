// Finds the values of an operation whose results have gaps, such as multiplication.
//
// There may be too many values to list, so this works from the outside in. It starts with spans
// that cover them all, and cuts out the gaps that it finds, looking first wherever the widest could
// be. So it can stop at any time without losing a value.

part proofs/search

import ./gaps { PieceCount, Rank }
import ./kinds { Kind, Stretch, can_give, is_one_row, needs_no_search, parts_give }
import ./magnitudes { Part }
import ./patches { Patch }
import ./reach { is_in_reach, parts_reach }
import ./spans {
  Integer, Marked, Span, difference, far, has_int_ends, holds, intersect, is_inside, is_normal,
  normalize,
}

// A few small numbers times a long range make at most this many patches, and rows across each.
const few_patches = 16
const few_rows = 16

const near_zero = 1 << 20

// What a search found, and how much of max_steps it used.
pub data Searched { found: Marked, steps: u64 = 0, ran_out_of_steps: Bool = false }

// What's known before any search.
data Survey {
  // Has every value.
  hulls: List<Span> = [],
  // Has only values.
  inner: List<Span> = [],
  // The patches that may have gaps.
  patches: List<Patch> = [],
}

// A span of Ints that's yet to be searched.
data Window {
  low: Int,
  high: Int,
  // No gap in the window ranks higher than this.
  best: Rank,
  // How wide a gap might be, for each step that a probe takes. Probes are cheap where few values
  // come near each other, which is also where the wide gaps turn out to be.
  promise: F64,
  // The index of each patch whose hull reaches into the window.
  patches: List<Size>,
}

// Returns spans that have every value of this kind that a and b give, among those in `within`. It
// stops looking for gaps after about max_steps, or once the rest would be closed anyway to leave
// max_pieces.
pub fn find_values(
  kind: Kind,
  a: [Span],
  b: [Span],
  within: [Span],
  max_pieces: PieceCount,
  max_steps: Size,
) -> Searched {
  proved require has_int_ends(a) and has_int_ends(b) and is_normal(within)
  claim is_normal(result.found.spans)
  claim every n: Integer {
    if can_give(kind, a, b, n.value) and holds(within, n.value) {
      holds(result.found.spans, n.value)
    }
  }

  claim every n: Integer {
    if holds(result.found.spans, n.value) {
      holds(within, n.value) and is_in_reach(kind, a, b, n.value)
    }
  }

  claim every n: Integer {
    if result.found.is_exact and holds(result.found.spans, n.value) {
      can_give(kind, a, b, n.value)
    }
  }

  claim if needs_no_search(kind, a, b) { result.found.is_exact and not result.ran_out_of_steps }

  Survey { hulls, inner, patches } = survey(kind, a, b)
  outer = intersect(hulls, within)

  // No probe of a patch may use up more than a small share of the steps.
  costly = patches.filter_map(patch => patch.costly_span(u32(max_steps.isqrt())))
  open = difference(outer, normalize(inner + costly))
  if open.is_empty() { return Searched { found: conclude(outer, inner, []) } }

  var widest = Widest { capacity: max_pieces }
  ints = spans.widen_to_ints(outer)
  for at in 1..ints.size { widest.offer(gaps.rank_after(ints, at - 1)) }

  var steps_left: i128 = max_steps
  stretches = explore(patches, open, first_cuts(patches, outer), widest, edit steps_left)
  steps = u64(max_steps - steps_left.clamp(0, max_steps))
  Searched { found: conclude(outer, inner, stretches), steps, ran_out_of_steps: steps_left <= 0 }
}

fn survey(kind: Kind, a: [Span], b: [Span]) -> Survey {
  proved require has_int_ends(a) and has_int_ends(b)
  claim is_normal(result.hulls)
  claim if needs_no_search(kind, a, b) { result.is_settled() }
  claim every n: Integer {
    result.is_right_about(n.value, can_give(kind, a, b, n.value))
  }

  claim every n: Integer {
    if holds(result.hulls, n.value) { is_in_reach(kind, a, b, n.value) }
  }

  firsts = magnitudes.split(a)
  seconds = magnitudes.split(b)
  var found = Survey {}
  for at, first in firsts {
    invariant if needs_no_search(kind, a, b) { found.is_settled() }
    invariant every n: Integer {
      found.is_right_about(n.value, any done in firsts[..at] {
        row_gives(kind, done, seconds, n.value)
      })
    }

    invariant every n: Integer {
      if holds(found.hulls, n.value) { is_in_reach(kind, a, b, n.value) }
    }

    found.add_row(kind, first, seconds)
  }

  prove every n: Integer { found.is_right_about(n.value, can_give(kind, a, b, n.value)) } by {
    kinds.parts_give_the_same(kind, a, b, firsts, seconds, n.value)
  }

  Survey { ..found, hulls: normalize(found.hulls), inner: normalize(found.inner) }
}

fn Survey.add_row(edit self, kind: Kind, first: Part, seconds: [Part]) {
  claim every n: Integer {
    @extends(old self, n.value, row_gives(kind, first, seconds, n.value))
  }

  claim if (old self).is_settled()
      and every second in seconds { is_one_row(kind, first.magnitudes, second.magnitudes) } {
    @is_settled()
  }

  claim every n: Integer {
    if holds(@hulls, n.value) and not holds(old @hulls, n.value) {
      any second in seconds { parts_reach(kind, first, second, n.value) }
    }
  }

  for second in seconds {
    if Patch.of(kind, first, second) is some(patch) { @add(patch) }
  }
}

fn Survey.add(edit self, patch: Patch) {
  claim every n: Integer { @extends(old self, n.value, patch.has(n.value)) }
  claim if (old self).is_settled() and patch.is_one_row() { @is_settled() }
  claim @hulls == old @hulls + [patch.hull]

  core = patch.core()
  @hulls.push(patch.hull)
  if core is some(span) { @inner.push(span) }
  if core != patch.hull { @patches.push(patch) }
}

// Returns where to cut the Ints before the search starts.
//
// A window is charged for all of its patches. So one that crosses zero, or any other end of a hull,
// waits behind cheaper windows, and a long row has no end of those. That's avoided for a few long
// rows with values below zero. Other searches are left whole, since cutting one moves all of its
// probes, which can lose gaps as well as find them.
fn first_cuts(patches: [Patch], values: [Span]) -> List<Int> {
  is_simple =
    patches.size <= few_patches and patches.all(patch => patch.costly_span(few_rows) is none)
  if not is_simple or values.all(span => span.low >= 0) { return [] }

  var cuts = List<Int>()
  for patch in patches {
    cuts.extend([patch.hull.low, patch.hull.high + 1].filter_map(end => Int.of(end)))

    // Halving an unbounded hull would take 40 more probes to get this close.
    if patch.hull.low == -far { cuts.push(-near_zero) }
    if patch.hull.high == far { cuts.push(near_zero) }
  }

  cuts
}

// Returns the low and high ends of the parts, each of which starts at a cut or the lowest Int.
fn split_ints_at(cuts: [Int]) -> List<(Int, Int)> {
  claim every (low, high) in result { low <= high }

  var parts = List<(Int, Int)>(), low = Int.min_value()
  for cut in cuts.sorted() {
    if cut <= low { continue }
    parts.push((low, cut - 1))
    low = cut
  }

  parts + [(low, Int.max_value())]
}

// Probes the open spans, and returns what the probes found.
fn explore(
  patches: [Patch],
  open: [Span],
  cuts: [Int],
  take widest: Widest,
  edit steps_left: i128,
) -> List<Stretch> {
  proved require is_normal(open)
  claim every stretch in result { is_true(stretch, patches, open) }

  settled = spans.complement(open)
  var stretches = List<Stretch>(), windows = Heap<Window>()
  all = List.filled_by(patches.size, at => Size(at))
  for (low, high) in split_ints_at(cuts) {
    if Window.of(low, high, patches, all) is some(window) { windows.push(window, is_better) }
  }

  while steps_left > 0 {
    // This is why the search can stop at any step.
    invariant every stretch in stretches { is_true(stretch, patches, open) }
    invariant every window in windows.items() {
      is_complete(window.low, window.high, patches, window.patches)
    }

    decreases steps_left

    window = windows.pop(is_better) else break
    steps_left -= 1
    if not widest.would_keep(window.best) { continue }

    middle = Int((i128(window.low) + window.high) >> 1)
    steps_left -= window.patches.size
    done = if spans.find(open, middle) is some(region) {
      bounds = Span { low: max(region.low, window.low), high: min(region.high, window.high) }
      stretch = probe(patches, window.patches, middle, bounds, edit steps_left) else break
      if stretch.is_gap { widest.offer_gap(stretch.span) }
      stretches.push(stretch)
      stretch.span
    } else {
      spans.find(settled, middle) else panic("what isn't open is settled")
    }

    if window.low < done.low
        and Window.of(window.low, Int(done.low - 1), patches, window.patches) is some(lower) {
      windows.push(lower, is_better)
    }

    if done.high < window.high
        and Window.of(Int(done.high + 1), window.high, patches, window.patches) is some(upper) {
      windows.push(upper, is_better)
    }
  }

  stretches
}

// Returns some patch's values around n, or else the gap within bounds that the nearby patches all
// have there. Returns none if the steps run out first.
fn probe(
  patches: [Patch],
  nearby: [Size],
  n: Int,
  bounds: Span,
  edit steps_left: i128,
) -> Stretch? {
  proved require bounds.low <= n <= bounds.high
    and is_complete(bounds.low, bounds.high, patches, nearby)
  claim steps_left <= old steps_left
  claim if result is some(stretch) {
    stretch.span.low <= n <= stretch.span.high and is_true(stretch, patches, [bounds])
  }

  var gap = bounds
  for done, at in nearby {
    invariant bounds.low <= gap.low <= n <= gap.high <= bounds.high and steps_left <= old steps_left
    invariant every i in nearby[..done] { patches[i].avoids(gap) }

    if steps_left <= 0 { return none }
    stretch = patches[at].probe(n)
    steps_left -= stretch.steps
    if not stretch.is_gap { return stretch }
    gap = Span { low: max(gap.low, stretch.span.low), high: min(gap.high, stretch.span.high) }
  }

  Stretch { span: gap, is_gap: true }
}

fn conclude(outer: [Span], inner: [Span], stretches: [Stretch]) -> Marked {
  proved require is_normal(outer)
  claim is_normal(result.spans)
  claim every n: Integer {
    holds(result.spans, n.value) == (holds(outer, n.value) and not is_in(stretches, true, n.value))
  }

  claim every n: Integer {
    if result.is_exact and holds(result.spans, n.value) {
      holds(inner, n.value) or is_in(stretches, false, n.value)
    }
  }

  claim if is_inside(outer, inner) { result.is_exact }

  holes = stretches.filter(stretch => stretch.is_gap).map(stretch => stretch.span)
  values = stretches.filter(stretch => not stretch.is_gap).map(stretch => stretch.span)
  kept = difference(outer, normalize(holes))
  Marked { is_exact: difference(kept, normalize(values + inner)).is_empty(), spans: kept }
}

// Returns the part of low..=high that the candidates' hulls reach, or none if they don't.
fn Window.of(low: Int, high: Int, patches: [Patch], candidates: [Size]) -> Window? {
  proved require is_complete(low, high, patches, candidates)
  claim if result is some(window) {
    is_complete(window.low, window.high, patches, window.patches)
  }

  var nearby = List<Size>(), start = high, end = low, cost = 0.0

  // A gap lies in some patch's hull, so it's no wider than the widest that any patch has. Nor is it
  // wider than those of a patch that spans the whole window.
  var widest_in_any: i128 = 0, widest_in_all: i128 = far
  for done, at in candidates {
    invariant low <= start <= high and low <= end <= high and (nearby.is_empty() or start <= end)
    invariant every i in candidates[..done] {
      if reaches(patches[i], low, high) { nearby.has(i) }
    }

    patch = patches[at]
    if patch.hull.high < low or high < patch.hull.low { continue }
    from = Int(max(patch.hull.low, low))
    to = Int(min(patch.hull.high, high))
    width = patch.widest_gap(from, to)
    widest_in_any = max(widest_in_any, width)
    if from == low and to == high { widest_in_all = min(widest_in_all, width) }
    cost += F64(patch.least_cost(from, to))
    start = min(start, from)
    end = max(end, to)
    nearby.push(at)
  }

  if nearby.is_empty() { return none }
  best = Rank { ..gaps.rank(start, end), width: min(widest_in_any, widest_in_all), low: end }
  Window { low: start, high: end, best, promise: F64(best.width) / cost, patches: nearby }
}

fn is_better(a: Window, b: Window) -> Bool {
  a.promise > b.promise or a.promise == b.promise and a.best > b.best
}

// The highest ranks among the gaps that are known so far.
data Widest { capacity: PieceCount, ranks: Heap<Rank> = Heap() }

fn Widest.would_keep(self, rank: Rank) -> Bool {
  @ranks.size < @capacity or @ranks.peek() is some(lowest) and lowest < rank
}

fn Widest.offer(edit self, rank: Rank) {
  @ranks.push(rank, (a, b) => a < b)
  if @ranks.size > @capacity { @ranks.pop((a, b) => a < b) }
}

// The lowest and highest Ints don't count, since they're filled in for any values beyond them.
fn Widest.offer_gap(edit self, gap: Span) {
  part = gap.overlap(Span { low: Int.min_value() + 1, high: Int.max_value() - 1 }) else return
  @offer(gaps.rank(Int(part.low), Int(part.high)))
}
