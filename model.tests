// A slow, plain model of the package, in which a set is a sorted list of its values. It shares no
// code with the package.

pub type Small = Int where -24 <= it <= 24
pub type Cap = Int where 1 <= it <= 8

// A few short runs of small numbers.
pub type Sample = List<Run> where it.size <= 4
pub data Run { start: Small, extra: Int } where 0 <= extra <= 9

pub fn values_of(sample: Sample) -> List<Int> {
  tidy(sample.flat_map(run => List.filled_by(run.extra + 1, i => run.start + i)))
}

pub fn tidy(values: [Int]) -> List<Int> { Set.of(values).keys().sorted() }

// Returns the first and last value of each run of neighbors.
pub fn runs(values: [Int]) -> List<(Int, Int)> {
  var found = List<(Int, Int)>()
  for at, value in values {
    if at > 0 and values[at - 1] == value - 1 {
      found[found.size - 1].1 = value
    } else {
      found.push((value, value))
    }
  }

  found
}

// Closes one gap at a time, always the narrowest one that's allowed to close.
pub fn capped(values: [Int], cap: Int, may_close: fn(Int, Int) -> Bool) -> List<(Int, Int)> {
  var pieces = runs(values)
  while pieces.size > cap {
    gaps = List.filled_by(pieces.size - 1, at => (at, pieces[at].1 + 1, pieces[at + 1].0 - 1))
    (at, _, _) = gaps
        .filter(((_, low, high)) => may_close(low, high))
        .min_by(((_, low, high)) => (i128(high) - low, -i128((0).clamp(low, high)).abs(), low))
      else break
    pieces[at].1 = pieces[at + 1].1
    _ = pieces.remove(at + 1)
  }

  pieces
}

// Caps the useful values of a narrowed operand, without closing a gap that it had before.
pub fn narrowed(before: [Int], useful: [Int], cap: Int) -> List<(Int, Int)> {
  capped(useful, cap, (low, high) => before.count(n => low <= n <= high) > i128(high) - low)
}

// Returns what the operation gives for every pair. It returns none for a pair that gives nothing.
pub fn results(xs: [Int], ys: [Int], operation: fn(Int, Int) -> Int?) -> List<Int> {
  tidy(xs.flat_map(x => ys.filter_map(y => operation(x, y))))
}

pub fn divide(x: Int, y: Int) -> Int? {
  if y == 0 { none } else { x / y }
}

pub fn is_on_step(n: Int, step: Int, start: Int) -> Bool { (i128(n) - start) % step == 0 }

// Keeps the values that are on a step. Only the max_steps nearest zero are listed, so a gap between
// two of the others stays filled if the values had all of it. The gap at zero is always found.
pub fn in_steps(values: [Int], step: Int, start: Int, max_steps: Size) -> List<Int> {
  kept = values.filter(n => is_on_step(n, step, start))
  by_distance = kept.sorted_by(n => (i128(n).abs(), n < 0))
  listed = by_distance.first_items(max_steps)
  var filled = List<Int>()
  for at in 1..kept.size {
    (low, high) = (kept[at - 1], kept[at])
    if listed.has(low) or listed.has(high) or low <= 0 < high { continue }
    gap = values.filter(n => low < n < high)
    if gap.size == i128(high) - low - 1 { filled.extend(gap) }
  }

  tidy(kept + filled)
}
