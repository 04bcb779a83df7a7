// Sorted lists of spans, which are what every operation works on.
//
// A span's ends are wider than an Int, so that a sum or a product of two Ints is held exactly. An
// end with no bound is held as `far` or `-far`, which no such result reaches.

part proofs/spans

pub const far: i128 = 3 << 125

pub type Point = i128 where -far <= it <= far

// The integers from low to high, including both.
pub data Span { low: Point, high: Point } where low <= high

pub const everything = Span { low: -far, high: far }

// Spans that have every value that's wanted. If they're marked exact, they have no others.
pub data Marked { spans: List<Span>, is_exact: Bool }

pub fn Marked.as_approximate(take self) -> Marked { Marked { ..self, is_exact: false } }

// Returns none if low is above high.
pub fn between(low: Point, high: Point) -> Span? {
  if low <= high { Span { low, high } } else { none }
}

pub fn Span.overlap(self, other: Span) -> Span? {
  between(max(@low, other.low), min(@high, other.high))
}

pub fn Span.negated(self) -> Span { Span { low: -@high, high: -@low } }

// An integer of any size, for claims to range over. `every n: Int` would stop at 64 bits.
pub spec data Integer { value: Int }

// An end with no bound has every integer on its side, even those beyond `far`.
pub spec fn Span.has(self, n: Int) -> Bool {
  (@low == -far or @low <= n) and (@high == far or n <= @high)
}

pub spec fn holds(spans: [Span], n: Int) -> Bool {
  any span in spans { span.has(n) }
}

pub spec fn is_inside(inner: [Span], outer: [Span]) -> Bool {
  every n: Integer {
    if holds(inner, n.value) { holds(outer, n.value) }
  }
}

// The spans are in order, with at least one integer between any two.
pub spec fn is_normal(spans: [Span]) -> Bool {
  every j in 0..spans.size {
    every i in 0..j { spans[i].high + 1 < spans[j].low }
  }
}

// Each end is an Int or has no bound, as in a set that a caller holds.
pub spec fn has_int_ends(spans: [Span]) -> Bool {
  every span in spans {
    (span.low == -far or Int.min_value() <= span.low <= Int.max_value())
      and (span.high == far or Int.min_value() <= span.high <= Int.max_value())
  }
}

// The spans could be a RangeSet's.
pub spec fn is_set(spans: [Span]) -> Bool { is_normal(spans) and has_int_ends(spans) }

pub spec fn are_singles(spans: [Span]) -> Bool {
  every span in spans { span.low == span.high }
}

// Sorts the spans, and joins those that overlap or touch.
pub fn normalize(take spans: List<Span>) -> List<Span> {
  claim is_normal(result)
  claim every n: Integer { holds(result, n.value) == holds(old spans, n.value) }
  claim if has_int_ends(old spans) { has_int_ends(result) }

  spans.sort_with((a, b) => a.low < b.low)
  join_sorted(spans)
}

fn join_sorted(spans: [Span]) -> List<Span> {
  proved require every j in 0..spans.size {
    every i in 0..j { spans[i].low <= spans[j].low }
  }

  claim is_normal(result)
  claim every n: Integer { holds(result, n.value) == holds(spans, n.value) }
  claim if has_int_ends(spans) { has_int_ends(result) }

  var joined = List<Span>()
  for at, span in spans {
    invariant every done in joined { at > 0 and done.low <= spans[at - 1].low }

    if joined.last() is some(last) and span.low <= last.high + 1 {
      joined[joined.size - 1] = Span { low: last.low, high: max(last.high, span.high) }
    } else {
      joined.push(span)
    }
  }

  joined
}

// Returns the span that has n in it.
pub fn find(spans: [Span], n: Point) -> Span? {
  proved require is_normal(spans)
  claim (result is not none) == holds(spans, n)
  claim if result is some(span) { spans.has(span) and span.low <= n <= span.high }

  span = try spans.get(spans.partition_point(each => each.high < n))
  if span.low <= n { span } else { none }
}

// Whether all of the part is in the spans.
pub fn covers(spans: [Span], part: Span) -> Bool {
  proved require is_normal(spans)
  claim result == any span in spans { span.low <= part.low and part.high <= span.high }

  find(spans, part.low) is some(span) and part.high <= span.high
}

// Returns the spans with all of their gaps filled in.
pub fn hull(spans: [Span]) -> List<Span> {
  proved require is_set(spans)
  claim is_set(result) and is_inside(spans, result)
  claim result.size <= 1
    and every span in result { holds(spans, span.low) and holds(spans, span.high) }

  [first, ..] = spans else return []
  [Span { low: first.low, high: spans[spans.size - 1].high }]
}

pub fn intersect(a: [Span], b: [Span]) -> List<Span> {
  proved require is_normal(a) and is_normal(b)
  claim is_normal(result)
  claim every n: Integer {
    holds(result, n.value) == (holds(a, n.value) and holds(b, n.value))
  }

  var both = List<Span>(), i = 0, j = 0
  while i < a.size and j < b.size {
    invariant every span in both {
      if i < a.size and j < b.size { span.high + 1 < max(a[i].low, b[j].low) }
    }

    invariant every n: Integer {
      (holds(both, n.value) or holds(a[i..], n.value) and holds(b[j..], n.value))
        == (holds(a, n.value) and holds(b, n.value))
    }

    decreases a.size - i + b.size - j

    if a[i].overlap(b[j]) is some(part) { both.push(part) }
    if a[i].high < b[j].high { i += 1 } else { j += 1 }
  }

  both
}

pub fn complement(spans: [Span]) -> List<Span> {
  proved require is_normal(spans)
  claim is_normal(result)
  claim every n: Integer { holds(result, n.value) != holds(spans, n.value) }

  var rest = List<Span>(), next: i128 = -far
  for at, span in spans {
    invariant next == if at == 0 { -far } else { spans[at - 1].high + 1 }
    invariant every n: Integer {
      holds(rest, n.value)
        == ((next > far or next > -far and n.value < next) and not holds(spans, n.value))
    }

    if next < span.low { rest.push(Span { low: next, high: span.low - 1 }) }
    next = span.high + 1
  }

  if next <= far { rest.push(Span { low: next, high: far }) }
  rest
}

pub fn difference(a: [Span], b: [Span]) -> List<Span> {
  proved require is_normal(a) and is_normal(b)
  claim is_normal(result)
  claim every n: Integer {
    holds(result, n.value) == (holds(a, n.value) and not holds(b, n.value))
  }

  claim result.is_empty() == is_inside(a, b)

  rest = intersect(a, complement(b))
  proof ends_are_held(rest)
  rest
}

// Moves each end that doesn't fit in an Int outward, to the nearest one that a set can hold.
pub fn widen_to_ints(spans: [Span]) -> List<Span> {
  claim is_set(result)
  claim every n: Integer {
    if holds(spans, n.value) { holds(result, n.value) }
  }

  claim is_widening(spans, result)

  // It doesn't add the highest or lowest Int unless a span lies wholly past it.
  claim every n: Int {
    if holds(result, n) {
      holds(spans, n)
        or n == Int.max_value() and (any span in spans { span.low > n })
        or n == Int.min_value() and (any span in spans { span.high < n })
    }
  }

  normalize(spans.map(span => span.widened()))
}

// Values are only added at or past the highest or lowest Int, for a span that goes past it.
pub spec fn is_widening(spans: [Span], widened: [Span]) -> Bool {
  every n: Integer {
    if holds(widened, n.value) {
      holds(spans, n.value)
        or n.value >= Int.max_value() and (any span in spans { span.high > Int.max_value() })
        or n.value <= Int.min_value() and (any span in spans { span.low < Int.min_value() })
    }
  }
}

fn Span.widened(self) -> Span {
  Span {
    low: if @low < Int.min_value() { -far } else { min(@low, Int.max_value()) },
    high: if @high > Int.max_value() { far } else { max(@high, Int.min_value()) },
  }
}

// Returns a span for each value, or none if there are more than max_count.
pub fn one_by_one(spans: [Span], max_count: Size) -> List<Span>? {
  claim if result is some(singles) {
    singles.size <= max_count
      and are_singles(singles)
      and has_int_ends(singles)
      and every n: Integer { holds(singles, n.value) == holds(spans, n.value) }
  }

  var singles = List<Span>()
  for span in spans {
    low = try Int.of(span.low)
    count = try Size.of(i128(try Int.of(span.high)) - low + 1)
    if count > max_count - singles.size { return none }
    singles.append(singles_from(low, count))
  }

  singles
}

fn singles_from(low: Int, count: Size) -> List<Span> {
  proved require low + count - 1 <= Int.max_value()
  claim result.size == count and are_singles(result) and has_int_ends(result)
  claim every n: Integer { holds(result, n.value) == (low <= n.value < low + count) }

  var singles = List<Span>()
  for i in 0..count { singles.push(Span { low: low + i, high: low + i }) }

  singles
}
