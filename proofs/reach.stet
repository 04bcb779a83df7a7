part of reach

// Each kind's hull runs from one corner of its table to the opposite one.
pub proof fn products_reach(a: Magnitudes, b: Magnitudes, n: Int) {
  require products.hull(a, b).has(n)
  claim reaches(:product, a, b, n)

  lands(:product, a, b, a.low, b.low, n, :below)
  lands(:product, a, b, top(a, n), top(b, n), n, :above)
}

pub proof fn quotients_reach(a: Magnitudes, b: Magnitudes, n: Int) {
  require quotients.hull(a, b) is some(hull) and hull.has(n)
  claim reaches(:quotient, a, b, n)

  lands(:quotient, a, b, a.low, top(b, a.low + 1), n, :below)
  lands(:quotient, a, b, top(a, n * b.low), b.low, n, :above)
}

pub proof fn factors_reach(a: Magnitudes, b: Magnitudes, n: Int) {
  require factors.hull(a, b) is some(hull) and hull.has(n)
  claim reaches(:factor, a, b, n)

  lands(:factor, a, b, top(a, n * b.low), b.low, n, :below)
  lands(:factor, a, b, a.low, top(b, a.low), n, :above)
}

pub proof fn dividends_reach(a: Magnitudes, b: Magnitudes, n: Int) {
  require dividends.hull(a, b) is some(hull) and hull.has(n)
  claim reaches(:dividend, a, b, n)

  lands(:dividend, a, b, top(a, n), top(b, n + 1), n, :below)
  lands(:dividend, a, b, a.low, b.low, n, :above)
}

// The highest magnitude, or if there's no bound, one that's at least `enough`.
spec fn top(magnitudes: Magnitudes, enough: Int) -> Int {
  if magnitudes.high == far { max(magnitudes.low, enough) } else { magnitudes.high }
}

proof fn lands(kind: Kind, a: Magnitudes, b: Magnitudes, x: Int, y: Int, n: Int, side: Side) {
  require a.has(x), b.has(y), is_on_side(kind, x, y, n, side)
  claim can_land(kind, a, b, n, side)
}

// Listing a set's values one by one brings nothing new into reach.
pub proof fn singles_reach_no_further(kind: Kind, a: [Span], b: [Span], xs: [Span], ys: [Span]) {
  require are_singles(xs), is_inside(xs, a), are_singles(ys), is_inside(ys, b)
  claim every n: Integer {
    if is_in_reach(kind, xs, ys, n.value) { is_in_reach(kind, a, b, n.value) }
  }

  prove every part: Part {
    if part.is_within(xs) { part.is_within(a) }
  } by {
    is_held(xs, signed(part.magnitudes.low, part.is_negative))
  }

  prove every part: Part {
    if part.is_within(ys) { part.is_within(b) }
  } by {
    is_held(ys, signed(part.magnitudes.low, part.is_negative))
  }
}

// Filling in gaps brings nothing into reach that the two sets' bounds don't.
pub proof fn hulls_reach_as_far(kind: Kind, a: [Span], b: [Span], xs: [Span], ys: [Span]) {
  require is_set(a), is_set(b)
  require is_inside(xs, hull(a)), is_inside(ys, hull(b))
  claim every n: Integer {
    if is_in_reach(kind, xs, ys, n.value) { is_in_reach(kind, hull(a), hull(b), n.value) }
  }

  parts_lie_in_hull(a, xs)
  parts_lie_in_hull(b, ys)
}

proof fn parts_lie_in_hull(a: [Span], xs: [Span]) {
  require is_set(a), is_inside(xs, hull(a))
  claim every part: Part {
    if part.is_within(xs) { part.is_within(hull(a)) }
  } by {
    is_held(xs, signed(part.magnitudes.low, part.is_negative))
    is_held(xs, signed(part.magnitudes.high, part.is_negative))
  }
}
