// A patch is the values that come from one part of each operand. It knows their signs, and leaves
// the rest to the module for its kind.

import ./dividends
import ./divisors
import ./factors
import ./kinds { Kind, Stretch, gives, parts_give }
import ./magnitudes { Magnitudes, Part, signed, with_sign }
import ./products
import ./quotients
import ./reach { parts_reach, reaches }
import ./spans { Integer, Span, far }

pub type Patch {
  kind: Kind,
  is_negative: Bool,
  first: Magnitudes,
  second: Magnitudes,
  // All of the patch's values are in here.
  pub readonly hull: Span,
}
  claim unsigned_hull(@kind, @first, @second) == with_sign(@hull, @is_negative)

pub spec fn Patch.has(self, n: Int) -> Bool {
  gives(@kind, @first, @second, signed(n, @is_negative))
}

pub spec fn Patch.is_one_row(self) -> Bool { kinds.is_one_row(@kind, @first, @second) }

pub spec fn Patch.fills(self, span: Span) -> Bool {
  every n: Integer {
    if span.has(n.value) { @has(n.value) }
  }
}

pub spec fn Patch.avoids(self, span: Span) -> Bool {
  every n: Integer {
    if span.has(n.value) { not @has(n.value) }
  }
}

pub proof fn hull_has_every_value(patch: Patch) {
  claim every n: Integer {
    if patch.has(n.value) { patch.hull.has(n.value) }
  }
}

// Returns none if the parts give no values.
pub fn Patch.of(kind: Kind, first: Part, second: Part) -> Patch? {
  claim every n: Integer {
    parts_give(kind, first, second, n.value) == (result is some(patch) and patch.has(n.value))
  }

  claim every n: Integer {
    if result is some(patch) and patch.hull.has(n.value) {
      parts_reach(kind, first, second, n.value)
    }
  }

  claim if result is some(patch) {
    patch.is_one_row() == kinds.is_one_row(kind, first.magnitudes, second.magnitudes)
  }

  a = first.magnitudes
  b = second.magnitudes
  is_negative = first.is_negative != second.is_negative
  hull = try unsigned_hull(kind, a, b)
  Patch { kind, is_negative, first: a, second: b, hull: with_sign(hull, is_negative) }
}

fn unsigned_hull(kind: Kind, a: Magnitudes, b: Magnitudes) -> Span? {
  claim kinds.is_hull(kind, a, b, result)
  claim every n: Integer {
    if result is some(hull) and hull.has(n.value) { reaches(kind, a, b, n.value) }
  } by {
    match kind {
      :product => reach.products_reach(a, b, n.value)
      :quotient => reach.quotients_reach(a, b, n.value)
      :factor => reach.factors_reach(a, b, n.value)
      :dividend => reach.dividends_reach(a, b, n.value)
      :divisor => {}
    }
  }

  match kind {
    :product => products.hull(a, b)
    :quotient => quotients.hull(a, b)
    :factor => factors.hull(a, b)
    :dividend => dividends.hull(a, b)
    :divisor => divisors.all(a, b)
  }
}

// Returns a span that's all values. A patch whose core is its hull needs no search.
pub fn Patch.core(self) -> Span? {
  claim if result is some(span) { @fills(span) }
  claim if @is_one_row() { result == @hull }

  core = match @kind {
    :product => products.core(@first, @second)
    :quotient => try quotients.core(@first, @second)
    :factor => try factors.core(@first, @second)
    :dividend => try dividends.core(@first, @second)
    :divisor => return @hull
  }

  with_sign(core, @is_negative)
}

// Returns a span around n that's all values of this patch, or all gap.
pub fn Patch.probe(self, n: Int) -> Stretch {
  claim result.span.low <= n <= result.span.high
  claim if result.is_gap { @avoids(result.span) } else { @fills(result.span) }

  // All that lies outside the hull is gap.
  proof hull_has_every_value(self)
  if n < @hull.low {
    return Stretch { span: Span { low: -far, high: @hull.low - 1 }, is_gap: true }
  }

  if n > @hull.high {
    return Stretch { span: Span { low: @hull.high + 1, high: far }, is_gap: true }
  }

  // A patch with a zero in it has no gaps.
  if @has_zero() {
    prove @core() == @hull
    return Stretch { span: @hull, is_gap: false }
  }

  size = i128(n).abs()
  stretch = match @kind {
    :product => products.probe(@first, @second, size)
    :quotient => quotients.probe(@first, @second, size)
    :factor => factors.probe(@first, @second, size)
    :dividend => dividends.probe(@first, @second, size)
    :divisor => return Stretch { span: @hull, is_gap: false }
  }

  Stretch { ..stretch, span: with_sign(stretch.span, @is_negative) }
}

// Returns the span in which a probe might take more than about max_steps steps.
pub fn Patch.costly_span(self, max_steps: u32) -> Span? {
  if @kind is not :product { return none }
  with_sign(try products.crowded_middle(@first, @second, max_steps), @is_negative)
}

// Returns about how many steps the cheapest probe takes, within a part of the hull.
pub fn Patch.least_cost(self, low: Int, high: Int) -> i128 {
  proved require @hull.low <= low <= high <= @hull.high

  if @kind is not :product or @has_zero() { return 1 }
  min(
    products.probe_cost(@first, @second, i128(low).abs()),
    products.probe_cost(@first, @second, i128(high).abs()),
  )
}

// No gap of this patch is wider than this, within a part of its hull.
pub fn Patch.widest_gap(self, low: Int, high: Int) -> i128 {
  proved require @hull.low <= low <= high <= @hull.high

  if @has_zero() { return 0 }
  width = i128(high) - low + 1
  (one_end, other_end) = (i128(low).abs(), i128(high).abs())
  (nearest, furthest) = (min(one_end, other_end), max(one_end, other_end))
  match @kind {
    :product => min(width, products.widest_gap(@first, @second, nearest, furthest))
    :quotient => min(width, quotients.widest_gap(@first, @second, furthest))
    :dividend => min(width, dividends.widest_gap(@first, @second, nearest))
    // Rows of factors can be empty, so any number of gaps may join up.
    :factor | :divisor => width
  }
}

fn Patch.has_zero(self) -> Bool { @first.is_zero() or @second.is_zero() }
