// Works backward, from a required result to the operands that can give it. In each call's
// claims, xs and ys are the values that fit the other two sets, on the left and on the right.

part of rangeset

// What's left of two operands, once the values that can't give a required result are taken out.
// Neither has a value that its operand didn't, so the gaps that an operand had never close. If
// those alone are too many for max_pieces, it has more pieces than that, but no more than before.
pub data Narrowed { left: RangeSet, right: RangeSet }

// Keeps the values of x in left and y in right for which x + y can be in required.
pub fn narrow_add(
  left: RangeSet,
  right: RangeSet,
  required: RangeSet,
  limits: Limits = Limits {},
) -> Narrowed {
  spec xs = by_sum(required, :minus, right)
  spec ys = by_sum(required, :minus, left)

  // These always hold.
  claim terminates
  claim before sums.combine(a, _, b) { is_within_pair_limit(a, b, limits.max_steps) }
  claim result.is_narrowing_of(left, right, required, limits)
  claim every_pair(left, right, (x, y) => if required.includes(x + y) { result.keeps(x, y) })
  claim result.left.is_marked_truly(xs) and result.left.keeps_to_bounds_in(left, xs, limits)
  claim result.right.is_marked_truly(ys) and result.right.keeps_to_bounds_in(right, ys, limits)

  // These say more, but only up to the limit on pairs. See promises.stet.
  claim if xs.is_within_pair_limit(limits) { result.left.keeps_to_pieces_in(left, xs, limits) }
  claim if ys.is_within_pair_limit(limits) { result.right.keeps_to_pieces_in(right, ys, limits) }

  lefts = narrow_term(left, required, :minus, right, limits)
  rights = narrow_term(right, required, :minus, left, limits)
  narrowed(left, right, required, lefts, rights, limits)
}

// Keeps the values of x in left and y in right for which x - y can be in required.
pub fn narrow_sub(
  left: RangeSet,
  right: RangeSet,
  required: RangeSet,
  limits: Limits = Limits {},
) -> Narrowed {
  spec xs = by_sum(required, :plus, right)
  spec ys = by_sum(left, :minus, required)

  // These always hold.
  claim terminates
  claim before sums.combine(a, _, b) { is_within_pair_limit(a, b, limits.max_steps) }
  claim result.is_narrowing_of(left, right, required, limits)
  claim every_pair(left, right, (x, y) => if required.includes(x - y) { result.keeps(x, y) })
  claim result.left.is_marked_truly(xs) and result.left.keeps_to_bounds_in(left, xs, limits)
  claim result.right.is_marked_truly(ys) and result.right.keeps_to_bounds_in(right, ys, limits)

  // These say more, but only up to the limit on pairs. See promises.stet.
  claim if xs.is_within_pair_limit(limits) { result.left.keeps_to_pieces_in(left, xs, limits) }
  claim if ys.is_within_pair_limit(limits) { result.right.keeps_to_pieces_in(right, ys, limits) }

  lefts = narrow_term(left, required, :plus, right, limits)
  rights = narrow_term(right, left, :minus, required, limits)
  narrowed(left, right, required, lefts, rights, limits)
}

// Keeps the values of x in left and y in right for which x * y can be in required.
pub fn narrow_mul(
  left: RangeSet,
  right: RangeSet,
  required: RangeSet,
  limits: Limits = Limits {},
) -> Narrowed {
  spec xs = by_search(:factor, required, right)
  spec ys = by_search(:factor, required, left)

  // These always hold.
  claim terminates
  claim before search.find_values(_, a, b, _, _, _) { is_within_pair_limit(a, b, limits.max_steps) }
  claim result.is_narrowing_of(left, right, required, limits)
  claim every_pair(left, right, (x, y) => if required.includes(x * y) { result.keeps(x, y) })
  claim result.left.is_marked_truly(xs) and result.left.keeps_to_bounds_in(left, xs, limits)
  claim result.right.is_marked_truly(ys) and result.right.keeps_to_bounds_in(right, ys, limits)

  // These say more, but only up to the limit on pairs. See promises.stet.
  claim if xs.is_within_pair_limit(limits) { result.left.keeps_to_pieces_in(left, xs, limits) }
  claim if ys.is_within_pair_limit(limits) { result.right.keeps_to_pieces_in(right, ys, limits) }

  lefts = narrow_by_search(left, :factor, required, right, limits)
  rights = narrow_by_search(right, :factor, required, left, limits)
  narrowed(left, right, required, lefts, rights, limits)
}

// Keeps the values of x in left and y in right for which x / y, rounded toward zero, can be in
// required. That rules out a divisor of 0.
pub fn narrow_div(
  left: RangeSet,
  right: RangeSet,
  required: RangeSet,
  limits: Limits = Limits {},
) -> Narrowed {
  spec xs = by_search(:dividend, required, right)
  spec ys = by_search(:divisor, left, required)

  // These always hold.
  claim terminates
  claim before search.find_values(_, a, b, _, _, _) { is_within_pair_limit(a, b, limits.max_steps) }
  claim result.is_narrowing_of(left, right, required, limits)
  claim every_pair(left, right, (x, y) => if y != 0 and required.includes(x / y) {
    result.keeps(x, y)
  })

  claim result.left.is_marked_truly(xs) and result.left.keeps_to_bounds_in(left, xs, limits)
  claim result.right.is_marked_truly(ys) and result.right.keeps_to_bounds_in(right, ys, limits)

  // These say more, but only up to the limit on pairs. See promises.stet.
  claim if xs.is_within_pair_limit(limits) { result.left.keeps_to_pieces_in(left, xs, limits) }
  claim if ys.is_within_pair_limit(limits) { result.right.keeps_to_pieces_in(right, ys, limits) }

  lefts = narrow_by_search(left, :dividend, required, right, limits)
  rights = narrow_by_search(right, :divisor, left, required, limits)
  narrowed(left, right, required, lefts, rights, limits)
}

// Returns the operand's values that a and b can give.
fn narrow_term(
  operand: RangeSet,
  a: RangeSet,
  operator: Operator,
  b: RangeSet,
  limits: Limits,
) -> Marked {
  claim is_normal(result.spans) and result.is_exact == a.pairs_up_with(b, limits)
  claim every n: Integer {
    if operand.includes(n.value) and sums.can_give(a.spans, operator, b.spans, n.value) {
      holds(result.spans, n.value)
    }
  }

  claim every n: Integer {
    if holds(result.spans, n.value) {
      operand.includes(n.value)
        and sums.can_give(hull(a.spans), operator, hull(b.spans), n.value)
        and if result.is_exact { sums.can_give(a.spans, operator, b.spans, n.value) }
    }
  }

  found = piece_pairs.combine(a.spans, operator, b.spans, limits.max_steps)
  Marked { spans: spans.intersect(operand.spans, found.spans), is_exact: found.is_exact }
}

fn narrow_by_search(
  operand: RangeSet,
  kind: Kind,
  a: RangeSet,
  b: RangeSet,
  limits: Limits,
) -> Marked {
  // The search mustn't stop at max_pieces, since gaps that look narrow may join up, or trim an end.
  piece_pairs.find_values(
    kind,
    a.spans,
    b.spans,
    operand.spans,
    Int.max_value(),
    limits.max_steps,
  ).found
}

fn narrowed(
  left: RangeSet,
  right: RangeSet,
  required: RangeSet,
  lefts: Marked,
  rights: Marked,
  limits: Limits,
) -> Narrowed {
  proved require is_normal(lefts.spans) and is_normal(rights.spans)
  proved require is_inside(lefts.spans, left.spans) and is_inside(rights.spans, right.spans)
  claim result.is_narrowing_of(left, right, required, limits)
  claim every x: Integer {
    every y: Integer {
      if holds(lefts.spans, x.value) and holds(rights.spans, y.value) {
        result.left.includes(x.value) and result.right.includes(y.value)
      }
    }
  }

  claim every x: Integer {
    if result.left.is_exact and result.left.includes(x.value) {
      lefts.is_exact and holds(lefts.spans, x.value)
    }
  }

  claim every y: Integer {
    if result.right.is_exact and result.right.includes(y.value) {
      rights.is_exact and holds(rights.spans, y.value)
    }
  }

  spec are_exact = left.is_exact and right.is_exact and required.is_exact
  claim result.left.is_best_part_of(
    left,
    x => holds(lefts.spans, x),
    are_exact and lefts.is_exact,
    limits,
  )
  claim result.right.is_best_part_of(
    right,
    y => holds(rights.spans, y),
    are_exact and rights.is_exact,
    limits,
  )

  // One search may show that there's no solution when the other ran out of steps.
  if lefts.spans.is_empty() or rights.spans.is_empty() {
    proof tightness.nothing_is_filled_in()
    return Narrowed { left: RangeSet.empty(), right: RangeSet.empty() }
  }

  is_exact = left.is_exact and right.is_exact and required.is_exact
  new_left = finish(lefts.spans, is_exact and lefts.is_exact, limits, left.spans)
  new_right = finish(rights.spans, is_exact and rights.is_exact, limits, right.spans)
  proof gaps.no_more_pieces_than(new_left.spans, limits.max_pieces, left.spans)
  proof gaps.no_more_pieces_than(new_right.spans, limits.max_pieces, right.spans)
  Narrowed { left: new_left, right: new_right }
}
