// Works backward, from a required result to the operands that can give it.

part of rangeset

// What's left of two operands, once the values that can't give a required result are taken out.
// Neither has a value that its operand didn't, so the gaps that an operand had never close. If
// those alone are too many for max_pieces, it has more pieces than that, but no more than before.
pub data Narrowed { left: RangeSet, right: RangeSet }

// Keeps the values of x in left and y in right for which x + y can be in required.
pub fn narrow_add(
  left: RangeSet,
  right: RangeSet,
  required: RangeSet,
  limits: Limits = Limits {},
) -> Narrowed {
  claim terminates
  claim before sums.combine(a, _, b) { is_within_pair_limit(a, b, limits.max_steps) }
  claim result.is_within(left, right)
  claim result.left.is_empty() == result.right.is_empty()
  claim result.inherits_approximation(left, right, required)
  claim result.left.keeps_to_cap(left, limits) and result.right.keeps_to_cap(right, limits)
  claim every x: Integer {
    every y: Integer {
      if left.includes(x.value)
          and right.includes(y.value)
          and required.includes(x.value + y.value) {
        result.left.includes(x.value) and result.right.includes(y.value)
      }
    }
  }

  claim every x: Integer {
    if result.left.is_exact and result.left.includes(x.value) {
      sums.can_give(required.spans, :minus, right.spans, x.value)
    }
  }

  claim every y: Integer {
    if result.right.is_exact and result.right.includes(y.value) {
      sums.can_give(required.spans, :minus, left.spans, y.value)
    }
  }

  spec are_exact = left.is_exact and right.is_exact and required.is_exact
  claim if required.pairs_up_with(right, limits) {
    result.left.is_best_part_of(
      left,
      x => sums.can_give(required.spans, :minus, right.spans, x),
      are_exact,
      limits,
    )
  }

  claim result.left.is_tight_part_of(
    left,
    x => sums.can_give(hull(required.spans), :minus, hull(right.spans), x),
    limits,
  )
  claim if required.pairs_up_with(left, limits) {
    result.right.is_best_part_of(
      right,
      y => sums.can_give(required.spans, :minus, left.spans, y),
      are_exact,
      limits,
    )
  }

  claim result.right.is_tight_part_of(
    right,
    y => sums.can_give(hull(required.spans), :minus, hull(left.spans), y),
    limits,
  )

  lefts = narrow_term(left, required, :minus, right, limits)
  rights = narrow_term(right, required, :minus, left, limits)
  narrowed(left, right, required, lefts, rights, limits)
}

// Keeps the values of x in left and y in right for which x - y can be in required.
pub fn narrow_sub(
  left: RangeSet,
  right: RangeSet,
  required: RangeSet,
  limits: Limits = Limits {},
) -> Narrowed {
  claim terminates
  claim before sums.combine(a, _, b) { is_within_pair_limit(a, b, limits.max_steps) }
  claim result.is_within(left, right)
  claim result.left.is_empty() == result.right.is_empty()
  claim result.inherits_approximation(left, right, required)
  claim result.left.keeps_to_cap(left, limits) and result.right.keeps_to_cap(right, limits)
  claim every x: Integer {
    every y: Integer {
      if left.includes(x.value)
          and right.includes(y.value)
          and required.includes(x.value - y.value) {
        result.left.includes(x.value) and result.right.includes(y.value)
      }
    }
  }

  claim every x: Integer {
    if result.left.is_exact and result.left.includes(x.value) {
      sums.can_give(required.spans, :plus, right.spans, x.value)
    }
  }

  claim every y: Integer {
    if result.right.is_exact and result.right.includes(y.value) {
      sums.can_give(left.spans, :minus, required.spans, y.value)
    }
  }

  spec are_exact = left.is_exact and right.is_exact and required.is_exact
  claim if required.pairs_up_with(right, limits) {
    result.left.is_best_part_of(
      left,
      x => sums.can_give(required.spans, :plus, right.spans, x),
      are_exact,
      limits,
    )
  }

  claim result.left.is_tight_part_of(
    left,
    x => sums.can_give(hull(required.spans), :plus, hull(right.spans), x),
    limits,
  )
  claim if left.pairs_up_with(required, limits) {
    result.right.is_best_part_of(
      right,
      y => sums.can_give(left.spans, :minus, required.spans, y),
      are_exact,
      limits,
    )
  }

  claim result.right.is_tight_part_of(
    right,
    y => sums.can_give(hull(left.spans), :minus, hull(required.spans), y),
    limits,
  )

  lefts = narrow_term(left, required, :plus, right, limits)
  rights = narrow_term(right, left, :minus, required, limits)
  narrowed(left, right, required, lefts, rights, limits)
}

// Keeps the values of x in left and y in right for which x * y can be in required.
pub fn narrow_mul(
  left: RangeSet,
  right: RangeSet,
  required: RangeSet,
  limits: Limits = Limits {},
) -> Narrowed {
  claim terminates
  claim before search.find_values(_, a, b, _, _, _) { is_within_pair_limit(a, b, limits.max_steps) }
  claim result.is_within(left, right)
  claim result.left.is_empty() == result.right.is_empty()
  claim result.inherits_approximation(left, right, required)
  claim result.left.keeps_to_cap(left, limits) and result.right.keeps_to_cap(right, limits)
  claim every x: Integer {
    every y: Integer {
      if left.includes(x.value)
          and right.includes(y.value)
          and required.includes(x.value * y.value) {
        result.left.includes(x.value) and result.right.includes(y.value)
      }
    }
  }

  claim every x: Integer {
    if result.left.is_exact and result.left.includes(x.value) {
      can_give(:factor, required.spans, right.spans, x.value)
    }
  }

  claim every y: Integer {
    if result.right.is_exact and result.right.includes(y.value) {
      can_give(:factor, required.spans, left.spans, y.value)
    }
  }

  spec are_exact = left.is_exact and right.is_exact and required.is_exact
  claim if required.pairs_up_with(right, limits) and are_singles(right.spans) {
    result.left.is_best_part_of(
      left,
      x => can_give(:factor, required.spans, right.spans, x),
      are_exact,
      limits,
    )
  }

  claim if required.pairs_up_with(left, limits) and are_singles(left.spans) {
    result.right.is_best_part_of(
      right,
      y => can_give(:factor, required.spans, left.spans, y),
      are_exact,
      limits,
    )
  }

  claim if required.pairs_up_with(right, limits) {
    result.left.is_tight_part_of(
      left,
      x => is_in_reach(:factor, required.spans, right.spans, x),
      limits,
    )
  }

  claim result.left.is_tight_part_of(
    left,
    x => is_in_reach(:factor, hull(required.spans), hull(right.spans), x),
    limits,
  )
  claim if required.pairs_up_with(left, limits) {
    result.right.is_tight_part_of(
      right,
      y => is_in_reach(:factor, required.spans, left.spans, y),
      limits,
    )
  }

  claim result.right.is_tight_part_of(
    right,
    y => is_in_reach(:factor, hull(required.spans), hull(left.spans), y),
    limits,
  )

  lefts = narrow_by_search(left, :factor, required, right, limits)
  rights = narrow_by_search(right, :factor, required, left, limits)
  narrowed(left, right, required, lefts, rights, limits)
}

// Keeps the values of x in left and y in right for which x / y, rounded toward zero, can be in
// required. That rules out a divisor of 0.
pub fn narrow_div(
  left: RangeSet,
  right: RangeSet,
  required: RangeSet,
  limits: Limits = Limits {},
) -> Narrowed {
  claim terminates
  claim before search.find_values(_, a, b, _, _, _) { is_within_pair_limit(a, b, limits.max_steps) }
  claim result.is_within(left, right)
  claim result.left.is_empty() == result.right.is_empty()
  claim result.inherits_approximation(left, right, required)
  claim result.left.keeps_to_cap(left, limits) and result.right.keeps_to_cap(right, limits)
  claim every x: Integer {
    every y: Integer {
      if left.includes(x.value)
          and right.includes(y.value)
          and y.value != 0
          and required.includes(x.value / y.value) {
        result.left.includes(x.value) and result.right.includes(y.value)
      }
    }
  }

  claim every x: Integer {
    if result.left.is_exact and result.left.includes(x.value) {
      can_give(:dividend, required.spans, right.spans, x.value)
    }
  }

  claim every y: Integer {
    if result.right.is_exact and result.right.includes(y.value) {
      can_give(:divisor, left.spans, required.spans, y.value)
    }
  }

  spec are_exact = left.is_exact and right.is_exact and required.is_exact
  claim if required.pairs_up_with(right, limits) and are_singles(right.spans) {
    result.left.is_best_part_of(
      left,
      x => can_give(:dividend, required.spans, right.spans, x),
      are_exact,
      limits,
    )
  }

  claim if left.pairs_up_with(required, limits) {
    result.right.is_best_part_of(
      right,
      y => can_give(:divisor, left.spans, required.spans, y),
      are_exact,
      limits,
    )
  }

  claim result.right.is_tight_part_of(
    right,
    y => is_in_reach(:divisor, hull(left.spans), hull(required.spans), y),
    limits,
  )

  claim if required.pairs_up_with(right, limits) {
    result.left.is_tight_part_of(
      left,
      x => is_in_reach(:dividend, required.spans, right.spans, x),
      limits,
    )
  }

  claim result.left.is_tight_part_of(
    left,
    x => is_in_reach(:dividend, hull(required.spans), hull(right.spans), x),
    limits,
  )

  lefts = narrow_by_search(left, :dividend, required, right, limits)
  rights = narrow_by_search(right, :divisor, left, required, limits)
  narrowed(left, right, required, lefts, rights, limits)
}

// Returns the operand's values that a and b can give.
fn narrow_term(
  operand: RangeSet,
  a: RangeSet,
  operator: Operator,
  b: RangeSet,
  limits: Limits,
) -> Marked {
  claim is_normal(result.spans) and result.is_exact == a.pairs_up_with(b, limits)
  claim every n: Integer {
    if operand.includes(n.value) and sums.can_give(a.spans, operator, b.spans, n.value) {
      holds(result.spans, n.value)
    }
  }

  claim every n: Integer {
    if holds(result.spans, n.value) {
      operand.includes(n.value)
        and sums.can_give(hull(a.spans), operator, hull(b.spans), n.value)
        and if result.is_exact { sums.can_give(a.spans, operator, b.spans, n.value) }
    }
  }

  found = piece_pairs.combine(a.spans, operator, b.spans, limits.max_steps)
  Marked { spans: spans.intersect(operand.spans, found.spans), is_exact: found.is_exact }
}

fn narrow_by_search(
  operand: RangeSet,
  kind: Kind,
  a: RangeSet,
  b: RangeSet,
  limits: Limits,
) -> Marked {
  // The search mustn't stop at max_pieces, since gaps that look narrow may join up, or trim an end.
  piece_pairs.find_values(
    kind,
    a.spans,
    b.spans,
    operand.spans,
    Int.max_value(),
    limits.max_steps,
  ).found
}

fn narrowed(
  left: RangeSet,
  right: RangeSet,
  required: RangeSet,
  lefts: Marked,
  rights: Marked,
  limits: Limits,
) -> Narrowed {
  proved require is_normal(lefts.spans) and is_normal(rights.spans)
  proved require is_inside(lefts.spans, left.spans) and is_inside(rights.spans, right.spans)
  claim result.is_within(left, right)
  claim result.left.is_empty() == result.right.is_empty()
  claim result.inherits_approximation(left, right, required)
  claim result.left.keeps_to_cap(left, limits) and result.right.keeps_to_cap(right, limits)
  claim every x: Integer {
    every y: Integer {
      if holds(lefts.spans, x.value) and holds(rights.spans, y.value) {
        result.left.includes(x.value) and result.right.includes(y.value)
      }
    }
  }

  claim every x: Integer {
    if result.left.is_exact and result.left.includes(x.value) {
      lefts.is_exact and holds(lefts.spans, x.value)
    }
  }

  claim every y: Integer {
    if result.right.is_exact and result.right.includes(y.value) {
      rights.is_exact and holds(rights.spans, y.value)
    }
  }

  spec are_exact = left.is_exact and right.is_exact and required.is_exact
  claim result.left.is_best_part_of(
    left,
    x => holds(lefts.spans, x),
    are_exact and lefts.is_exact,
    limits,
  )
  claim result.right.is_best_part_of(
    right,
    y => holds(rights.spans, y),
    are_exact and rights.is_exact,
    limits,
  )

  // One search may show that there's no solution when the other ran out of steps.
  if lefts.spans.is_empty() or rights.spans.is_empty() {
    proof tightness.nothing_is_filled_in()
    return Narrowed { left: RangeSet.empty(), right: RangeSet.empty() }
  }

  is_exact = left.is_exact and right.is_exact and required.is_exact
  new_left = finish(lefts.spans, is_exact and lefts.is_exact, limits, left.spans)
  new_right = finish(rights.spans, is_exact and rights.is_exact, limits, right.spans)
  proof gaps.no_more_pieces_than(new_left.spans, limits.max_pieces, left.spans)
  proof gaps.no_more_pieces_than(new_right.spans, limits.max_pieces, right.spans)
  Narrowed { left: new_left, right: new_right }
}

pub spec fn Narrowed.is_within(self, left: RangeSet, right: RangeSet) -> Bool {
  every n: Integer {
    (if holds(@left.spans, n.value) { holds(left.spans, n.value) })
      and (if holds(@right.spans, n.value) { holds(right.spans, n.value) })
  }
}

// If any of the three sets is approximate, then so is each operand, unless it's empty.
pub spec fn Narrowed.inherits_approximation(
  self,
  left: RangeSet,
  right: RangeSet,
  required: RangeSet,
) -> Bool {
  every operand in [@left, @right] {
    if operand.is_exact {
      operand.is_empty() or left.is_exact and right.is_exact and required.is_exact
    }
  }
}

// A narrowed operand is over the cap only if each of its gaps takes in one that it had before, and
// then it has no more pieces than before.
pub spec fn RangeSet.keeps_to_cap(self, before: RangeSet, limits: Limits) -> Bool {
  gaps.keeps_to_cap(@spans, limits.max_pieces, before.spans)
    and @spans.size <= max(limits.max_pieces, before.spans.size)
}

// This is `is_tight` for a narrowed operand, in which the gaps that it had before may not close.
// `can_fit` tells which values fit the other two sets.
pub spec fn RangeSet.is_tight_part_of(
  self,
  before: RangeSet,
  can_fit: fn(Int) -> Bool,
  limits: Limits,
) -> Bool {
  tightness.is_tight(
    @spans,
    n => before.includes(n) and can_fit(n),
    limits.max_pieces,
    before.spans,
  )
}

// This is `is_best` for a narrowed operand.
pub spec fn RangeSet.is_best_part_of(
  self,
  before: RangeSet,
  can_fit: fn(Int) -> Bool,
  are_operands_exact: Bool,
  limits: Limits,
) -> Bool {
  @is_tight_part_of(before, can_fit, limits)
    and if are_operands_exact and has_only(@spans, can_fit) { @is_exact }
}
