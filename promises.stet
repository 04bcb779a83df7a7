// The terms in which the public calls state their claims.
//
// Arithmetic and narrowing claim two things about precision, which look alike but are both needed.
// - `keeps_to_bounds` always holds. It's all that's left past the limit on pairs, where the sets'
//   gaps are closed first, so it speaks only of their bounds.
// - `keeps_to_pieces` says much more, since it speaks of each piece. But it holds only up to the
//   limit on pairs.

part of rangeset

// Values that follow from two sets. They're a call's result, or those that an operand may keep.
spec data Derived { method: Method, a: RangeSet, b: RangeSet }

spec type Method = sum(Operator) | search(Kind)

spec fn by_sum(a: RangeSet, operator: Operator, b: RangeSet) -> Derived {
  Derived { method: :sum(operator), a, b }
}

// `kinds.relates` says what a and b are for each kind.
spec fn by_search(kind: Kind, a: RangeSet, b: RangeSet) -> Derived {
  Derived { method: :search(kind), a, b }
}

// Some values of the two sets really give n.
spec fn Derived.has(self, n: Int) -> Bool {
  match @method {
    :sum(operator) => sums.can_give(@a.spans, operator, @b.spans, n)
    :search(kind) => can_give(kind, @a.spans, @b.spans, n)
  }
}

// Plain interval arithmetic gives n from the two sets' bounds.
spec fn Derived.bounds_reach(self, n: Int) -> Bool {
  match @method {
    :sum(operator) => sums.can_give(hull(@a.spans), operator, hull(@b.spans), n)
    :search(kind) => is_in_reach(kind, hull(@a.spans), hull(@b.spans), n)
  }
}

// Plain interval arithmetic gives n from some piece of each set.
spec fn Derived.pieces_reach(self, n: Int) -> Bool {
  match @method {
    :sum(operator) => sums.can_give(@a.spans, operator, @b.spans, n)
    :search(kind) => is_in_reach(kind, @a.spans, @b.spans, n)
  }
}

// No pair of pieces gives values with gaps between them, so no gap can be missed.
spec fn Derived.needs_no_search(self) -> Bool {
  match @method {
    :sum(_) => true
    :search(kind) => needs_no_search(kind, @a.spans, @b.spans)
  }
}

spec fn Derived.is_within_pair_limit(self, limits: Limits) -> Bool { @a.pairs_up_with(@b, limits) }

// The two sets make few enough pairs of pieces that none of their gaps is closed to save work.
pub spec fn RangeSet.pairs_up_with(self, other: RangeSet, limits: Limits) -> Bool {
  is_within_pair_limit(@spans, other.spans, limits.max_steps)
}

// The condition holds of every x in a and y in b.
spec fn every_pair(a: RangeSet, b: RangeSet, condition: fn(Int, Int) -> Bool) -> Bool {
  every x: Integer {
    every y: Integer {
      if a.includes(x.value) and b.includes(y.value) { condition(x.value, y.value) }
    }
  }
}

// If the set is marked exact, it has only derived values.
spec fn RangeSet.is_marked_truly(self, derived: Derived) -> Bool {
  every n: Integer {
    if @is_exact and @includes(n.value) { derived.has(n.value) }
  }
}

// If either operand is approximate, then so is the set, unless it's empty.
spec fn RangeSet.inherits_approximation(self, a: RangeSet, b: RangeSet) -> Bool {
  if @is_exact { @is_empty() or a.is_exact and b.is_exact }
}

spec fn RangeSet.keeps_to_bounds(self, derived: Derived, limits: Limits) -> Bool {
  @is_tight(n => derived.bounds_reach(n), limits)
}

// A search may stop before it has found a gap, so the best result is only claimed if there's none.
spec fn RangeSet.keeps_to_pieces(self, derived: Derived, limits: Limits) -> Bool {
  @is_tight(n => derived.pieces_reach(n), limits)
    and if derived.needs_no_search() {
      @is_best(n => derived.has(n), derived.a.is_exact and derived.b.is_exact, limits)
    }
}

// The set is no larger than it has to be, with the narrowest gaps closed first.
pub spec fn RangeSet.is_tight(self, is_possible: fn(Int) -> Bool, limits: Limits) -> Bool {
  tightness.is_tight(@spans, is_possible, limits.max_pieces, [everything])
}

// The set is tight, and it's marked exact if its operands were and nothing was filled in.
pub spec fn RangeSet.is_best(
  self,
  is_possible: fn(Int) -> Bool,
  are_operands_exact: Bool,
  limits: Limits,
) -> Bool {
  @is_tight(is_possible, limits)
    and if are_operands_exact and has_only(@spans, is_possible) { @is_exact }
}

// What every narrowing promises, whatever its operation. It adds no value, empties both operands or
// neither, passes on any approximation and keeps to the cap.
spec fn Narrowed.is_narrowing_of(
  self,
  left: RangeSet,
  right: RangeSet,
  required: RangeSet,
  limits: Limits,
) -> Bool {
  @is_within(left, right)
    and @left.is_empty() == @right.is_empty()
    and @inherits_approximation(left, right, required)
    and @left.keeps_to_cap(left, limits)
    and @right.keeps_to_cap(right, limits)
}

spec fn Narrowed.keeps(self, x: Int, y: Int) -> Bool { @left.includes(x) and @right.includes(y) }

// This is `keeps_to_bounds` for a narrowed operand.
spec fn RangeSet.keeps_to_bounds_in(
  self,
  before: RangeSet,
  fitting: Derived,
  limits: Limits,
) -> Bool {
  @is_tight_part_of(before, n => fitting.bounds_reach(n), limits)
}

// This is `keeps_to_pieces` for a narrowed operand.
spec fn RangeSet.keeps_to_pieces_in(
  self,
  before: RangeSet,
  fitting: Derived,
  limits: Limits,
) -> Bool {
  are_exact = before.is_exact and fitting.a.is_exact and fitting.b.is_exact
  @is_tight_part_of(before, n => fitting.pieces_reach(n), limits)
    and if fitting.needs_no_search() {
      @is_best_part_of(before, n => fitting.has(n), are_exact, limits)
    }
}

pub spec fn Narrowed.is_within(self, left: RangeSet, right: RangeSet) -> Bool {
  every n: Integer {
    (if holds(@left.spans, n.value) { holds(left.spans, n.value) })
      and (if holds(@right.spans, n.value) { holds(right.spans, n.value) })
  }
}

// If any of the three sets is approximate, then so is each operand, unless it's empty.
pub spec fn Narrowed.inherits_approximation(
  self,
  left: RangeSet,
  right: RangeSet,
  required: RangeSet,
) -> Bool {
  every operand in [@left, @right] {
    if operand.is_exact {
      operand.is_empty() or left.is_exact and right.is_exact and required.is_exact
    }
  }
}

// A narrowed operand is over the cap only if each of its gaps takes in one that it had before, and
// then it has no more pieces than before.
pub spec fn RangeSet.keeps_to_cap(self, before: RangeSet, limits: Limits) -> Bool {
  gaps.keeps_to_cap(@spans, limits.max_pieces, before.spans)
    and @spans.size <= max(limits.max_pieces, before.spans.size)
}

// This is `is_tight` for a narrowed operand, in which the gaps that it had before may not close.
// `can_fit` tells which values fit the other two sets.
pub spec fn RangeSet.is_tight_part_of(
  self,
  before: RangeSet,
  can_fit: fn(Int) -> Bool,
  limits: Limits,
) -> Bool {
  tightness.is_tight(
    @spans,
    n => before.includes(n) and can_fit(n),
    limits.max_pieces,
    before.spans,
  )
}

// This is `is_best` for a narrowed operand.
pub spec fn RangeSet.is_best_part_of(
  self,
  before: RangeSet,
  can_fit: fn(Int) -> Bool,
  are_operands_exact: Bool,
  limits: Limits,
) -> Bool {
  @is_tight_part_of(before, can_fit, limits)
    and if are_operands_exact and has_only(@spans, can_fit) { @is_exact }
}
