// Narrows one of an equation's three sets to its supported values, and says what that cost.

import ./budget { Allowance }
import ./comparisons
import ./goals { Goal, Work, search_in }
import ./rangeset { Limits, RangeSet }
import ./search { Searched }
import ./spans { Integer, Marked, hull, intersect, is_inside }
import ./squares
import ./sums

// Copying this many pieces takes about as long as a step of a search.
const pieces_per_step = 16

// The set is marked exact if it has only supported values. Finding it took this many steps.
pub data Supported { set: RangeSet, steps: i128 }

pub fn narrow(goal: Goal, allowance: Allowance) -> Supported {
  proved require goal.has_sets()
  claim result.steps >= 0
  claim is_inside(result.set.spans, goal.role.pick(goal.left, goal.right, goal.out))
  claim every n: Integer {
    if goal.supports(n.value) { result.set.includes(n.value) }
  }

  claim every n: Integer {
    if result.set.is_exact and result.set.includes(n.value) { goal.supports(n.value) }
  }

  work = match goal.operation {
    :plus | :minus | :times | :over => by_arithmetic(goal, allowance)
    :square => squares.find(goal, allowance)
    :equal | :unequal | :less | :at_most => Work { found: comparisons.find(goal) }
  }

  Supported {
    set: rangeset.finish(work.found.spans, work.found.is_exact, cap(goal, allowance), goal.own()),
    steps: cost(goal, work),
  }
}

// An equation such as `a + 1` keeps all of its operand's pieces, even over the usual cap.
fn cap(goal: Goal, allowance: Allowance) -> Limits {
  (first_size, second_size) = goal.other_sizes()
  Limits { max_pieces: max(allowance.limits.max_pieces, max(first_size, second_size)) }
}

// Returns how many steps to charge for the work, and for copying the three sets.
fn cost(goal: Goal, work: Work) -> i128 {
  copying = goal.piece_count() / pieces_per_step
  1 + copying + work.piece_pairs + work.search_steps
}

fn by_arithmetic(goal: Goal, allowance: Allowance) -> Work {
  proved require goal.has_sets() and goal.operation is :plus | :minus | :times | :over
  claim goal.is_met_by(result.found)

  piece_pairs =
    goal.count_piece_pairs(allowance.max_pairs) else return by_bounds(goal, allowance.limits)
  if goal.operation is :plus | :minus { return Work { found: by_sum(goal), piece_pairs } }
  searched = goal.search_or_list(allowance.limits, limits => by_search(goal, limits))
  Work { found: searched.found, piece_pairs, search_steps: searched.steps }
}

// Fills in the gaps of the other two sets first, so that they make only one pair.
fn by_bounds(goal: Goal, limits: Limits) -> Work {
  proved require goal.has_sets() and goal.operation is :plus | :minus | :times | :over
  claim goal.is_met_by(result.found)

  outline = match goal.role {
    :left => Goal { ..goal, right: hull(goal.right), out: hull(goal.out) }
    :right => Goal { ..goal, left: hull(goal.left), out: hull(goal.out) }
    :out => Goal { ..goal, left: hull(goal.left), right: hull(goal.right) }
  }

  if goal.operation is :plus | :minus { return Work { found: by_sum(outline).as_approximate() } }
  searched = by_search(outline, limits)
  Work { found: searched.found.as_approximate(), search_steps: searched.steps }
}

fn by_sum(goal: Goal) -> Marked {
  proved require goal.has_sets() and goal.operation is :plus | :minus
  claim goal.is_met_by(result)

  Goal { operation, role, left, right, out } = goal
  possible = if operation is :plus {
    match role {
      :out => sums.combine(left, :plus, right)
      :left => sums.combine(out, :minus, right)
      :right => sums.combine(out, :minus, left)
    }
  } else {
    match role {
      :out => sums.combine(left, :minus, right)
      :left => sums.combine(out, :plus, right)
      :right => sums.combine(left, :minus, out)
    }
  }

  Marked { spans: intersect(goal.own(), possible), is_exact: true }
}

fn by_search(goal: Goal, limits: Limits) -> Searched {
  proved require goal.has_sets() and goal.operation is :times | :over
  claim goal.is_met_by(result.found)

  Goal { operation, role, left, right, out } = goal
  if operation is :times {
    match role {
      :out => search_in(out, :product, left, right, limits)
      :left => search_in(left, :factor, out, right, limits)
      :right => search_in(right, :factor, out, left, limits)
    }
  } else {
    match role {
      :out => search_in(out, :quotient, left, right, limits)
      :left => search_in(left, :dividend, out, right, limits)
      :right => search_in(right, :divisor, left, out, limits)
    }
  }
}
