// Narrows a network's sets through each of its equations, round after round.

import ./budget { Plan }
import ./goals { Goal }
import ./network { Network, Role, is_single, share_no_operand }
import ./supports { Supported }
import ./trees { has_support, is_settled, is_undone }

pub type Progress {
  pub readonly network: Network,
  is_tree: Bool,
  // The equations after this many are those of a formula to evaluate. They rule nothing out, so
  // they're only worked forward.
  pub readonly required_count: Size,
  pub readonly steps_left: Size,
  // Whether the last round changed a set or passed one over, and whether any has left one empty.
  is_unfinished: Bool = false,
  has_emptied: Bool = false,
}
  claim @required_count <= @network.equations.size
  claim if @is_tree { share_no_operand(@network.equations) }

pub fn Progress.new(take network: Network, required_count: Size, max_steps: Size) -> Progress {
  proved require required_count <= network.equations.size

  Progress { is_tree: network.is_tree(), network, required_count, steps_left: max_steps }
}

spec fn Progress.follows(self, before: Progress) -> Bool {
  @network.is_narrowing_of(before.network)
    and @is_tree == before.is_tree
    and @required_count == before.required_count
    and @steps_left <= before.steps_left
}

// Runs rounds until nothing changes, or only the plan's reserve is left. The first always runs.
// Returns true if the sets are known to have only the values of solutions.
pub fn Progress.settle(edit self, plan: Plan) -> Bool {
  claim terminates
  claim @network.is_narrowing_of(old @network) and @required_count == old @required_count
  claim if result { is_settled(@network, @required_count) }

  loop {
    decreases @steps_left

    if @run_round(plan) and @is_tree { return true }
    if @has_emptied or not @is_unfinished or @steps_left <= plan.reserve { return false }
    @spend(1)
  }
}

// Whether the steps ran out before the sets had settled.
pub fn Progress.was_cut_short(self) -> Bool {
  @steps_left == 0 and @is_unfinished and not @has_emptied
}

// Carries on narrowing with just the sets' bounds, for up to max_steps more. Every equation is
// applied, even if that's 0.
pub fn Progress.catch_up_on_bounds(edit self, max_steps: Size) {
  claim terminates
  claim @follows(old self)

  if not @narrow_bounds(max_steps) { return }

  // A new bound may have fallen in a gap, so that its set now ends further in. One more round
  // starts from those ends. It also works a formula out from all that the requirements have ruled
  // out.
  _ = @narrow_bounds(0)
}

// Settles an outline of the sets, and trims them to it. Returns true if any lost a value.
fn Progress.narrow_bounds(edit self, max_steps: Size) -> Bool {
  claim @follows(old self)

  var outline = Progress(@network.outline(), @required_count, max_steps)
  _ = outline.settle(budget.bounds_only)
  @network.trim_to(outline.network)
}

// Works forward through the equations, and then backward. Returns true if nothing was filled in.
fn Progress.run_round(edit self, plan: Plan) -> Bool {
  claim @follows(old self)
  claim if result and @is_tree { is_settled(@network, @required_count) }

  @is_unfinished = false
  var is_exact = true
  for at in 0..@network.equations.size {
    invariant if is_exact and @is_tree {
      every i in 0..at { has_support(@network, i, :out) }
    }

    // With this, a chain such as a < b, b < c, c < d takes one round, and not one for each link.
    if @network.equations[at].operation.is_comparison() { _ = @undo(at, plan) }
    if not @revise(at, :out, plan) { is_exact = false }
  }

  for at in reverse 0..@required_count {
    invariant if is_exact and @is_tree {
      (every i in 0..@network.equations.size { has_support(@network, i, :out) })
        and every i in at..@required_count { is_undone(@network, i) }
    }

    if not @undo(at, plan) { is_exact = false }
  }

  is_exact
}

// An operand with one value is left alone. If it doesn't fit, working forward empties the result.
fn Progress.undo(edit self, at: Size, plan: Plan) -> Bool {
  proved require at < @network.equations.size
  claim @follows(old self)
  claim if @is_tree and result { is_undone(@network, at) }
  claim every i in 0..@network.equations.size {
    if @is_tree and has_support(old @network, i, :out) { has_support(@network, i, :out) }
  }

  claim every i in at + 1..@network.equations.size {
    if @is_tree and is_undone(old @network, i) { is_undone(@network, i) }
  }

  equation = @network.equations[at]
  is_left_exact = is_single(@network.sets[equation.left]) or @revise(at, :left, plan)
  proof if @is_tree { trees.support_is_kept(old @network, @network, at, :left) }
  spec between = @network
  is_right_exact = is_single(@network.sets[equation.right]) or @revise(at, :right, plan)
  proof if @is_tree { trees.support_is_kept(between, @network, at, :right) }
  is_left_exact and is_right_exact
}

// Narrows the set that has this role in the equation. Returns true if all that's left is supported.
fn Progress.revise(edit self, at: Size, role: Role, plan: Plan) -> Bool {
  proved require at < @network.equations.size
  claim @follows(old self)
  claim trees.shrinks(old @network, @network, at, role)
  claim if @is_tree and result { has_support(@network, at, role) }

  equation = @network.equations[at]
  goal = Goal {
    operation: equation.operation,
    role,
    left: @network.sets[equation.left].spans,
    right: @network.sets[equation.right].spans,
    out: @network.sets[equation.out].spans,
  }

  allowance = plan.allowance(@steps_left, goal.piece_count(), @is_tree) else {
    // This leaves the equation to `catch_up_on_bounds`.
    @is_unfinished = true
    return false
  }

  Supported { set, steps } = supports.narrow(goal, allowance)
  @spend(steps)
  slot = equation.slot(role)
  if set.spans != @network.sets[slot].spans { @is_unfinished = true }
  if set.is_empty() { @has_emptied = true }
  is_exact = set.is_exact
  @network.replace_set(slot, set)

  // A solution's values fit every equation, so none of them was removed.
  proof trees.solutions_are_kept(old @network, @network, at, role)
  is_exact
}

fn Progress.spend(edit self, steps: i128) {
  proved require steps >= 0

  @steps_left = Size(max(@steps_left - steps, 0))
}
