// Narrows a network's sets through each of its steps, round after round.

import ./network { Network, Role, Step, is_single }
import ./rangeset { Limits }
import ./supports { Supported }

// Two sets within the default cap make no more pairs of pieces than this.
const few_pairs = 64 * 64

pub data Progress {
  network: Network,
  is_tree: Bool,
  // The steps after this many are those of a formula to evaluate. They rule nothing out, so they're
  // only worked forward.
  required_count: Size,
  steps_left: Size,
  // Whether the last round changed a set, and whether any round has left one empty.
  has_changed: Bool = false,
  has_emptied: Bool = false,
}

// Runs rounds until nothing changes, or only the steps in reserve are left. The first always runs.
// `effort` limits each operation. Returns true if the sets are known to have only the values of
// solutions.
pub fn Progress.settle(edit self, effort: Limits, reserve: Size) -> Bool {
  loop {
    if @run_round(effort) and @is_tree { return true }
    if @has_emptied or not @has_changed or @steps_left <= reserve { return false }
    @spend(1)
  }
}

// Works forward through the steps, and then backward. Returns true if nothing was filled in.
fn Progress.run_round(edit self, effort: Limits) -> Bool {
  @has_changed = false
  var is_exact = true
  for at in 0..@network.steps.size {
    step = @network.steps[at]

    // With this, a chain such as a < b, b < c, c < d takes one round, and not one for each link.
    if step.operation.is_comparison() { _ = @undo(step, effort) }
    if not @revise(step, :out, effort) { is_exact = false }
  }

  for at in reverse 0..@required_count {
    if not @undo(@network.steps[at], effort) { is_exact = false }
  }

  is_exact
}

// An operand with one value is left alone. If it doesn't fit, working forward empties the result.
fn Progress.undo(edit self, step: Step, effort: Limits) -> Bool {
  is_left_exact = is_single(@network.sets[step.left]) or @revise(step, :left, effort)
  is_right_exact = is_single(@network.sets[step.right]) or @revise(step, :right, effort)
  is_left_exact and is_right_exact
}

// Narrows the set that has this role in the step. Returns true if all that's left is supported.
fn Progress.revise(edit self, step: Step, role: Role, effort: Limits) -> Bool {
  left = @network.sets[step.left]
  right = @network.sets[step.right]
  out = @network.sets[step.out]
  if @steps_left == 0 and left.spans.size + right.spans.size + out.spans.size > few_pairs {
    return false
  }

  limits = Limits { ..effort, max_steps: min(effort.max_steps, @steps_left) }

  // When the steps run out, the round is still finished. That only needs bounds, except in a tree,
  // where one round can give an exact answer.
  max_pairs = if @steps_left > 0 or @is_tree { max(limits.max_steps, few_pairs) } else { 1 }
  Supported { set, steps } =
    supports.narrow(step.operation, role, left, right, out, limits, max_pairs)
  @spend(steps)
  slot = step.slot(role)
  if set.spans != @network.sets[slot].spans { @has_changed = true }
  if set.is_empty() { @has_emptied = true }
  is_exact = set.is_exact
  @network.replace_set(slot, set)
  is_exact
}

fn Progress.spend(edit self, steps: i128) { @steps_left = Size(max(@steps_left - steps, 0)) }
