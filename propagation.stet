// Narrows a network's sets through each of its steps, round after round.

import ./network { Network, Role, Step }
import ./rangeset { Limits }
import ./supports

pub data Progress {
  network: Network,
  // The steps after this many are those of a formula to evaluate. They rule nothing out, so they're
  // only worked forward.
  required_count: Size,
  steps_left: Size,
  // Whether the last round changed a set, and whether any round has left one empty.
  has_changed: Bool = false,
  has_emptied: Bool = false,
}

// Runs rounds until nothing changes, or only the steps in reserve are left. The first always runs.
// `effort` limits each operation. Returns true if the sets are known to have only the values of
// solutions.
pub fn Progress.settle(edit self, effort: Limits, reserve: Size) -> Bool {
  is_tree = @network.is_tree()
  loop {
    if @run_round(effort) and is_tree { return true }
    if @has_emptied or not @has_changed or @steps_left <= reserve { return false }
    @spend(1)
  }
}

// Works forward through the steps, and then backward. Returns true if nothing was filled in.
fn Progress.run_round(edit self, effort: Limits) -> Bool {
  @has_changed = false
  var is_exact = true
  for at in 0..@network.steps.size {
    step = @network.steps[at]

    // With this, a chain such as a < b, b < c, c < d takes one round, and not one for each link.
    if step.operation.is_comparison() { _ = @undo(step, effort) }
    if not @revise(step, :out, effort) { is_exact = false }
  }

  for at in reverse 0..@required_count {
    if not @undo(@network.steps[at], effort) { is_exact = false }
  }

  is_exact
}

fn Progress.undo(edit self, step: Step, effort: Limits) -> Bool {
  is_left_exact = @revise(step, :left, effort)
  @revise(step, :right, effort) and is_left_exact
}

// Narrows the set that has this role in the step. Returns true if all that's left is supported.
fn Progress.revise(edit self, step: Step, role: Role, effort: Limits) -> Bool {
  slot = step.slot(role)
  (left, right, out) =
    (@network.sets[step.left], @network.sets[step.right], @network.sets[step.out])
  limits = Limits { max_pieces: effort.max_pieces, max_steps: min(effort.max_steps, @steps_left) }
  found = supports.find(step.operation, role, left.spans, right.spans, out.spans, limits)
  set = rangeset.finish(found.spans, found.is_exact, limits, @network.sets[slot].spans)
  @spend(2 + found.steps)
  if set.spans != @network.sets[slot].spans { @has_changed = true }
  if set.is_empty() { @has_emptied = true }
  is_exact = set.is_exact
  @network.replace_set(slot, set)
  is_exact
}

fn Progress.spend(edit self, steps: Int) { @steps_left = max(@steps_left - steps, 0) }
