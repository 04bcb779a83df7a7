// Narrows a network's sets through each of its steps, round after round.

import ./network { Network, Role, Step }
import ./rangeset { Limits }
import ./supports

pub data Progress {
  network: Network,
  // The steps after this many are those of a formula to evaluate. They rule nothing out, so they're
  // only worked forward.
  required_count: Size,
  steps_left: Size,
  // Whether the last round changed a set, and whether any round has left one empty.
  has_changed: Bool = false,
  has_emptied: Bool = false,
}

// Runs rounds until nothing changes or the steps run out. The first always runs.
pub fn Progress.settle(edit self, effort: Limits) {
  loop {
    @run_round(effort)
    if @has_emptied or not @has_changed or @steps_left == 0 { return }
    @spend(1)
  }
}

fn Progress.run_round(edit self, effort: Limits) {
  @has_changed = false
  for at in 0..@network.steps.size {
    step = @network.steps[at]

    // With this, a chain such as a < b, b < c, c < d takes one round, and not one for each link.
    if step.operation.is_comparison() { @undo(step, effort) }
    @revise(step, :out, effort)
  }

  for at in reverse 0..@required_count { @undo(@network.steps[at], effort) }
}

fn Progress.undo(edit self, step: Step, effort: Limits) {
  @revise(step, :left, effort)
  @revise(step, :right, effort)
}

// Narrows the set that has this role in the step.
fn Progress.revise(edit self, step: Step, role: Role, effort: Limits) {
  slot = step.slot(role)
  (left, right, out) =
    (@network.sets[step.left], @network.sets[step.right], @network.sets[step.out])
  limits = Limits { max_pieces: effort.max_pieces, max_steps: min(effort.max_steps, @steps_left) }
  found = supports.find(step.operation, role, left.spans, right.spans, out.spans, limits)
  set = rangeset.finish(found.spans, found.is_exact, limits, @network.sets[slot].spans)
  @spend(2 + found.steps)
  if set.spans != @network.sets[slot].spans { @has_changed = true }
  if set.is_empty() { @has_emptied = true }
  @network.replace_set(slot, set)
}

fn Progress.spend(edit self, steps: Int) { @steps_left = max(@steps_left - steps, 0) }
