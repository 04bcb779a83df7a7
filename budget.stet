// Decides how one call of the rules spends its max_steps, and what it does when they run out.
//
// A search can use up any number of steps for nothing, and is often needless once the sets have
// shrunk. So narrowing goes in `stages`, which allow longer and longer searches. If the steps run
// out in one of them:
// 1. The round that's under way carries on, but only does what's cheap (`Plan.allowance`).
// 2. That may pass some equations over, or leave the sets still shrinking. If so, every equation
//    is applied to the sets' bounds, with some extra steps (`bounds_only` and `steps_for_bounds`).
// 3. No later stage runs. The combinations are still tried if there are few enough, as they are
//    after any stage.

import ./rangeset { Limits }

// An early stage allows each operation this many steps, and the last allows all that are left.
pub type Stage = early(Size) | last

pub const stages: List<Stage> = [:early(0), :early(2_000), :early(60_000), :last]

// An early stage may spend one in this many of the steps that are left.
const early_share_divisor = 8

// An early stage is of no use unless it can pay for one whole search, and has at least this many
// steps over for the other operations.
const least_spare_steps = 64

// Once the steps have run out, the bounds get one extra step for each this many that the call had.
const extra_steps_divisor = 8

// Pairing up two sets within the default cap is cheap, so it's allowed even with few steps.
const cheap_pair_count = 64 * 64

// With no steps left, even copying an equation's sets takes too long if they have more pieces than
// this between them.
const cheap_piece_count = 4096

// `effort` limits each operation, and narrowing stops when only the steps in reserve are left.
pub data Plan { effort: Limits, reserve: Size = 0 }

// Returns none if the stage should be left out, since its share of the steps is too small.
pub fn Stage.plan(self, steps_left: Size, limits: Limits) -> Plan? {
  match self {
    :early(search_steps) => {
      share = steps_left / early_share_divisor
      if share < search_steps + least_spare_steps { return none }
      Plan { effort: effort(search_steps, limits), reserve: steps_left - share }
    }
    :last => Plan { effort: effort(limits.max_steps, limits) }
  }
}

// The caller's cap is for the answers. On the way there, a set may have as many pieces as there are
// steps to pair up, since a gap that's filled early could add many combinations.
fn effort(max_steps: Size, limits: Limits) -> Limits {
  Limits {
    max_pieces: max(max(limits.max_pieces, Limits {}.max_pieces), max_steps.isqrt()),
    max_steps,
  }
}

// What one operation may do. If its sets make more than max_pairs pairs of pieces, it goes by their
// bounds.
pub data Allowance { limits: Limits, max_pairs: Size }

// Returns none if the equation, whose three sets have piece_count pieces, should be passed over.
pub fn Plan.allowance(self, steps_left: Size, piece_count: Int, is_tree: Bool) -> Allowance? {
  limits = Limits { ..@effort, max_steps: min(@effort.max_steps, steps_left) }
  if steps_left > 0 {
    return Allowance { limits, max_pairs: max(limits.max_steps, cheap_pair_count) }
  }

  if piece_count > cheap_piece_count { return none }

  // Bounds are all that's promised now. But in a tree, this one round can give an exact answer.
  Allowance { limits, max_pairs: if is_tree { cheap_pair_count } else { 1 } }
}

// This is the plan for sets whose gaps have been filled in. It doesn't look for new ones.
pub const bounds_only = Plan { effort: Limits { max_pieces: 1, max_steps: 0 } }

pub fn steps_for_bounds(limits: Limits) -> Size { limits.max_steps / extra_steps_divisor }
