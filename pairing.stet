// Arithmetic and narrowing work through every pair of two sets' pieces. This says how many pairs
// there may be.

import ./spans { Span }

// Whether a call may work through every pair. Pairing a set with one piece costs no more than the
// set does.
pub spec fn is_affordable(a: [Span], b: [Span], max_steps: Int) -> Bool {
  a.size <= 1 or b.size <= 1 or a.size * b.size <= max(1_000_000, max_steps)
}
