// A goal is to narrow one of an equation's three sets to its supported values: those that fit some
// values of the other two. This also has the searching that products, quotients and squares share.

import ./kinds { Kind, can_give }
import ./network { Operation, Role, is_supported }
import ./rangeset { Limits }
import ./search { Searched }
import ./spans { Integer, Marked, Span, holds, is_inside, is_normal, is_set }
import ./value_pairs

// The set to narrow is the one that has this role.
pub data Goal { operation: Operation, role: Role, left: [Span], right: [Span], out: [Span] }

// What was found for a goal, and the work that it took. Going by bounds counts as one pair.
pub data Work { found: Marked, piece_pairs: Size = 1, search_steps: u64 = 0 }

// Returns the set to narrow.
pub fn Goal.own(self) -> [Span] {
  match @role {
    :left => @left
    :right => @right
    :out => @out
  }
}

// Returns how many pieces the three sets have between them.
pub fn Goal.piece_count(self) -> Int { @left.size + @right.size + @out.size }

// Returns how many pieces each of the other two sets has.
pub fn Goal.other_sizes(self) -> (Size, Size) {
  match @role {
    :left => (@right.size, @out.size)
    :right => (@left.size, @out.size)
    :out => (@left.size, @right.size)
  }
}

// Returns how many pairs of pieces the other two sets make, or none if that's over max_pairs.
pub fn Goal.count_piece_pairs(self, max_pairs: Size) -> Size? {
  (first_size, second_size) = @other_sizes()
  count = i128(first_size) * second_size
  if count <= max_pairs { Size(count) } else { none }
}

// Runs the goal's search within these limits. That's nearly always quicker than trying every pair
// of values, but it gives way to that once it has taken as many steps.
pub fn Goal.search_or_list(
  self,
  limits: Limits,
  run_search: pure fn(Limits) -> Searched,
) -> Searched {
  proved require @has_sets()

  count = value_pairs.count(@left, @right, limits.max_steps) else return run_search(limits)
  searched = run_search(Limits { ..limits, max_steps: count })
  if searched.ran_out_of_steps
      and value_pairs.try_all(@operation, @role, @left, @right, @out, count) is some(all) {
    return Searched { found: Marked { spans: all, is_exact: true }, steps: u64(2 * count) }
  }

  searched
}

// Searches `own` for the values of this kind that a and b give.
pub fn search_in(own: [Span], kind: Kind, a: [Span], b: [Span], limits: Limits) -> Searched {
  proved require is_normal(own) and is_set(a) and is_set(b)
  claim is_right(result.found, own, n => holds(own, n) and can_give(kind, a, b, n))

  // Going forward, the search may stop once it has more gaps than the cap would leave. It also
  // counts those at the ends of each piece that the set has already. Going backward it mustn't
  // stop, since gaps that look narrow may join up.
  max_pieces = if kind is :product | :quotient {
    limits.max_pieces.saturating_add(3 * own.size)
  } else {
    Int.max_value()
  }

  search.find_values(kind, a, b, own, max_pieces, limits.max_steps)
}

pub spec fn Goal.has_sets(self) -> Bool { is_set(@left) and is_set(@right) and is_set(@out) }

pub spec fn Goal.supports(self, n: Int) -> Bool {
  is_supported(@operation, @role, @left, @right, @out, n)
}

pub spec fn Goal.is_met_by(self, found: Marked) -> Bool {
  is_right(found, @role.pick(@left, @right, @out), n => @supports(n))
}

// What was found is a part of `own` with every value that's wanted, and no others if it's exact.
pub spec fn is_right(found: Marked, own: [Span], is_wanted: fn(Int) -> Bool) -> Bool {
  is_normal(found.spans) and is_inside(found.spans, own) and every n: Integer {
    (if is_wanted(n.value) { holds(found.spans, n.value) })
      and (if found.is_exact and holds(found.spans, n.value) { is_wanted(n.value) })
  }
}
