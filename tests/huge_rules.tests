// Rules over sets that are huge, unbounded or at the edge of an Int, and so can't be listed.

import big { Integer }
import random
import rangeset { Limits }

import ../helpers
import ./puzzles { Demand, Formula, Maker, Puzzle, Relation }
import ./samples { Effort, Operator, Pieces, includes, pick, set_of }

// Each solution is made to order, since random requirements would seldom have one that's known.
test "no answer loses the values of a solution" (pieces: [Pieces; 3], seed: u64, effort: Effort) {
  var maker = Maker { rng: random.new(seed), name_count: 3, may_repeat: seed % 4 != 0 }
  sets = pieces.map(each => set_of(each))
  solution = sets.map(set => maker.rng.choice(pick(set)) else panic("the set isn't empty"))
  demands = List.filled_by(4, _ => maker.demand()).filter(demand => demand.is_met(solution))
  rules = Puzzle { sets, demands }.rules()

  narrowed = rules.narrow(effort.limits())
  for at, set in sets {
    expect includes(narrowed["q{at}"], solution[at]) and narrowed["q{at}"].is_subset_of(set)
  }

  formula = maker.formula(3)
  if formula.value(solution) is some(n) {
    expect includes(rules.evaluate(formula.text(), effort.limits()), n)
  }
}

test "a formula is exact whenever its operations are, taken by hand" (
  pieces: [Pieces; 4],
  first: Operator,
  second: Operator,
) {
  [a, b, c, required] = pieces.map(each => set_of(each)) else panic("there are four")
  formula = Formula.joined(:joined(:name(0), first, :name(1)), second, :name(2))

  // The operations by hand each get a small share of what the whole call has.
  (limits, share) = (Limits { max_steps: 20_000 }, Limits { max_steps: 1000 })
  inner = first.forward(a, b, share)
  outer = second.forward(inner, c, share)
  if not outer.is_exact { return }
  expect Puzzle { sets: [a, b, c], demands: [] }.rules().evaluate(formula.text(), limits) == outer

  allowed = outer.intersection(required)
  last = second.backward(inner, c, allowed, share)
  operands = first.backward(a, b, last.left, share)
  by_hand = [operands.left, operands.right, last.right]
  if by_hand.all(set => set.is_exact) and last.left.is_exact {
    rules = Puzzle { sets: [a, b, c], demands: [Demand.lies_in(formula, required)] }.rules()
    expect rules.narrow(limits).values() == by_hand
  }
}

test "a comparison of two names is exact" (pieces: [Pieces; 2], relation: Relation) {
  (a, b) = (set_of(pieces[0]), set_of(pieces[1]))
  demand = Demand.compared(:name(0), relation, :name(1))
  narrowed = Puzzle { sets: [a, b], demands: [demand] }.rules().narrow(Limits { max_steps: 0 })

  // If a value has a partner, it's the value itself, a neighbor or an end of one of the ranges.
  (xs, ys) = (pick(a), pick(b))
  for x in xs {
    partners = ys + [x, x.add_int(1), x.sub_int(1)].filter(y => includes(b, y))
    is_possible = partners.any(y => demand.is_met([x, y]))
    if includes(narrowed["q0"], x) != is_possible {
      // Only an end that's moved outward, for a bound past the edge of an Int, may add a value.
      expect not is_possible and not narrowed["q0"].is_exact and is_at_edge(x)
    }
  }
}

fn is_at_edge(n: Integer) -> Bool {
  n.to_int() is none | some(helpers.top) | some(helpers.bottom)
}
