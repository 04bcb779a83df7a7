// Compares the answers to random rules with the model's.

import random
import rangeset { Limits, RangeSet }
import rangeset/rules { Rules }

import ../helpers { expect_operand, expect_result, values_in }
import ../model { Cap }
import ./puzzles { Demand, Formula, Maker, Puzzle }

// What the package answered, and the values that are really possible. A narrowed quantity also has
// the values that it was given.
data Answer { set: RangeSet, possible: List<Int>, given: List<Int>? }

fn answers(puzzle: Puzzle, rules: Rules, formula: Formula, limits: Limits) -> List<Answer> {
  solutions = puzzle.solutions()
  narrowed = rules.narrow(limits)
  quantities = List.filled_by(puzzle.sets.size, at => Answer {
    set: narrowed["q{at}"],
    possible: model.tidy(solutions.filter_map(values => values[at].to_int())),
    given: values_in(puzzle.sets[at]),
  })

  possible = model.tidy(solutions.filter_map(values => formula.value(values)?.to_int()))
  quantities + [Answer { set: rules.evaluate(formula.text(), limits), possible, given: none }]
}

fn Answer.expect_best(self, cap: Int) {
  match @given {
    some(given) => expect_operand(@set, given, @possible, cap)
    none => expect_result(@set, @possible, cap)
  }
}

test "with no more combinations than steps, the answers are the best" (seed: u64, cap: Cap) {
  var maker = Maker { rng: random.new(seed), name_count: 3, may_repeat: true }
  for _ in 0..5 {
    puzzle = maker.small_puzzle()
    var max_steps = 1
    for set in puzzle.sets { max_steps *= values_in(set).size }
    limits = Limits { max_pieces: cap, max_steps }
    for answer in answers(puzzle, puzzle.rules(), maker.formula(3), limits) {
      answer.expect_best(cap)
    }
  }
}

test "with few steps, no value is lost or added, and exact means exact" (
  seed: u64,
  cap: Cap,
  may_repeat: Bool,
) {
  for max_steps in [0, 1, 5, 20, 80] {
    var maker = Maker { rng: random.new(seed +% u64(max_steps)), name_count: 3, may_repeat }
    puzzle = maker.small_puzzle()
    limits = Limits { max_pieces: cap, max_steps }
    for answer in answers(puzzle, puzzle.rules(), maker.formula(3), limits) {
      expect answer.possible.all(n => answer.set.has(n))
      if answer.given is some(given) { expect answer.set.is_subset_of(RangeSet.of_values(given)) }
      if answer.set.is_exact { expect answer.set == RangeSet.of_values(answer.possible) }
    }
  }
}

// The last quantity is unbounded in the rules, which keeps its combinations from being tried.
test "with no name twice, the answers are the best, however many combinations" (seed: u64) {
  var maker = Maker { rng: random.new(seed), name_count: 4, may_repeat: false }
  puzzle = maker.small_puzzle()
  formula = maker.formula(3)
  padded = Puzzle {
    sets: puzzle.sets + [RangeSet.all()],
    demands: puzzle.demands + [Demand.compared(:name(4), :greater, :number(0))],
  }

  limits = Limits { max_pieces: 10_000 }
  for answer in answers(puzzle, padded.rules(), formula, limits) { answer.expect_best(10_000) }
}
