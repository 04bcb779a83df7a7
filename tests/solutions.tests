// Compares the answers to random rules with the model's.

import random
import rangeset { Limits, Range, RangeSet }

import ../model { Cap }
import ./puzzles { Formula, Maker, Puzzle, values_in }

// What the package answered, and the values that are really possible. A narrowed quantity also has
// the values that it was given.
data Answer { set: RangeSet, possible: List<Int>, given: List<Int>? }

fn answers(puzzle: Puzzle, formula: Formula, limits: Limits) -> List<Answer> {
  (rules, solutions) = (puzzle.rules(), puzzle.solutions())
  narrowed = rules.narrow(limits)
  quantities = List.filled_by(puzzle.sets.size, at => Answer {
    set: narrowed["q{at}"],
    possible: model.tidy(solutions.filter_map(values => values[at].to_int())),
    given: values_in(puzzle.sets[at]),
  })

  possible = model.tidy(solutions.filter_map(values => formula.value(values)?.to_int()))
  quantities + [Answer { set: rules.evaluate(formula.text(), limits), possible, given: none }]
}

fn Answer.expect_best(self, cap: Int) {
  pieces = if @given is some(given) {
    model.narrowed(given, @possible, cap)
  } else {
    model.capped(@possible, cap, (_, _) => true)
  }

  expect @set.ranges() == pieces.map(((low, high)) => Range(low, high))
  expect @set.is_exact == (pieces == model.runs(@possible))
}

test "with no more combinations than steps, the answers are the best" (seed: u64, cap: Cap) {
  var maker = Maker { rng: random.new(seed), name_count: 3, may_repeat: true }
  for _ in 0..5 {
    puzzle = maker.small_puzzle()
    var max_steps = 1
    for set in puzzle.sets { max_steps *= values_in(set).size }
    for answer in answers(puzzle, maker.formula(3), Limits { max_pieces: cap, max_steps }) {
      answer.expect_best(cap)
    }
  }
}

test "with few steps, no value is lost or added, and exact means exact" (seed: u64, cap: Cap) {
  var maker = Maker { rng: random.new(seed), name_count: 3, may_repeat: true }
  for max_steps in [0, 1, 5, 20, 80] {
    puzzle = maker.small_puzzle()
    for answer in answers(puzzle, maker.formula(3), Limits { max_pieces: cap, max_steps }) {
      expect answer.possible.all(n => answer.set.has(n))
      if answer.given is some(given) { expect answer.set.is_subset_of(RangeSet.of_values(given)) }
      if answer.set.is_exact { expect answer.set == RangeSet.of_values(answer.possible) }
    }
  }
}
