// Sets whose values come in steps.

import big { Integer }
import rangeset { Range, RangeSet, StepSize }
import rangeset/rules { Quantity, Rules }

import ../helpers { bottom, expect_pieces, singles, top }
import ../model { Sample, Small }
import ./samples { Effort, End, Pieces, includes, pick, set_of }

test "steps count from 0 unless a start is given" {
  expect "{RangeSet.between(600, 800).in_steps(50)}" == "600, 650, 700, 750, 800"
  expect "{RangeSet.between(610, 790).in_steps(50)}" == "650, 700, 750"
}

test "steps don't start afresh at each range" {
  set = RangeSet.of([Range(2, 5), Range(10, 12)])
  expect "{set.in_steps(2)}" == "2, 4, 10, 12"
  expect "{set.in_steps(2, start: 1)}" == "3, 5, 11"
  expect "{set.in_steps(1, start: 7)}" == "2..=5, 10..=12"
}

test "steps count up and down from a start that needn't be in the set" {
  expect "{RangeSet.between(100, 200).in_steps(32, each(37, 5, -27, 357))}" == "101, 133, 165, 197"
}

test "steps carry on below zero" {
  expect "{RangeSet.between(-7, 7).in_steps(5)}" == "-5, 0, 5"
  expect "{RangeSet.between(-7, 7).in_steps(5, start: 2)}" == "-3, 2, 7"
}

test "a set with no value on a step becomes empty" {
  expect RangeSet.between(601, 649).in_steps(50) == RangeSet.empty()
  expect RangeSet.empty().in_steps(3) == RangeSet.empty()
}

test "a set in steps can be put in steps again" {
  expect "{RangeSet.between(1, 40).in_steps(4).in_steps(6)}" == "12, 24, 36"
}

test "a step is at least 1" {
  expect StepSize.of(each(0, -1, bottom)) is none
  expect StepSize.of(1) == 1
}

test "no cap applies to a set in steps" {
  width = RangeSet.between(600, 3000).in_steps(10)
  expect width.ranges() == singles(600, 10, 241)
  expect width.is_exact and width.has(2990) and not width.has(2995)
}

test "a set in steps can be a quantity's set" {
  width = RangeSet.between(600, 3000).in_steps(10)
  wardrobe = Rules.of(
    [Quantity("width", width), Quantity("doors", RangeSet.between(2, 3))],
    [:lies_in("doors * width", RangeSet.between(2395, 2425))],
  )

  expect "{wardrobe.narrow()["width"]}" == "800, 1200, 1210"
  expect "{wardrobe.narrow()["doors"]}" == "2..=3"
  expect "{wardrobe.evaluate("doors * width")}" == "2400, 2420"
}

test "a set in steps can be an operand, or the set that a formula lies in" {
  dozens = RangeSet.between(1, 50).in_steps(12)
  expect "{dozens.add(RangeSet.between(0, 1))}" == "12..=13, 24..=25, 36..=37, 48..=49"

  screws = Rules.of([Quantity("shelves", RangeSet.at_least(1))], [:lies_in("8 * shelves", dozens)])
  expect "{screws.narrow()["shelves"]}" == "3, 6"
}

test "an approximate set in steps is approximate, unless it's empty" {
  rough = RangeSet.of_values([1, 5]).capped(1)
  expect "{rough.in_steps(2)}" == "2, 4 (approximate)"
  expect rough.in_steps(1) == rough
  expect rough.in_steps(6) == RangeSet.empty()
}

test "steps of 1 leave even an unbounded set as it was" {
  set = each(RangeSet.all(), RangeSet.at_least(3), RangeSet.between(bottom, top))
  expect set.in_steps(1, max_steps: 0) == set
}

test "past the step limit, the gaps furthest from zero stay filled" {
  expect "{RangeSet.at_least(595).in_steps(10, max_steps: 2)}" == "600, 610, 620.. (approximate)"
  expect "{RangeSet.at_most(-1).in_steps(10, max_steps: 2)}" == "..=-30, -20, -10 (approximate)"
  expect "{RangeSet.all().in_steps(10, max_steps: 2)}" == "..=-10, 0, 10, 20.. (approximate)"

  set = RangeSet.of([Range(5, 55), Range(61, 69), Range(75, 105)])
  expect "{set.in_steps(10, max_steps: 2)}" == "10, 20, 30..=50, 80..=100 (approximate)"
  expect "{set.in_steps(10, max_steps: 8)}" == "10, 20, 30, 40, 50, 80, 90, 100"
}

test "a huge step or a distant start doesn't overflow" {
  ints = RangeSet.between(bottom, top)
  expect ints.in_steps(top) == RangeSet.of_values([-top, 0, top])
  expect ints.in_steps(top, start: bottom) == RangeSet.of_values([bottom, -1, top - 1])
}

test "an open end keeps the steps that lie beyond an Int" {
  expect "{RangeSet.at_least(top - 9).in_steps(10)}" == "{top - 7}, {top}.. (approximate)"
  expect "{RangeSet.at_most(bottom + 1).in_steps(10)}" == "..={bottom} (approximate)"
}

test "an unbounded or huge set stops at the default step limit" {
  set_time_limit(120s)
  high: Int? = each(none, top - 7)
  set = RangeSet.of([Range(0, high)]).in_steps(10)
  ranges = set.ranges()
  expect not set.is_exact and ranges.size == 1_000_001
  expect ranges.last_items(2) == [Range(9_999_990, 9_999_990), Range(10_000_000, high)]
}

test "unbounded quantities in steps narrow to their few values, but stay approximate" {
  set_time_limit(120s)
  size = RangeSet.at_least(600).in_steps(10)
  answers = Rules.of([Quantity("a", size), Quantity("b", size)], [:holds("a + b = 1230")]).narrow()
  for name in ["a", "b"] {
    expect "{answers[name]}" == "600, 610, 620, 630 (approximate)"
  }
}

type ShortStep = Int where 1 <= it <= 7

fn expect_as_model(values: [Int], step: StepSize, start: Int) {
  on_steps = values.filter(n => model.is_on_step(n, step, start))
  for max_steps in 0..=on_steps.size + 1 {
    set = RangeSet.of_values(values).in_steps(step, start, max_steps)
    kept = model.in_steps(values, step, start, max_steps)
    expect_pieces(set, model.runs(kept), on_steps)
  }
}

test "steps agree with the model, at every step limit" (a: Sample, step: ShortStep, start: Small) {
  expect_as_model(model.values_of(a), step, start)
}

test "steps agree with the model at both ends of Int" (step: ShortStep, start: End) {
  values = List.filled_by(12, i => bottom + i) + List.filled_by(12, i => top - 11 + i)
  expect_as_model(values, step, start.value())
}

test "no value on a step is lost and none is added, however large the set" (
  pieces: Pieces,
  size: End,
  start: End,
  effort: Effort,
) {
  given = set_of(pieces)
  step = StepSize.of(size.value()) else 2
  set = given.in_steps(step, start.value(), effort.max_steps)
  expect set.is_subset_of(given)
  for n in pick(given) {
    distance = n.sub_int(start.value())
    division = distance.div_rem_truncated(Integer.from_int(step)) else panic("a step isn't 0")
    on_step = n.sub(division.remainder)
    for near in [on_step.sub_int(step), on_step, on_step.sub_int(-step)] {
      expect includes(set, near) == includes(given, near)
    }

    if set.is_exact and n != on_step { expect not includes(set, n) }
  }
}
