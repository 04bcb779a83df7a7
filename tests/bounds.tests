// Running out of steps may cost rules their gaps, but never their bounds.

import random
import rangeset { Limits, Range, RangeSet }
import rangeset/rules { Quantity, Requirement, Rules }

import ../helpers { singles }
import ../model
import ./puzzles { Demand, Formula, Maker, Puzzle }
import ./samples { Effort }

// These have a million pieces each, so a few comparisons use up the default steps.
fn cabinet(extra: [Requirement], at: Size) -> Rules {
  size = RangeSet.at_least(600).in_steps(10)
  usual: List<Requirement> = [:holds("w >= d"), :holds("h >= d"), :holds("w <= 2 * h")]
  Rules.of(["w", "h", "d"].map(name => Quantity(name, size)), usual[..at] + extra + usual[at..])
}

test "a formula of unbounded sets in steps keeps its lower bound" {
  set_time_limit(120s)
  sum = cabinet([], 0).evaluate("w + h")
  expect sum.bounds() == Range(1200, none) and not sum.is_exact
}

test "a limit on an unbounded set in steps applies wherever it stands" {
  set_time_limit(120s)
  answers = cabinet([:holds("w <= 3000")], each(0..=3)).narrow()
  widths = singles(600, 10, 241)
  expect answers["w"].ranges() == widths and answers["d"].ranges() == widths
  expect answers["h"].bounds() == Range(600, none)
}

test "a limit that can't be met leaves no solution wherever it stands" {
  set_time_limit(120s)
  rules = cabinet([:holds("w <= 500")], each(0..=3))
  expect rules.narrow().all((_, set) => set.is_empty()) and rules.evaluate("w + h").is_empty()
}

fn long_row(extra: [Requirement]) -> Rules {
  panel = RangeSet.between(600, 1200).in_steps(10)
  Rules.of(
    [Quantity("p", RangeSet.between(0, 50_000).in_steps(10))]
      + List.filled_by(270, at => Quantity("q{at}", panel)),
    List.filled_by(269, at => Requirement.holds("q{at} + q{at + 1} <= 2000")) + extra,
  )
}

test "bounds still apply when other requirements have used the steps up" {
  set_time_limit(120s)
  expect long_row([]).evaluate("p + 1").bounds() == Range(1, 50_001)
  expect long_row([:holds("p <= 100")]).evaluate("p").bounds() == Range(0, 100)
}

test "a formula has its bounds with no steps at all" {
  rules = Rules.of([Quantity("p", RangeSet.between(0, 50_000).in_steps(10))], [])
  expect rules.evaluate("p + 1", Limits { max_steps: 0 }).bounds() == Range(1, 50_001)
}

// The lowest and highest values that plain interval arithmetic gives.
data Interval { low: Int, high: Int }

// Returns none if the formula can only divide by 0.
fn interval_of(formula: Formula, sets: [RangeSet]) -> Interval? {
  match formula {
    :name(index) => {
      bounds = try sets[index].bounds()
      Interval { low: try bounds.low, high: try bounds.high }
    }
    :number(n) => Interval { low: n, high: n }
    :negated(inner) => interval_of(:joined(:number(0), :sub, inner), sets)
    :joined(left, operator, right) => {
      (a, b) = (try interval_of(left, sets), try interval_of(right, sets))
      ys = [b.low, -1, 1, b.high].filter(y => b.low <= y <= b.high)
      corners = model.results([a.low, a.high], ys, (x, y) => match operator {
        :add => x + y
        :sub => x - y
        :mul => x * y
        :div => model.divide(x, y)
      })

      Interval { low: try corners.first(), high: try corners.last() }
    }
  }
}

fn Interval.set(self) -> RangeSet { RangeSet.between(@low, @high) }

// A set has one piece, dozens or thousands. A product of four values still fits in an Int.
fn any_set(edit maker: Maker) -> RangeSet {
  low = maker.rng.below(20_000) - 15_000
  (length, step) = [(9000, 1), (9000, 150), (15_000, 3), (15_000, 3)][maker.rng.below(4)]
  RangeSet.between(low, low + length).in_steps(max(step, 1))
}

test "a formula lies within plain interval arithmetic, however few steps are left" (
  seed: u64,
  effort: Effort,
) {
  set_time_limit(120s)
  var maker = Maker { rng: random.new(seed), name_count: 3, may_repeat: seed % 4 != 0 }
  sets = List.filled_by(3, _ => any_set(edit maker))
  formula = maker.formula(2)
  demands = List.filled_by(maker.rng.below(3), _ => maker.demand())
  answer = Puzzle { sets, demands }.rules().evaluate(formula.text(), effort.limits())
  expect answer.is_subset_of(interval_of(formula, sets)?.set() else RangeSet.empty())
}

test "a requirement bounds its quantity and what's calculated from it, wherever it stands" (
  seed: u64,
  effort: Effort,
) {
  set_time_limit(120s)
  var maker = Maker { rng: random.new(seed), name_count: 3, may_repeat: true }
  sets = List.filled_by(3, _ => any_set(edit maker))
  (limit, offset) = (maker.formula(2), maker.rng.below(100))
  var demands = List.filled_by(maker.rng.below(3), _ => maker.demand())
  demand = Demand.compared(:joined(:name(0), :add, :number(offset)), :at_most, limit)
  demands.insert(maker.rng.below(demands.size + 1), demand)
  rules = Puzzle { sets, demands }.rules()

  highest = (interval_of(limit, sets) else return).high - offset
  expect rules.narrow(effort.limits())["q0"].is_subset_of(RangeSet.at_most(highest))
  expect rules.evaluate("q0 - 7", effort.limits()).is_subset_of(RangeSet.at_most(highest - 7))
}

// The steps are plenty for plain ranges, but copying these sets once uses them up.
test "a limit reaches down a chain of requirements, in any order" (seed: u64) {
  set_time_limit(120s)
  var rng = random.new(seed)
  var demands = List.filled_by(3, at => Demand.compared(:name(at + 1), :less, :name(at)))
  demands.push(:lies_in(:name(0), RangeSet.at_most(3000)))
  rng.shuffle(edit demands)
  size = RangeSet.at_least(600).in_steps(10, max_steps: 10_000)
  answers =
    Puzzle { sets: List.filled(4, size), demands }.rules().narrow(Limits { max_steps: 2000 })
  expect answers.all((_, set) => set.is_subset_of(RangeSet.between(600, 3000)) and set.has(2000))
}
