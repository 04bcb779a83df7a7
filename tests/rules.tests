// Examples of narrowing, evaluating and choosing.

import rangeset { Limits, Range, RangeSet }
import rangeset/rules { Quantity, Requirement, RuleError, Rules }

import ../helpers { bottom, singles, top }

fn between(name: Str, low: Int, high: Int) -> Quantity {
  Quantity(name, RangeSet.between(low, high))
}

fn rules_of(quantities: [Quantity], texts: [Str]) -> Rules {
  Rules.of(quantities, texts.map(text => Requirement.holds(text)))
}

fn narrowed(rules: Rules, limits: Limits = Limits {}) -> Text {
  rules.narrow(limits).map((name, set) => "{name} {set}").join("; ")
}

fn evaluated(rules: Rules, formula: Str, limits: Limits = Limits {}) -> Text {
  "{rules.evaluate(formula, limits)}"
}

fn shelving(more: [Requirement]) -> Rules {
  quantities = [
    Quantity("bays", RangeSet.of([Range(2, 5), Range(10, 12)])),
    Quantity("width", RangeSet.of_values([60, 80])),
    between("trim", 0, 10),
  ]

  Rules.of(
    quantities,
    [Requirement.lies_in("bays * width + trim", RangeSet.between(650, 800))] + more,
  )
}

test "shelving is narrowed to what fits the wall" {
  expect narrowed(shelving([])) == "bays 10..=12; width 60, 80; trim 0..=10"
  expect evaluated(shelving([]), "bays * width + trim") == "660..=670, 720..=730, 800"
  expect narrowed(shelving([:holds("trim > 0")])) == "bays 11..=12; width 60; trim 1..=10"
}

test "choosing replaces a set, and leaves the earlier rules as they were" {
  before = shelving([])
  after = before.choose("width", RangeSet.of_values([80]))
  expect narrowed(after) == "bays 10; width 80; trim 0"
  expect narrowed(before) == "bays 10..=12; width 60, 80; trim 0..=10"
  expect narrowed(after.choose("width", RangeSet.of_values([200]))) == "bays 4; width 200; trim 0"
}

test "an unknown name can't be chosen or evaluated" {
  expect shelving([]).choose("depth", RangeSet.all()) fails RuleError {
    source: :choice,
    offset: 0,
    problem: :unknown_name("depth"),
  }

  expect shelving([]).evaluate("2 * depth") fails RuleError {
    source: :formula,
    offset: 4,
    problem: :unknown_name("depth"),
  }
}

test "a name has the same value wherever it appears" {
  rules = rules_of([between("a", -3, 3)], [])
  expect evaluated(rules, "a - a") == "0"
  expect evaluated(rules, "a * a") == "0..=1, 4, 9"
  expect evaluated(rules, "a * a", Limits { max_pieces: 2 }) == "0..=4, 9 (approximate)"
}

test "dividing by 0 gives no value, and no solution" {
  a = [between("a", -3, 3)]
  expect evaluated(rules_of(a, []), "12 / a") == "-12, -6, -4, 4, 6, 12"
  expect evaluated(rules_of(a, []), "0 * (1 / 0)") == "empty"
  expect narrowed(rules_of(a, ["12 / a != 6"])) == "a -3..=-1, 1, 3"
}

fn value_of(formula: Str) -> Text { evaluated(rules_of([], []), formula) }

test value_of {
  "20 - 6 - 2 * -(7 / 2)" => "20"
  "100 / 10 / 5"          => "2"
  "7 / 2 * 2"             => "6"
  "7 / -(2) * 2"          => "-6"
  "-(2) + 3"              => "1"
  "1--1"                  => "2"
  "- - -7/2"              => "-3"
  "(1+2)*((3)-5)"         => "-6"
  "-9223372036854775808"  => "{bottom}"
}

test "with no solution, every answer is empty" {
  quantities = [between("x", 1, 2), between("y", 1, 2), between("z", 1, 2), between("w", 0, top)]
  rules = rules_of(quantities, ["x != y", "y != z", "x != z"])
  expect narrowed(rules) == "x empty; y empty; z empty; w empty"
  expect evaluated(rules, "1 + 1") == "empty"

  unmentioned = rules_of(quantities, ["x < y"]).choose("w", RangeSet.empty())
  expect narrowed(unmentioned) == "x empty; y empty; z empty; w empty"
}

test "a requirement with no names in it still decides whether there's a solution" {
  a = [between("a", 1, 5)]
  (unmet, met) = (rules_of(a, ["1 > 2"]), rules_of(a, ["1 < 2"]))
  expect narrowed(unmet) == "a empty" and evaluated(unmet, "7") == "empty"
  expect narrowed(met) == "a 1..=5" and evaluated(met, "7") == "7"
}

test "the cap never closes a gap that a quantity was given" {
  rules = rules_of([Quantity("x", RangeSet.of([Range(1, 20), Range(22, 30)]))], ["x / 5 * 5 = x"])
  expect narrowed(rules) == "x 5, 10, 15, 20, 25, 30"
  for max_pieces in [1, 2] {
    expect narrowed(rules, Limits { max_pieces }) == "x 5..=20, 25..=30 (approximate)"
  }

  expect evaluated(rules, "x", Limits { max_pieces: 1 }) == "5..=30 (approximate)"
}

test "any approximate set makes every answer approximate" {
  rough = RangeSet.of_values([1, 30]).capped(1)
  rules = rules_of([Quantity("x", rough), between("y", 1, 2)], ["x / 5 * 5 = x"])
  expect narrowed(rules) == "x 5, 10, 15, 20, 25, 30 (approximate); y 1..=2 (approximate)"
  expect evaluated(rules, "1") == "1 (approximate)"
  expect narrowed(rules.choose("x", RangeSet.between(1, 9))) == "x 5; y 1..=2"
  expect narrowed(Rules.of([between("x", 0, 2)], [:lies_in("x", rough)])) == "x 1..=2 (approximate)"
}

test "an operation that overflows loses no value" {
  rules = rules_of([between("x", 1 << 62, 1 << 62)], ["x * x / x = x"])
  expect narrowed(rules) == "x 4611686018427387904"
  expect evaluated(rules, "x * x / x") == "4611686018427387904"
  expect evaluated(rules, "x * x") == "{top}.. (approximate)"

  beyond = rules.evaluate("x * x * x / x / x")
  expect beyond.has(1 << 62) and not beyond.is_exact
}

fn at_least(name: Str, low: Int) -> Quantity { Quantity(name, RangeSet.at_least(low)) }

test "unbounded quantities are narrowed until their combinations can be tried" {
  quantities = [at_least("x", 0), at_least("y", 0), between("z", 1, 5)]
  for texts in [["x + y = 10", "x - y = 2"], ["x - y = 2", "x + y = 10"]] {
    expect narrowed(rules_of(quantities, texts)) == "x 6; y 4; z 1..=5"
  }

  odd = rules_of(quantities, ["x + y = 10", "x - y = 3"])
  expect narrowed(odd) == "x empty; y empty; z empty"
  expect evaluated(odd, "1 + 1") == "empty"
}

test "narrowing goes on until nothing changes" {
  halves = rules_of([between("x", 0, top), at_least("y", 0)], ["y = x / 2", "x <= y + 1"])
  expect narrowed(halves) == "x 0..=2; y 0..=1"
  circle = rules_of([between("x", 1, 20_000), between("y", 1, 20_000)], ["x < y", "y < x"])
  expect narrowed(circle) == "x empty; y empty"
}

test "endless narrowing stops at the step limit" {
  set_time_limit(120s)
  rules = rules_of([between("a", 1, 1_000_000_000_000), at_least("b", 0)], ["a < b", "b < a"])
  expect rules.narrow().all((_, set) => not set.is_exact)
  expect evaluated(rules, "1 + 1", Limits { max_steps: 1000 }) == "2 (approximate)"
}

test "a long chain of comparisons takes few steps" {
  quantities = List.filled_by(1000, at => between("x{at}", 0, 999))
  requirements = List.filled_by(999, at => Requirement.holds("x{at} + 1 <= x{at + 1}"))
  answers = Rules.of(quantities, requirements).narrow(Limits { max_steps: 100_000 })
  for at in 0..1000 { expect answers["x{at}"] == RangeSet.between(at, at) }
}

test "with no name twice, huge sets give exact answers, even with no steps" {
  quantities = [between("a", 1, 1_000_000_000_000), at_least("b", 0), at_least("c", 7)]
  rules = rules_of(quantities, ["a + b <= 5000000000"])
  for limits in [Limits {}, Limits { max_steps: 0 }] {
    expect narrowed(rules, limits) == "a 1..=5000000000; b 0..=4999999999; c 7.."
    expect evaluated(rules, "1 - c / 2", limits) == "..=-2"
    expect evaluated(rules, "b", limits) == "0..=4999999999"
    expect narrowed(rules_of(quantities, ["a != 5", "b = c"]), limits)
      == "a 1..=4, 6..=1000000000000; b 7..; c 7.."
  }
}

test "with a name twice, huge sets give approximate answers" {
  expect evaluated(rules_of([between("a", 0, 5_000_000)], []), "a - a")
    == "-5000000..=5000000 (approximate)"
}

test "a search that can't finish doesn't starve the other requirements" {
  quantities = [at_least("p", 1000), at_least("q", 1000), between("x", 0, top), at_least("y", 0)]
  hard = "p * q = 1000000016000000063"
  for texts in [[hard, "y = x / 2", "x <= y + 1"], ["y = x / 2", "x <= y + 1", hard]] {
    answers = rules_of(quantities, texts).narrow(Limits { max_steps: 100_000 })
    expect "{answers["x"]}; {answers["y"]}" == "0..=2 (approximate); 0..=1 (approximate)"
    expect answers["p"].has(1_000_000_007) and answers["p"].has(1_000_000_009)
  }
}

test "a product is searched when that leaves few enough combinations" {
  rules = rules_of([at_least("x", 2), at_least("y", 2)], ["x * y = 100160063", "x < y"])
  expect narrowed(rules) == "x 10007; y 10009"
}

test "a low cap doesn't blur the operations on the way to an answer" {
  quantities = [at_least("count", 0), at_least("cents", 0)]
  rules = rules_of(quantities, ["count * 1000 = cents", "cents <= 100000"])
  expect narrowed(rules, Limits { max_pieces: 1 })
    == "count 0..=100; cents 0..=100000 (approximate)"
}

test "an unbounded formula keeps its widest gaps" {
  rules = rules_of([at_least("bays", 13), Quantity("width", RangeSet.of_values([60, 80]))], [])
  expect evaluated(rules, "bays * width", Limits { max_pieces: 4 })
    == "780, 840, 900, 960.. (approximate)"
}

test "an unbounded formula that starts below zero keeps the gaps nearest zero" {
  set_time_limit(120s)
  dozens = rules_of([at_least("n", -10)], []).evaluate("n * 12")
  expect dozens.ranges() == singles(-120, 12, 63) + [Range(636, none)] and not dozens.is_exact
}

// The gaps between its values grow, so that few of their sums coincide.
fn scattered(name: Str, count: Size) -> Quantity {
  Quantity(name, RangeSet.of_values(List.filled_by(count, at => at * at * at)))
}

test "sets with too many pieces to pair up are narrowed by their bounds first" {
  rules = rules_of([scattered("a", 20_000), scattered("b", 20_000)], ["a + b = 1729"])
  expect narrowed(rules) == "a 1, 729, 1000, 1728; b 1, 729, 1000, 1728"
  expect rules_of([scattered("a", 20_000), scattered("b", 20_000)], []).evaluate("a * b").has(216)
}

test "the step limit holds when there's no cap" {
  names = ["a", "b", "c", "d", "e", "f"]
  rules = rules_of(names.map(name => scattered(name, 200)), [])
  limits = Limits { max_pieces: top, max_steps: 100_000 }
  expect rules.evaluate("a * 1000000007 + b * 1000003 + c * 1009 + d * e - f", limits).has(1009)
}

test "a quantity keeps its own gaps through an operation, however many" {
  (a, b) = (scattered("a", 5000), at_least("b", 0))
  answers = rules_of([a, b], ["a + 1 <= b"]).narrow()
  expect answers["a"] == a.set and answers["b"] == RangeSet.at_least(1)
}

test "a product that's quicker to list than to search is still exact" {
  offsets = RangeSet.of([Range(0, 0), Range(1_000_000, none)])
  quantities = [between("a", 2, 250), between("b", 2, 250), Quantity("c", offsets)]
  limits = Limits { max_pieces: 100_000 }
  products = quantities[0].set.mul(quantities[1].set, limits)
  expect products.is_exact
  expect rules_of(quantities, []).evaluate("a * b + c", limits) == products.add(offsets, limits)

  rules = rules_of(quantities, ["a * b + c <= 2000000"]).choose("c", RangeSet.at_least(0))
  expect narrowed(rules, limits) == "a 2..=250; b 2..=250; c 0..=1999996"
}

test "a high step limit costs nothing when there are still too many combinations" {
  rules = rules_of([between("a", 0, 50_000_000_000), at_least("b", 0)], ["a <= b", "a <= b + 1"])
  expect narrowed(rules, Limits { max_steps: 100_000_000_000 })
    == "a 0..=50000000000 (approximate); b 0.. (approximate)"
}

test "each combination is one step, and is tried even when narrowing has used the limit up" {
  text = "a * a" + " + a - a".repeat(100) + " = 5 * a"
  rules = rules_of([between("a", 0, 9)], [text])
  expect narrowed(rules, Limits { max_steps: 10 }) == "a 0, 5"
  expect narrowed(rules, Limits { max_steps: 9 }) == "a 0..=9 (approximate)"
}

test "a call's operations share one step limit" {
  limits = Limits { max_steps: 1000 }
  quantities = List.filled_by(200, at => between("x{at}", 1, 9))
  requirements = List.filled_by(200, at => Requirement.holds("x{at} * 10 <= 30"))
  alone = Rules.of(quantities, requirements[..1])
  expect "{alone.narrow(limits)["x0"]}" == "1..=3"
  expect "{Rules.of(quantities, requirements).narrow(limits)["x0"]}" == "1..=3 (approximate)"
  expect "{Rules.of(quantities, requirements).narrow()["x0"]}" == "1..=3"
}
