// Running out of steps may cost rules their gaps, but never their bounds.

import rangeset { Limits, Range, RangeSet }
import rangeset/rules { Quantity, Requirement, Rules }

// These have a million pieces each, so a few comparisons use up the default steps.
fn cabinet(extra: [Requirement], at: Size) -> Rules {
  size = RangeSet.at_least(600).in_steps(10)
  usual: List<Requirement> = [:holds("w >= d"), :holds("h >= d"), :holds("w <= 2 * h")]
  Rules.of(["w", "h", "d"].map(name => Quantity(name, size)), usual[..at] + extra + usual[at..])
}

test "a formula of unbounded sets in steps keeps its lower bound" {
  set_time_limit(120s)
  sum = cabinet([], 0).evaluate("w + h")
  expect sum.bounds() == Range(1200, none) and not sum.is_exact
}

test "a limit on an unbounded set in steps applies wherever it stands" {
  set_time_limit(120s)
  answers = cabinet([:holds("w <= 3000")], each(0..=3)).narrow()
  widths = List.filled_by(241, i => Range(600 + 10 * i, 600 + 10 * i))
  expect answers["w"].ranges() == widths and answers["d"].ranges() == widths
  expect answers["h"].bounds() == Range(600, none)
}

test "a limit that can't be met leaves no solution wherever it stands" {
  set_time_limit(120s)
  rules = cabinet([:holds("w <= 500")], each(0..=3))
  expect rules.narrow().all((_, set) => set.is_empty()) and rules.evaluate("w + h").is_empty()
}

fn long_row(extra: [Requirement]) -> Rules {
  panel = RangeSet.between(600, 1200).in_steps(10)
  Rules.of(
    [Quantity("p", RangeSet.between(0, 50_000).in_steps(10))]
      + List.filled_by(270, at => Quantity("q{at}", panel)),
    List.filled_by(269, at => Requirement.holds("q{at} + q{at + 1} <= 2000")) + extra,
  )
}

test "bounds still apply when other requirements have used the steps up" {
  set_time_limit(120s)
  expect long_row([]).evaluate("p + 1").bounds() == Range(1, 50_001)
  expect long_row([:holds("p <= 100")]).evaluate("p").bounds() == Range(0, 100)
}

test "a formula has its bounds with no steps at all" {
  rules = Rules.of([Quantity("p", RangeSet.between(0, 50_000).in_steps(10))], [])
  expect rules.evaluate("p + 1", Limits { max_steps: 0 }).bounds() == Range(1, 50_001)
}
