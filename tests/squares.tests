// A name times itself.

import rangeset { Limits, Range, RangeSet }
import rangeset/rules { Quantity, Requirement, Rules }

import ../model { Sample, Small }
import ./samples { Effort }

fn panel(low: Int, high: Int, requirements: [Requirement]) -> Rules {
  Rules.of(["w", "h"].map(name => Quantity(name, RangeSet.between(low, high))), requirements)
}

test "a short diagonal narrows both sides exactly" {
  set_time_limit(120s)
  diagonal: Requirement = :holds("w*w + h*h <= 10000")
  expect panel(1, 3000, [diagonal]).narrow().values() == List.filled(2, RangeSet.between(1, 99))
  expect panel(-3000, 3000, [diagonal]).narrow().values()
    == List.filled(2, RangeSet.between(-100, 100))
}

test "a long diagonal narrows both sides, though there are too many combinations to try" {
  set_time_limit(120s)
  for _, set in panel(600, 3000, [:holds("w*w + h*h <= 5760000")]).narrow() {
    expect set.ranges() == [Range(600, 2323)]
  }
}

test "a square isn't negative, but a product of two names may be" {
  set_time_limit(120s)
  rules = panel(-3000, 3000, [])
  expect rules.evaluate("w*w + h*h").bounds() == Range(0, 18_000_000)
  expect rules.evaluate("w*h").bounds() == Range(-9_000_000, 9_000_000)
}

fn narrowed_from_all(requirement: Str) -> Text {
  rules = Rules.of([Quantity("w", RangeSet.all())], [Requirement.holds(requirement)])
  "{rules.narrow()["w"]}"
}

test narrowed_from_all {
  "w*w >= 10"    => "..=-4, 4.. (approximate)"
  "(w)*(w) = 49" => "-7, 7"
  "w*w = 50"     => "empty"
}

test "a name times itself is only a square if that's one operation" {
  set_time_limit(120s)
  rules = Rules.of([Quantity("w", RangeSet.between(-3_000_000, 3_000_000))], [])
  (square, product) = (rules.evaluate("2*(w*w)"), rules.evaluate("2*w*w"))
  expect square.bounds() == Range(0, 18_000_000_000_000) and not square.is_exact
  expect product.bounds() == Range(-18_000_000_000_000, 18_000_000_000_000) and not product.is_exact
}

// The second requirement has too many combinations for any to be tried.
fn beside_endless(w: RangeSet, requirements: [Requirement]) -> Rules {
  Rules.of(
    [Quantity("w", w), Quantity("z", RangeSet.all())],
    requirements + [Requirement.holds("z != 0")],
  )
}

// Moves the values away from zero, as far as squares that only just fit in an Int.
fn spread(sample: Sample, distance: u32) -> List<Int> {
  model.values_of(sample).map(n => n + n.sign() * (Int(distance) % 3_037_000_400))
}

test "a square has the bounds of its values' squares" (a: Sample, distance: u32, effort: Effort) {
  values = spread(a, distance)
  squares = values.map(n => n * n)
  answer = beside_endless(RangeSet.of_values(values), []).evaluate("w * w", effort.limits())
  expect squares.all(n => answer.has(n))
  expect answer.bounds() == RangeSet.of_values(squares).bounds()
}

test "a name keeps the bounds of the values whose squares are allowed" (
  a: Sample,
  b: Sample,
  distance: u32,
  slack: [Small; 2],
  effort: Effort,
) {
  values = spread(a, distance)
  roots = spread(b, distance).map(n => n.abs())
  low = (roots.min() else 0).pow(2) + slack[0]
  high = (roots.max() else 0).pow(2) + slack[1]
  requirement = Requirement.lies_in("w * w", RangeSet.between(low, high))
  answer = beside_endless(RangeSet.of_values(values), [requirement]).narrow(effort.limits())["w"]
  possible = RangeSet.of_values(values.filter(n => low <= n * n <= high))
  expect possible.is_subset_of(answer) and answer.bounds() == possible.bounds()
}

test "a square keeps away from zero, though its name has too many pieces to pair up" {
  sizes = RangeSet.between(600, 60_000).in_steps(10)
  limits = Limits { max_pieces: 20_000 }
  either_way = sizes.union(sizes.neg(limits), limits)
  expect beside_endless(either_way, []).evaluate("w * w").bounds() == Range(360_000, 3_600_000_000)
}
