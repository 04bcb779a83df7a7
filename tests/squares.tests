// A name times itself.

import rangeset { Range, RangeSet }
import rangeset/rules { Quantity, Requirement, Rules }

fn panel(low: Int, high: Int, requirements: [Requirement]) -> Rules {
  Rules.of(["w", "h"].map(name => Quantity(name, RangeSet.between(low, high))), requirements)
}

test "a short diagonal narrows both sides exactly" {
  set_time_limit(120s)
  diagonal: Requirement = :holds("w*w + h*h <= 10000")
  expect panel(1, 3000, [diagonal]).narrow().values() == List.filled(2, RangeSet.between(1, 99))
  expect panel(-3000, 3000, [diagonal]).narrow().values()
    == List.filled(2, RangeSet.between(-100, 100))
}

test "a long diagonal narrows both sides, though there are too many combinations to try" {
  set_time_limit(120s)
  for _, set in panel(600, 3000, [:holds("w*w + h*h <= 5760000")]).narrow() {
    expect set.ranges() == [Range(600, 2323)]
  }
}

test "a square isn't negative, but a product of two names may be" {
  set_time_limit(120s)
  rules = panel(-3000, 3000, [])
  expect rules.evaluate("w*w + h*h").bounds() == Range(0, 18_000_000)
  expect rules.evaluate("w*h").bounds() == Range(-9_000_000, 9_000_000)
}
