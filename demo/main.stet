// A configurator for a run of shelving, whose length is bays * width + trim.

import rangeset { Limits, Range, RangeSet }
import rangeset/rules { Quantity, Rules }

fn main() {
  bays = RangeSet.of([Range(2, 5), Range(10, 12)])
  width = RangeSet.of_values([60, 80])
  trim = RangeSet.between(0, 10)

  // Forward: what lengths can be built?
  shelves = bays.mul(width)
  length = shelves.add(trim)
  Console.print("Lengths: {length}")
  Console.print("In short: {length.capped(3)}")

  // Backward: the wall takes 650 to 800. Undo the sum, and then the product.
  wall = RangeSet.between(650, 800)
  sum = rangeset.narrow_add(shelves, trim, wall)
  product = rangeset.narrow_mul(bays, width, sum.left)
  Console.print("To fit {wall}: bays {product.left}; width {product.right}; trim {sum.right}")

  // A set needn't be bounded, and any operation can be given its own cap.
  longer = RangeSet.at_least(13).mul(width, Limits { max_pieces: 4 })
  Console.print("With 13 bays or more: {longer}")

  // With names, the rules are stated once, and the package works through each operation.
  quantities = [Quantity("bays", bays), Quantity("width", width), Quantity("trim", trim)]
  shelving = Rules.of(quantities, [:lies_in("bays * width + trim", wall)])
  show("By the rules", shelving)
  Console.print("Lengths that fit: {shelving.evaluate("bays * width + trim")}")

  // A choice makes new rules, so undoing it is just going back to the old ones.
  show("With a width of 80", shelving.choose("width", RangeSet.of_values([80])))
  show("Undone", shelving)

  // Shelf holes are 32 apart, and the first is at 37.
  Console.print("Holes from 100 to 200: {RangeSet.between(100, 200).in_steps(32, start: 37)}")
}

fn show(title: Str, rules: Rules) {
  Console.print("{title}: {rules.narrow().map((name, set) => "{name} {set}").join("; ")}")
}
