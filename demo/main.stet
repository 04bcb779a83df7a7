// A configurator for a run of shelving, whose length is bays * width + trim.

import rangeset { Limits, Range, RangeSet }

fn main() {
  bays = RangeSet.of([Range(2, 5), Range(10, 12)])
  width = RangeSet.of_values([60, 80])
  trim = RangeSet.between(0, 10)

  // Forward: what lengths can be built?
  shelves = bays.mul(width)
  length = shelves.add(trim)
  Console.print("Lengths: {length}")
  Console.print("In short: {length.capped(3)}")

  // Backward: the wall takes 650 to 800. Undo the sum, and then the product.
  wall = RangeSet.between(650, 800)
  sum = rangeset.narrow_add(shelves, trim, wall)
  product = rangeset.narrow_mul(bays, width, sum.left)
  Console.print("To fit {wall}: bays {product.left}; width {product.right}; trim {sum.right}")

  // A set needn't be bounded, and any operation can be given its own cap.
  longer = RangeSet.at_least(13).mul(width, Limits { max_pieces: 4 })
  Console.print("With 13 bays or more: {longer}")
}
