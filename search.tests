import ./spans { everything }

// Otherwise max_steps would bound the number of probes, and not the time that they take.
test "a probe is charged for each row that it scans" {
  table_side = [Span { low: 100, high: 200 }]
  patches = survey(:product, table_side, table_side).patches

  // This is a prime, and the rows from 101 to 200 all cross it.
  var steps_left: i128 = 1000
  stretch = probe(patches, [0], 20_011, everything, edit steps_left)
  expect stretch?.is_gap == true and steps_left == 1000 - 101

  steps_left = 0
  expect probe(patches, [0], 20_011, everything, edit steps_left) is none
}
