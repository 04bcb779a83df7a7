import ./helpers { bottom, expect_narrowed, expect_result, top }
import ./model { Cap, Sample, values_of }

test "ranges are sorted, and joined where they overlap or touch" {
  set = RangeSet.of([Range(10, 12), Range(4, 5), Range(2, 3), Range(11, 11), Range(7, 7)])
  expect set.ranges() == [Range(2, 5), Range(7, 7), Range(10, 12)]
  expect "{set}" == "2..=5, 7, 10..=12"
  expect set.bounds() == Range(2, 12)
  expect set == RangeSet.of_values([12, 11, 10, 7, 5, 4, 3, 2, 2])
}

test "a range that ends before it starts is empty" {
  expect RangeSet.between(5, 2).is_empty()
  expect "{RangeSet.empty()}" == "empty"
  expect RangeSet.empty().bounds() is none
}

test "an end may have no bound" {
  set = RangeSet.of([Range(1, none), Range(none, -1)])
  expect "{set}" == "..=-1, 1.."
  expect set.has(bottom) and set.has(top) and not set.has(0)
  expect set.bounds() == Range(none, none)
  expect "{RangeSet.of([Range(0, none), Range(none, -1)])}" == ".."
}

test "the largest Int is an end like any other" {
  expect RangeSet.between(bottom, top).ranges() == [Range(bottom, top)]
  expect RangeSet.between(bottom, top) != RangeSet.all()
  expect RangeSet.at_least(top).ranges() == [Range(top, none)]
  expect RangeSet.at_most(bottom).ranges() == [Range(none, bottom)]
}

test "the narrowest gap closes first" {
  set = RangeSet.of_values([0, 10, 12, 17, 100])
  expect set.capped(5) == set
  expect "{set.capped(4)}" == "0, 10..=12, 17, 100 (approximate)"
  expect "{set.capped(3)}" == "0, 10..=17, 100 (approximate)"
  expect "{set.capped(1)}" == "0..=100 (approximate)"
  expect "{set.capped(1).as_exact()}" == "0..=100"
}

test "of gaps that are equally narrow, the furthest from zero closes first" {
  set = RangeSet.of_values([-4, -2, 0, 2, 4, 6])
  expect "{set.capped(5)}" == "-4, -2, 0, 2, 4..=6 (approximate)"
  expect "{set.capped(4)}" == "-4..=-2, 0, 2, 4..=6 (approximate)"
}

test "a gap may be wider than the largest Int" {
  set = RangeSet.of([Range(none, bottom), Range(top - 2, top - 2), Range(top, none)])
  expect set.capped(2).ranges() == [Range(none, bottom), Range(top - 2, none)]
}

test "capping agrees with the model" (a: Sample, b: Sample, cap: Cap) {
  values = values_of(a) + values_of(b).map(n => n * 3)
  expect_result(RangeSet.of_values(values).capped(cap), values, cap)
}

fn sample_set(sample: Sample) -> RangeSet { RangeSet.of_values(values_of(sample)) }

test "set operations agree with the model" (a: Sample, b: Sample, cap: Cap) {
  xs = values_of(a)
  ys = values_of(b)
  limits = Limits { max_pieces: cap }
  expect_result(sample_set(a).union(sample_set(b), limits), xs + ys, cap)
  expect_result(sample_set(a).intersection(sample_set(b), limits), xs.filter(x => ys.has(x)), cap)
  expect_result(sample_set(a).difference(sample_set(b), limits), xs.filter(x => not ys.has(x)), cap)
  expect sample_set(a).is_subset_of(sample_set(b)) == xs.all(x => ys.has(x))
  expect sample_set(a).complement().complement() == sample_set(a)
}

test "a complement is unbounded where its set isn't" {
  expect "{RangeSet.of([Range(2, 5), Range(10, 12)]).complement()}" == "..=1, 6..=9, 13.."
  expect "{RangeSet.at_least(0).complement()}" == "..=-1"
  expect RangeSet.all().complement() == RangeSet.empty()
  expect RangeSet.empty().complement() == RangeSet.all()
}

test "an end that doesn't fit in an Int moves outward" {
  expect "{RangeSet.between(bottom, top).complement()}" == "..={bottom}, {top}.. (approximate)"
  expect RangeSet.between(0, top).difference(RangeSet.at_most(top)) == RangeSet.empty()
}

test "taking away an approximate set loses no value that was only filled in" {
  rough = RangeSet.of_values([1, 3]).capped(1)
  expect "{RangeSet.between(0, 4).difference(rough)}" == "0..=4 (approximate)"
  expect "{rough.complement()}" == ".. (approximate)"
  expect "{RangeSet.between(0, 4).difference(rough.as_exact())}" == "0, 4"
}

test "what comes from an approximate set is approximate, unless it's empty" {
  rough = RangeSet.of_values([1, 3]).capped(1)
  two = RangeSet.of_values([2])
  for (a, b) in [(rough, two), (two, rough)] {
    expect not a.union(b).is_exact and not a.intersection(b).is_exact
    expect not a.difference(b).is_exact
  }

  expect rough.intersection(RangeSet.at_least(9)) == RangeSet.empty()
}

test "sums and differences agree with the model" (a: Sample, b: Sample, cap: Cap) {
  xs = values_of(a)
  ys = values_of(b)
  limits = Limits { max_pieces: cap }
  expect_result(
    sample_set(a).add(sample_set(b), limits),
    model.results(xs, ys, (x, y) => x + y),
    cap,
  )
  expect_result(
    sample_set(a).sub(sample_set(b), limits),
    model.results(xs, ys, (x, y) => x - y),
    cap,
  )
  expect_result(sample_set(a).neg(limits), xs.map(x => -x), cap)
}

test "sums of unbounded sets" {
  quantity = RangeSet.of([Range(2, 5), Range(10, 12)])
  expect "{quantity.add(RangeSet.at_least(1))}" == "3.."
  expect "{quantity.sub(RangeSet.at_least(1))}" == "..=11"
  expect RangeSet.at_least(top).add(RangeSet.at_most(bottom)) == RangeSet.all()
  expect RangeSet.all().add(RangeSet.empty()) == RangeSet.empty()
}

test "a sum that doesn't fit in an Int is kept, in an approximate set" {
  one = RangeSet.of_values([1])
  expect "{RangeSet.of_values([top - 1]).add(one)}" == "{top}"
  expect "{RangeSet.of_values([top]).add(one)}" == "{top}.. (approximate)"
  expect "{RangeSet.of_values([bottom]).sub(one)}" == "..={bottom} (approximate)"
  expect "{RangeSet.of_values([bottom]).neg()}" == "{top}.. (approximate)"
  expect "{RangeSet.of_values([-1]).sub(RangeSet.of_values([bottom]))}" == "{top}"
}

test "products agree with the model" (a: Sample, b: Sample, cap: Cap) {
  products = model.results(values_of(a), values_of(b), (x, y) => x * y)
  expect_result(sample_set(a).mul(sample_set(b), Limits { max_pieces: cap }), products, cap)
  expect_result(
    sample_set(a).mul(sample_set(b), Limits { max_pieces: cap * 200 }),
    products,
    cap * 200,
  )
}

test "a product has gaps" {
  product = RangeSet.between(2, 5).mul(RangeSet.between(10, 12))
  expect "{product}" == "20, 22, 24, 30, 33, 36, 40, 44, 48, 50, 55, 60"
}

test "a huge product is exact if it has few gaps" {
  expect RangeSet.at_least(1).mul(RangeSet.at_least(1)) == RangeSet.at_least(1)
  expect RangeSet.between(-1, 1).mul(RangeSet.between(0, top)) == RangeSet.between(-top, top)
  expect "{RangeSet.of_values([0]).mul(RangeSet.all())}" == "0"
  expect RangeSet.all().mul(RangeSet.empty()) == RangeSet.empty()
}

test "a huge product keeps its widest gaps" {
  three = Limits { max_pieces: 3 }
  billion = RangeSet.between(1, 1_000_000_000)
  expect "{billion.mul(billion, three)}"
    == "1..=999999998000000001, 999999999000000000, 1000000000000000000 (approximate)"
  expect "{RangeSet.of_values([2]).mul(RangeSet.all(), three)}" == "..=-2, 0, 2.. (approximate)"
  expect "{RangeSet.between(10, 12).mul(RangeSet.at_least(10), three)}"
    == "100, 110, 120.. (approximate)"
  expect "{RangeSet.at_least(2).mul(RangeSet.at_least(2), three)}" == "4, 6, 8.. (approximate)"
}

test "a product keeps the gaps of its last row, however far from zero its operands start" {
  three = Limits { max_pieces: 3 }
  quantity = RangeSet.of([Range(2, 5), Range(10, 12)])
  expect "{quantity.mul(RangeSet.between(1_000_000, 1_000_000_000), three)}"
    == "2000000..=11000000004, 11000000016, 11000000028..=12000000000 (approximate)"

  // Above 4361 * 549391 there are only multiples of 4362, with 125 gaps between them.
  pieces = RangeSet.between(1863, 4362).mul(RangeSet.between(548_592, 549_391)).ranges()
  for at in 1..pieces.size {
    expect pieces[at].low == pieces[at - 1].high.map(end => end + 4362)
  }
}

test "a product that doesn't fit in an Int is kept, in an approximate set" {
  expect "{RangeSet.of_values([bottom]).mul(RangeSet.of_values([bottom]))}"
    == "{top}.. (approximate)"
  expect "{RangeSet.between(1, 9).mul(RangeSet.of_values([1 << 62]))}"
    == "{1 << 62}, {top}.. (approximate)"
}

test "with no steps to spend, a product is its bounds" {
  product = RangeSet.between(2, 5).mul(RangeSet.between(10, 12), Limits { max_steps: 0 })
  expect "{product}" == "20..=60 (approximate)"
}

test "quotients agree with the model" (a: Sample, b: Sample, scale: Cap, cap: Cap) {
  // Small dividends would leave few gaps.
  xs = values_of(a).map(x => x + x.sign() * (scale - 1) * 150)
  quotients = model.results(xs, values_of(b), model.divide)
  for max_pieces in [Int(cap), 1000] {
    quotient = RangeSet.of_values(xs).div(sample_set(b), Limits { max_pieces })
    expect_result(quotient, quotients, max_pieces)
  }
}

test "division rounds toward zero, and a divisor of 0 gives nothing" {
  expect "{RangeSet.of_values([-7, 7]).div(RangeSet.between(0, 2))}" == "-7, -3, 3, 7"
  expect RangeSet.all().div(RangeSet.of_values([0])) == RangeSet.empty()
}

test "quotients of huge sets" {
  expect "{RangeSet.of_values([100]).div(RangeSet.at_least(1))}"
    == "0..=12, 14, 16, 20, 25, 33, 50, 100"
  expect "{RangeSet.at_least(100).div(RangeSet.between(3, 7))}" == "14.."
  expect "{RangeSet.at_least(100).div(RangeSet.at_most(-3))}" == "..=0"
  expect "{RangeSet.of_values([1 << 60]).div(RangeSet.at_least(1 << 30))}" == "0..={1 << 30}"
  expect "{RangeSet.of_values([1 << 60]).div(RangeSet.at_least(1), Limits { max_pieces: 3 })}"
    == "0..={(1 << 60) / 3}, {1 << 59}, {1 << 60} (approximate)"
  expect "{RangeSet.of_values([bottom]).div(RangeSet.of_values([-1]))}" == "{top}.. (approximate)"
}

test "a quotient with a billion gaps keeps its widest" {
  dividend = RangeSet.of_values([1_000_000_000_000_000_000])
  quotient = dividend.div(RangeSet.between(1_000_000, 1_000_000_000), Limits { max_pieces: 3 })
  expect "{quotient}" == "1000000000..=999998000003, 999999000000, 1000000000000 (approximate)"
}

test "narrowing sums and differences agrees with the model" (
  a: Sample,
  b: Sample,
  c: Sample,
  cap: Cap,
) {
  (xs, ys, zs) = (values_of(a), values_of(b), values_of(c))
  limits = Limits { max_pieces: cap }
  added = narrow_add(sample_set(a), sample_set(b), sample_set(c), limits)
  expect_narrowed(added, xs, ys, cap, (x, y) => zs.has(x + y))
  subtracted = narrow_sub(sample_set(a), sample_set(b), sample_set(c), limits)
  expect_narrowed(subtracted, xs, ys, cap, (x, y) => zs.has(x - y))
}

test "a required sum narrows both terms" {
  quantity = RangeSet.of([Range(2, 5), Range(10, 12)])
  Narrowed { left, right } = narrow_add(quantity, RangeSet.at_least(0), RangeSet.of_values([11]))
  expect "{left}" == "2..=5, 10..=11" and "{right}" == "0..=1, 6..=9"
}

test "narrowing doesn't bring back a value that an operand had ruled out" {
  operand = RangeSet.of([Range(1, 1), Range(3, 100)])
  required = RangeSet.of_values([1, 3, 10, 100])
  zero = RangeSet.of_values([0])
  expect "{narrow_add(operand, zero, required, Limits { max_pieces: 3 }).left}"
    == "1, 3..=10, 100 (approximate)"
  expect "{narrow_add(operand, zero, required, Limits { max_pieces: 1 }).left}"
    == "1, 3..=100 (approximate)"
}

test "narrowing stays exact when only the values that it rules out overflow" {
  small = RangeSet.between(0, 9)
  required = RangeSet.of_values([bottom, top])
  Narrowed { left, right } = narrow_add(small, RangeSet.between(top - 1, top), required)
  expect "{left}" == "0..=1" and right == RangeSet.between(top - 1, top)
}

test "narrowing a product agrees with the model" (
  a: Sample,
  b: Sample,
  c: Sample,
  scale: Cap,
  cap: Cap,
) {
  (xs, ys) = (values_of(a), values_of(b))
  zs = values_of(c).map(z => z + z.sign() * (scale - 1) * 20)
  result =
    narrow_mul(sample_set(a), sample_set(b), RangeSet.of_values(zs), Limits { max_pieces: cap })
  expect_narrowed(result, xs, ys, cap, (x, y) => zs.has(x * y))
}

test "a required product narrows its factors to its divisors" {
  Narrowed { left, right } =
    narrow_mul(RangeSet.at_least(0), RangeSet.at_most(9), RangeSet.of_values([60]))
  expect "{left}" == "10, 12, 15, 20, 30, 60" and "{right}" == "1..=6"
  prime = RangeSet.of_values([1_000_003])
  expect narrow_mul(RangeSet.at_least(2), RangeSet.at_least(2), prime).left == RangeSet.empty()
}

test "a factor of 0 lets the other be anything, if the product may be 0" {
  Narrowed { left, right } =
    narrow_mul(RangeSet.all(), RangeSet.between(0, 5), RangeSet.between(0, 1))
  expect left == RangeSet.all() and right == RangeSet.between(0, 5)
}

test "a product that's too hard to factor keeps its factors" {
  (p, q) = (1_000_000_007, 998_244_353)
  many = RangeSet.at_least(2)
  left = narrow_mul(many, many, RangeSet.of_values([p * q]), Limits { max_steps: 1000 }).left
  expect left.has(p) and left.has(q) and not left.is_exact
}

test "if one operand has no solution, neither has" {
  required = RangeSet.of_values([1_000_003])
  none_left = Narrowed { left: RangeSet.empty(), right: RangeSet.empty() }
  for max_steps in 0..40 {
    result =
      narrow_mul(RangeSet.between(2, 5), RangeSet.at_least(2), required, Limits { max_steps })
    expect result == none_left or not result.left.is_empty() and not result.right.is_empty()
  }
}

test "narrowing a quotient agrees with the model" (
  a: Sample,
  b: Sample,
  c: Sample,
  scale: Cap,
  cap: Cap,
) {
  (ys, zs) = (values_of(b), values_of(c))
  xs = model.tidy(values_of(a).flat_map(x => List.filled_by(scale, i => x * scale + i)))
  result =
    narrow_div(RangeSet.of_values(xs), sample_set(b), sample_set(c), Limits { max_pieces: cap })
  expect_narrowed(result, xs, ys, cap, (x, y) => y != 0 and zs.has(x / y))
}

test "a required quotient narrows the dividend and the divisor" {
  Narrowed { left, right } =
    narrow_div(RangeSet.at_least(0), RangeSet.all(), RangeSet.of_values([3]))
  expect "{left}" == "3, 6..=7, 9.." and "{right}" == "1.."
  small = RangeSet.between(5, 7)
  expect "{narrow_div(small, RangeSet.all(), RangeSet.of_values([0])).right}" == "..=-6, 6.."
  expect "{narrow_div(small, RangeSet.all(), RangeSet.all()).right}" == "..=-1, 1.."
}

test "a negative divisor narrows the dividend to the other sign" {
  Narrowed { left, right } =
    narrow_div(RangeSet.between(-20, 20), RangeSet.between(-3, -2), RangeSet.of_values([4]))
  expect "{left}" == "-14..=-12, -9..=-8" and "{right}" == "-3..=-2"
}

test "a divisor that can only be 0 leaves both operands empty" {
  expect narrow_div(RangeSet.between(-7, 7), RangeSet.of_values([0]), RangeSet.all())
    == Narrowed { left: RangeSet.empty(), right: RangeSet.empty() }
}

test "a dividend with more gaps than can be searched keeps its widest" {
  million = RangeSet.of_values([1_000_000])
  limits = Limits { max_pieces: 3, max_steps: 1000 }
  expect "{narrow_div(RangeSet.all(), RangeSet.at_least(1), million, limits).left}"
    == "1000000, 2000000..=2000001, 3000000.. (approximate)"
}

test "a step for each pair of values is always enough" (a: Sample, b: Sample, cap: Cap) {
  (xs, ys) = (values_of(a), values_of(b))
  limits = Limits { max_pieces: cap, max_steps: xs.size * ys.size }
  expect_result(
    sample_set(a).mul(sample_set(b), limits),
    model.results(xs, ys, (x, y) => x * y),
    cap,
  )
  expect_result(sample_set(a).div(sample_set(b), limits), model.results(xs, ys, model.divide), cap)
}
