# rangeset
Sets of integers, held as separate ranges, that can be added, multiplied and divided as wholes. It
says what a formula can produce, and works backward from a required result to its operands. A result
always has every possible value. If it may have others too, its `is_exact` is false.

Add it with `stet add DIR local/rangeset`, where DIR is this folder.

```stet
import local/rangeset { Limits, Range, RangeSet }

fn main() {
  quantity = RangeSet.of([Range(2, 5), Range(10, 12)])
  price = RangeSet.of_values([3])

  Console.print("{quantity.add(RangeSet.between(0, 1))}")  // 2..=6, 10..=13
  Console.print("{quantity.mul(price)}")  // 6, 9, 12, 15, 30, 33, 36

  rough = quantity.mul(price, Limits { max_pieces: 2 })
  Console.print("{rough}")  // 6..=15, 30..=36 (approximate)

  // Which quantities cost 14 or more?
  narrowed = rangeset.narrow_mul(quantity, price, RangeSet.at_least(14))
  Console.print("{narrowed.left}")  // 5, 10..=12
}
```

demo/main.stet is a small configurator that narrows through a formula of two steps.

## Calls
| To | Call |
|-|-|
| Build a set | `RangeSet.of(ranges)`, `of_values`, `between`, `at_least`, `at_most`, `all`, `empty` |
| Read one | `has(n)`, `ranges()`, `bounds()`, `is_empty()`, `is_subset_of(other)`, `is_exact` |
| Combine sets | `union`, `intersection`, `difference`, `complement` |
| Do arithmetic | `add`, `sub`, `neg`, `mul`, `div` |
| Work backward | `narrow_add`, `narrow_sub`, `narrow_mul` and `narrow_div` take `(left, right, required)`, and return a new `left` and `right` |
| Change precision | `capped(max_pieces)`, `as_exact()` |

- A `Range` includes both ends, and an end that's `none` has no bound, as in `Range(10, none)`.
- Division rounds toward zero, and a divisor of 0 gives no value.
- Operands are independent, so `a.sub(a)` is every difference of two values of `a`, and not just 0.
- Nothing overflows. An end that doesn't fit in an Int moves outward, and the result is approximate.
- What comes from an approximate set is approximate, unless it's empty. `difference` and `complement`
  rule out none of an approximate set's values, since any of them may only have been filled in. To
  take such a set at face value, use `as_exact()`.

## Limits
Each call that combines, calculates or narrows takes a `Limits` as an optional last argument.

**`max_pieces`** (64, and at least 1) caps a result's ranges. The narrowest gaps close first, and among equals, those
furthest from zero. Narrowing never closes a gap that the operand already had, so an operand that
was over the cap may stay over it. Building a set applies no cap.

**`max_steps`** (1,000,000) bounds the search for gaps in `mul`, `div`, `narrow_mul` and
`narrow_div`. Ranges aren't listed value by value, so they can be huge or unbounded. The search looks
first where wide gaps are likely. Any that it doesn't reach stay filled, even if narrower ones are
open, and the result is approximate. That can't happen to `mul` or `div` if the operands make at
most `max_steps` pairs of values.

With the defaults, arithmetic on sets of up to 64 pieces usually takes a few milliseconds or less,
and a hard case, such as factoring 10^18, about half a second. Its time and memory also grow with
the number of pairs of pieces, so cap a set that has thousands first.

## What's proved
For all sets and limits, and all values that fit in an Int:
- A set's ranges are sorted and never touch, and `RangeSet.of` has just the values that it was given.
- A set operation or arithmetic loses no value, even one that overflows. If its result is marked
  exact, it has no others. It has at most `max_pieces` ranges.
- `capped` closes only as many gaps as it has to, and none that's wider than one it leaves open.
- Narrowing keeps both values of every solution, and adds no value to an operand. If an operand
  comes back exact, each of its values is part of a solution.
- No call panics, and each of those above ends.

## What's only tested
These are compared with a model that lists every value, and with examples for huge sets:
- that the other operations close the same gaps as `capped` would, and how ties are broken
- that a result is marked exact when it can be, and approximate when an operand was
- how many pieces narrowing leaves, and which gaps it closes
- the other ways to build and read a set, and its text
