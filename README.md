# rangeset
Sets of integers, held as separate ranges, that can be added, multiplied and divided as wholes. It
says what a formula can produce, and works backward from a required result to its operands. A result
always has every possible value. If it may have others too, its `is_exact` is false.

Add it with `stet add DIR local/rangeset`, where DIR is this folder.

```stet
import local/rangeset { Limits, Range, RangeSet }

fn main() {
  quantity = RangeSet.of([Range(2, 5), Range(10, 12)])
  price = RangeSet.of_values([3])

  Console.print("{quantity.add(RangeSet.between(0, 1))}")  // 2..=6, 10..=13
  Console.print("{quantity.mul(price)}")  // 6, 9, 12, 15, 30, 33, 36

  rough = quantity.mul(price, Limits { max_pieces: 2 })
  Console.print("{rough}")  // 6..=15, 30..=36 (approximate)

  // Which quantities cost 14 or more?
  narrowed = rangeset.narrow_mul(quantity, price, RangeSet.at_least(14))
  Console.print("{narrowed.left}")  // 5, 10..=12
}
```

To state a product's rules once and ask what's still possible, see [Named quantities](#named-quantities).
demo/main.stet is a small configurator that narrows a formula both ways: by hand, and by name.

## Calls
| To | Call |
|-|-|
| Build a set | `RangeSet.of(ranges)`, `of_values`, `between`, `at_least`, `at_most`, `all`, `empty` |
| Keep its values that come [in steps](#sizes-that-come-in-steps) | `in_steps(step)`, `in_steps(step, start)` |
| Read a set | `has(n)`, `ranges()`, `bounds()`, `is_empty()`, `is_subset_of(other)`, `is_exact` |
| Combine sets | `union`, `intersection`, `difference`, `complement` |
| Do arithmetic | `add`, `sub`, `neg`, `mul`, `div` |
| Work backward | `narrow_add`, `narrow_sub`, `narrow_mul` and `narrow_div` take `(left, right, required)`, and return a new `left` and `right` |
| Change precision | `capped(max_pieces)`, `as_exact()` |

- A `Range` includes both ends, and an end that's `none` has no bound, as in `Range(10, none)`.
- Division rounds toward zero, and a divisor of 0 gives no value.
- Operands are independent, so `a.sub(a)` is every difference of two values of `a`, and not just 0.
  For that, give `a` a name.
- Nothing overflows. An end that doesn't fit in an Int moves outward, and the result is approximate.
- What comes from an approximate set is approximate, unless it's empty. `difference` and `complement`
  rule out none of an approximate set's values, since any of them may only have been filled in. To
  take such a set at face value, use `as_exact()`.

## Sizes that come in steps
```stet
import local/rangeset { RangeSet }

fn main() {
  width = RangeSet.between(600, 3000).in_steps(10)
  Console.print("{width.ranges().size} {width.has(2990)} {width.has(2995)}")  // 241 true false

  holes = RangeSet.between(100, 200).in_steps(32, start: 37)
  Console.print("{holes}")  // 101, 133, 165, 197

  screws = RangeSet.at_least(1).in_steps(12, max_steps: 3)
  Console.print("{screws}")  // 12, 24, 36, 48.. (approximate)
}
```

`in_steps` keeps a set's values that lie a whole number of steps above or below `start`, which is 0
if it's left out, and needn't be in the set. A step is at least 1. The result is an ordinary set. No
cap applies to it, though one still does to what's calculated from it.

An unbounded or huge set has too many such values to list. So at most `max_steps` (1,000,000) are
listed, nearest zero first. A range beyond those has its ends moved in to a step, but its gaps stay
filled, and the result is then approximate. Steps of 1 leave any set as it was.

Each listed value is a piece, and arithmetic fills gaps in if there are [too many pairs](#limits) of
pieces. So it's quicker and more precise to give a set both its bounds first. Listing a million
values takes about 0.1 s and 110 MB, and over a second if the set has a million pieces already.

## Limits
Each call that combines, calculates or narrows takes a `Limits` as an optional last argument.

**`max_pieces`** (64, and at least 1) caps a result's ranges. The narrowest gaps close first, and among equals, those
furthest from zero. Narrowing never closes a gap that the operand already had, so an operand that
was over the cap may stay over it. Building a set applies no cap.

**`max_steps`** (1,000,000) bounds the search for gaps in `mul`, `div`, `narrow_mul` and
`narrow_div`. Ranges aren't listed value by value, so they can be huge or unbounded. The search looks
first where wide gaps are likely. Any that it doesn't reach stay filled, even if narrower ones are
open, and the result is approximate. That can't happen to `mul` or `div` if the operands make at
most `max_steps` pairs of values. Narrowing has no such promise: it can run out of steps on small
operands, if the required set has many pieces.

**The limit on pairs** is 1,000,000, or `max_steps` if that's higher. Arithmetic works through every
pair of its operands' pieces, and narrowing pairs each operand's pieces with the required set's. If
two sets make more pairs than the limit, each has its narrowest gaps closed, as far as it takes to
fit. With the defaults, two large sets get 1,000 pieces each, and a smaller set leaves the rest to
the other. What comes from them is then approximate, unless it's empty. It stays within the bounds
of plain interval arithmetic, and a narrowed operand still keeps its own gaps. No gap closes if one
of the two sets is a single piece.

With the defaults, arithmetic on sets of up to 64 pieces usually takes a few milliseconds or less,
and a hard case, such as factoring 10^18, about half a second. On sets of a million pieces, a call
takes up to about 3 seconds and 700 MB. Time and memory grow with `max_steps`, and a hard case can
take several hundred bytes for each step.

## Named quantities
```stet
import local/rangeset { Range, RangeSet }
import local/rangeset/rules { Quantity, Rules }

fn main() {
  shelving = Rules.of(
    [
      Quantity("bays", RangeSet.of([Range(2, 5), Range(10, 12)])),
      Quantity("width", RangeSet.of_values([60, 80])),
      Quantity("trim", RangeSet.between(0, 10)),
    ],
    [:lies_in("bays * width + trim", RangeSet.between(650, 800)), :holds("trim < bays")],
  )

  Console.print("{shelving.narrow()["bays"]}")  // 10..=12
  Console.print("{shelving.evaluate("bays * width + trim")}")  // 660..=670, 720..=730, 800

  wide = shelving.choose("width", RangeSet.of_values([80]))
  Console.print("{wide.narrow()["bays"]}")  // 10
  Console.print("{shelving.narrow()["bays"]}")  // still 10..=12

  _ = shelving.evaluate("bays * depth") catch error {
    Console.print("{error}")  // the formula, column 8: no quantity is named 'depth'
  }
}
```

A solution gives each name one value from its set, the same wherever it appears, and meets every
requirement. Arithmetic is on true integers, and a combination that divides by 0 in a requirement is
no solution.

| To | Call |
|-|-|
| State the rules | `Rules.of(quantities, requirements)` |
| Find the values that each quantity has in some solution | `narrow()`, which returns a Map from names to sets |
| Find the values that a formula takes over the solutions | `evaluate(formula)` |
| Replace a quantity's set | `choose(name, set)`, which returns new rules and leaves the old ones for undo |

- A name has ASCII letters, digits and underscores, and doesn't begin with a digit.
- A formula has names, whole numbers, `+`, `-`, `*`, `/`, leading minus and brackets. Minus in front
  binds first, then `*` and `/`, then `+` and `-`, each from left to right.
- A requirement is `:lies_in(formula, set)`, or `:holds(text)`, where the text joins two formulas by
  `=`, `!=`, `<`, `<=`, `>` or `>=`.
- `of`, `evaluate` and `choose` fail with a `RuleError`. It has the `problem`, the `source` (such as
  `:requirement(0)`) and the `offset` in that text. Those count from 0, and its message from 1.
- Once it's found that there's no solution, every answer is empty.

**Precision.** `narrow` and `evaluate` take a `Limits`. The cap treats a quantity as a narrowed
operand, and a formula as any other result. Quantities are narrowed through every step of every
requirement, until nothing changes or the steps run out. Then:
- If the names in the requirements and the evaluated formula make no more combinations than
  `max_steps`, each is tried. The answer has just the possible values, apart from what the cap fills in.
- If no name appears twice in those texts, and no step had to fill anything in, the answer is exact,
  however large the sets.
- Otherwise it may have extra values, and is approximate. So is a quantity that no requirement
  mentions, since there may be no solution at all.
- A name times itself, as in `w*w + h*h <= 5760000`, has a square's bounds, forward and backward,
  however many combinations there are. Other ways to write a square aren't recognized, such as
  `(w+1) * (w+1)`, or `2*w*w`, which is `(2*w) * w`. Write `2 * (w*w)`.
- A step that overflows loses no value, but may make any answer looser and approximate.
- If any given set is approximate, so is every answer that isn't empty.

**Time.** All of a call's operations share `max_steps`, and one that's short of steps fills gaps in.
That may cost gaps, but every requirement and every operation is still applied to the bounds. So a
formula always lies within what plain interval arithmetic gives, unless a value overflows. If the
bounds are still moving when the steps run out, they alone get up to an eighth as many again.

With the defaults, endless narrowing such as `a < b`, `b < a` stops in under half a second. Two
things also grow with the length of the rules. Each operation is worked out at least once, which
takes up to 2 ms on sets of 64 pieces. And trying a million combinations takes up to about 12 ms for
each operator, so 6 seconds for 200 short requirements.

## What's proved
These hold for all sets and limits, and for integers of any size, including those beyond an Int that
an open end stands for. The proofs assume the standard library's claims, and enough memory. They say
that a call ends, but not how soon.

No call of the package panics. But a step or a cap below 1, or a negative `max_steps`, panics in the
caller's own code, so check one that comes from input.

**Sets**
- A set's ranges are sorted and never touch, and an empty set is exact.
- Each way to build a set gives just the values that it was given. `has`, `ranges`, `bounds`,
  `is_empty`, `is_subset_of` and `==` answer correctly, and `as_exact` changes no value.
- `capped` closes only as many gaps as it has to, and none that's wider than one it leaves open. It
  adds no other value.

**Sets in steps**
- `in_steps` keeps every value of the set that's on a step, and adds no value to the set. A result
  that's marked exact has only values on a step.
- If the set is bounded, and at most `max_steps` of its values are on a step, the result has just
  those, and it's exact if the set was. Steps of 1 change nothing.
- What comes from an approximate set is approximate, unless it's empty. The call always ends.

**Every set operation, arithmetic and narrowing**
- No value is lost, even one that overflows. A result that's marked exact has no others.
- What comes from an approximate set is approximate, unless it's empty.
- So both rules carry through a formula of any number of steps, forward or backward (proved.stet).
- A set operation or arithmetic leaves at most `max_pieces` ranges.
- Narrowing keeps both values of every solution, adds no value to an operand, and empties both
  operands or neither. An operand stays over the cap only if each gap that's left takes in one that
  it had before, and it then has no more pieces than before.
- These calls end.

**The limit on pairs**
- Arithmetic and narrowing never work through two sets that make more pairs of pieces than the
  limit, unless one of them is a single piece.
- However many pairs there are, every range of a result ends within the bounds that plain interval
  arithmetic gives from the sets' bounds, or stands for a value that overflowed.
- The next two parts hold of arithmetic and narrowing up to the limit, and of `neg` at any size.

**The best result.** Each of its ranges ends at a possible value, or stands for one that overflowed.
Apart from that, values are filled in only to meet the cap, narrowest gap first (in narrowing, of
the gaps that may close). It's marked exact if its operands were and nothing was filled in. That's
proved of:
- `union`, `intersection`, `difference`, `complement`, `add`, `sub` and `neg`
- `narrow_add`, `narrow_sub`, and the divisor from `narrow_div`
- `mul`, if each range of both operands is a single value
- `div`, and the dividend from `narrow_div`, if each range of the divisor is a single value
- a factor from `narrow_mul`, if each range of the other factor is a single value

**The other products, quotients, factors and dividends** need a search, and less is proved of them.
Take the bounds that plain interval arithmetic gives, for each pair of ranges and each sign. Every
range of the result ends within those bounds. A gap between them is filled only to meet the cap, and
only if no narrower gap could close instead. The proofs don't say that the search finds any gap
inside the bounds, or that its result is ever marked exact.

**Named quantities.** These hold for the rules as the package read them. It's only tested that it
accepts every valid text, reads it correctly, and keeps each requirement and its set.
- `narrow` and `evaluate` lose no value that some solution has, and an answer that's marked exact
  has no others, however often a name is used, and whatever overflows.
- If any of the rules' sets is approximate, so is every answer that isn't empty.
- `narrow` answers for every quantity, and adds no value to the set that it was given. It's over the
  cap only as a narrowed operand may be. `evaluate` leaves at most `max_pieces` ranges.
- `choose` replaces that quantity's set and nothing else, and fails only for an unknown name.
- Every call ends, whatever the text.

The proofs don't say that an answer is ever marked exact, or that an approximate one leaves anything
out. They'd allow `narrow` to return the sets that it was given, and `evaluate` every integer.

## What's only tested
These are compared with a model that lists every value, on small sets, on ranges of thousands of
values and at the edges of an Int. For sets that can't be listed there are only examples.
- that the search finds the widest gaps if it has steps enough, and marks its result exact when it can
- that a few hundred steps are enough for a low cap, when a long range is multiplied by a few small
  numbers in a row, or a huge number is divided by a long range. The range may start anywhere, but
  has to be bounded. One that crosses zero may also be multiplied by any two small numbers, or be
  unbounded and multiplied by one or two in a row. Other such products can need many more steps.
- that `max_steps` is enough for `mul` and `div` when it's at least the number of pairs of values
- which of two equally narrow gaps closes first
- which gaps `in_steps` leaves filled, when more than `max_steps` values are on a step

There are only examples of which gaps close to meet the limit on pairs, and of how many.

For named quantities, random rules are compared with a model that lists every solution, and on huge
sets with the same steps taken by hand. That tests:
- that a text means what it says
- that the answer is the best one if there are few enough combinations, and exact if no name appears
  twice and nothing is filled in
- that however few steps are left, each requirement is applied to the bounds, and a formula lies
  within plain interval arithmetic (for bounded sets, with examples for unbounded ones)
- that a name times itself has a square's bounds, forward and backward

That narrowing goes on until nothing changes, and what an error says and where, have only examples.

A set's text, and how the search counts its steps, have only examples. Times and memory were
measured by hand, and test/largest.stet holds each operation on a million pieces to 10 seconds.
