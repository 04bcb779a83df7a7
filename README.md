# rangeset
This Stet package is for programs, such as product configurators, that know what values each
quantity may have and need to know what follows. If there are 2 to 5 or 10 to 12 shelves, what can
they cost? And if the cost has to be 14 or more, how many can there be?

It holds a set of integers as separate ranges, called pieces, and calculates with whole sets, even
huge or unbounded ones. An answer always has every possible value. If it may have others too, it's
approximate, and its `is_exact` is false.

## Getting started
In your project, run `stet add DIR local/rangeset`, where DIR is this folder. Then put this in
src/main.stet, and run `stet run`. The comments show what it prints.

```stet
import local/rangeset { Limits, Range, RangeSet }

fn main() {
  shelves = RangeSet.of([Range(2, 5), Range(10, 12)])
  price = RangeSet.of_values([3])

  // What can they cost?
  Console.print("{shelves.mul(price)}")  // 6, 9, 12, 15, 30, 33, 36

  // With a cap on the pieces, the narrowest gaps are filled in.
  rough = shelves.mul(price, Limits { max_pieces: 2 })
  Console.print("{rough}")  // 6..=15, 30..=36 (approximate)

  // How many shelves cost 14 or more? Working backward like this is called narrowing.
  narrowed = rangeset.narrow_mul(shelves, price, RangeSet.at_least(14))
  Console.print("{narrowed.left}")  // 5, 10..=12
}
```

For more than one operation, name the quantities and state their rules once. The package then finds
the values that they have in some solution. demo/main.stet is a longer example.

```stet
import local/rangeset { Range, RangeSet }
import local/rangeset/rules { Quantity, Rules }

fn main() {
  shelving = Rules.of(
    [
      Quantity("bays", RangeSet.of([Range(2, 5), Range(10, 12)])),
      Quantity("width", RangeSet.between(60, 80).in_steps(20)),
      Quantity("trim", RangeSet.between(0, 10)),
    ],
    [:lies_in("bays * width + trim", RangeSet.between(650, 800)), :holds("trim < bays")],
  )

  Console.print("{shelving.narrow()["bays"]}")  // 10..=12
  Console.print("{shelving.evaluate("bays * width + trim")}")  // 660..=670, 720..=730, 800

  wide = shelving.choose("width", RangeSet.of_values([80]))
  Console.print("{wide.narrow()["bays"]}")  // 10
}
```

## Sets
| To | Call |
|-|-|
| Build a set | `RangeSet.of(ranges)`, `of_values`, `between`, `at_least`, `at_most`, `all`, `empty` |
| Keep evenly spaced values | `in_steps(step)`, `in_steps(step, start)` |
| Read a set | `has(n)`, `ranges()`, `bounds()`, `is_empty()`, `is_subset_of(other)`, `is_exact` |
| Combine sets | `union`, `intersection`, `difference`, `complement` |
| Do arithmetic | `add`, `sub`, `neg`, `mul`, `div` |
| Narrow two operands | `narrow_add`, `narrow_sub`, `narrow_mul` or `narrow_div`, with `(left, right, required)` |
| Change precision | `capped(max_pieces)`, `as_exact()` |

- A `Range` includes both ends, and an end that's `none` has no bound.
- `in_steps` keeps the values that lie a multiple of `step` above or below `start`, which is 0 by
  default and needn't be in the set. Each becomes a piece.
- Division rounds toward zero, and a divisor of 0 gives no value.
- Operands are independent, so `a.sub(a)` isn't just 0. For that, give `a` a name.
- An end that doesn't fit in an Int moves outward, and the result is approximate.
- What comes from an approximate set is approximate, unless it's empty. `difference` and
  `complement` rule out none of such a set's values. To take it at face value, use `as_exact()`.

## Rules
A solution gives each name one value from its set, and meets every requirement with no division by
zero. `narrow()` returns a Map from each name to its values, and `evaluate(formula)` returns a
formula's. `choose(name, set)` returns a copy of the rules with one set replaced, so the old ones
serve for undo. Once it's found that there's no solution, every answer is empty.

- A name has ASCII letters, digits and underscores, and doesn't begin with a digit.
- A formula has names, whole numbers that fit in an Int, `+`, `-`, `*`, `/` and brackets. A leading
  minus binds first, then `*` and `/`, then `+` and `-`, each from left to right.
- A requirement is `:lies_in(formula, set)`, or `:holds(text)`, where the text joins two formulas by
  `=`, `!=`, `<`, `<=`, `>` or `>=`.
- A wrong name or text fails with a `RuleError`, which has a `problem`, a `source` and an `offset`.
  Those count from 0, and its message from 1, as in "the formula, column 8: no quantity is named
  'depth'".

## Limits
Each call that combines, calculates or narrows takes a `Limits` as an optional last argument. A
`step` or `max_pieces` below 1, or a negative `max_steps`, panics in your code, so check any that
comes from input.

**`max_pieces`** caps a result's pieces, and is 64 by default. The narrowest gaps close first, and
among equals, those furthest from zero. Narrowing never closes a gap that an operand or a quantity
already had, so it may stay over the cap. Building a set and `in_steps` apply no cap, but everything
that's calculated from them does, even `intersection`.

**`max_steps`** limits the work, and is 1,000,000 by default.
- `mul`, `div`, `narrow_mul` and `narrow_div` have to search for gaps. A gap that the search doesn't
  reach stays filled, however wide it is. That can't happen to `mul` or `div` if the operands make
  at most `max_steps` pairs of values, but it can to narrowing, even on small operands.
- A few hundred steps are enough for a low cap in two cases. One is a huge number divided by a long
  bounded range, and the other is such a range times a few small consecutive numbers. A range that
  crosses zero may also be multiplied by any two small numbers, or be unbounded and multiplied by
  one or two consecutive ones. Other products, such as `1..=900000` times the two numbers 3 and 9,
  can need many more.
- `in_steps` takes its own `max_steps`, and lists at most that many values, nearest zero first.
  Beyond those the gaps stay filled, and the set is approximate. So bound a set first if you can.

**The limit on pairs** is 1,000,000, or `max_steps` if that's higher. Arithmetic pairs up its
operands' pieces, and narrowing pairs each operand's with the required set's. If two sets make too
many pairs, each has its own narrowest gaps closed until they fit, and the answer is approximate
unless it's empty. They share the pairs evenly, so two large sets get 1,000 pieces each, and a small
one leaves the rest to the other. No gap closes if either set is a single piece.

**Rules** share one `max_steps` among all of a call's operations. Running out may cost gaps, but
every operation is still applied to the bounds, with up to an eighth as many steps again.
- If the names in use make at most `max_steps` combinations after narrowing, each is tried, and the
  answer has just the possible values, apart from what the cap fills in.
- If no name appears twice, and nothing had to be filled in, the answer is exact at any size.
- Otherwise the answer is approximate, unless it's empty. That goes even for a quantity that no
  requirement mentions, since there may be no solution at all.
- An operation that overflows, or one approximate set, can make every answer approximate.
- A name times itself, such as `w*w`, has a square's bounds. Other squares aren't recognized, such
  as `(w+1) * (w+1)` or `2*w*w`. Write the last as `2 * (w*w)`.

These times were measured by hand, with the default limits. Time and memory grow with `max_steps`,
and a hard case can take several hundred bytes for each step.

| Work | Cost |
|-|-|
| Arithmetic on sets of up to 64 pieces | Usually a few milliseconds or less |
| A hard search, such as factoring 10^18 | About half a second |
| Arithmetic or narrowing on a million pieces | Up to about 3 s and 700 MB |
| `in_steps` listing a million values | 0.1 s and 110 MB, or over 1 s from a set of a million pieces |
| Rules that narrow endlessly, such as `a < b`, `b < a` | Under half a second |
| Each operation in the rules, even with no steps left | Up to 2 ms on sets of 64 pieces |
| Trying a million combinations | Up to about 12 ms for each operator, or 6 s for 200 short requirements |

## What's proved
The proofs cover all sets and limits, and integers of any size. They assume the standard library's
claims, and enough memory. No call panics, and every calculation ends, though they don't say how
soon.

**Sets.** A set's ranges are sorted and never touch, and an empty set is exact. Building a set gives
just the values that it was given, and `has`, `ranges`, `bounds`, `is_empty`, `is_subset_of` and
`==` answer correctly. `capped` closes only as many gaps as it has to, narrowest first.

**No value is lost, and exact means exact.** Every answer has all the possible values, and one
that's marked exact has no others. What comes from an approximate set is approximate, unless it's
empty. This carries through any chain of set operations, arithmetic and narrowing (proved.stet).

**No value is added, and the cap holds.** Narrowing and `in_steps` add no value to a set. Narrowing
two operands empties both or neither. Set operations, arithmetic and `evaluate` leave at most
`max_pieces` pieces. A narrowed set is over the cap only because of gaps that it had before, and
then it has no more pieces than before.

**Answers stay within bounds.** Arithmetic and the narrowing of two operands stay within what plain
interval arithmetic gives from the sets' bounds, unless a value overflows. They never work through
more pairs of pieces than the limit, unless one set is a single piece.

**Many answers are as precise as the cap allows.** Apart from overflow, the calls below fill in only
the gaps that the cap calls for, narrowest first. They're marked exact if their operands were and
nothing was filled in.
- This always holds of `union`, `intersection`, `difference`, `complement` and `neg`.
- Up to the limit on pairs, it holds of `add`, `sub`, `narrow_add`, `narrow_sub` and a narrowed
  divisor.
- Up to that limit, it also holds where no search is needed, because each piece is a single value.
  That has to be so of both operands for `mul`, of the divisor for `div` or a narrowed dividend, and
  of the other factor for a narrowed factor.

Up to the same limit, the remaining products, quotients, factors and dividends keep the gaps that
interval arithmetic finds from each pair of pieces, as far as the cap allows.

**`in_steps`** keeps just the right values if the set is bounded and has at most `max_steps` of
them, and the result is then exact if the set was. A step of 1 changes nothing.

**Rules.** What's said above of lost values, exactness, added values and the cap holds for the rules
as the package read them. `narrow` answers for every quantity. `choose` replaces only the one set,
and fails only for an unknown name.

## What's only tested
The proofs would allow a search that found no gap, rules that ruled nothing out, and either one
never marking an answer exact. The points below are compared with slow, plain models instead, on
small sets, long ranges and the edges of an Int. Sets that are too large to list mostly have only
examples.
- The search finds the widest gaps, within the steps that [Limits](#limits) gives, and marks its
  result exact when it can.
- Ties between gaps go as described, and `in_steps` leaves the right gaps filled past its limit.
- Every valid text is accepted and means what it says, and each requirement and its set are kept.
- Rules are as precise as [Limits](#limits) says, recognize squares, and stay within the bounds of
  interval arithmetic however few steps are left.

There are only examples of which gaps close to meet the limit on pairs, of narrowing until nothing
changes, of how steps are counted, and of the text of sets and errors. test/largest.stet holds each
operation on a million pieces to 10 seconds.

To check all of this, run `stet prove` and `stet test --scripts`. NOTES.md lists the rules that a
change has to keep.
