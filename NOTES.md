# Notes

## Open questions about the spec
- **When two sets make too many pairs, whose gaps close first?** The ticket says "narrowest first",
  which could be across both sets or within each. It's taken to be within each, and they share the
  pairs evenly (rule 19). Otherwise a set in steps of 10 would lose every gap when it's added to one
  in steps of 20.
- **Should a few hundred steps also be enough for scattered factors above zero?** `1..=900000` times
  two numbers such as 3 and 9 can need many more to keep the right gaps. Dropping the test for zero
  in `first_cuts` mends that, but about 1 in 200 other calls with a low step limit then keeps worse
  gaps. The ticket only lets such answers become more precise, so they're left alone.

## Rules that must always hold
1. No possible value is ever lost: a result has every value that its operands could produce. That
   includes values beyond an Int, which a later step may bring back.
2. A result that's marked exact has no other values. So what comes from an approximate set is
   approximate, unless it's empty.
3. A set's ranges are sorted, and never overlap or touch.
4. A result has no more pieces than the cap. To get there the narrowest gap closes first, and no
   more gaps close than have to. But narrowing keeps the gaps that an operand or a quantity was
   given, even over the cap, and building a set applies no cap.
5. Narrowing keeps every value that's part of a solution, and never adds one to an operand or a
   quantity.
6. No set, however large or unbounded, and no text makes a call overflow, panic or run forever.
7. No operation gives up. A result has no more values than the cap, overflow, the step limit and the
   limit on pairs call for, and it's marked exact if its operands were and nothing was filled in.
8. The search for gaps stops at the step limit, which is 1,000,000 by default, and a gap that it
   didn't reach stays filled, whatever its width. Narrowing two operands needn't try every pair.
9. Division rounds toward zero, and a divisor of 0 gives no value.

For named quantities, a solution gives each name one value from its set, the same wherever it
appears, and meets every requirement in true integers, without dividing by 0.

10. No answer loses a value that some solution has, and one marked exact has only such values,
    however often a name is used. If any given set is approximate, so is every answer that isn't
    empty.
11. Once it's found that there's no solution, every answer is empty.
12. Quantities are narrowed through every step of every requirement, until nothing changes or the
    steps run out. If the names in use then make no more combinations than the step limit, the
    answer is the best one, unless a step overflows. That holds even when narrowing has used the
    limit up, and trying a combination counts as one step however long the rules are.
13. If no name appears twice, and no step had to fill anything in, the answer is exact. All of a
    call's operations share one step limit, and one that's short of it fills gaps in. Every
    requirement and every operation of a formula is still applied to the bounds. So however few
    steps are left, a formula's answer lies within the bounds that plain interval arithmetic gives
    from its quantities' bounds, unless a value overflows.
14. Choosing a set leaves the earlier rules as they were.
15. Where both sides of a product are the same name, its bounds are a square's, forward and
    backward, however many combinations there are.

For a set in steps, a value is on a step if it lies a whole number of steps above or below the
starting point. A step is at least 1.

16. Every value of the given set that's on a step is kept.
17. The result has no value that the given set didn't have.
18. No cap applies. If the values on a step are no more than the step limit, no others are kept.
    Otherwise that many are listed, nearest zero first, and the ranges beyond them only have their
    ends moved in to a step.

For arithmetic and narrowing, the limit on pairs is a million, or the step limit if that's higher.

19. If two of a call's sets make more pairs of pieces than that, the call may close their gaps,
    narrowest first, as far as it takes to fit. The answer is then approximate, unless it's known to
    be exact. It stays within the bounds of plain interval arithmetic, and a narrowed operand keeps
    its own gaps. Up to that many pairs, every other rule about precision stands.
20. With the default limits, no single sum, difference, product, quotient or narrowing of two
    operands takes minutes or gigabytes, even on sets of a million pieces.

## Other rules
- A range whose low is above its high is empty, and isn't an error.
- Of two gaps that are equally narrow and equally far from zero, the negative one closes first.
- If narrowing leaves one operand empty, both come back empty.
- Two sets are `==` if they have the same values and the same `is_exact`. `has` and `is_subset_of`
  look only at the values, including any that were filled in.
- In a formula, tabs and line breaks count as spaces, and a number may have leading zeros.
- `-9223372036854775808` is a number, since a range can hold it, though its digits alone are too
  large.
- A quantity that no requirement mentions is only marked exact if a solution is known to exist.
- Of two values on a step that are equally far from zero, the positive one is listed first. The gap
  at zero, where listing starts, is open even if the step limit is 0.
