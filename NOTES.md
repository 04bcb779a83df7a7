# Notes

## Rules that must always hold
What counts as a *possible* value depends on the call.
- For a set operation or arithmetic, it's a value that the operands could produce.
- For narrowing and for named quantities, it's a value that some solution has. A solution gives each
  name one value from its set, the same wherever it appears, and meets every requirement in true
  integers, without dividing by 0.
- For `in_steps`, it's a value of the set that lies a whole number of steps above or below the
  starting point. Such a step is at least 1.

### Every call
1. No possible value is ever lost. That includes values beyond an Int, which a later operation may
   bring back.
2. An answer that's marked exact has only possible values, however often a name is used. So if any
   given set is approximate, so is every answer that isn't empty.
3. Narrowing and `in_steps` never add a value to the set that they were given.
4. A set's ranges are sorted, and never overlap or touch.
5. A result has no more pieces than the cap. To get there the narrowest gap closes first, and no
   more gaps close than have to. But narrowing keeps the gaps that an operand or a quantity was
   given, even over the cap, and no cap applies to building a set or to `in_steps`.
6. No operation gives up. A result has no more values than the cap, overflow, the step limit and the
   limit on pairs call for, and it's marked exact if its operands were and nothing was filled in.
7. Division rounds toward zero, and a divisor of 0 gives no value.
8. No set, however large or unbounded, and no text makes a call overflow, panic or run forever.

### Limits on work
9. The search for gaps stops at the step limit, which is 1,000,000 by default, and a gap that it
   didn't reach stays filled, whatever its width.
10. `in_steps` keeps just the possible values if there are no more of them than the step limit.
    Otherwise that many are listed, nearest zero first, and the ranges beyond them only have their
    ends moved in to a possible value.
11. The limit on pairs is a million, or the step limit if that's higher. Only if two sets make more
    pairs of pieces than that may arithmetic or narrowing close their gaps to save work. They close
    narrowest first within each set, as far as it takes to fit, and the sets share the pairs evenly.
    The answer is then approximate, unless it's known to be exact. It stays within the bounds of
    plain interval arithmetic, and a narrowed operand keeps its own gaps.
12. With the default limits, no single sum, difference, product, quotient or narrowing of two
    operands takes minutes or gigabytes, even on sets of a million pieces.

### Named quantities
13. Quantities are narrowed through every operation of every requirement, until nothing changes or
    the steps run out. If the names in use then make no more combinations than the step limit, the
    answer is the best one, unless an operation overflows. That holds even when narrowing has used
    the limit up, and trying a combination counts as one step however long the rules are.
14. If no name appears twice, and no operation had to fill anything in, the answer is exact.
15. All of a call's operations share one step limit, and one that's short of steps fills gaps in.
    Every requirement and every operation of a formula is still applied to the bounds. So however
    few steps are left, a formula's answer lies within the bounds that plain interval arithmetic
    gives from its quantities' bounds, unless a value overflows.
16. Where both sides of a product are the same name, its bounds are a square's, forward and
    backward, however many combinations there are.
17. Once it's found that there's no solution, every answer is empty.
18. Choosing a set makes new rules, and never changes the ones that it was called on.

## Other rules
- A range whose low is above its high is empty, and isn't an error.
- Of two gaps that are equally narrow and equally far from zero, the negative one closes first.
- Two sets are `==` if they have the same values and the same `is_exact`. `has` and `is_subset_of`
  look only at the values, including any that were filled in.
- In a formula, tabs and line breaks count as spaces, and a number may have leading zeros.
- `-9223372036854775808` is a number, since a range can hold it, though its digits alone are too
  large.
- Of two values that `in_steps` keeps and that are equally far from zero, the positive one is listed
  first. The gap at zero, where listing starts, is open even if the step limit is 0.
