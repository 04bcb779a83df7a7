# Notes

## Open questions about the spec
- **May narrowing close a gap that the operand already had?** "The narrowest gap closes first" says
  yes, but then narrowing would bring back values that were ruled out, and a loop that narrows until
  nothing changes might never end. So narrowing closes only the gaps that it opened itself,
  narrowest first.
- **How hard should it look for gaps?** `2.. * 2..` has a gap at every prime, and narrowing a
  product is factoring. So the search has a limit that the caller can raise, and the gaps that it
  doesn't reach stay filled, whatever their width. That also happens to sets that could be listed:
  with the defaults, `160119..=239494 * 188609..=188708` fills gaps of over 180,000 and leaves one
  of 49,315 open. The alternative is a higher default, which costs time and memory.
- **Should narrowing try every pair when there are few, as `mul` and `div` do?** It doesn't. So
  narrowing `2..=300 * 2..=300` to the primes below 90,000 leaves most of both operands, marked
  approximate, though there's no solution. Ten times the default `max_steps` finds that out.
- **How does division round, and what about 0?** Toward zero, as Stet's `/` does. A divisor of 0
  produces no value.

## Rules that must always hold
1. No possible value is ever lost: a result has every value that its operands could produce. That
   includes values beyond an Int, which a later step may bring back.
2. A result that's marked exact has no other values. So what comes from an approximate set is
   approximate, unless it's empty.
3. A set's ranges are sorted, and never overlap or touch.
4. A result has no more pieces than the cap. To get there the narrowest gap closes first, and no
   more gaps close than have to.
5. Narrowing keeps every value that's part of a solution, and never adds one to an operand.
6. No set, however large or unbounded, makes an operation overflow, panic or run forever.
7. No operation gives up. A result has no more values than the cap and overflow call for, and it's
   marked exact if its operands were and nothing was filled in.

Rules 4 and 7 give way in two cases under the open questions: narrowing keeps an operand's own
gaps, and a gap that the search didn't reach stays filled.

## Other rules
- A range whose low is above its high is empty, and isn't an error.
- Of two gaps that are equally narrow and equally far from zero, the negative one closes first.
- If narrowing leaves one operand empty, both come back empty.
- Two sets are `==` if they have the same values and the same `is_exact`. `has` and `is_subset_of`
  look only at the values, including any that were filled in.
