# Reviews

## 2027-01-06, at 9b97d52
I called the package from another program, and compared about 43,000 random calls with a model that
lists every value: arithmetic, narrowing, `in_steps` at low limits, and rules with random formulas.
They mixed ranges and sets in steps, caps from 1 up, tied gaps, and a `max_steps` of just the number
of pairs or combinations. Every answer was the best one, with the right mark. By hand I tried odd
and very long formulas, the lowest Int, and large or unbounded sets in steps. I saw no lost value,
and no answer that was wrongly marked exact.

### Bug: once the steps run out, rules skip an operation on a set of over about 4,096 pieces
README.md says that "each operation is worked out at least once", and rules 7 and 13 that no operation
gives up, and that one that's short of steps fills gaps in. But these answers lose their bounds, and
not just their gaps. They're marked approximate, and have every possible value.

1. With the default limits, give `w`, `h` and `d` each `RangeSet.at_least(600).in_steps(10)`, and
   require `w >= d`, `h >= d` and `w <= 2 * h`.
   - `evaluate("w + h")` should start at 1200, as it does without `in_steps`. It gave
     `.. (approximate)`, which is every integer, negative ones too.
   - Add `w <= 3000` as the last requirement. `narrow()` should end `w` at 3000, as it does when that
     requirement is first. It gave `w` back unchanged, with 1,000,001 pieces and no upper bound.
   - Add `w <= 500` instead. Every answer should be empty. All three sets came back unchanged.
2. Bounded, exact sets do it too. Give `p` `between(0, 50_000).in_steps(10)`, give `q0` to `q269` each
   `between(600, 1200).in_steps(10)`, and require `q0 + q1 <= 2000`, and so on to `q268 + q269 <= 2000`.
   - `evaluate("p + 1")` should lie within 1..=50001. It gave `.. (approximate)`.
   - With `p <= 100` as the last requirement, `evaluate("p")` should end at 100. It ended at 50000.
   - With `p` up to 40,000, which is 4,001 pieces, both have the right bounds.
3. The smallest case is that `p` alone, with no requirement. `evaluate("p + 1", Limits { max_steps: 0 })`
   gave `.. (approximate)`, and with `p` up to 40,000 it ended at 1 and 40001.

### For the owner to decide
README.md or NOTES.md names each of these gaps, so I don't count them as bugs.
- **Should `max_steps` also bound the pairing of pieces?** "The total is a multiple of 50" is
  naturally written `at_least(0).in_steps(50)`. With that as the required set, and both operands
  `between(600, 3000).in_steps(10)`, `narrow_add` took 73 s. It took 3 ms with the required set ended
  at 6000, and 0.1 s as a rule. Adding `at_least(600).in_steps(10)` to itself, which makes 10^12 pairs,
  was still running when I stopped it at 150 s. Rule 6 then holds only in theory.
- **Should an unbounded set in steps make every answer of the rules approximate?** With `a` and `b`
  each `at_least(600).in_steps(10)`, and `a + b = 1230`, both narrow to just 600, 610, 620, 630, but
  are marked approximate. This goes with the open question in NOTES.md.
- **Should the cap fill in a set's steps?** `between(0, 40_000).in_steps(10)` as `p` makes `p + 1`
  end in `631..=40001 (approximate)`, so a configurator would offer sizes that don't exist, unless it
  raises `max_pieces`.
- **Should narrowing do better when the required set is in steps?** `narrow_mul` of 600..=3000 and
  2..=30, with `between(0, 100_000).in_steps(7)` required, gave `600..=3000 (approximate)`. Every value
  fits, by a factor of 7, and there are under 70,000 pairs to try.
- **Should overflow keep rules from finding that there's no solution?** With `a` in 1..=100000, and
  `a*a*a*a*a*a*a*a / (a*a*a*a*a*a*a*a) = 2`, `a` came back whole and approximate.
- **Should a step or a cap of 0 be a failure that can be caught?** One that's read at run time stops
  the calling program, with "The value doesn't meet its type's `where` clause".
