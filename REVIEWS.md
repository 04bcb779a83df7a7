# Reviews

## 2027-01-06, at 9b97d52
I called the package from another program, and compared about 43,000 random calls with a model that
lists every value: arithmetic, narrowing, `in_steps` at low limits, and rules with random formulas.
They mixed ranges and sets in steps, caps from 1 up, tied gaps, and a `max_steps` of just the number
of pairs or combinations. Every answer was the best one, with the right mark. By hand I tried odd
and very long formulas, the lowest Int, and large or unbounded sets in steps. I saw no lost value,
and no answer that was wrongly marked exact.

### Bug: once the steps run out, rules skip an operation on a set of over about 4,096 pieces
README.md says that "each operation is worked out at least once", and rules 7 and 13 that no operation
gives up, and that one that's short of steps fills gaps in. But these answers lose their bounds, and
not just their gaps. They're marked approximate, and have every possible value.

1. With the default limits, give `w`, `h` and `d` each `RangeSet.at_least(600).in_steps(10)`, and
   require `w >= d`, `h >= d` and `w <= 2 * h`.
   - `evaluate("w + h")` should start at 1200, as it does without `in_steps`. It gave
     `.. (approximate)`, which is every integer, negative ones too.
   - Add `w <= 3000` as the last requirement. `narrow()` should end `w` at 3000, as it does when that
     requirement is first. It gave `w` back unchanged, with 1,000,001 pieces and no upper bound.
   - Add `w <= 500` instead. Every answer should be empty. All three sets came back unchanged.
2. Bounded, exact sets do it too. Give `p` `between(0, 50_000).in_steps(10)`, give `q0` to `q269` each
   `between(600, 1200).in_steps(10)`, and require `q0 + q1 <= 2000`, and so on to `q268 + q269 <= 2000`.
   - `evaluate("p + 1")` should lie within 1..=50001. It gave `.. (approximate)`.
   - With `p <= 100` as the last requirement, `evaluate("p")` should end at 100. It ended at 50000.
   - With `p` up to 40,000, which is 4,001 pieces, both have the right bounds.
3. The smallest case is that `p` alone, with no requirement. `evaluate("p + 1", Limits { max_steps: 0 })`
   gave `.. (approximate)`, and with `p` up to 40,000 it ended at 1 and 40001.

### For the owner to decide
README.md or NOTES.md names each of these gaps, so I don't count them as bugs.
- **Should `max_steps` also bound the pairing of pieces?** "The total is a multiple of 50" is
  naturally written `at_least(0).in_steps(50)`. With that as the required set, and both operands
  `between(600, 3000).in_steps(10)`, `narrow_add` took 73 s. It took 3 ms with the required set ended
  at 6000, and 0.1 s as a rule. Adding `at_least(600).in_steps(10)` to itself, which makes 10^12 pairs,
  was still running when I stopped it at 150 s. Rule 6 then holds only in theory.
- **Should an unbounded set in steps make every answer of the rules approximate?** With `a` and `b`
  each `at_least(600).in_steps(10)`, and `a + b = 1230`, both narrow to just 600, 610, 620, 630, but
  are marked approximate. This goes with the open question in NOTES.md.
- **Should the cap fill in a set's steps?** `between(0, 40_000).in_steps(10)` as `p` makes `p + 1`
  end in `631..=40001 (approximate)`, so a configurator would offer sizes that don't exist, unless it
  raises `max_pieces`.
- **Should narrowing do better when the required set is in steps?** `narrow_mul` of 600..=3000 and
  2..=30, with `between(0, 100_000).in_steps(7)` required, gave `600..=3000 (approximate)`. Every value
  fits, by a factor of 7, and there are under 70,000 pairs to try.
- **Should overflow keep rules from finding that there's no solution?** With `a` in 1..=100000, and
  `a*a*a*a*a*a*a*a / (a*a*a*a*a*a*a*a) = 2`, `a` came back whole and approximate.
- **Should a step or a cap of 0 be a failure that can be caught?** One that's read at run time stops
  the calling program, with "The value doesn't meet its type's `where` clause".

## 2027-01-06, at 3e867ff
A second look at the same code, where the review above didn't go. These all passed:
- 100,000 texts, most of them damaged, matched a separate parser in value or in the error's column.
- 30,000 calls of `in_steps` matched a model, with ends, steps and starts from all over an Int.
- About 24,000 sets of rules matched a list of their solutions. Their quantities were huge or
  unbounded, and up to 46 requirements, in random order, boxed them in.
- About 30,000 products, quotients, narrowings and rules, on huge or unbounded sets of up to 64
  pieces, each took under a second with the default steps, even with no cap.
- In a program that imports the package, the README's examples print what they say, and
  `stet prove deps` passes.

I also tried chains of up to 3,000 requirements in three orders, and a sum of 100,000 names. And I
compared about 58,000 direct calls on huge sets with the same thing stated as a rule. About 1,400
differed. In those that I read, the difference was in the mark, or in which gaps stayed filled. I saw
no panic, no lost value, and no answer that was wrongly marked exact. The bug above is still open.

### Minor bug: a few hundred steps aren't enough for a long range that starts below zero
README.md says that "a few hundred steps are enough for a low cap, when a long range is multiplied by
a few small numbers". Its test allows 600 steps, and caps up to 8. With `max_steps: 600`, these keep
the wrong gaps. They're marked approximate, and the default steps get them right.

1. `RangeSet.at_least(-34).mul(RangeSet.between(14, 15))`, with a cap of 5.
   - It should be `-510, -495, -480..=-14, 0, 14..`, since the two gaps beside -495 are the widest.
   - It gave `-510..=-14, 0, 14..=2305843009217887860, 2305843009217887874..=2305843026393562740,
     2305843026393562754..`, which fills those gaps of 14, and keeps gaps of 13. It needed about
     16,000 steps.
2. `RangeSet.between(-10, 1_000_000).mul(RangeSet.of_values([12]))`, with a cap of 8.
   - It should be `-120..=-36, -24, -12, 0, 12, 24, 36, 48..=12000000`, since of equal gaps, those
     furthest from zero close first.
   - It gave `-120..=-12, 0, 12..=187368`, and five more pieces above that. It needed about 1,500
     steps, where the same range from 1 needs 200.

### For the owner to decide
README.md or NOTES.md allows each of these, so I don't count them as bugs.
- **Should `mul` and `div` of sets in steps need gigabytes?** `between(600, 60_000).in_steps(10)` has
  5,941 values. Times itself, it took 13 s and 3.3 GB, even with `max_steps: 0`. Divided by itself, it
  took 3.4 GB to give `0..=100`. Added to itself, it took 3 MB. The memory grows with the pairs of
  pieces, so somewhat larger sets could end the calling program.
- **Should `difference` and `intersection` keep the gaps that they were given, as narrowing does?**
  `between(1, 1000).difference(between(0, 1000).in_steps(10))` ends in `631..=999 (approximate)`, so
  it still has 990. Trimming `between(600, 3000).in_steps(10)` by `intersection(at_most(2000))` adds
  1995. And taking away `at_least(0).in_steps(10)` removes nothing, even from 1..=30.
- **Should `evaluate` be as good as `mul` for a single product?** With `n` as `at_least(-10)`, and the
  default limits, `evaluate("n * 12")` began `-120..=-12, 0, 12..=9007199254740864`, so it offers 13.
  `mul` lists the dozens from -120 to 636. `evaluate` did too with 10,000,000 steps, in 4 s.
- **Should rules know that a square isn't negative?** With `w` and `h` each 1..=3000,
  `w*w + h*h <= 10000` narrowed neither, though neither can be over 99.
- **Should plain rules be marked exact more often?** With `x` as `all()`, `x >= 0` and `x <= 2000000`
  give `0..=2000000 (approximate)`. With `a` and `b` each 600..=3000, `a * b <= 4000000` is approximate
  too, though `narrow_mul` marks the same sets exact.
- **Should each `choose` copy every set?** With three quantities of `at_least(600).in_steps(10)`,
  a program that kept 20 choices of a small fourth one, for undo, took 2.2 GB.
