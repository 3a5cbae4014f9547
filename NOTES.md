# Notes

## Open questions about the spec
- **How small a residual is a success?** SPEC.md gives no measure. Here the largest entry of
  b - Ax has to be at most the tolerance times the largest entry of b. Unlike a backward error, that
  can't be met by a huge answer to a system that has none. It does give little weight to an equation
  whose numbers are much smaller than the others', so scale the equations alike. For x = 10000 and
  0.0001y = 0.0001, an answer with y = 0 passes. The alternative is to hold each equation to a share
  of its own numbers.
- **When does the device stop correcting?** It can't work out an exact residual. Here a trial stops
  at the first answer that passes, and the exact check is free, so a cost is what a device with a
  perfect stopping rule would pay. A device that checks its last answer pays for one more residual,
  and one that always makes the "most corrections" can turn a passing answer into a failing one. The
  alternative is to search for one fixed count of corrections that passes every sample.
- **Should the device always scale its residual?** Here it does, even for the first solve, and that
  can cause an overflow. In halves, x = 0.001 and 0.00001y = 0.001 overflows, though y is only 100.
  The alternative is to try each combination unscaled too.
- **May the answer or the residual have fewer fraction bits than the factors?** Here they may not. So
  factors in halves with an answer in bfloats, which has more range, aren't tried, even where that
  would be cheapest.
- **Cheapest in total, or in the worst case?** Here it's the total over all the samples.
- **How wide can a format be?** Here, as wide as an IEEE double, so that each fits in a machine word.

## Rules that must always hold
1. An answer is called solved only if its residual, worked out exactly from the numbers that I
   wrote, is within my tolerance. So a refinement that stalled is never called solved.
2. The combination that's recommended solves every one of my samples, and no tested combination
   that does so is cheaper. If there's one that solves them all, I get a recommendation.
3. Each simulated operation gives its exact result rounded once, as my device would.
4. A number that's too large for its format is reported as an overflow, and is never carried on with.
5. A combination is charged for every operation that my device would run, including the
   factorization that the trials share.
6. Each matrix is factored once in each format that can hold it, and sharing that changes no result.

## Other rules
- A subtraction is charged as an `add`. There's no fused multiply-add, and no operation is skipped
  for a zero. Comparing, swapping rows and choosing a scale are free.
- Rounding a number into a format costs that format's `convert`, with any scaling included. That's
  charged for the matrix in the factor format, for b in the residual format, and for each vector
  that goes into or comes out of a solve.
- The matrix is rounded to the residual format, and charged for, only once a correction needs it,
  and not if that's the factor format too. The answer is converted for a residual only if the two
  formats differ. Two `format` lines always count as different formats.
- A trial that fails shows what it had spent by then. If the factor format's matrix overflows as it's
  loaded, it's charged in full, and any other input that overflows isn't charged.
- The report counts the factorizations that were started, even if they ended at a zero pivot or an
  overflow. A matrix that overflows as it's loaded isn't factored, so it isn't counted.
- A tie in cost goes to the combination with the fewest bits in its three formats, and then to the
  one whose formats come first in the input.
- Of equal candidates for a pivot, the first is taken.
- A residual that grows doesn't end a trial, since it may still shrink.
- A trial keeps each of its answers to notice a repeat, so its memory grows with its corrections.
  Every trial's last answer is kept for the report, so memory also grows with samples times
  combinations.
- The tolerance is at least 0 and below 1. If b is all zeros, only an exact answer passes.
- Input is read as UTF-8. In a name, any other byte becomes U+FFFD, so two such names may clash.
- A file with nothing but comments or blank lines adds nothing, and isn't a mistake.
- Each format needs all six settings. A name is one word, and no two formats or two systems share
  one. A system can't run on from one file to the next.
