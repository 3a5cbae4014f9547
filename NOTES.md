# Notes

## Open questions about the spec
None.

## Rules that must always hold
1. A sample is called solved only if my device would stop at that very answer, and its residual,
   worked out exactly from the numbers that I wrote, is within my tolerance. So a refinement that
   stalled is never called solved.
2. The combination that's recommended solves every one of my samples, and no tested combination
   that does so is cheaper. If there's one that solves them all, I get a recommendation. With
   `--stop fixed`, that goes for the combination and its count, against every allowed count.
3. Each operation that my device would run under my stopping rule gives its exact result rounded
   once, and is charged once. A trial's cost is exactly the sum of those prices, including the
   factorization that the trials share. Subtracting a product is one operation in a format with
   `fused`, so only its result is rounded or can overflow. In any other format it's a `multiply` and
   an `add`.
4. A number that's too large for its format is reported as an overflow, and is never carried on with.
5. Each matrix is factored once in each format that can hold it, and sharing that changes no result.
6. Every recommendation is followed by how my device should stop, or under `exact` by the caution
   that it assumes a free, exact test for stopping.
7. No report is printed if a file that I named gave neither a format nor a system.

## Other rules
What's charged:
- A subtraction is charged as an `add`. No operation is skipped for a zero. Comparing, swapping rows
  and choosing a scale are free.
- Rounding a number into a format costs that format's `convert`, with any scaling included. That's
  charged for the matrix in the factor format, for b in the residual format, and for each vector
  that goes into or comes out of a solve.
- The matrix is rounded to the residual format, and charged for, only once a correction or a
  share's test needs it, and not if that's the factor format too. The answer is converted for a
  residual only if the two formats differ. Two `format` lines always count as different formats.
- With a share, the threshold costs one convert and one multiply in the residual format. It's
  charged once there's a first answer, even if the first test then overflows.
- A trial that fails shows what it had spent by then. If the factor format's matrix overflows as it's
  loaded, it's charged in full, and any other input that overflows isn't charged.

How a trial goes:
- Of equal candidates for a pivot, the first is taken.
- The share and the threshold are rounded like any other number. So in a narrow format the threshold
  may be 0, and then the device stops only at a residual of all zeros.
- A residual that grows doesn't end a trial, since it may still shrink.
- A correction that breaks down isn't counted. With a share, one whose answer then overflows in its
  test is counted, and that answer is the one that's shown.

The report:
- It counts the factorizations that were started, even if they ended at a zero pivot or an overflow.
  A matrix that overflows as it's loaded isn't factored, so it isn't counted.
- Of equally dear samples, it names the first.

The input:
- It's read as UTF-8. In a name, any other byte becomes U+FFFD, so two such names may clash.
- A name is one word, and no two formats or two systems share one. A system can't run on from one
  file to the next.
- Files are read in the order that they're named, and only the first mistake is reported. A file
  that's refused gets no warning that it may have been cut short, though an earlier one may.
