# Notes

## Open questions about the spec
None.

## Rules that must always hold
1. A sample is called solved only if my device would stop at that very answer, and its residual,
   worked out exactly from the numbers that I wrote, is within my tolerance. So a refinement that
   stalled is never called solved.
2. The combination that's recommended solves every one of my samples, and no tested combination
   that does so is cheaper. If there's one that solves them all, I get a recommendation. With
   `--stop fixed`, that goes for the combination and its count, against every allowed count.
3. Each simulated operation gives its exact result rounded once, as my device would. A fused
   multiply-add is one operation, so its product isn't rounded, and only its result can overflow.
4. A number that's too large for its format is reported as an overflow, and is never carried on with.
5. A trial's cost is exactly the sum of the prices of what my device would run under my stopping
   rule, including the factorization that the trials share.
6. Each matrix is factored once in each format that can hold it, and sharing that changes no result.
7. In a format with `fused`, each product that's subtracted from a third number is charged that
   price once, and no `multiply` or `add` as well. A format without it never uses the instruction.
8. Every recommendation is followed by how my device should stop, or under `exact` by the caution
   that it assumes a free, exact test for stopping.
9. No report is printed if a file that I named gave neither a format nor a system.

## Other rules
- A subtraction is charged as an `add`. No operation is skipped for a zero. Comparing, swapping rows
  and choosing a scale are free.
- Rounding a number into a format costs that format's `convert`, with any scaling included. That's
  charged for the matrix in the factor format, for b in the residual format, and for each vector
  that goes into or comes out of a solve.
- The matrix is rounded to the residual format, and charged for, only once a correction or a
  share's test needs it, and not if that's the factor format too. The answer is converted for a
  residual only if the two formats differ. Two `format` lines always count as different formats.
- With a share, the limit costs one convert and one multiply in the residual format. It's charged
  once there's a first answer, even if the first test then overflows. Every answer's residual is
  charged once, including that of an answer which repeats.
- The share and the limit are rounded like any other number. So in a narrow format the limit may be
  0, and then the device stops only at a residual of all zeros.
- With a share, a correction whose answer overflows in its test still counts as a correction, and
  that answer is the one that's shown.
- With `fixed`, a repeat isn't a stall, and every correction is simulated. So a combination that no
  count suits takes time in proportion to `-n`.
- With a share or `fixed`, a trial that failed may show a miss that's within the tolerance.
- Of equally dear samples, the report names the first.
- The residual is scaled even for the first solve, and that can cause an overflow. In halves,
  x = 0.001 and 0.00001y = 0.001 overflows, though y is only 100.
- A trial that fails shows what it had spent by then. If the factor format's matrix overflows as it's
  loaded, it's charged in full, and any other input that overflows isn't charged.
- The report counts the factorizations that were started, even if they ended at a zero pivot or an
  overflow. A matrix that overflows as it's loaded isn't factored, so it isn't counted.
- A tie in cost goes to the combination with the fewest bits in its three formats, and then to the
  one whose formats come first in the input.
- Of equal candidates for a pivot, the first is taken.
- A residual that grows doesn't end a trial, since it may still shrink.
- A trial keeps each of its answers to notice a repeat, so its memory grows with its corrections.
  With `fixed` it doesn't, but all the samples' factors are kept at once. Every trial's last answer
  is kept for the report, so memory also grows with samples times combinations.
- The tolerance is at least 0 and below 1. If b is all zeros, only an exact answer passes.
- Input is read as UTF-8. In a name, any other byte becomes U+FFFD, so two such names may clash.
- Files are read in the order that they're named, and only the first mistake is reported. So a file
  with no format and no system is named only if the files before it have no mistake.
- A file that's refused gets no warning that it may have been cut short, though one that was read
  before it may.
- Each format needs all the settings but `fused`. A name is one word, and no two formats or two
  systems share one. A system can't run on from one file to the next.
