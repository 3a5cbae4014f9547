# Notes

## Open questions about the spec
- **How small a residual is a success?** SPEC.md gives no measure. Here the largest entry of
  b - Ax has to be at most the tolerance times the largest entry of b. Unlike a backward error, that
  can't be met by a huge answer to a system that has none. It does give little weight to an equation
  whose numbers are much smaller than the others', so scale the equations alike.
- **When does the device stop correcting?** It can't work out an exact residual. Here a trial stops
  at the first answer that passes, and the exact check is free, so a cost is what a device with a
  perfect stopping rule would pay.
- **Cheapest in total, or in the worst case?** Here it's the total over all the samples.
- **How wide can a format be?** Here, as wide as an IEEE double, so that each fits in a machine word.

## Rules that must always hold
1. An answer is called solved only if its residual, worked out exactly from the numbers that I
   wrote, is within my tolerance. So a refinement that stalled is never called solved.
2. The combination that's recommended solves every one of my samples, and no tested combination
   that does so is cheaper. If there's one that solves them all, I get a recommendation.
3. Each simulated operation gives its exact result rounded once, as my device would.
4. A number that's too large for its format is reported as an overflow, and is never carried on with.
5. A combination is charged for every operation that my device would run, including the
   factorization that the trials share.
6. Each matrix is factored once in each format, and sharing that changes no result.
