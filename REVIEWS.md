# Reviews

## 2027-01-09, at 417ce04: no bug found

### What was tried
- About 12,600 new random studies against test/reference.py's model, under all three stopping rules,
  with and without `fused`. They had formats down to 4 bits, tied pivots, Hilbert and singular
  matrices, known answers, and numbers at rounding ties and at the ends of each range. Every trial
  and every line of the summary matched.
- The builds from before and after `fused`, on the examples, with four settings of `--stop` and four
  tolerances. They printed the same bytes.
- Odd numbers, prices, names, line endings and options, the largest prices, and b of all zeros. Files
  that were cut short, linked or given twice, the report as input, and a full or closed output.
- Size: 200,000 systems, 1,000 equations, 287,500 combinations, numbers of a million digits and
  `-n 1000000000`. The slowest took 18 seconds.

### For the owner to decide
These follow README.md and NOTES.md, so they aren't bugs, but each could hurt a user. All use
examples/device.txt, and a `;` separates a system's equations.

1. **`fused` is taken to round once,** which is still the open question in NOTES.md. If the device
   rounds the product first, a recommendation can fail on it. Give each format a `fused` equal to its
   `multiply` plus its `add`, and run `5 4 = 8; 9 6 = 2` with `--stop fixed`. It recommends half,
   single, single with 1 correction, which doesn't pass with two roundings. The recommendation, its
   cost or its count changed for 26 of 300 such small systems.
2. **A small residual can hide a wrong answer, and the report doesn't warn of it.** You've settled
   the measure of success, but README.md warns only of the first of these:
   - `1 0 = 10000; 0 0.0001 = 0.0001` is solved in halves with y = 0, where y is 1.
   - `1 1.0039 = 2.0039; 1 1.00391 = 2.00391` is scaled alike, and is solved in singles with
     x = 0.988 and y = 1.012, where both are 1. That's 1% off, at a tolerance of 1e-6.
   - `0.1 0.3 = 0.4; 0.3 0.9 = 1.2` is singular. Rounding hides that, so it's solved in bfloats with
     x = 4 and y = 0, which is one of endlessly many answers.
3. **An empty file is accepted,** so a failed export drops its samples, and only the count in the
   report's first line shows it. With `-t 1e-3`, put rod and crosstalk in one file, and leave the file
   for springs empty. It exits with 0 and recommends halves throughout, which overflow on springs.
4. **A large `-n` can fill the memory.** `0.1 0.3 = 1; 0.3 0.9 = 2` has no answer, and some of its
   trials never repeat one. With `-n 3000000` it took 870 MB in 3 seconds.
5. **Scaling can cause an overflow,** which you've also settled. `1 0 = 0.001; 0 0.00001 = 0.001`
   overflows in halves, though y is only 100. So a cheap combination can be ruled out.
