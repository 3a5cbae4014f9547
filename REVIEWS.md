# Reviews

## 2027-01-09, at 417ce04: no bug found

### What was tried
- About 12,600 new random studies against test/reference.py's model, under all three stopping rules,
  with and without `fused`. They had formats down to 4 bits, tied pivots, Hilbert and singular
  matrices, known answers, and numbers at rounding ties and at the ends of each range. Every trial
  and every line of the summary matched.
- The builds from before and after `fused`, on the examples, with four settings of `--stop` and four
  tolerances. They printed the same bytes.
- Odd numbers, prices, names, line endings and options, the largest prices, and b of all zeros. Files
  that were cut short, linked or given twice, the report as input, and a full or closed output.
- Size: 200,000 systems, 1,000 equations, 287,500 combinations, numbers of a million digits and
  `-n 1000000000`. The slowest took 18 seconds.

### For the owner to decide
These follow README.md and NOTES.md, so they aren't bugs, but each could hurt a user. All use
examples/device.txt, and a `;` separates a system's equations.

1. **`fused` is taken to round once,** which is still the open question in NOTES.md. If the device
   rounds the product first, a recommendation can fail on it. Give each format a `fused` equal to its
   `multiply` plus its `add`, and run `5 4 = 8; 9 6 = 2` with `--stop fixed`. It recommends half,
   single, single with 1 correction, which doesn't pass with two roundings. The recommendation, its
   cost or its count changed for 26 of 300 such small systems.
2. **A small residual can hide a wrong answer, and the report doesn't warn of it.** You've settled
   the measure of success, but README.md warns only of the first of these:
   - `1 0 = 10000; 0 0.0001 = 0.0001` is solved in halves with y = 0, where y is 1.
   - `1 1.0039 = 2.0039; 1 1.00391 = 2.00391` is scaled alike, and is solved in singles with
     x = 0.988 and y = 1.012, where both are 1. That's 1% off, at a tolerance of 1e-6.
   - `0.1 0.3 = 0.4; 0.3 0.9 = 1.2` is singular. Rounding hides that, so it's solved in bfloats with
     x = 4 and y = 0, which is one of endlessly many answers.
3. **An empty file is accepted,** so a failed export drops its samples, and only the count in the
   report's first line shows it. With `-t 1e-3`, put rod and crosstalk in one file, and leave the file
   for springs empty. It exits with 0 and recommends halves throughout, which overflow on springs.
4. **A large `-n` can fill the memory.** `0.1 0.3 = 1; 0.3 0.9 = 2` has no answer, and some of its
   trials never repeat one. With `-n 3000000` it took 870 MB in 3 seconds.
5. **Scaling can cause an overflow,** which you've also settled. `1 0 = 0.001; 0 0.00001 = 0.001`
   overflows in halves, though y is only 100. So a cheap combination can be ruled out.

## 2027-01-09, at 7851c03: no bug found

### What was tried
- A second model, in C, on the compiler's own halves, singles, doubles and fused multiply-add. It ran
  3,000 studies of up to 33 equations under all three rules, where test/reference.py draws at most 5.
  They had Hilbert, Vandermonde, banded and worst-growth matrices. Every outcome, count, cost, miss,
  recommendation and printed answer agreed. The cost of an overflow in the input wasn't compared.
- 1,000 studies, each run again with its formats and samples reversed, with signs changed and with a
  format left out. No trial changed. The report's count of corrections was always enough and never
  one too many, and a larger `-n` never made the recommendation dearer.
- The example's recommended combination and count, on 3,000 copies of its samples whose constants
  were moved by up to 10%. It solved them all.
- One to four cores, and slow, non-blocking pipes at either end. The output had the same bytes.
- UTF-16, UTF-32, gzipped and zeroed files, a folder, a closed input, odd file names, exponents near
  2^63, and numbers in other notations. Each was read rightly, or refused with 2.
- Size: 400 equations of doubles written out in full, 300 equations full of numbers below 1e-8990,
  and 1,000 with `--stop fixed --details`. The slowest took 7 seconds.

### For the owner to decide
These are in addition to the five above. They too follow README.md and NOTES.md, and use
examples/device.txt. "The example" adds examples/samples.txt.

6. **The default rule can recommend a combination that a real device can't use,** and only README.md
   warns of it, not the report. The example with `-t 1e-2` recommends bfloat, bfloat, half. That
   failed with `--stop fixed -n 1000`, and with each of 41 shares from 0 to 0.02.
7. **A file that's cut short inside its last number is accepted.** Drop the last three bytes of
   examples/samples.txt, so that 350 becomes 3. It exits with 0, and recommends the same combination
   at the same cost, but the answers for springs are those of another system.
8. **The total cost decides, so repeating a sample can make the worst case dearer.** Add 22 renamed
   copies of springs to the example, with `--stop fixed`. The recommendation moves to singles
   throughout, and the dearest solve goes from 159,312 to 202,580. That matters if you have a deadline.
9. **A combination whose precision falls is never tested, though it may be cheaper.** On
   `2 2 = 9; 1 4 = 7` with `--stop fixed`, it recommends half, single, single at 2,084. By
   test/reference.py's model, half, single, half solves it for 1,232. Such a win may not carry over
   to other numbers.
10. **Wide searches are costly.** The example with `--stop fixed -n 1000000` takes 37 seconds, where
    the other rules answer at once. 138 formats on 20 samples of 8 equations take 14 seconds and
    1.1 GB, and each further sample adds about 50 MB.

## 2027-01-09: what the owner decided
The fused instruction does round once (1). README.md shows that a small residual can hide a wrong
answer (2). An empty file is refused (3), `-n` is at most 100000 (4 and 10), the default report has a
caution (6), and a file that doesn't end with LF gets a warning (7). The rest stay as they are.
