# Cheapest precision for solving

Finds the cheapest mix of float formats that solves your systems of linear equations, on a device
where every bit of precision costs time. It factors each matrix in a narrow software float, measures
what the answer misses in a wider one, and solves again for corrections. It tries every combination
of your formats, says which succeed, stall or overflow, and recommends the cheapest that solves
every sample.

Build it with `stet build`, which writes tmp/main. Then:

    $ tmp/main examples/device.txt examples/samples.txt
    Tried 20 combinations on 3 samples, from 11 factorizations.

    These solve every sample:
    factor  answer  residual       cost  most corrections
    bfloat  single  single      325,614                 3
    single  single  single      411,282                 0
    ...

    These fail on at least one sample:
    factor  answer  residual  solved  failures
    bfloat  bfloat  bfloat       0/3  stalls on rod and 2 more
    ...
    half    double  double       2/3  overflows on springs

    Cheapest: factor in bfloat, answer in single, residual in single, at a cost of 325,614.
    This assumes a free, exact test for stopping. Before you build it, try --stop fixed or a share.

| Option | Meaning |
|-|-|
| `-t`, `--tolerance SHARE` | An answer passes if no entry of b - Ax is larger than this share of b's largest. It's 1e-6 by default. |
| `-n`, `--max-corrections N` | How many corrections a trial may make, from 0 to 100000. It's 20 by default. |
| `--stop RULE` | When the device stops correcting: `exact`, `fixed` or a share such as `5e-7`. It's `exact` by default. See "When the device stops". |
| `--details` | First list every trial, with its cost, its exact residual (rounded up to two digits) and its outcome. |
| `--answers` | Also print the recommended combination's answers, with every digit. |

It exits with 0 if it recommends a combination, 1 if none solves every sample, 2 for a mistake in
the options or the input, and 3 if its output was lost. A closed pipe ends it quietly with 141.

## Input
It reads the files that you name, or else standard input. Formats and systems may come in any order.
Lines end with LF or CR LF, and a file with any other line break inside a line is refused. So is a
named file that has no `format` line and no `system`, such as one that a failed export left empty.

    # The bits of exponent and fraction, and the price of each operation.
    format half    exponent=5 fraction=10  add=24 multiply=26  divide=90  convert=8
    format single  exponent=8 fraction=23  add=90 multiply=160 divide=520 convert=14

    system bridge  # 4x + y = 1, and x + 3y = 0.25
      4 1 = 1
      1 3 = 2.5e-1

A format is laid out as in IEEE 754, with 2 to 11 bits of exponent and 1 to 52 of fraction. It has
subnormals, and rounds to the nearest float with ties to even. Prices are whole numbers, in any unit.
A system is square, and its numbers are exact decimals, with exponents from -9999 to 9999.

**A file that's cut short.** If a file or standard input isn't empty and doesn't end with LF, a line
on standard error says that it may have been cut short. It's still read, since some editors save
files that way. A file that's cut at the end of a line can go unnoticed.

**A fused multiply-add.** If a format has one, add its price anywhere among the settings, as in
`fused=30`. It's the only setting that you may leave out. That format then runs the one instruction
wherever a product is subtracted from a third number: in the factorization, in both substitutions
and in b - Ax. It does so even if that's dearer than a `multiply` and an `add`. Adding a correction
is still an `add`, and a share's limit is still a `multiply`. The instruction rounds once, and its
product can't overflow by itself, so the setting can change answers and outcomes as well as costs.

**Scale your equations alike.** Every equation is held to a share of the largest constant in its
system, so one whose numbers are much smaller than the others' counts for little. For x = 10000 and
0.0001y = 0.0001, an answer with y = 0 passes.

## What a trial does
A combination is three formats, each with at least as many fraction bits as the one before.

1. The matrix is rounded to the **factor** format, and factored by Gaussian elimination with partial
   pivoting. That's simulated once for each format, and charged to every trial that uses it.
2. The residual, which starts as b, is narrowed to the factor format and solved for. On the way it's
   scaled by a power of two, to about the square root of the matrix's largest entry, so that it
   doesn't underflow. The solution is scaled back into the **answer** format, and added to the answer.
3. Unless it stops at this answer, the device works out b - Ax in the **residual** format, and goes
   back to step 2.

The system is *solved* if the device stops at an answer whose exact residual is within the tolerance.
A trial *stalls* if an answer repeats or the corrections run out. It also ends at an *overflow*, or
at a *zero pivot*, which means that the matrix is singular or that rounding has made it so. A
combination's cost is its total over all the samples. NOTES.md says what's charged.

On four cores, 20,000 systems of 8 equations in four formats take about 4 seconds, and one of 1,000
equations takes about 10. With `--stop fixed`, the first takes four times as long and twice the
memory, and the time grows with `-n`. With `fused` in every format, the second takes about 15.

## What "solved" means
**The tolerance limits the residual, and not the error in the answer.** If a system is singular or
nearly so, answers that are far apart can all pass. With the example device, each of these, run by
itself, is solved at a tolerance of 1e-6, and the report doesn't warn of it:

    system near      # Solved with x = 0.988 and y = 1.012, where both are 1.
      1 1.0039  = 2.0039
      1 1.00391 = 2.00391

    system singular  # Solved with x = 4 and y = 0, which is one of endlessly many answers.
      0.1 0.3 = 0.4
      0.3 0.9 = 1.2

## When the device stops
Under every rule, the exact check against `--tolerance` judges the answer, at no cost.

**`exact`** stops at the first answer that passes that check. No real device can do that, so use one
of the others for a combination that you mean to build. The report says so under its recommendation.
With `-t 1e-2`, the example gets bfloat, bfloat, half at 72,678, which overflows on springs once a
device works out a residual. With `--stop fixed` as well, the cheapest costs 149,742.

**`fixed`** tests nothing, and makes the same count of corrections on every sample, at full price,
even if an answer already passes or repeats. Each combination gets the least count that solves every
sample, or else `-n`. A trial whose last answer doesn't pass has stalled, and one that breaks down
within the count has failed. For the example, the report ends:

    Cheapest: factor in bfloat, answer in single, residual in single, at a cost of 328,590.
    Always make 3 corrections. The dearest sample is rod, at 159,312.

**A share,** at least 0 and below 1, has the device test its own rounded residual. Its limit is the
share times the largest size of an entry of b, worked out in the residual format. It pays for b - Ax
after every answer, and stops if no entry's size is above the limit. If that answer fails the exact
check, it has *stopped too soon*. A trial that stalls or breaks down has failed, even if its last
answer would pass. With `--stop 5e-7`, the report ends:

    Cheapest: factor in bfloat, answer in single, residual in single, at a cost of 400,386.
    Allow 3 corrections. The dearest sample is rod, at 195,486.

## What's proved, and what's tested
Apart from those about the input, the proofs start from the numbers and formats that were read, and
stop at the results that the report is printed from. They're about runs that finish, and don't rule
out a crash.

That the simulation follows the steps in "What a trial does" is only tested. So it's proved that a
solved sample's answer passes, but not that your device would reach that same answer, or that a
combination which fails here would fail there.

Proved about what's called solved:
- A trial is called solved only if its last answer's residual is within the tolerance. That's checked
  on every trial, and the check is proved to be exact for the decimals that were read.
- With `exact`, a last answer that passes is always called solved. With `fixed`, it is unless the
  trial broke down, which means that it ended at an overflow or a zero pivot.
- With a share, the device stops at the first answer whose residual, as the device works it out, is
  within its limit. Only then is a trial solved or stopped too soon. The limit is the rounded share
  times the largest size of an entry of the rounded b, rounded once more.

Proved about the recommendation:
- Every combination is listed once. Each trial is filed under its own sample and combination.
- The recommended combination solves every sample, and none that does so has a lower total cost.
  There's a recommendation whenever some combination solves them all. A tie goes to the fewest bits
  and then to the first, though counting a combination's bits is only tested.
- With `fixed`, a combination has one count of corrections for all the samples. That's the least
  allowed count that solves them all, or else `-n`. No combination solves them all for less than the
  recommended one, at any allowed count.
- Trials share their factorizations, and each ends as it would have with one of its own.

Proved about the input:
- No report is printed unless every file that you named added a format or a system. That's checked on
  every run. That a good file is accepted, and read rightly, is only tested.
- No search is started with a `-n` above 100000.

Proved about the arithmetic:
- In every format, an add, a subtract, a multiply, a fused multiply-add, a divide, a conversion and
  the loading of a decimal each give the float nearest to the exact result, with ties to even. Each
  overflows exactly when that result is at least half a step past the format's largest float.
  src/nearest.stet has the definitions.
- A format without `fused` never fuses. It rounds the product, and then the difference.
- A factorization runs wholly in its own format.

Proved about how a trial ends:
- An overflow in the factorization or in a trial's arithmetic stops it at once, and the trial is
  reported as an overflow. An input that overflowed is never used.
- A trial runs no more corrections than you allow. Its count is the number that it ran, leaving out
  one that broke down.
- A trial says that the corrections ran out only if it made them all, that an answer repeats only if
  it had already corrected that answer, and that something overflowed only if an operation or an
  input did.

Proved about costs:
- Each operation is charged at the price of the format that ran it. In a format with `fused`,
  subtracting a product is charged that price once, and no `multiply` or `add`, even if it overflows.
- A factorization costs the price of loading the matrix and of each operation that it ran. If it
  finishes, that depends only on the system's size and the format's prices. Every trial that uses it
  pays at least that.
- Under every rule, a trial that doesn't break down costs exactly its factorization plus the price of
  each later step: loading, solves, residuals, corrections and any limit. src/costs.stet has the sums.

Only tested:
- That the elimination, the solves, the residuals and the corrections run the right operations on the
  right numbers, and that each step after the factorization is in the right one of the three formats.
- That the right pivots are chosen, that a zero pivot is reported only when the pivot is zero, and
  that an overflow is reported at the step where it happened.
- That an answer which repeats is noticed, and that stopping at a repeat loses nothing.
- The total cost of a trial that breaks down.
- That each matrix is factored just once in each format, and that the report's count of
  factorizations is the number that ran.
- Reading the input and the options, and printing the report. That includes its count of corrections,
  its dearest sample and its "misses by" figures, which are worked out apart from the proved check.

test/reference.py, which needs Python 3, compares every trial and every line of the summary with a
plain model's, on 500 random studies for each rule, of which half may have `fused` formats. The
floats are also compared with exact fractions, and apart from the fused instruction, with the
hardware's singles and doubles.
