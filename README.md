# Cheapest precision for solving

This command is for a developer who has to solve small systems of linear equations on a device where
every bit of precision costs time. Such a device can often factor a matrix in a narrow float format,
measure what the answer misses in a wider one, and solve again for a correction. You give the command
some sample systems, and the formats that your device could use with their prices. It simulates each
combination of formats, says which succeed, stall or overflow, and recommends the cheapest that
solves every sample.

## A first run
Build it with `stet build`, which writes tmp/main. This example has two formats and two samples:

    $ cat examples/first.txt
    # The bits of exponent and fraction, and the price of each operation.
    format half    exponent=5 fraction=10  add=24 multiply=26  divide=90  convert=8
    format single  exponent=8 fraction=23  add=90 multiply=160 divide=520 convert=14

    system pair  # 4x + y = 1, and x + 3y = 2
      4 1 = 1
      1 3 = 2

    system triple
      4 1 1 = 1
      1 3 1 = 2.5e-1
      1 1 5 = 2

    $ tmp/main --stop fixed examples/first.txt
    Tried 4 combinations on 2 samples, from 4 factorizations.

    These solve every sample:
    factor  answer  residual   cost  most corrections
    half    single  single    6,636                 1
    single  single  single    8,572                 0

    These fail on at least one sample:
    factor  answer  residual  solved  failures
    half    half    half         0/2  stalls on pair and 1 more
    half    half    single       0/2  stalls on pair and 1 more

    Cheapest: factor in half, answer in single, residual in single, at a cost of 6,636.
    Always make 1 correction. The dearest sample is triple, at 4,552.

The last two lines say what to build. The device should factor the matrix in halves, keep the answer
and work out the residual b - Ax in singles, and always correct once. Solving both samples that way
costs 6,636, against 8,572 in singles alone. examples/device.txt and examples/samples.txt make a
larger study.

## From your samples to a device
### 1. Describe your formats
Write a `format` line, as above, for each format that your device could use. A format is laid out as
in IEEE 754, with 2 to 11 bits of exponent and 1 to 52 of fraction. It has subnormals, and rounds to
the nearest float with ties to even. Prices are whole numbers, in any unit.

If a format has a fused multiply-add that rounds once, add its price anywhere among the settings, as
in `fused=30`. It's the only setting that you may leave out. The format then runs that instruction
wherever a product is subtracted from a third number, even if it's dearer than a `multiply` and an
`add`. Its product can't overflow by itself, so it can change answers and outcomes as well as costs.

### 2. Write your samples
Write `system NAME`, and then one line for each equation. A system is square, and its numbers are
exact decimals, with exponents from -9999 to 9999. The recommendation is tested on these samples
alone, so include the hardest that your device will meet.

Scale the equations of a system alike. Each is judged against the largest constant in its system, so
one whose numbers are much smaller than the others' counts for little. For x = 10000 and
0.0001y = 0.0001, an answer with y = 0 passes.

### 3. Choose a tolerance
An answer *passes* if no entry of b - Ax is larger than the tolerance times the largest size of an
entry of b. That residual is worked out exactly from the numbers that you wrote, at no cost to the
device. The tolerance is 1e-6 unless you set it with `-t`.

The tolerance limits the residual, and not the error in the answer. If a system is singular or nearly
so, answers that are far apart can all pass. With examples/device.txt and no options, each of these
is solved when it's run by itself, and the report doesn't warn of it:

    system near      # Solved with x = 0.988 and y = 1.012, where both are 1.
      1 1.0039  = 2.0039
      1 1.00391 = 2.00391

    system singular  # Solved with x = 4 and y = 0, which is one of endlessly many answers.
      0.1 0.3 = 0.4
      0.3 0.9 = 1.2

### 4. Choose when the device stops
A sample is *solved* if the device stops at an answer that passes. A real device can stop in two
ways, so try both, and build the combination and the rule from the last two lines of one report.

**With `--stop fixed`,** the device tests nothing. It makes the same count of corrections on every
sample, at full price, even if an answer already passes or repeats. Each combination gets the least
count that solves every sample, or else `-n`. A trial whose last answer doesn't pass has stalled, and
one that breaks down within the count has failed.

**With a share, such as `--stop 5e-7`,** the device tests its own rounded residual. Its *threshold* is
the share times the largest size of an entry of b, worked out in the residual format. It pays for
b - Ax after every answer, and stops once no entry's size is above the threshold. If that answer
doesn't pass, it has *stopped too soon*, so start with a share a little below your tolerance. A trial
that stalls or breaks down has failed, even if its last answer would pass.

    $ tmp/main --stop 5e-7 examples/first.txt | tail -n 2
    Cheapest: factor in half, answer in single, residual in single, at a cost of 10,234.
    Allow 1 correction. The dearest sample is triple, at 6,976.

**The default, `--stop exact`,** stops at the first answer that passes. No real device can do that,
so use it only to explore, as the report warns. With `-t 1e-2`, the larger study gets bfloat, bfloat,
half at 72,678, which overflows on springs once a device works out a residual. With `--stop fixed` as
well, the cheapest costs 149,742.

### 5. Check the recommendation
The cost is the total over all the samples, so many samples of one kind can outweigh a dear one. If
you have a deadline, look at the dearest sample too. A tie goes to the combination with the fewest
bits in its three formats, and then to the one whose formats come first in the input.

`--answers` gives you every digit to compare with your device's. If nothing solves every sample,
`--details` shows how each trial ended, and by how much its answer missed.

## Options and files
| Option | Meaning |
|-|-|
| `-t`, `--tolerance SHARE` | Sets the tolerance, which is at least 0 and below 1. It's 1e-6 by default. |
| `-n`, `--max-corrections N` | Sets how many corrections a trial may make, from 0 to 100000. It's 20 by default. |
| `--stop RULE` | Sets when the device stops: `exact`, `fixed` or a share that's at least 0 and below 1. It's `exact` by default. |
| `--details` | First lists every trial, with its cost, its exact residual (rounded up to two digits) and its outcome. |
| `--answers` | Also prints the recommended combination's answers, with every digit. |

The command reads the files that you name, or else standard input. Formats and systems may come in
any order, and `#` starts a comment. Lines end with LF or CR LF, and a file with any other line break
inside a line is refused. So is a named file that has no `format` line and no `system`, such as one
that a failed export left empty.

If a file or standard input isn't empty and doesn't end with LF, a line on standard error says that
it may have been cut short. It's still read, since some editors save files that way. A file that's
cut at the end of a line can go unnoticed.

The command exits with 0 if it recommends a combination, 1 if none solves every sample, 2 for a
mistake in the options or the input, and 3 if its output was lost. A closed pipe ends it quietly
with 141.

## What the device does
A *combination* is three formats, each with at least as many fraction bits as the one before. One
whose precision falls is never tried, though it might be cheaper. A *trial* runs one combination on
one sample:

1. The matrix is rounded to the **factor** format, and factored by Gaussian elimination with partial
   pivoting. That's simulated once for each format, and charged to every trial that uses it.
2. The residual, which starts as b, is narrowed to the factor format and solved for. On the way it's
   scaled by a power of two, to about the square root of the matrix's largest entry, so that it
   doesn't underflow. The solution is scaled back into the **answer** format, and added to the answer.
3. Unless it stops at this answer, the device works out b - Ax in the **residual** format, and goes
   back to step 2.

A format with `fused` uses it in the factorization, in both substitutions and in b - Ax. Adding a
correction is always an `add`, and the threshold is always a `multiply`. NOTES.md says what else is
charged.

A trial *stalls* if an answer repeats or the corrections run out. It *breaks down* at an overflow, or
at a zero pivot, which means that the matrix is singular or that rounding has made it so. The scaling
in step 2 can itself overflow, and so rule out a cheap combination. In halves, x = 0.001 and
0.00001y = 0.001 overflows, though y is only 100.

## Time and memory
On four cores and with four formats, 20,000 systems of 8 equations take about 2 seconds and 200 MB,
or 5 seconds and 450 MB with `--stop fixed`. One system of 1,000 equations takes about 9 seconds, or
12 with `fused` in every format.

Time and memory grow with the samples times the combinations, and 52 formats make about 25,000
combinations. A large `-n` costs too. With `fixed`, a combination that no count suits makes every
correction, so the larger study takes 6 seconds at `-n 100000`. Under the other rules, a trial keeps
all its answers in order to notice a repeat.

## What's proved, and what's tested
The proofs are about runs that finish, so they don't rule out a crash. Apart from the last one below,
they start from the numbers that were read, and stop before the report is printed. These are proved:

- **Solved means solved.** A trial is called solved only if its answer passes. That's checked on every
  trial, and the check is proved to be exact.
- **The recommendation is the cheapest.** It solves every sample, and no combination that does so
  costs less, at any allowed count under `fixed`. There's one whenever some combination solves them
  all. Sharing a factorization changes no trial.
- **The device stops by your rule,** and makes no more corrections than `-n`. With `exact`, it stops
  at the first answer that passes. With a share, it stops at the first whose own residual is within
  the threshold. With `fixed`, its count is the least that solves every sample, or else `-n`.
- **Each operation rounds once,** to the nearest float with ties to even, and overflows just where
  IEEE 754 says. That includes loading a decimal. A format without `fused` never fuses.
- **An overflow ends its trial at once,** and the trial is reported as an overflow. None is reported
  unless an operation or an input overflowed.
- **The cost is exact unless the trial breaks down.** It's the price of the factorization plus that of
  each later step, by the sums in src/costs.stet.
- **An empty file can't go unnoticed.** No report is printed unless every file that you named added a
  format or a system. That's checked on every run.

`stet prove --list-claims` lists the claims behind these, and some finer ones.

It's only tested that the simulation runs the steps in "What the device does" on the right numbers,
with the right pivots, and after the factorization in the right formats. So it isn't proved that your
device would reach the same answer, or would fail where a trial does. These are also only tested:

- Your files and options are read rightly, and the report's words and figures match the trials.
- A repeated answer is noticed, and stopping there loses nothing.
- A zero pivot is real, and a trial that breaks down shows the right step and the right cost.
- Each matrix is factored just once in each format, and a tie's bits are counted rightly.

test/reference.py, which needs Python 3, compares the report with a plain model's on 500 random
studies for each rule. Other tests compare the floats with exact fractions and, apart from the fused
instruction, with the hardware's singles and doubles. To run it all, use `stet prove --thorough` and
then `stet test --thorough --scripts`.
