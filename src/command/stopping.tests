// Whole reports under the rules that a real device can stop by: a share, and a fixed count.
import server/scenarios { CommandResult, run_command }
import ./setup { bfloat, half, pair, single, with_tool }

test "with a share, the report says how many corrections to allow" with scenarios {
  input = """
    {half}{single}
    system bridge
      4 1 = 1
      1 3 = 0.25
    {pair}

    """
  expected = """
    sample  factor  answer  residual   cost  corrections  misses by  outcome
    bridge  half    half    half        734            0          0  solved
    bridge  half    half    single    1,770            0          0  solved
    bridge  half    single  single    1,754            0          0  solved
    bridge  single  single  single    3,624            0          0  solved
    pair    half    half    half      1,854            2     1.9e-4  stalled: the answer repeats
    pair    half    half    single    4,546            2     2.2e-4  stalled: the answer repeats
    pair    half    single  single    3,258            1     1.5e-8  solved
    pair    single  single  single    3,624            0     1.5e-8  solved

    Tried 4 combinations on 2 samples, from 4 factorizations.

    These solve every sample:
    factor  answer  residual   cost  most corrections
    half    single  single    5,012                 1
    single  single  single    7,248                 0

    These fail on at least one sample:
    factor  answer  residual  solved  failures
    half    half    half         1/2  stalls on pair
    half    half    single       1/2  stalls on pair

    Cheapest: factor in half, answer in single, residual in single, at a cost of 5,012.
    Allow 1 correction. The dearest sample is pair, at 3,258.

    bridge misses by 0:
      x1 = 0.25
      x2 = 0

    pair misses by 1.5e-8:
      x1 = 0.0909090936183929443359375
      x2 = 0.63636362552642822265625

    """
  with_tool(() => {
    expect run_command("--stop 5e-7 --details --answers", input: input)
      == CommandResult { stdout: expected }
  })
}

test "a share can stop the device too soon, or fail to stop it at a passing answer" with scenarios {
  input = """
    {half}
    system fooled
      9 6 = 3
      6 5 = 9
    system unsure
      6 2 = 7
      8 9 = 7
    system fine
      4 9 = 4
      3 4 = 7

    """
  expected = """
    sample  factor  answer  residual   cost  corrections  misses by  outcome
    fooled  half    half    half        734            0     1.4e-3  stopped too soon
    unsure  half    half    half      1,294            1     4.6e-4  stalled: the answer repeats
    fine    half    half    half      1,294            1     2.8e-4  solved

    Tried 1 combination on 3 samples, from 3 factorizations.

    These fail on at least one sample:
    factor  answer  residual  solved  failures
    half    half    half         1/3  stops too soon on fooled; stalls on unsure

    No combination solves every sample.

    """
  with_tool(() => {
    expect run_command("--stop 5e-4 -t 5e-4 --details", input: input)
      == CommandResult { exit_code: 1, stdout: expected }
  })
}

test "a share of 0 stops at an exact answer, even if the constants are all zeros" with scenarios {
  input = """
    {half}
    system rest
      2 1 = 0
      1 3 = 0
    system exact
      0 4 = -1
      2 0 = 3

    """
  expected = """
    sample  factor  answer  residual  cost  corrections  misses by  outcome
    rest    half    half    half       734            0          0  solved
    exact   half    half    half       734            0          0  solved

    Tried 1 combination on 2 samples, from 2 factorizations.

    These solve every sample:
    factor  answer  residual   cost  most corrections
    half    half    half      1,468                 0

    Cheapest: factor in half, answer in half, residual in half, at a cost of 1,468.
    Allow 0 corrections. The dearest sample is rest, at 734.

    rest misses by 0:
      x1 = 0
      x2 = 0

    exact misses by 0:
      x1 = 1.5
      x2 = -0.25

    """
  with_tool(() => {
    expect run_command("--stop 0 -t 0 --details --answers", input: input)
      == CommandResult { stdout: expected }
  })
}

test "with fixed, each combination makes its own count of corrections on every sample"
    with scenarios {
  input = """
    {half}{single}
    system easy
      2 0 = 1
      0 4 = 1
    system triple
      4 1 1 = 1
      1 3 1 = 0.25
      1 1 5 = 2

    """
  expected = """
    sample  factor  answer  residual    cost  corrections  misses by  outcome
    easy    half    half    half       2,180            3          0  solved
    easy    half    half    single     4,732            3          0  solved
    easy    half    single  single     2,084            1          0  solved
    easy    single  single  single     2,450            0          0  solved
    triple  half    half    half       4,654            3     5.5e-4  stalled: out of corrections
    triple  half    half    single    10,324            3     1.3e-4  stalled: out of corrections
    triple  half    single  single     4,552            1     2.7e-7  solved
    triple  single  single  single     6,122            0     1.9e-8  solved

    Tried 4 combinations on 2 samples, from 4 factorizations.

    These solve every sample:
    factor  answer  residual   cost  most corrections
    half    single  single    6,636                 1
    single  single  single    8,572                 0

    These fail on at least one sample:
    factor  answer  residual  solved  failures
    half    half    half         1/2  stalls on triple
    half    half    single       1/2  stalls on triple

    Cheapest: factor in half, answer in single, residual in single, at a cost of 6,636.
    Always make 1 correction. The dearest sample is triple, at 4,552.

    """
  with_tool(() => {
    expect run_command("--stop fixed -n 3 --details", input: input)
      == CommandResult { stdout: expected }
  })
}

test "a fixed count goes on past one that spoils a passing answer" with scenarios {
  input = """
    {half}
    system swings
      7 9 = 2
      4 1 = 4
    system slow
      7 9 = 6
      4 6 = 2

    """
  expected = """
    sample  factor  answer  residual   cost  corrections  misses by  outcome
    swings  half    half    half      2,740            4     3.7e-4  solved
    slow    half    half    half      2,740            4     3.3e-4  solved

    Tried 1 combination on 2 samples, from 2 factorizations.

    These solve every sample:
    factor  answer  residual   cost  most corrections
    half    half    half      5,480                 4

    Cheapest: factor in half, answer in half, residual in half, at a cost of 5,480.
    Always make 4 corrections. The dearest sample is swings, at 2,740.

    swings misses by 3.7e-4:
      x1 = 1.1728515625
      x2 = -0.68994140625

    slow misses by 3.3e-4:
      x1 = 2.998046875
      x2 = -1.6650390625

    """
  with_tool(() => {
    expect run_command("--stop fixed -t 5e-4 --details --answers", input: input)
      == CommandResult { stdout: expected }
  })
}

test "if no fixed count solves every sample, the trials are shown at -n" with scenarios {
  input = """
    {half}
    system swings
      7 9 = 2
      4 1 = 4
    system slow
      7 9 = 6
      4 6 = 2

    """
  expected = """
    sample  factor  answer  residual   cost  corrections  misses by  outcome
    swings  half    half    half      2,180            3     1.3e-3  stalled: out of corrections
    slow    half    half    half      2,180            3     3.3e-4  solved

    Tried 1 combination on 2 samples, from 2 factorizations.

    These fail on at least one sample:
    factor  answer  residual  solved  failures
    half    half    half         1/2  stalls on swings

    No combination solves every sample.

    """
  with_tool(() => {
    expect run_command("--stop fixed -t 5e-4 -n 3 --details", input: input)
      == CommandResult { exit_code: 1, stdout: expected }
  })
}

test "a breakdown beyond the fixed count doesn't matter" with scenarios {
  input = """
    {bfloat}{half}
    system stiff
      131072 = 1024
    {pair}

    """
  expected = """
    sample  factor  answer  residual   cost  corrections  misses by  outcome
    stiff   bfloat  bfloat  bfloat       84            0          0  solved
    stiff   bfloat  bfloat  half         86            0          0  solved
    stiff   bfloat  half    half         88            0          0  solved
    stiff   half    half    half          8            0          -  overflow in the input
    pair    bfloat  bfloat  bfloat      348            0     4.9e-4  solved
    pair    bfloat  bfloat  half        352            0     4.9e-4  solved
    pair    bfloat  half    half        356            0     4.9e-4  solved
    pair    half    half    half      1,620            2     1.9e-4  solved

    Tried 4 combinations on 2 samples, from 3 factorizations.

    These solve every sample:
    factor  answer  residual  cost  most corrections
    bfloat  bfloat  bfloat     432                 0
    bfloat  bfloat  half       438                 0
    bfloat  half    half       444                 0

    These fail on at least one sample:
    factor  answer  residual  solved  failures
    half    half    half         1/2  overflows on stiff

    Cheapest: factor in bfloat, answer in bfloat, residual in bfloat, at a cost of 432.
    Always make 0 corrections. The dearest sample is pair, at 348.

    """
  with_tool(() => {
    expect run_command("--stop fixed -t 2e-3 -n 2 --details", input: input)
      == CommandResult { stdout: expected }
  })
}

test "a breakdown within the fixed count fails a trial whose answer passed" with scenarios {
  input = """
    {bfloat}{half}
    system stiff
      131072 = 1024
    {pair}

    """
  expected = """
    sample  factor  answer  residual   cost  corrections  misses by  outcome
    stiff   bfloat  bfloat  bfloat      340            2          0  solved
    stiff   bfloat  bfloat  half         86            0          0  overflow in the input
    stiff   bfloat  half    half         88            0          0  overflow in the input
    stiff   half    half    half          8            0          -  overflow in the input
    pair    bfloat  bfloat  bfloat    1,148            2     4.9e-4  stalled: out of corrections
    pair    bfloat  bfloat  half      1,328            2     4.9e-4  stalled: out of corrections
    pair    bfloat  half    half      1,324            2     5.5e-4  stalled: out of corrections
    pair    half    half    half      1,620            2     1.9e-4  solved

    Tried 4 combinations on 2 samples, from 3 factorizations.

    These fail on at least one sample:
    factor  answer  residual  solved  failures
    bfloat  bfloat  bfloat       1/2  stalls on pair
    bfloat  bfloat  half         0/2  overflows on stiff; stalls on pair
    bfloat  half    half         0/2  overflows on stiff; stalls on pair
    half    half    half         1/2  overflows on stiff

    No combination solves every sample.

    """
  with_tool(() => {
    expect run_command("--stop fixed -t 4e-4 -n 2 --details", input: input)
      == CommandResult { exit_code: 1, stdout: expected }
  })
}
