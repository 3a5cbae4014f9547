// These tests run the real main on a simulated machine.
import server/scenarios { CommandResult, run_command }
import ./command/setup { bfloat, caution, fused, half, large, pair, refusal, single, with_tool }

test "with a share, the report says how many corrections to allow" with scenarios {
  input = """
    {half}{single}
    system bridge
      4 1 = 1
      1 3 = 0.25
    {pair}

    """
  expected = """
    sample  factor  answer  residual   cost  corrections  misses by  outcome
    bridge  half    half    half        734            0          0  solved
    bridge  half    half    single    1,770            0          0  solved
    bridge  half    single  single    1,754            0          0  solved
    bridge  single  single  single    3,624            0          0  solved
    pair    half    half    half      1,854            2     1.9e-4  stalled: the answer repeats
    pair    half    half    single    4,546            2     2.2e-4  stalled: the answer repeats
    pair    half    single  single    3,258            1     1.5e-8  solved
    pair    single  single  single    3,624            0     1.5e-8  solved

    Tried 4 combinations on 2 samples, from 4 factorizations.

    These solve every sample:
    factor  answer  residual   cost  most corrections
    half    single  single    5,012                 1
    single  single  single    7,248                 0

    These fail on at least one sample:
    factor  answer  residual  solved  failures
    half    half    half         1/2  stalls on pair
    half    half    single       1/2  stalls on pair

    Cheapest: factor in half, answer in single, residual in single, at a cost of 5,012.
    Allow 1 correction. The dearest sample is pair, at 3,258.

    bridge misses by 0:
      x1 = 0.25
      x2 = 0

    pair misses by 1.5e-8:
      x1 = 0.0909090936183929443359375
      x2 = 0.63636362552642822265625

    """
  with_tool(() => {
    expect run_command("--stop 5e-7 --details --answers", input: input)
      == CommandResult { stdout: expected }
  })
}

test "a share can stop the device too soon, or fail to stop it at a passing answer" with scenarios {
  input = """
    {half}
    system fooled
      9 6 = 3
      6 5 = 9
    system unsure
      6 2 = 7
      8 9 = 7
    system fine
      4 9 = 4
      3 4 = 7

    """
  expected = """
    sample  factor  answer  residual   cost  corrections  misses by  outcome
    fooled  half    half    half        734            0     1.4e-3  stopped too soon
    unsure  half    half    half      1,294            1     4.6e-4  stalled: the answer repeats
    fine    half    half    half      1,294            1     2.8e-4  solved

    Tried 1 combination on 3 samples, from 3 factorizations.

    These fail on at least one sample:
    factor  answer  residual  solved  failures
    half    half    half         1/3  stops too soon on fooled; stalls on unsure

    No combination solves every sample.

    """
  with_tool(() => {
    expect run_command("--stop 5e-4 -t 5e-4 --details", input: input)
      == CommandResult { exit_code: 1, stdout: expected }
  })
}

test "with fixed, each combination makes its own count of corrections on every sample"
    with scenarios {
  input = """
    {half}{single}
    system easy
      2 0 = 1
      0 4 = 1
    system triple
      4 1 1 = 1
      1 3 1 = 0.25
      1 1 5 = 2

    """
  expected = """
    sample  factor  answer  residual    cost  corrections  misses by  outcome
    easy    half    half    half       2,180            3          0  solved
    easy    half    half    single     4,732            3          0  solved
    easy    half    single  single     2,084            1          0  solved
    easy    single  single  single     2,450            0          0  solved
    triple  half    half    half       4,654            3     5.5e-4  stalled: out of corrections
    triple  half    half    single    10,324            3     1.3e-4  stalled: out of corrections
    triple  half    single  single     4,552            1     2.7e-7  solved
    triple  single  single  single     6,122            0     1.9e-8  solved

    Tried 4 combinations on 2 samples, from 4 factorizations.

    These solve every sample:
    factor  answer  residual   cost  most corrections
    half    single  single    6,636                 1
    single  single  single    8,572                 0

    These fail on at least one sample:
    factor  answer  residual  solved  failures
    half    half    half         1/2  stalls on triple
    half    half    single       1/2  stalls on triple

    Cheapest: factor in half, answer in single, residual in single, at a cost of 6,636.
    Always make 1 correction. The dearest sample is triple, at 4,552.

    """
  with_tool(() => {
    expect run_command("--stop fixed -n 3 --details", input: input)
      == CommandResult { stdout: expected }
  })
}

test "a fixed count goes on past one that spoils a passing answer" with scenarios {
  input = """
    {half}
    system swings
      7 9 = 2
      4 1 = 4
    system slow
      7 9 = 6
      4 6 = 2

    """
  expected = """
    sample  factor  answer  residual   cost  corrections  misses by  outcome
    swings  half    half    half      2,740            4     3.7e-4  solved
    slow    half    half    half      2,740            4     3.3e-4  solved

    Tried 1 combination on 2 samples, from 2 factorizations.

    These solve every sample:
    factor  answer  residual   cost  most corrections
    half    half    half      5,480                 4

    Cheapest: factor in half, answer in half, residual in half, at a cost of 5,480.
    Always make 4 corrections. The dearest sample is swings, at 2,740.

    swings misses by 3.7e-4:
      x1 = 1.1728515625
      x2 = -0.68994140625

    slow misses by 3.3e-4:
      x1 = 2.998046875
      x2 = -1.6650390625

    """
  with_tool(() => {
    expect run_command("--stop fixed -t 5e-4 --details --answers", input: input)
      == CommandResult { stdout: expected }
  })
}

test "if no fixed count solves every sample, the trials are shown at the limit" with scenarios {
  input = """
    {half}
    system swings
      7 9 = 2
      4 1 = 4
    system slow
      7 9 = 6
      4 6 = 2

    """
  expected = """
    sample  factor  answer  residual   cost  corrections  misses by  outcome
    swings  half    half    half      2,180            3     1.3e-3  stalled: out of corrections
    slow    half    half    half      2,180            3     3.3e-4  solved

    Tried 1 combination on 2 samples, from 2 factorizations.

    These fail on at least one sample:
    factor  answer  residual  solved  failures
    half    half    half         1/2  stalls on swings

    No combination solves every sample.

    """
  with_tool(() => {
    expect run_command("--stop fixed -t 5e-4 -n 3 --details", input: input)
      == CommandResult { exit_code: 1, stdout: expected }
  })
}

test "a breakdown beyond the fixed count doesn't matter" with scenarios {
  input = """
    {bfloat}{half}
    system stiff
      131072 = 1024
    {pair}

    """
  expected = """
    sample  factor  answer  residual   cost  corrections  misses by  outcome
    stiff   bfloat  bfloat  bfloat       84            0          0  solved
    stiff   bfloat  bfloat  half         86            0          0  solved
    stiff   bfloat  half    half         88            0          0  solved
    stiff   half    half    half          8            0          -  overflow in the input
    pair    bfloat  bfloat  bfloat      348            0     4.9e-4  solved
    pair    bfloat  bfloat  half        352            0     4.9e-4  solved
    pair    bfloat  half    half        356            0     4.9e-4  solved
    pair    half    half    half      1,620            2     1.9e-4  solved

    Tried 4 combinations on 2 samples, from 3 factorizations.

    These solve every sample:
    factor  answer  residual  cost  most corrections
    bfloat  bfloat  bfloat     432                 0
    bfloat  bfloat  half       438                 0
    bfloat  half    half       444                 0

    These fail on at least one sample:
    factor  answer  residual  solved  failures
    half    half    half         1/2  overflows on stiff

    Cheapest: factor in bfloat, answer in bfloat, residual in bfloat, at a cost of 432.
    Always make 0 corrections. The dearest sample is pair, at 348.

    """
  with_tool(() => {
    expect run_command("--stop fixed -t 2e-3 -n 2 --details", input: input)
      == CommandResult { stdout: expected }
  })
}

test "a breakdown within the fixed count fails a trial whose answer passed" with scenarios {
  input = """
    {bfloat}{half}
    system stiff
      131072 = 1024
    {pair}

    """
  expected = """
    sample  factor  answer  residual   cost  corrections  misses by  outcome
    stiff   bfloat  bfloat  bfloat      340            2          0  solved
    stiff   bfloat  bfloat  half         86            0          0  overflow in the input
    stiff   bfloat  half    half         88            0          0  overflow in the input
    stiff   half    half    half          8            0          -  overflow in the input
    pair    bfloat  bfloat  bfloat    1,148            2     4.9e-4  stalled: out of corrections
    pair    bfloat  bfloat  half      1,328            2     4.9e-4  stalled: out of corrections
    pair    bfloat  half    half      1,324            2     5.5e-4  stalled: out of corrections
    pair    half    half    half      1,620            2     1.9e-4  solved

    Tried 4 combinations on 2 samples, from 3 factorizations.

    These fail on at least one sample:
    factor  answer  residual  solved  failures
    bfloat  bfloat  bfloat       1/2  stalls on pair
    bfloat  bfloat  half         0/2  overflows on stiff; stalls on pair
    bfloat  half    half         0/2  overflows on stiff; stalls on pair
    half    half    half         1/2  overflows on stiff

    No combination solves every sample.

    """
  with_tool(() => {
    expect run_command("--stop fixed -t 4e-4 -n 2 --details", input: input)
      == CommandResult { exit_code: 1, stdout: expected }
  })
}

const frame = "system frame\n4 2 2 = 14\n2 5 3 = 21\n2 3 6 = 26\n"

test "a fused format is charged once for each of a system's 11 pairs" with scenarios {
  input = "{fused(half, 30)}{frame}"
  expected = """
    sample  factor  answer  residual   cost  corrections  misses by  outcome
    frame   half    half    half      1,014            0          0  solved

    Tried 1 combination on 1 sample, from 1 factorization.

    These solve every sample:
    factor  answer  residual   cost  most corrections
    half    half    half      1,014                 0

    Cheapest: factor in half, answer in half, residual in half, at a cost of 1,014.
    {caution}

    frame misses by 0:
      x1 = 1
      x2 = 2
      x3 = 3

    """
  with_tool(() => {
    expect run_command("--details --answers", input: input) == CommandResult { stdout: expected }
  })
}

test "a fused instruction is used even if it's dearer than a multiply and an add" with scenarios {
  input = """
    {half}{half.replace("half", "dear fused=60")}
    {frame}
    system one
      2 = 1

    """
  expected = """
    sample  factor  answer  residual   cost  corrections  misses by  outcome
    frame   half    half    half      1,234            0          0  solved
    frame   half    half    dear      1,234            0          0  solved
    frame   half    dear    half      1,234            0          0  solved
    frame   half    dear    dear      1,234            0          0  solved
    frame   dear    half    half      1,344            0          0  solved
    frame   dear    half    dear      1,344            0          0  solved
    frame   dear    dear    half      1,344            0          0  solved
    frame   dear    dear    dear      1,344            0          0  solved
    one     half    half    half        122            0          0  solved
    one     half    half    dear        122            0          0  solved
    one     half    dear    half        122            0          0  solved
    one     half    dear    dear        122            0          0  solved
    one     dear    half    half        122            0          0  solved
    one     dear    half    dear        122            0          0  solved
    one     dear    dear    half        122            0          0  solved
    one     dear    dear    dear        122            0          0  solved

    Tried 8 combinations on 2 samples, from 4 factorizations.

    These solve every sample:
    factor  answer  residual   cost  most corrections
    half    half    half      1,356                 0
    half    half    dear      1,356                 0
    half    dear    half      1,356                 0
    half    dear    dear      1,356                 0
    dear    half    half      1,466                 0
    dear    half    dear      1,466                 0
    dear    dear    half      1,466                 0
    dear    dear    dear      1,466                 0

    Cheapest: factor in half, answer in half, residual in half, at a cost of 1,356.
    {caution}

    """
  with_tool(() => {
    expect run_command("--details", input: input) == CommandResult { stdout: expected }
  })
}

test "with fixed, one format may fuse for free while another doesn't fuse" with scenarios {
  input = """
    {fused(half, 0)}{single}
    {frame}
    system thirds
      2 1 = 1
      1 2 = 1

    """
  expected = """
    sample  factor  answer  residual    cost  corrections  misses by  outcome
    frame   half    half    half       8,484           20          0  solved
    frame   half    half    single    54,468           20          0  solved
    frame   half    single  single     3,702            1          0  solved
    frame   single  single  single     6,122            0          0  solved
    thirds  half    half    half       5,550           20     2.5e-4  stalled: out of corrections
    thirds  half    half    single    26,178           20     2.5e-4  stalled: out of corrections
    thirds  half    single  single     1,834            1     6.0e-8  solved
    thirds  single  single  single     2,450            0     3.0e-8  solved

    Tried 4 combinations on 2 samples, from 4 factorizations.

    These solve every sample:
    factor  answer  residual   cost  most corrections
    half    single  single    5,536                 1
    single  single  single    8,572                 0

    These fail on at least one sample:
    factor  answer  residual  solved  failures
    half    half    half         1/2  stalls on thirds
    half    half    single       1/2  stalls on thirds

    Cheapest: factor in half, answer in single, residual in single, at a cost of 5,536.
    Always make 1 correction. The dearest sample is frame, at 3,702.

    """
  with_tool(() => {
    expect run_command("--stop fixed --details", input: input) == CommandResult { stdout: expected }
  })
}

test "with a share, the residual is fused and the limit is still a multiply" with scenarios {
  input = "{fused(half, 30)}{fused(single, 170)}{frame}"
  expected = """
    sample  factor  answer  residual   cost  corrections  misses by  outcome
    frame   half    half    half      1,318            0          0  solved
    frame   half    half    single    2,904            0          0  solved
    frame   half    single  single    2,880            0          0  solved
    frame   single  single  single    6,946            0          0  solved

    Tried 4 combinations on 1 sample, from 2 factorizations.

    These solve every sample:
    factor  answer  residual   cost  most corrections
    half    half    half      1,318                 0
    half    single  single    2,880                 0
    half    half    single    2,904                 0
    single  single  single    6,946                 0

    Cheapest: factor in half, answer in half, residual in half, at a cost of 1,318.
    Allow 0 corrections. The dearest sample is frame, at 1,318.

    """
  with_tool(() => {
    expect run_command("--stop 5e-7 --details", input: input) == CommandResult { stdout: expected }
  })
}

test "a correction is still added at the price of an add" with scenarios {
  input = """
    {fused(half, 30)}{fused(single, 170)}
    system thirds
      2 1 = 1
      1 2 = 1

    """
  expected = """
    sample  factor  answer  residual   cost  corrections  misses by  outcome
    thirds  half    half    half      1,760            3     2.5e-4  stalled: the answer repeats
    thirds  half    half    single    2,564            2     2.5e-4  stalled: the answer repeats
    thirds  half    single  single    1,664            1     6.0e-8  solved
    thirds  single  single  single    2,210            0     3.0e-8  solved

    Tried 4 combinations on 1 sample, from 2 factorizations.

    These solve every sample:
    factor  answer  residual   cost  most corrections
    half    single  single    1,664                 1
    single  single  single    2,210                 0

    These fail on at least one sample:
    factor  answer  residual  solved  failures
    half    half    half         0/1  stalls on thirds
    half    half    single       0/1  stalls on thirds

    Cheapest: factor in half, answer in single, residual in single, at a cost of 1,664.
    {caution}

    thirds misses by 6.0e-8:
      x1 = 0.33333337306976318359375
      x2 = 0.333333313465118408203125

    """
  with_tool(() => {
    expect run_command("--details --answers", input: input) == CommandResult { stdout: expected }
  })
}

test "a mistake in a fused format exits with 2" with scenarios {
  (prices, message) = each(
    ("multiply=26 fused=-1", "fused has to be a whole number from 0 to 9223372036854775807"),
    ("multiply=26 fused=30 fused=30", "fused is set twice"),
    ("fused=30", "the format needs a value for multiply"),
  )
  input = "{half.replace("multiply=26", prices)}{frame}"
  with_tool(() => {
    expect run_command("", input: input) == refusal("standard input, line 1: {message}")
  })
}

test "fusing changes the arithmetic, and not just its price" with scenarios {
  with_tool(() => {
    expect run_command("--stop 0 --details", input: "{half}{large}").stdout
      .contains("0  overflow in the residual\n")
    expect run_command("--stop 0 --details", input: "{fused(half, 50)}{large}").stdout
      .contains("0  solved\n")
  })
}
