// Formats that have a fused multiply-add.
import server/scenarios { CommandResult, run_command }
import ./setup { caution, fused, half, large, refusal, single, third, with_tool }

const frame = "system frame\n4 2 2 = 14\n2 5 3 = 21\n2 3 6 = 26\n"

test "a fused format is charged once for each of a system's 11 pairs" with scenarios {
  input = "{fused(half, 30)}{frame}"
  expected = """
    sample  factor  answer  residual   cost  corrections  misses by  outcome
    frame   half    half    half      1,014            0          0  solved

    Tried 1 combination on 1 sample, from 1 factorization.

    These solve every sample:
    factor  answer  residual   cost  most corrections
    half    half    half      1,014                 0

    Cheapest: factor in half, answer in half, residual in half, at a cost of 1,014.
    {caution}

    frame misses by 0:
      x1 = 1
      x2 = 2
      x3 = 3

    """
  with_tool(() => {
    expect run_command("--details --answers", input: input) == CommandResult { stdout: expected }
  })
}

test "a fused instruction is used even if it's dearer than a multiply and an add" with scenarios {
  // The dear format is a half whose first setting is `fused`.
  input = """
    {half}{half.replace("half", "dear fused=60")}
    {frame}
    system one
      2 = 1

    """
  expected = """
    sample  factor  answer  residual   cost  corrections  misses by  outcome
    frame   half    half    half      1,234            0          0  solved
    frame   half    half    dear      1,234            0          0  solved
    frame   half    dear    half      1,234            0          0  solved
    frame   half    dear    dear      1,234            0          0  solved
    frame   dear    half    half      1,344            0          0  solved
    frame   dear    half    dear      1,344            0          0  solved
    frame   dear    dear    half      1,344            0          0  solved
    frame   dear    dear    dear      1,344            0          0  solved
    one     half    half    half        122            0          0  solved
    one     half    half    dear        122            0          0  solved
    one     half    dear    half        122            0          0  solved
    one     half    dear    dear        122            0          0  solved
    one     dear    half    half        122            0          0  solved
    one     dear    half    dear        122            0          0  solved
    one     dear    dear    half        122            0          0  solved
    one     dear    dear    dear        122            0          0  solved

    Tried 8 combinations on 2 samples, from 4 factorizations.

    These solve every sample:
    factor  answer  residual   cost  most corrections
    half    half    half      1,356                 0
    half    half    dear      1,356                 0
    half    dear    half      1,356                 0
    half    dear    dear      1,356                 0
    dear    half    half      1,466                 0
    dear    half    dear      1,466                 0
    dear    dear    half      1,466                 0
    dear    dear    dear      1,466                 0

    Cheapest: factor in half, answer in half, residual in half, at a cost of 1,356.
    {caution}

    """
  with_tool(() => {
    expect run_command("--details", input: input) == CommandResult { stdout: expected }
  })
}

test "a correction is still added at the price of an add" with scenarios {
  input = """
    {fused(half, 30)}{fused(single, 170)}
    system thirds
      2 1 = 1
      1 2 = 1

    """
  expected = """
    sample  factor  answer  residual   cost  corrections  misses by  outcome
    thirds  half    half    half      1,760            3     2.5e-4  stalled: the answer repeats
    thirds  half    half    single    2,564            2     2.5e-4  stalled: the answer repeats
    thirds  half    single  single    1,664            1     6.0e-8  solved
    thirds  single  single  single    2,210            0     3.0e-8  solved

    Tried 4 combinations on 1 sample, from 2 factorizations.

    These solve every sample:
    factor  answer  residual   cost  most corrections
    half    single  single    1,664                 1
    single  single  single    2,210                 0

    These fail on at least one sample:
    factor  answer  residual  solved  failures
    half    half    half         0/1  stalls on thirds
    half    half    single       0/1  stalls on thirds

    Cheapest: factor in half, answer in single, residual in single, at a cost of 1,664.
    {caution}

    thirds misses by 6.0e-8:
      x1 = 0.33333337306976318359375
      x2 = 0.333333313465118408203125

    """
  with_tool(() => {
    expect run_command("--details --answers", input: input) == CommandResult { stdout: expected }
  })
}

test "with fixed, one format may fuse for free while another doesn't fuse" with scenarios {
  input = """
    {fused(half, 0)}{single}
    {frame}
    system thirds
      2 1 = 1
      1 2 = 1

    """
  expected = """
    sample  factor  answer  residual    cost  corrections  misses by  outcome
    frame   half    half    half       8,484           20          0  solved
    frame   half    half    single    54,468           20          0  solved
    frame   half    single  single     3,702            1          0  solved
    frame   single  single  single     6,122            0          0  solved
    thirds  half    half    half       5,550           20     2.5e-4  stalled: out of corrections
    thirds  half    half    single    26,178           20     2.5e-4  stalled: out of corrections
    thirds  half    single  single     1,834            1     6.0e-8  solved
    thirds  single  single  single     2,450            0     3.0e-8  solved

    Tried 4 combinations on 2 samples, from 4 factorizations.

    These solve every sample:
    factor  answer  residual   cost  most corrections
    half    single  single    5,536                 1
    single  single  single    8,572                 0

    These fail on at least one sample:
    factor  answer  residual  solved  failures
    half    half    half         1/2  stalls on thirds
    half    half    single       1/2  stalls on thirds

    Cheapest: factor in half, answer in single, residual in single, at a cost of 5,536.
    Always make 1 correction. The dearest sample is frame, at 3,702.

    """
  with_tool(() => {
    expect run_command("--stop fixed --details", input: input) == CommandResult { stdout: expected }
  })
}

test "with a share, the residual is fused and the threshold is still a multiply" with scenarios {
  input = "{fused(half, 30)}{fused(single, 170)}{frame}"
  expected = """
    sample  factor  answer  residual   cost  corrections  misses by  outcome
    frame   half    half    half      1,318            0          0  solved
    frame   half    half    single    2,904            0          0  solved
    frame   half    single  single    2,880            0          0  solved
    frame   single  single  single    6,946            0          0  solved

    Tried 4 combinations on 1 sample, from 2 factorizations.

    These solve every sample:
    factor  answer  residual   cost  most corrections
    half    half    half      1,318                 0
    half    single  single    2,880                 0
    half    half    single    2,904                 0
    single  single  single    6,946                 0

    Cheapest: factor in half, answer in half, residual in half, at a cost of 1,318.
    Allow 0 corrections. The dearest sample is frame, at 1,318.

    """
  with_tool(() => {
    expect run_command("--stop 5e-7 --details", input: input) == CommandResult { stdout: expected }
  })
}

test "fusing changes the arithmetic, and not just its price" with scenarios {
  with_tool(() => {
    expect run_command("--stop 0 --details", input: "{half}{large}").stdout
      .contains("0  overflow in the residual\n")
    expect run_command("--stop 0 --details", input: "{fused(half, 50)}{large}").stdout
      .contains("0  solved\n")
  })
}

test "a fused residual can show a miss that keeps the device from stopping" with scenarios {
  input = "{fused(half, 30)}{large}{third}"
  expected = """
    sample  factor  answer  residual  cost  corrections  misses by  outcome
    large   half    half    half       594            0          0  solved
    third   half    half    half       346            1     2.5e-4  stalled: the answer repeats

    Tried 1 combination on 2 samples, from 2 factorizations.

    These fail on at least one sample:
    factor  answer  residual  solved  failures
    half    half    half         1/2  stalls on third

    No combination solves every sample.

    """
  with_tool(() => {
    expect run_command("--stop 1e-9 -t 1e-3 -n 4 --details", input: input)
      == CommandResult { exit_code: 1, stdout: expected }
  })
}

test "a mistake in a fused format exits with 2" with scenarios {
  (prices, message) = each(
    ("multiply=26 fused=-1", "fused has to be a whole number from 0 to 9223372036854775807"),
    ("multiply=26 fused=30 fused=30", "fused is set twice"),
    ("fused=30", "the format needs a value for multiply"),
  )
  input = "{half.replace("multiply=26", prices)}{frame}"
  with_tool(() => {
    expect run_command("", input: input) == refusal("standard input, line 1: {message}")
  })
}
