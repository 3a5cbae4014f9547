// These tests run the real main on a simulated machine.
import server/scenarios { CommandResult, run_command, start_command, write_file }
import ./command/setup {
  bfloat, caution, double, fused, half, large, pair, refusal, single, springs, third, three_formats,
  with_tool,
}

// In doubles, the answer takes four converts and a division: 4 * 24 + 2,400. From a half's factors,
// it costs 8 + 24 to load and 8 + 90 + 24 to solve. The correction then costs 24 to load the
// matrix, 620 + 190 for the residual, 8 + 90 + 24 to solve and 190 to add.
test "the cheapest combination is recommended, with costs worked by hand" with scenarios {
  expected = """
    Tried 4 combinations on 1 sample, from 2 factorizations.

    These solve every sample:
    factor  answer  residual   cost  most corrections
    half    double  double    1,300                 1
    double  double  double    2,496                 0

    These fail on at least one sample:
    factor  answer  residual  solved  failures
    half    half    half         0/1  stalls on third
    half    half    double       0/1  stalls on third

    Cheapest: factor in half, answer in double, residual in double, at a cost of 1,300.
    {caution}

    """
  with_tool(() => {
    expect run_command("formats third") == CommandResult { stdout: expected }
    expect run_command("", input: "{third}{half}{double}") == CommandResult { stdout: expected }
  })
}

test "if nothing solves every sample, each kind of failure is listed" with scenarios {
  input = """
    {half}
    system third
      3 = 1
    system huge
      1e9 = 1
    system easy
      2 = 1
    system flat
      0 = 1
    system seventh
      7 = 1

    """
  expected = """
    Tried 1 combination on 5 samples, from 4 factorizations.

    These fail on at least one sample:
    factor  answer  residual  solved  failures
    half    half    half         1/5  stalls on third and 1 more; overflows on huge; has a zero pivot on flat

    No combination solves every sample.

    """
  with_tool(() => {
    expect run_command("", input: input) == CommandResult { exit_code: 1, stdout: expected }
  })
}

test "--details lists each trial's outcome and exact residual" with scenarios {
  // A half's third is 1365 / 4096, which misses by 2^-12. After a correction, it misses by 2^-24.
  expected = """
    sample  factor  answer  residual   cost  corrections  misses by  outcome
    third   half    half    half        302            1     2.5e-4  stalled: the answer repeats
    third   half    half    double    1,126            1     2.5e-4  stalled: the answer repeats
    third   half    double  double    1,300            1     6.0e-8  solved
    third   double  double  double    2,496            0    5.6e-17  solved

    Tried
    """
  with_tool(() => {
    expect run_command("formats third --details").stdout.starts_with(expected)
    expect run_command("formats third --details -n 0").stdout
      .contains("2.5e-4  stalled: out of corrections\n")
    broken =
      run_command("--details", input: "{half}{single}system a\n1e9 = 1\nsystem b\n0 = 1").stdout
    expect broken.contains("-  overflow in the input\n") and broken.contains("-  zero pivot\n")
  })
}

test "--answers prints the recommended combination's answers, if there is one" with scenarios {
  with_tool(() => {
    expect run_command("formats third --answers").stdout.ends_with(
      "of 1,300.\n{caution}\n\nthird misses by 6.0e-8:\n  x1 = 0.333333313465118408203125\n"
    )
    expect run_command("formats third --answers -t 0") == run_command("formats third -t 0")
  })
}

test "a reader that goes away ends the tool with 141" with scenarios {
  with_tool(() => {
    process = start_command("formats third")
    process.close_output()
    expect process.wait_for_exit(1m) == 141
  })
}

test "with a share, the report says how many corrections to allow" with scenarios {
  input = """
    {half}{single}
    system bridge
      4 1 = 1
      1 3 = 0.25
    {pair}

    """
  expected = """
    sample  factor  answer  residual   cost  corrections  misses by  outcome
    bridge  half    half    half        734            0          0  solved
    bridge  half    half    single    1,770            0          0  solved
    bridge  half    single  single    1,754            0          0  solved
    bridge  single  single  single    3,624            0          0  solved
    pair    half    half    half      1,854            2     1.9e-4  stalled: the answer repeats
    pair    half    half    single    4,546            2     2.2e-4  stalled: the answer repeats
    pair    half    single  single    3,258            1     1.5e-8  solved
    pair    single  single  single    3,624            0     1.5e-8  solved

    Tried 4 combinations on 2 samples, from 4 factorizations.

    These solve every sample:
    factor  answer  residual   cost  most corrections
    half    single  single    5,012                 1
    single  single  single    7,248                 0

    These fail on at least one sample:
    factor  answer  residual  solved  failures
    half    half    half         1/2  stalls on pair
    half    half    single       1/2  stalls on pair

    Cheapest: factor in half, answer in single, residual in single, at a cost of 5,012.
    Allow 1 correction. The dearest sample is pair, at 3,258.

    bridge misses by 0:
      x1 = 0.25
      x2 = 0

    pair misses by 1.5e-8:
      x1 = 0.0909090936183929443359375
      x2 = 0.63636362552642822265625

    """
  with_tool(() => {
    expect run_command("--stop 5e-7 --details --answers", input: input)
      == CommandResult { stdout: expected }
  })
}

test "a share can stop the device too soon, or fail to stop it at a passing answer" with scenarios {
  input = """
    {half}
    system fooled
      9 6 = 3
      6 5 = 9
    system unsure
      6 2 = 7
      8 9 = 7
    system fine
      4 9 = 4
      3 4 = 7

    """
  expected = """
    sample  factor  answer  residual   cost  corrections  misses by  outcome
    fooled  half    half    half        734            0     1.4e-3  stopped too soon
    unsure  half    half    half      1,294            1     4.6e-4  stalled: the answer repeats
    fine    half    half    half      1,294            1     2.8e-4  solved

    Tried 1 combination on 3 samples, from 3 factorizations.

    These fail on at least one sample:
    factor  answer  residual  solved  failures
    half    half    half         1/3  stops too soon on fooled; stalls on unsure

    No combination solves every sample.

    """
  with_tool(() => {
    expect run_command("--stop 5e-4 -t 5e-4 --details", input: input)
      == CommandResult { exit_code: 1, stdout: expected }
  })
}

test "with fixed, each combination makes its own count of corrections on every sample"
    with scenarios {
  input = """
    {half}{single}
    system easy
      2 0 = 1
      0 4 = 1
    system triple
      4 1 1 = 1
      1 3 1 = 0.25
      1 1 5 = 2

    """
  expected = """
    sample  factor  answer  residual    cost  corrections  misses by  outcome
    easy    half    half    half       2,180            3          0  solved
    easy    half    half    single     4,732            3          0  solved
    easy    half    single  single     2,084            1          0  solved
    easy    single  single  single     2,450            0          0  solved
    triple  half    half    half       4,654            3     5.5e-4  stalled: out of corrections
    triple  half    half    single    10,324            3     1.3e-4  stalled: out of corrections
    triple  half    single  single     4,552            1     2.7e-7  solved
    triple  single  single  single     6,122            0     1.9e-8  solved

    Tried 4 combinations on 2 samples, from 4 factorizations.

    These solve every sample:
    factor  answer  residual   cost  most corrections
    half    single  single    6,636                 1
    single  single  single    8,572                 0

    These fail on at least one sample:
    factor  answer  residual  solved  failures
    half    half    half         1/2  stalls on triple
    half    half    single       1/2  stalls on triple

    Cheapest: factor in half, answer in single, residual in single, at a cost of 6,636.
    Always make 1 correction. The dearest sample is triple, at 4,552.

    """
  with_tool(() => {
    expect run_command("--stop fixed -n 3 --details", input: input)
      == CommandResult { stdout: expected }
  })
}

test "a fixed count goes on past one that spoils a passing answer" with scenarios {
  input = """
    {half}
    system swings
      7 9 = 2
      4 1 = 4
    system slow
      7 9 = 6
      4 6 = 2

    """
  expected = """
    sample  factor  answer  residual   cost  corrections  misses by  outcome
    swings  half    half    half      2,740            4     3.7e-4  solved
    slow    half    half    half      2,740            4     3.3e-4  solved

    Tried 1 combination on 2 samples, from 2 factorizations.

    These solve every sample:
    factor  answer  residual   cost  most corrections
    half    half    half      5,480                 4

    Cheapest: factor in half, answer in half, residual in half, at a cost of 5,480.
    Always make 4 corrections. The dearest sample is swings, at 2,740.

    swings misses by 3.7e-4:
      x1 = 1.1728515625
      x2 = -0.68994140625

    slow misses by 3.3e-4:
      x1 = 2.998046875
      x2 = -1.6650390625

    """
  with_tool(() => {
    expect run_command("--stop fixed -t 5e-4 --details --answers", input: input)
      == CommandResult { stdout: expected }
  })
}

test "if no fixed count solves every sample, the trials are shown at the limit" with scenarios {
  input = """
    {half}
    system swings
      7 9 = 2
      4 1 = 4
    system slow
      7 9 = 6
      4 6 = 2

    """
  expected = """
    sample  factor  answer  residual   cost  corrections  misses by  outcome
    swings  half    half    half      2,180            3     1.3e-3  stalled: out of corrections
    slow    half    half    half      2,180            3     3.3e-4  solved

    Tried 1 combination on 2 samples, from 2 factorizations.

    These fail on at least one sample:
    factor  answer  residual  solved  failures
    half    half    half         1/2  stalls on swings

    No combination solves every sample.

    """
  with_tool(() => {
    expect run_command("--stop fixed -t 5e-4 -n 3 --details", input: input)
      == CommandResult { exit_code: 1, stdout: expected }
  })
}

test "a breakdown beyond the fixed count doesn't matter" with scenarios {
  input = """
    {bfloat}{half}
    system stiff
      131072 = 1024
    {pair}

    """
  expected = """
    sample  factor  answer  residual   cost  corrections  misses by  outcome
    stiff   bfloat  bfloat  bfloat       84            0          0  solved
    stiff   bfloat  bfloat  half         86            0          0  solved
    stiff   bfloat  half    half         88            0          0  solved
    stiff   half    half    half          8            0          -  overflow in the input
    pair    bfloat  bfloat  bfloat      348            0     4.9e-4  solved
    pair    bfloat  bfloat  half        352            0     4.9e-4  solved
    pair    bfloat  half    half        356            0     4.9e-4  solved
    pair    half    half    half      1,620            2     1.9e-4  solved

    Tried 4 combinations on 2 samples, from 3 factorizations.

    These solve every sample:
    factor  answer  residual  cost  most corrections
    bfloat  bfloat  bfloat     432                 0
    bfloat  bfloat  half       438                 0
    bfloat  half    half       444                 0

    These fail on at least one sample:
    factor  answer  residual  solved  failures
    half    half    half         1/2  overflows on stiff

    Cheapest: factor in bfloat, answer in bfloat, residual in bfloat, at a cost of 432.
    Always make 0 corrections. The dearest sample is pair, at 348.

    """
  with_tool(() => {
    expect run_command("--stop fixed -t 2e-3 -n 2 --details", input: input)
      == CommandResult { stdout: expected }
  })
}

test "a breakdown within the fixed count fails a trial whose answer passed" with scenarios {
  input = """
    {bfloat}{half}
    system stiff
      131072 = 1024
    {pair}

    """
  expected = """
    sample  factor  answer  residual   cost  corrections  misses by  outcome
    stiff   bfloat  bfloat  bfloat      340            2          0  solved
    stiff   bfloat  bfloat  half         86            0          0  overflow in the input
    stiff   bfloat  half    half         88            0          0  overflow in the input
    stiff   half    half    half          8            0          -  overflow in the input
    pair    bfloat  bfloat  bfloat    1,148            2     4.9e-4  stalled: out of corrections
    pair    bfloat  bfloat  half      1,328            2     4.9e-4  stalled: out of corrections
    pair    bfloat  half    half      1,324            2     5.5e-4  stalled: out of corrections
    pair    half    half    half      1,620            2     1.9e-4  solved

    Tried 4 combinations on 2 samples, from 3 factorizations.

    These fail on at least one sample:
    factor  answer  residual  solved  failures
    bfloat  bfloat  bfloat       1/2  stalls on pair
    bfloat  bfloat  half         0/2  overflows on stiff; stalls on pair
    bfloat  half    half         0/2  overflows on stiff; stalls on pair
    half    half    half         1/2  overflows on stiff

    No combination solves every sample.

    """
  with_tool(() => {
    expect run_command("--stop fixed -t 4e-4 -n 2 --details", input: input)
      == CommandResult { exit_code: 1, stdout: expected }
  })
}

test "of equally dear samples, the first is named" with scenarios {
  input = "{half}system small\n2 = 1\nsystem b\n2 0 = 1\n0 2 = 1\nsystem a\n4 0 = 1\n0 4 = 1"
  with_tool(() => {
    expect run_command("--stop 0", input: input).stdout
      .ends_with(".\nAllow 0 corrections. The dearest sample is b, at 734.\n")
  })
}

const frame = "system frame\n4 2 2 = 14\n2 5 3 = 21\n2 3 6 = 26\n"

test "a fused format is charged once for each of a system's 11 pairs" with scenarios {
  input = "{fused(half, 30)}{frame}"
  expected = """
    sample  factor  answer  residual   cost  corrections  misses by  outcome
    frame   half    half    half      1,014            0          0  solved

    Tried 1 combination on 1 sample, from 1 factorization.

    These solve every sample:
    factor  answer  residual   cost  most corrections
    half    half    half      1,014                 0

    Cheapest: factor in half, answer in half, residual in half, at a cost of 1,014.
    {caution}

    frame misses by 0:
      x1 = 1
      x2 = 2
      x3 = 3

    """
  with_tool(() => {
    expect run_command("--details --answers", input: input) == CommandResult { stdout: expected }
  })
}

test "a fused instruction is used even if it's dearer than a multiply and an add" with scenarios {
  input = """
    {half}{half.replace("half", "dear fused=60")}
    {frame}
    system one
      2 = 1

    """
  expected = """
    sample  factor  answer  residual   cost  corrections  misses by  outcome
    frame   half    half    half      1,234            0          0  solved
    frame   half    half    dear      1,234            0          0  solved
    frame   half    dear    half      1,234            0          0  solved
    frame   half    dear    dear      1,234            0          0  solved
    frame   dear    half    half      1,344            0          0  solved
    frame   dear    half    dear      1,344            0          0  solved
    frame   dear    dear    half      1,344            0          0  solved
    frame   dear    dear    dear      1,344            0          0  solved
    one     half    half    half        122            0          0  solved
    one     half    half    dear        122            0          0  solved
    one     half    dear    half        122            0          0  solved
    one     half    dear    dear        122            0          0  solved
    one     dear    half    half        122            0          0  solved
    one     dear    half    dear        122            0          0  solved
    one     dear    dear    half        122            0          0  solved
    one     dear    dear    dear        122            0          0  solved

    Tried 8 combinations on 2 samples, from 4 factorizations.

    These solve every sample:
    factor  answer  residual   cost  most corrections
    half    half    half      1,356                 0
    half    half    dear      1,356                 0
    half    dear    half      1,356                 0
    half    dear    dear      1,356                 0
    dear    half    half      1,466                 0
    dear    half    dear      1,466                 0
    dear    dear    half      1,466                 0
    dear    dear    dear      1,466                 0

    Cheapest: factor in half, answer in half, residual in half, at a cost of 1,356.
    {caution}

    """
  with_tool(() => {
    expect run_command("--details", input: input) == CommandResult { stdout: expected }
  })
}

test "with fixed, one format may fuse for free while another doesn't fuse" with scenarios {
  input = """
    {fused(half, 0)}{single}
    {frame}
    system thirds
      2 1 = 1
      1 2 = 1

    """
  expected = """
    sample  factor  answer  residual    cost  corrections  misses by  outcome
    frame   half    half    half       8,484           20          0  solved
    frame   half    half    single    54,468           20          0  solved
    frame   half    single  single     3,702            1          0  solved
    frame   single  single  single     6,122            0          0  solved
    thirds  half    half    half       5,550           20     2.5e-4  stalled: out of corrections
    thirds  half    half    single    26,178           20     2.5e-4  stalled: out of corrections
    thirds  half    single  single     1,834            1     6.0e-8  solved
    thirds  single  single  single     2,450            0     3.0e-8  solved

    Tried 4 combinations on 2 samples, from 4 factorizations.

    These solve every sample:
    factor  answer  residual   cost  most corrections
    half    single  single    5,536                 1
    single  single  single    8,572                 0

    These fail on at least one sample:
    factor  answer  residual  solved  failures
    half    half    half         1/2  stalls on thirds
    half    half    single       1/2  stalls on thirds

    Cheapest: factor in half, answer in single, residual in single, at a cost of 5,536.
    Always make 1 correction. The dearest sample is frame, at 3,702.

    """
  with_tool(() => {
    expect run_command("--stop fixed --details", input: input) == CommandResult { stdout: expected }
  })
}

test "with a share, the residual is fused and the limit is still a multiply" with scenarios {
  input = "{fused(half, 30)}{fused(single, 170)}{frame}"
  expected = """
    sample  factor  answer  residual   cost  corrections  misses by  outcome
    frame   half    half    half      1,318            0          0  solved
    frame   half    half    single    2,904            0          0  solved
    frame   half    single  single    2,880            0          0  solved
    frame   single  single  single    6,946            0          0  solved

    Tried 4 combinations on 1 sample, from 2 factorizations.

    These solve every sample:
    factor  answer  residual   cost  most corrections
    half    half    half      1,318                 0
    half    single  single    2,880                 0
    half    half    single    2,904                 0
    single  single  single    6,946                 0

    Cheapest: factor in half, answer in half, residual in half, at a cost of 1,318.
    Allow 0 corrections. The dearest sample is frame, at 1,318.

    """
  with_tool(() => {
    expect run_command("--stop 5e-7 --details", input: input) == CommandResult { stdout: expected }
  })
}

test "a correction is still added at the price of an add" with scenarios {
  input = """
    {fused(half, 30)}{fused(single, 170)}
    system thirds
      2 1 = 1
      1 2 = 1

    """
  expected = """
    sample  factor  answer  residual   cost  corrections  misses by  outcome
    thirds  half    half    half      1,760            3     2.5e-4  stalled: the answer repeats
    thirds  half    half    single    2,564            2     2.5e-4  stalled: the answer repeats
    thirds  half    single  single    1,664            1     6.0e-8  solved
    thirds  single  single  single    2,210            0     3.0e-8  solved

    Tried 4 combinations on 1 sample, from 2 factorizations.

    These solve every sample:
    factor  answer  residual   cost  most corrections
    half    single  single    1,664                 1
    single  single  single    2,210                 0

    These fail on at least one sample:
    factor  answer  residual  solved  failures
    half    half    half         0/1  stalls on thirds
    half    half    single       0/1  stalls on thirds

    Cheapest: factor in half, answer in single, residual in single, at a cost of 1,664.
    {caution}

    thirds misses by 6.0e-8:
      x1 = 0.33333337306976318359375
      x2 = 0.333333313465118408203125

    """
  with_tool(() => {
    expect run_command("--details --answers", input: input) == CommandResult { stdout: expected }
  })
}

test "a mistake in a fused format exits with 2" with scenarios {
  (prices, message) = each(
    ("multiply=26 fused=-1", "fused has to be a whole number from 0 to 9223372036854775807"),
    ("multiply=26 fused=30 fused=30", "fused is set twice"),
    ("fused=30", "the format needs a value for multiply"),
  )
  input = "{half.replace("multiply=26", prices)}{frame}"
  with_tool(() => {
    expect run_command("", input: input) == refusal("standard input, line 1: {message}")
  })
}

test "fusing changes the arithmetic, and not just its price" with scenarios {
  with_tool(() => {
    expect run_command("--stop 0 --details", input: "{half}{large}").stdout
      .contains("0  overflow in the residual\n")
    expect run_command("--stop 0 --details", input: "{fused(half, 50)}{large}").stdout
      .contains("0  solved\n")
  })
}

test "by default, a recommendation is followed by a caution, and then by any answers"
    with scenarios {
  expected = """
    Tried 10 combinations on 1 sample, from 2 factorizations.

    These solve every sample:
    factor  answer  residual   cost  most corrections
    bfloat  bfloat  bfloat      864                 0
    bfloat  bfloat  half        870                 0
    bfloat  half    half        876                 0
    bfloat  bfloat  single      888                 0
    bfloat  half    single      894                 0
    bfloat  single  single      912                 0
    single  single  single    6,122                 0

    These fail on at least one sample:
    factor  answer  residual  solved  failures
    half    half    half         0/1  overflows on springs
    half    half    single       0/1  overflows on springs
    half    single  single       0/1  overflows on springs

    Cheapest: factor in bfloat, answer in bfloat, residual in bfloat, at a cost of 864.
    {caution}

    springs misses by 7.9e-3:
      x1 = 0.003936767578125
      x2 = 0.0091552734375
      x3 = 0.0137939453125

    """
  with_tool(() => {
    write_file("device.txt", three_formats)
    write_file("springs.txt", springs)
    expect run_command("-t 1e-2 --answers device.txt springs.txt")
      == CommandResult { stdout: expected }
  })
}

test "there's no caution if nothing is recommended" with scenarios {
  expected = """
    Tried 1 combination on 1 sample, from 1 factorization.

    These fail on at least one sample:
    factor  answer  residual  solved  failures
    bfloat  bfloat  bfloat       0/1  stalls on pair

    No combination solves every sample.

    """
  with_tool(() => {
    expect run_command("--stop exact", input: "{bfloat}{pair}")
      == CommandResult { exit_code: 1, stdout: expected }
  })
}

type Rule = left_out | exact | fixed | share

test "every recommendation is followed by how to stop, or else by the caution" (
  rule: Rule,
  coefficient: i8,
  constant: i8,
  shows_more: Bool,
) with scenarios {
  (option, advice) = match rule {
    :left_out => ("", caution)
    :exact => ("--stop exact", caution)
    :fixed => ("--stop fixed", "Always make ")
    :share => ("--stop 5e-7", "Allow ")
  }

  flags = if shows_more { "--details --answers" } else { "" }
  with_tool(() => {
    done = run_command(
      "{option} {flags}",
      input: "{three_formats}system a\n{coefficient} = {constant}\n",
    )
    lines = done.stdout.lines()
    recommended_at = lines.find_where(line => line.starts_with("Cheapest: "))
    expect done.exit_code == if recommended_at is none { 1 } else { 0 }
    if recommended_at is some(at) { expect (lines.get(at + 1) else "").starts_with(advice) }
    expect lines.count(line => line == caution) == Int(done.exit_code == 0 and advice == caution)
  })
}

test "the tolerance limits the residual, and not the error in the answer" with scenarios {
  near = "system near\n1 1.0039 = 2.0039\n1 1.00391 = 2.00391\n"
  singular = "system singular\n0.1 0.3 = 0.4\n0.3 0.9 = 1.2\n"
  expected = """
    Tried 1 combination on 1 sample, from 1 factorization.

    These solve every sample:
    factor  answer  residual   cost  most corrections
    single  single  single    2,450                 0

    Cheapest: factor in single, answer in single, residual in single, at a cost of 2,450.
    {caution}

    """
  with_tool(() => {
    expect run_command("--stop exact -n 100000", input: "{single}{near}")
      == CommandResult { stdout: expected }
    expect run_command("--answers", input: "{three_formats}{near}").stdout
      .ends_with("by 7.0e-8:\n  x1 = 0.9879047870635986328125\n  x2 = 1.012048244476318359375\n")
    expect run_command("--answers", input: "{three_formats}{singular}").stdout
      .ends_with("by 0:\n  x1 = 4\n  x2 = 0\n")
  })
}
