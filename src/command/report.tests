// What the report says: its summary, its advice on stopping, --details and --answers.
import server/scenarios { CommandResult, run_command, start_command, write_file }
import ./setup {
  bfloat, caution, double, half, large, pair, single, springs, third, three_formats, with_tool,
}

// In doubles, the answer takes four converts and a division: 4 * 24 + 2,400. From a half's factors,
// it costs 8 + 24 to load and 8 + 90 + 24 to solve. The correction then costs 24 to load the
// matrix, 620 + 190 for the residual, 8 + 90 + 24 to solve and 190 to add.
test "the cheapest combination is recommended, with costs worked by hand" with scenarios {
  expected = """
    Tried 4 combinations on 1 sample, from 2 factorizations.

    These solve every sample:
    factor  answer  residual   cost  most corrections
    half    double  double    1,300                 1
    double  double  double    2,496                 0

    These fail on at least one sample:
    factor  answer  residual  solved  failures
    half    half    half         0/1  stalls on third
    half    half    double       0/1  stalls on third

    Cheapest: factor in half, answer in double, residual in double, at a cost of 1,300.
    {caution}

    """
  with_tool(() => {
    expect run_command("formats third") == CommandResult { stdout: expected }
    expect run_command("", input: "{third}{half}{double}") == CommandResult { stdout: expected }
  })
}

test "a tie goes to the fewest bits and then to the first, which heads the table" with scenarios {
  input = """
    format wide exponent=8 fraction=10 add=1 multiply=1 divide=1 convert=1
    format first exponent=5 fraction=10 add=1 multiply=1 divide=1 convert=1
    format later exponent=4 fraction=11 add=1 multiply=1 divide=1 convert=1
    system one
      2 = 1

    """
  expected = """
    Tried 15 combinations on 1 sample, from 3 factorizations.

    These solve every sample:
    factor  answer  residual  cost  most corrections
    first   first   first        5                 0
    wide    wide    wide         5                 0
    wide    wide    first        5                 0
    wide    wide    later        5                 0
    wide    first   wide         5                 0
    wide    first   first        5                 0
    wide    first   later        5                 0
    wide    later   later        5                 0
    first   wide    wide         5                 0
    first   wide    first        5                 0
    first   wide    later        5                 0
    first   first   wide         5                 0
    first   first   later        5                 0
    first   later   later        5                 0
    later   later   later        5                 0

    Cheapest: factor in first, answer in first, residual in first, at a cost of 5.
    {caution}

    """
  with_tool(() => {
    expect run_command("-t 0", input: input) == CommandResult { stdout: expected }
  })
}

test "if nothing solves every sample, each kind of failure is listed" with scenarios {
  input = """
    {half}
    system third
      3 = 1
    system huge
      1e9 = 1
    system easy
      2 = 1
    system flat
      0 = 1
    system seventh
      7 = 1

    """
  expected = """
    Tried 1 combination on 5 samples, from 4 factorizations.

    These fail on at least one sample:
    factor  answer  residual  solved  failures
    half    half    half         1/5  stalls on third and 1 more; overflows on huge; has a zero pivot on flat

    No combination solves every sample.

    """
  with_tool(() => {
    expect run_command("", input: input) == CommandResult { exit_code: 1, stdout: expected }
  })
}

test "by default, a recommendation is followed by a caution, and then by any answers"
    with scenarios {
  expected = """
    Tried 10 combinations on 1 sample, from 2 factorizations.

    These solve every sample:
    factor  answer  residual   cost  most corrections
    bfloat  bfloat  bfloat      864                 0
    bfloat  bfloat  half        870                 0
    bfloat  half    half        876                 0
    bfloat  bfloat  single      888                 0
    bfloat  half    single      894                 0
    bfloat  single  single      912                 0
    single  single  single    6,122                 0

    These fail on at least one sample:
    factor  answer  residual  solved  failures
    half    half    half         0/1  overflows on springs
    half    half    single       0/1  overflows on springs
    half    single  single       0/1  overflows on springs

    Cheapest: factor in bfloat, answer in bfloat, residual in bfloat, at a cost of 864.
    {caution}

    springs misses by 7.9e-3:
      x1 = 0.003936767578125
      x2 = 0.0091552734375
      x3 = 0.0137939453125

    """
  with_tool(() => {
    write_file("device.txt", three_formats)
    write_file("springs.txt", springs)
    expect run_command("-t 1e-2 --answers device.txt springs.txt")
      == CommandResult { stdout: expected }
  })
}

test "there's no caution if nothing is recommended" with scenarios {
  expected = """
    Tried 1 combination on 1 sample, from 1 factorization.

    These fail on at least one sample:
    factor  answer  residual  solved  failures
    bfloat  bfloat  bfloat       0/1  stalls on pair

    No combination solves every sample.

    """
  with_tool(() => {
    expect run_command("--stop exact", input: "{bfloat}{pair}")
      == CommandResult { exit_code: 1, stdout: expected }
  })
}

test "of equally dear samples, the first is named" with scenarios {
  input = "{half}system small\n2 = 1\nsystem b\n2 0 = 1\n0 2 = 1\nsystem a\n4 0 = 1\n0 4 = 1"
  with_tool(() => {
    expect run_command("--stop 0", input: input).stdout
      .ends_with(".\nAllow 0 corrections. The dearest sample is b, at 734.\n")
  })
}

type Rule = left_out | exact | fixed | share

test "every recommendation is followed by how to stop, or else by the caution" (
  rule: Rule,
  coefficient: i8,
  constant: i8,
  shows_more: Bool,
) with scenarios {
  (option, advice) = match rule {
    :left_out => ("", caution)
    :exact => ("--stop exact", caution)
    :fixed => ("--stop fixed", "Always make ")
    :share => ("--stop 5e-7", "Allow ")
  }

  flags = if shows_more { "--details --answers" } else { "" }
  with_tool(() => {
    done = run_command(
      "{option} {flags}",
      input: "{three_formats}system a\n{coefficient} = {constant}\n",
    )
    lines = done.stdout.lines()
    recommended_at = lines.find_where(line => line.starts_with("Cheapest: "))
    expect done.exit_code == if recommended_at is none { 1 } else { 0 }
    if recommended_at is some(at) { expect (lines.get(at + 1) else "").starts_with(advice) }
    expect lines.count(line => line == caution) == Int(done.exit_code == 0 and advice == caution)
  })
}

test "--details lists each trial's outcome and exact residual" with scenarios {
  // A half's third is 1365 / 4096, which misses by 2^-12. After a correction, it misses by 2^-24.
  expected = """
    sample  factor  answer  residual   cost  corrections  misses by  outcome
    third   half    half    half        302            1     2.5e-4  stalled: the answer repeats
    third   half    half    double    1,126            1     2.5e-4  stalled: the answer repeats
    third   half    double  double    1,300            1     6.0e-8  solved
    third   double  double  double    2,496            0    5.6e-17  solved

    Tried
    """
  with_tool(() => {
    expect run_command("formats third --details").stdout.starts_with(expected)
    expect run_command("formats third --details -n 0").stdout
      .contains("2.5e-4  stalled: out of corrections\n")
    broken =
      run_command("--details", input: "{half}{single}system a\n1e9 = 1\nsystem b\n0 = 1").stdout
    expect broken.contains("-  overflow in the input\n") and broken.contains("-  zero pivot\n")
  })
}

// Each of these ends differently in halves.
const troubles = """
  {half}
  system flat
    1 2 = 1
    2 4 = 1
  system grows
    1 40000 = 1
    1 -40000 = 1
  system uneven
    1 0 = 0.001
    0 0.00001 = 0.001
  system far
    0.5 = 60000
  {large}{third}

  """

test "--details says at which step each trial broke down" with scenarios {
  expected = """
    sample  factor  answer  residual  cost  corrections  misses by  outcome
    flat    half    half    half       172            0          -  zero pivot
    grows   half    half    half       172            0          -  overflow in the factorization
    uneven  half    half    half       344            0          -  overflow in the substitution
    far     half    half    half       122            0          -  overflow in the answer
    large   half    half    half       500            0          0  solved
    third   half    half    half       302            1     2.5e-4  stalled: the answer repeats

    Tried 1 combination on 6 samples, from 6 factorizations.

    These fail on at least one sample:
    factor  answer  residual  solved  failures
    half    half    half         1/6  has a zero pivot on flat; overflows on grows and 2 more; stalls on third

    No combination solves every sample.

    """
  with_tool(() => {
    expect run_command("--details", input: troubles)
      == CommandResult { exit_code: 1, stdout: expected }
  })
}

test "--details says so with fixed too, where a passing answer's residual is worked out"
    with scenarios {
  expected = """
    sample  factor  answer  residual  cost  corrections  misses by  outcome
    flat    half    half    half       172            0          -  zero pivot
    grows   half    half    half       172            0          -  overflow in the factorization
    uneven  half    half    half       344            0          -  overflow in the substitution
    far     half    half    half       122            0          -  overflow in the answer
    large   half    half    half       526            0          0  overflow in the residual
    third   half    half    half       482            2     2.5e-4  stalled: out of corrections

    Tried 1 combination on 6 samples, from 6 factorizations.

    These fail on at least one sample:
    factor  answer  residual  solved  failures
    half    half    half         0/6  has a zero pivot on flat; overflows on grows and 3 more; stalls on third

    No combination solves every sample.

    """
  with_tool(() => {
    expect run_command("--stop fixed -n 2 --details", input: troubles)
      == CommandResult { exit_code: 1, stdout: expected }
  })
}

test "--answers prints the recommended combination's answers, if there is one" with scenarios {
  with_tool(() => {
    expect run_command("formats third --answers").stdout.ends_with(
      "of 1,300.\n{caution}\n\nthird misses by 6.0e-8:\n  x1 = 0.333333313465118408203125\n"
    )
    expect run_command("formats third --answers -t 0") == run_command("formats third -t 0")
  })
}

test "the tolerance limits the residual, and not the error in the answer" with scenarios {
  near = "system near\n1 1.0039 = 2.0039\n1 1.00391 = 2.00391\n"
  singular = "system singular\n0.1 0.3 = 0.4\n0.3 0.9 = 1.2\n"
  expected = """
    Tried 1 combination on 1 sample, from 1 factorization.

    These solve every sample:
    factor  answer  residual   cost  most corrections
    single  single  single    2,450                 0

    Cheapest: factor in single, answer in single, residual in single, at a cost of 2,450.
    {caution}

    """
  with_tool(() => {
    expect run_command("--stop exact -n 100000", input: "{single}{near}")
      == CommandResult { stdout: expected }
    expect run_command("--answers", input: "{three_formats}{near}").stdout
      .ends_with("by 7.0e-8:\n  x1 = 0.9879047870635986328125\n  x2 = 1.012048244476318359375\n")
    expect run_command("--answers", input: "{three_formats}{singular}").stdout
      .ends_with("by 0:\n  x1 = 4\n  x2 = 0\n")
  })
}

test "a reader that goes away ends the tool with 141" with scenarios {
  with_tool(() => {
    process = start_command("formats third")
    process.close_output()
    expect process.wait_for_exit(1m) == 141
  })
}
