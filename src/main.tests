// These tests run the real main on a simulated machine.
import server/scenarios { CommandResult, run_command, start_command, write_file }

const formats = """
  format half   exponent=5 fraction=10 add=1  multiply=1  divide=10  convert=0
  format single exponent=8 fraction=23 add=10 multiply=10 divide=500 convert=0
  """

const third = "system third\n3 = 1\n"

fn with_tool(scene: fn()) {
  scenarios.run(main, autostart: false, files: [("formats", formats), ("third", third)], scene)
}

fn refusal(message: Str) -> CommandResult {
  CommandResult { exit_code: 2, stderr: "cheapest-precision: {message}\n" }
}

// In halves, each solution is one division. A correction in singles multiplies once and adds twice.
test "the cheapest combination is recommended, with costs worked by hand" with scenarios {
  expected = """
    Tried 4 combinations on 1 sample, from 2 factorizations.

    These solve every sample:
    factor  answer  residual  cost  most corrections
    half    single  single      50                 1
    single  single  single     500                 0

    These fail on at least one sample:
    factor  answer  residual  solved  failures
    half    half    half         0/1  stalls on third
    half    half    single       0/1  stalls on third

    Cheapest: factor in half, answer in single, residual in single, at a cost of 50.

    """
  with_tool(() => {
    expect run_command("formats third") == CommandResult { stdout: expected }
    expect run_command("", input: "{third}{formats}") == CommandResult { stdout: expected }
  })
}

test "the tolerance and the limit on corrections change the recommendation" with scenarios {
  with_tool(() => {
    expect run_command("formats third -t 0.001").stdout
      .ends_with("residual in half, at a cost of 10.\n")
    expect run_command("formats third -n 0").stdout
      .ends_with("residual in single, at a cost of 500.\n")
  })
}

test "by default the tolerance is 1e-6, and a trial may make 20 corrections" with scenarios {
  half = "format half exponent=5 fraction=10 add=1 multiply=1 divide=1 convert=1\n"
  diverging = "{formats}\nsystem a\n1 1.0004 = 1\n1.0004 1.0006 = 2"
  with_tool(() => {
    // A half rounds both coefficients to 1, and so answers 1.
    expect run_command("", input: "{half}system a\n0.999999 = 1").exit_code == 0
    expect run_command("", input: "{half}system a\n0.999998999999 = 1").exit_code == 1
    rows = run_command("--details", input: diverging).stdout.lines().map(row => row.words().list())
    expect rows.any(row => row is ["a", "half", "single", "single", _, "20", _, "stalled:", ..])
  })
}

test "the samples in every file are tried" with scenarios {
  count = each(2, 9)
  names = List.filled_by(count, i => "s{i}")
  with_tool(() => {
    for name in names { write_file(name, "system {name}\n3 = 1") }
    expect run_command("formats {names.join(" ")}").stdout
      .starts_with("Tried 4 combinations on {count} samples,")
  })
}

test "if nothing solves every sample, each kind of failure is listed" with scenarios {
  input = """
    format half exponent=5 fraction=10 add=1 multiply=1 divide=1 convert=1
    system third
      3 = 1
    system huge
      1e9 = 1
    system easy
      2 = 1
    system flat
      0 = 1
    system seventh
      7 = 1
    """
  expected = """
    Tried 1 combination on 5 samples, from 4 factorizations.

    These fail on at least one sample:
    factor  answer  residual  solved  failures
    half    half    half         1/5  stalls on third and 1 more; overflows on huge; has a zero pivot on flat

    No combination solves every sample.

    """
  with_tool(() => {
    expect run_command("", input: input) == CommandResult { exit_code: 1, stdout: expected }
  })
}

test "--details lists each trial's outcome and exact residual" with scenarios {
  // A half's third is 1365 / 4096, which misses by 2^-12. After a correction, it misses by 2^-24.
  expected = """
    sample  factor  answer  residual  cost  corrections  misses by  outcome
    third   half    half    half        23            1     2.5e-4  stalled: the answer repeats
    third   half    half    single      41            1     2.5e-4  stalled: the answer repeats
    third   half    single  single      50            1     6.0e-8  solved
    third   single  single  single     500            0     3.0e-8  solved

    Tried
    """
  with_tool(() => {
    expect run_command("formats third --details").stdout.starts_with(expected)
    expect run_command("formats third --details -n 0").stdout
      .contains("2.5e-4  stalled: out of corrections\n")
    broken = run_command("--details", input: "{formats}\nsystem a\n1e9 = 1\nsystem b\n0 = 1").stdout
    expect broken.contains("-  overflow in the input\n") and broken.contains("-  zero pivot\n")
  })
}

test "--answers prints the recommended combination's answers, if there is one" with scenarios {
  with_tool(() => {
    expect run_command("formats third --answers").stdout
      .ends_with("of 50.\n\nthird misses by 6.0e-8:\n  x1 = 0.333333313465118408203125\n")
    expect run_command("formats third --answers -t 0") == run_command("formats third -t 0")
  })
}

test "a mistake in the input or the options exits with 2" with scenarios {
  with_tool(() => {
    expect run_command("x") == refusal("\"x\": no such file or folder")
    expect run_command("third") == refusal("the input has no `format` line")
    expect run_command("formats") == refusal("the input has no `system`")
    expect run_command("formats third third")
      == refusal("third, line 1: the name third is used twice")
    expect run_command("", input: "\nsystem")
      == refusal("standard input, line 2: a system needs a name of one word")
    expect run_command("-t 1") == refusal("--tolerance has to be at least 0 and below 1")
    expect run_command("-t tiny") == refusal("--tolerance isn't a decimal number")
    expect run_command("formats third -n -1").exit_code == 2
  })
}

test "a file whose lines end with CR isn't taken for one long comment" with scenarios {
  with_tool(() => {
    write_file("huge", "# Too large for a half.\rsystem huge\r1e9 = 1\r")
    expect run_command("formats third huge")
      == refusal("huge, line 1: a line has to end with LF or CR LF")
  })
}

test "a reader that goes away ends the tool with 141" with scenarios {
  with_tool(() => {
    process = start_command("formats third")
    process.close_output()
    expect process.wait_for_exit(1m) == 141
  })
}
