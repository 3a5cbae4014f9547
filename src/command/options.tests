// The options' defaults and ranges, and --help.
import server/scenarios { run_command }
import ./setup { caution, half, pair, refusal, single, with_tool }

test "by default the tolerance is 1e-6, and a trial may make 20 corrections" with scenarios {
  diverging = "{half}{single}system a\n1 1.0004 = 1\n1.0004 1.0006 = 2"
  with_tool(() => {
    // A half rounds both coefficients to 1, and so answers 1.
    expect run_command("", input: "{half}system a\n0.999999 = 1").exit_code == 0
    expect run_command("", input: "{half}system a\n0.999998999999 = 1").exit_code == 1
    rows = run_command("--details", input: diverging).stdout.lines().map(row => row.words().list())
    expect rows.any(row => row is ["a", "half", "single", "single", _, "20", _, "stalled:", ..])
  })
}

test "the tolerance and the limit on corrections change the recommendation" with scenarios {
  with_tool(() => {
    expect run_command("formats third -t 0.001").stdout
      .ends_with("residual in half, at a cost of 122.\n{caution}\n")
    expect run_command("formats third -n 0").stdout
      .ends_with("residual in double, at a cost of 2,496.\n{caution}\n")
  })
}

test "--stop exact is the default" with scenarios {
  with_tool(() => {
    expect run_command("formats third --details --stop exact")
      == run_command("formats third --details")
  })
}

test "a mistake in the options exits with 2" with scenarios {
  with_tool(() => {
    expect run_command("-t 1") == refusal("--tolerance has to be at least 0 and below 1")
    expect run_command("-t tiny") == refusal("--tolerance isn't a decimal number")
    expect run_command("formats third -n -1").exit_code == 2
  })
}

test "any other rule for stopping exits with 2" with scenarios {
  out_of_range = refusal("--stop takes a share that's at least 0 and below 1")
  with_tool(() => {
    expect run_command("--stop 1", input: "{half}system one\n2 = 1\n") == out_of_range
    expect run_command("formats third --stop -1e-9") == out_of_range
    expect run_command("formats third --stop Exact")
      == refusal("--stop takes exact, fixed or a share, and this isn't a decimal number")
    for rule in ["", "=", " 1e-10000"] {
      refused = run_command("formats third --stop{rule}")
      expect refused.exit_code == 2 and refused.stderr.contains("--stop")
    }
  })
}

test "every rule allows 0 to 100000 corrections, and no other count" with scenarios {
  rule = each("exact", "fixed", "5e-7")
  count = each(-1, 0, 100_000, 100_001, 3_000_000, Int.max_value())
  with_tool(() => {
    done = run_command(
      "--stop {rule} {each("-n", "--max-corrections")} {count}",
      input: "{single}{pair}",
    )
    if 0 <= count <= 100_000 {
      expect done.exit_code == 0
    } else {
      expect done == refusal("--max-corrections must be 0 to 100000 (see --help)")
    }
  })
}

test "--help gives the limit on corrections" with scenarios {
  with_tool(() => {
    expect run_command("--help").stdout.contains("may make (0 to 100000)")
  })
}

test "--help describes fused" with scenarios {
  with_tool(() => { expect run_command("--help").stdout.contains("`fused=30`") })
}
