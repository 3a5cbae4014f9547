// Exits with 0 if it recommends a combination, 1 if none solves every sample, 2 for a mistake in
// the command line or the input, and 3 if its output was lost, or 141 if that's a closed pipe.
import cli
import io
import ./device { Share }
import ./exact { Tolerance }
import ./input { read_study }
import ./messages { BadInput, report_error }
import ./number
import ./report { Report }
import ./search
import ./trial { Goal, Stop }

// Finds the cheapest mix of float formats that solves your sample systems of linear equations.
// It reads the files, or else standard input. Write each format on a line such as
// `format half exponent=5 fraction=10 add=24 multiply=26 divide=90 convert=8`, and each system as
// `system NAME`, followed by a line such as `4 1 = 0.25` for each equation.
// If a format has a fused multiply-add, give its price too, as in `fused=30`. That one instruction,
// which rounds once, then runs wherever a product is subtracted, in place of a multiply and an add.
data Options {
  files: List<cli.File>,
  tolerance: Text = "1e-6",  // the largest residual that passes, as a share of the largest constant
  max_corrections: Corrections = 20,  // how many corrections a trial may make
  stop: Text = "exact",  // when the device stops correcting: exact, fixed or a share such as 5e-7
  details: Bool,  // first list every trial, with its exact residual
  answers: Bool,  // also print the recommended combination's answers, exactly
}

type Corrections = Int where 0 <= it <= 100_000

Options is cli.Cli {
  files as "FILE",
  tolerance as "-t --tolerance SHARE",
  max_corrections as "-n --max-corrections N",
  stop as "--stop RULE"
}

fn read_goal(options: Options) -> Goal {
  written = number.parse(options.tolerance) catch problem {
    fail BadInput { message: "--tolerance {problem.message}" }
  }

  tolerance = Tolerance.of(written)
    else fail BadInput { message: "--tolerance has to be at least 0 and below 1" }
  Goal { tolerance, max_corrections: options.max_corrections, stop: read_stop(options.stop) }
}

fn read_stop(rule: Str) -> Stop {
  if rule == "exact" { return :exact }
  if rule == "fixed" { return :fixed }
  written = number.parse(rule) catch problem {
    fail BadInput { message: "--stop takes exact, fixed or a share, and this {problem.message}" }
  }

  if not number.is_proper_fraction(written) {
    fail BadInput { message: "--stop takes a share that's at least 0 and below 1" }
  }

  :share(Share { value: written })
}

fn main() -> u8 {
  // No report is printed unless every file that was named has been accepted.
  claim never uses Stdout except [io.with_stdout, cli.read, cli.report]
  claim before io.with_stdout(_) {
    any cli.read<Options>(_, _, _, _, _) returned options { read_study(options.files) returned _ }
  }

  // No search is started that may correct more often than any device would.
  claim before search.run(_, _, wanted) { wanted.max_corrections <= 100_000 }

  options = cli.read<Options>("cheapest-precision") catch e { return cli.report(e) }
  (goal, study) = (read_goal(options), read_study(options.files)) catch e {
    return report_error(2, e.message)
  }

  findings = search.run(study.samples, study.candidates, goal)
  cheapest = findings.cheapest(study.candidates)
  report = Report.new(study, findings, goal.stop)
  io.with_stdout(add => {
    if options.details { add("{report.details()}\n") }
    add(report.summary(cheapest))
    if options.answers and cheapest is some(m) { add(report.answers(m)) }
  }) catch e {
    return report_error(3, "the output is incomplete: {e}")
  }

  if cheapest is none { 1 } else { 0 }
}
