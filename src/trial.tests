import ./fixtures { double, floats_of, half, number_of, single, system_of }
import ./unit { Candidate, Prices }

const all_halves = Mix { factor: 0, answer: 0, residual: 0 }
const half_with_doubles = Mix { factor: 0, answer: 2, residual: 2 }

fn attempt(rows: Str, mix: Mix, tolerance: Str, max_corrections: Size = 20) -> Trial {
  attempt_goal(rows, mix, Goal { tolerance: number_of(tolerance), max_corrections })
}

fn attempt_share(
  rows: Str,
  mix: Mix,
  share: Str,
  tolerance: Str,
  max_corrections: Size = 20,
) -> Trial {
  stop = Stop.share(number_of(share))
  attempt_goal(rows, mix, Goal { tolerance: number_of(tolerance), max_corrections, stop })
}

fn attempt_goal(rows: Str, mix: Mix, goal: Goal) -> Trial {
  system = system_of(rows)
  prices = Prices { add: 1, multiply: 1, divide: 1, convert: 0 }
  prepared = [half, single, double].map(format => device.prepare(system, Candidate {
    name: "any",
    format,
    prices,
  }))

  run(system, prepared, mix, goal)
}

test "a trial stops at the first answer that passes" {
  expect attempt("3 1", half_with_doubles, "1e-3")
    == Trial { outcome: :solved, answer: floats_of("0.333251953125"), corrections: 0, cost: 1 }
  expect attempt("3 1", half_with_doubles, "1e-9")
    is Trial { outcome: :solved, corrections: 2, cost: 9, .. }
}

test "a residual of zero on the device isn't a success" {
  // In halves, 3 * 0.333251953125 rounds to 1, so the device sees nothing to correct.
  expect attempt("3 1", all_halves, "1e-6")
    is Trial { outcome: :stalled(:repeated), corrections: 1, .. }
}

test "solving the rounded system exactly isn't a success" {
  expect attempt("1 0.1", half_with_doubles, "0").outcome == :stalled(:repeated)
  expect attempt("1 1e-9", all_halves, "0.5").outcome == :stalled(:repeated)
}

test "the last correction that's allowed still counts" {
  expect attempt("3 1", half_with_doubles, "1e-9", 2).outcome == :solved
  expect attempt("3 1", half_with_doubles, "1e-9", 1)
    is Trial { outcome: :stalled(:out_of_corrections), corrections: 1, .. }
}

test "a refinement that diverges runs out of corrections, or overflows" {
  // Rounding these to halves changes the determinant's sign, so each correction goes the wrong way.
  rows = "1 1.0004 1; 1.0004 1.0006 2"
  expect attempt(rows, half_with_doubles, "1e-6").outcome == :stalled(:out_of_corrections)
  expect attempt(rows, Mix { factor: 0, answer: 0, residual: 2 }, "1e-6").outcome
    == :broke_down(:overflow(:answer))
}

test "a breakdown before the first answer leaves none" {
  expect attempt("1 2 1; 2 4 1", half_with_doubles, "0.1")
    is Trial { outcome: :broke_down(:zero_pivot), answer: none, .. }
  expect attempt("1e5 1", half_with_doubles, "0.1").outcome == :broke_down(:overflow(:input))
}

test "constants of zero are solved by zeros" {
  expect attempt("2 1 0; 1 3 0", all_halves, "0") is Trial { outcome: :solved, corrections: 0, .. }
}

// A solve costs 1, the limit 1, a residual 2, and adding a correction 1.
test "with a share, the device pays for its limit and for each answer's residual once" {
  expect attempt_share("3 1", half_with_doubles, "1e-3", "1e-3")
    is Trial { outcome: :solved, corrections: 0, cost: 4, .. }
  expect attempt_share("3 1", half_with_doubles, "1e-9", "1e-9")
    is Trial { outcome: :solved, corrections: 2, cost: 12, .. }
}

test "a share below the tolerance keeps the device going, and one above stops it too soon" {
  expect attempt_share("3 1", half_with_doubles, "1e-9", "1e-3")
    is Trial { outcome: :solved, corrections: 2, .. }
  expect attempt_share("3 1", half_with_doubles, "1e-3", "1e-9")
    is Trial { outcome: :stopped_too_soon, corrections: 0, .. }
}

test "a rounded residual of zero stops the device, even at a share of 0" {
  expect attempt_share("3 1", all_halves, "0", "1e-6").outcome == :stopped_too_soon
  expect attempt_share("2 1 0; 1 3 0", all_halves, "0", "0").outcome == :solved
}

test "a residual that equals the limit stops the device, whatever their signs" {
  // The first answer misses by 2^-12.
  rows = each("3 1", "3 -1", "-3 1")
  expect attempt_share(rows, half_with_doubles, "0.000244140625", "0.1").corrections == 0
  expect attempt_share(rows, half_with_doubles, "0.000244140624", "0.1").corrections == 1
}

test "an answer that would pass has failed if the device doesn't stop at it" {
  expect attempt_share("3 1", half_with_doubles, "1e-9", "0.1", 1)
    is Trial { outcome: :stalled(:out_of_corrections), corrections: 1, cost: 8, .. }
  expect attempt_share("3 1", Mix { factor: 0, answer: 0, residual: 2 }, "1e-9", "0.1")
    is Trial { outcome: :stalled(:repeated), corrections: 1, cost: 8, .. }

  // The answer is exact, but the test multiplies 2 by 40,000.
  overflowed = attempt_share("2 2 0; 0 1 40000", all_halves, "0.1", "0")
  expect overflowed.outcome == :broke_down(:overflow(:residual))
  expect overflowed.answer == floats_of("-40000 40000")
}
