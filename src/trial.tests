import ./fixtures {
  all_halves, flat_prices, floats_of, half_with_doubles, mix_of, number_of, prepare_each, share_of,
  system_of,
}

fn trial_of(rows: Str, mix: Mix, tolerance: Str, max_corrections: Size = 20) -> Trial {
  trial_with_goal(rows, mix, Goal { tolerance: number_of(tolerance), max_corrections })
}

fn trial_with_share(
  rows: Str,
  mix: Mix,
  share: Str,
  tolerance: Str,
  max_corrections: Size = 20,
) -> Trial {
  stop = Stop.share(share_of(share))
  trial_with_goal(rows, mix, Goal { tolerance: number_of(tolerance), max_corrections, stop })
}

fn trial_with_goal(rows: Str, mix: Mix, goal: Goal) -> Trial {
  system = system_of(rows)
  run(system, prepare_each(system, _ => flat_prices(1)), mix, goal)
}

test "a trial stops at the first answer that passes" {
  expect trial_of("3 1", half_with_doubles, "1e-3")
    == Trial { outcome: :solved, answer: floats_of("0.333251953125"), corrections: 0, cost: 1 }
  expect trial_of("3 1", half_with_doubles, "1e-9")
    is Trial { outcome: :solved, corrections: 2, cost: 9, .. }
}

test "a residual of zero on the device isn't a success" {
  // In halves, 3 * 0.333251953125 rounds to 1, so the device sees nothing to correct.
  expect trial_of("3 1", all_halves, "1e-6")
    is Trial { outcome: :stalled(:repeated), corrections: 1, .. }
}

test "solving the rounded system exactly isn't a success" {
  expect trial_of("1 0.1", half_with_doubles, "0").outcome == :stalled(:repeated)
  expect trial_of("1 1e-9", all_halves, "0.5").outcome == :stalled(:repeated)
}

test "the last correction that's allowed still counts" {
  expect trial_of("3 1", half_with_doubles, "1e-9", 2).outcome == :solved
  expect trial_of("3 1", half_with_doubles, "1e-9", 1)
    is Trial { outcome: :stalled(:out_of_corrections), corrections: 1, .. }
}

test "a refinement that diverges runs out of corrections, or overflows" {
  // Rounding these to halves changes the determinant's sign, so each correction goes the wrong way.
  rows = "1 1.0004 1; 1.0004 1.0006 2"
  expect trial_of(rows, half_with_doubles, "1e-6").outcome == :stalled(:out_of_corrections)
  expect trial_of(rows, mix_of(:half, :half, :double), "1e-6").outcome
    == :broke_down(:overflow(:answer))
}

test "a breakdown before the first answer leaves none" {
  expect trial_of("1 2 1; 2 4 1", half_with_doubles, "0.1")
    is Trial { outcome: :broke_down(:zero_pivot), answer: none, .. }
  expect trial_of("1e5 1", half_with_doubles, "0.1").outcome == :broke_down(:overflow(:input))
}

test "constants of zero are solved by zeros" {
  expect trial_of("2 1 0; 1 3 0", all_halves, "0") is Trial { outcome: :solved, corrections: 0, .. }
}

// A solve costs 1, the threshold 1, a residual 2, and adding a correction 1.
test "with a share, the device pays for its threshold and for each answer's residual once" {
  expect trial_with_share("3 1", half_with_doubles, "1e-3", "1e-3")
    is Trial { outcome: :solved, corrections: 0, cost: 4, .. }
  expect trial_with_share("3 1", half_with_doubles, "1e-9", "1e-9")
    is Trial { outcome: :solved, corrections: 2, cost: 12, .. }
}

test "a share below the tolerance keeps the device going, and one above stops it too soon" {
  expect trial_with_share("3 1", half_with_doubles, "1e-9", "1e-3")
    is Trial { outcome: :solved, corrections: 2, .. }
  expect trial_with_share("3 1", half_with_doubles, "1e-3", "1e-9")
    is Trial { outcome: :stopped_too_soon, corrections: 0, .. }
}

test "a rounded residual of zero stops the device, even at a share of 0" {
  expect trial_with_share("3 1", all_halves, "0", "1e-6").outcome == :stopped_too_soon
  expect trial_with_share("2 1 0; 1 3 0", all_halves, "0", "0").outcome == :solved
}

test "a residual that equals the threshold stops the device, whatever their signs" {
  // The first answer misses by 2^-12.
  rows = each("3 1", "3 -1", "-3 1")
  expect trial_with_share(rows, half_with_doubles, "0.000244140625", "0.1").corrections == 0
  expect trial_with_share(rows, half_with_doubles, "0.000244140624", "0.1").corrections == 1
}

test "an answer that would pass has failed if the device doesn't stop at it" {
  expect trial_with_share("3 1", half_with_doubles, "1e-9", "0.1", 1)
    is Trial { outcome: :stalled(:out_of_corrections), corrections: 1, cost: 8, .. }
  expect trial_with_share("3 1", mix_of(:half, :half, :double), "1e-9", "0.1")
    is Trial { outcome: :stalled(:repeated), corrections: 1, cost: 8, .. }

  // The answer is exact, but the test multiplies 2 by 40,000.
  overflowed = trial_with_share("2 2 0; 0 1 40000", all_halves, "0.1", "0")
  expect overflowed.outcome == :broke_down(:overflow(:residual))
  expect overflowed.answer == floats_of("-40000 40000")
}
