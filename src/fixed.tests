import ./fixtures {
  all_halves, flat_prices, floats_of, half_with_doubles, number_of, prepare_each, system_of,
}

fn trials_of(rows: [Str], mix: Mix, tolerance: Str, max_corrections: Size) -> List<Trial> {
  samples = rows.map(each_one => system_of(each_one))
  prepared = samples.map(sample => prepare_each(sample, _ => flat_prices(1)))
  run(samples, prepared, mix, Goal {
    tolerance: number_of(tolerance),
    max_corrections,
    stop: :fixed,
  })
}

// The first answer costs 1, and each correction costs 4.
test "an exact answer is corrected at full price, as often as another sample needs" {
  expect trials_of(["2 1", "3 1"], half_with_doubles, "1e-9", each(2, 20)) is [
    Trial { outcome: :solved, corrections: 2, cost: 9, .. },
    Trial { outcome: :solved, corrections: 2, cost: 9, .. },
  ]
}

test "if no count solves every sample, each is judged at the most that's allowed" {
  expect trials_of(["2 1", "3 1"], all_halves, "1e-9", 5) is [
    Trial { outcome: :solved, corrections: 5, cost: 21, .. },
    Trial { outcome: :stalled(:out_of_corrections), corrections: 5, cost: 21, .. },
  ]
}

test "the count can be more than any sample needs alone" {
  (swings, slow) = ("7 9 2; 4 1 4", "7 9 6; 4 6 2")
  expect trials_of([swings], all_halves, "5e-4", 20)[0].corrections < 3
  expect trials_of([slow], all_halves, "5e-4", 20)[0].corrections <= 3
  expect trials_of([swings, slow], all_halves, "5e-4", 20).map(one => one.corrections) == [4, 4]
}

test "a breakdown matters only within the count" {
  // The first answer is exact, but its residual multiplies 2 by 40,000.
  fragile = "2 2 0; 0 1 40000"
  expect trials_of([fragile], all_halves, "1e-9", 3) is [Trial { outcome: :solved, .. }]

  trials = trials_of([fragile, "3 1"], all_halves, "1e-9", 3)
  expect trials[0] is Trial { outcome: :broke_down(:overflow(:residual)), corrections: 0, .. }
  expect trials[0].answer == floats_of("-40000 40000") and trials[1].corrections == 3
}

test "a huge max_corrections takes no time once every sample is solved, or every one has broken down" {
  expect trials_of(["3 1"], half_with_doubles, "1e-9", 1 << 56)[0].corrections == 2
  expect trials_of(["0 1", "1e5 1"], all_halves, "0.1", 1 << 56).map(one => one.outcome)
    == [:broke_down(:zero_pivot), :broke_down(:overflow(:input))]
}
