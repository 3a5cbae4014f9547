import ./fixtures {
  Width, all_halves, counting, flat_prices, floats_of, half_with_doubles, mix_of, prepare_each,
  share_of, system_of,
}

// Only the `counted` format costs anything.
fn prepare_all(rows: Str, counted: Width = :half) -> List<Prepared> {
  prepare_each(system_of(rows), width => if width == counted { counting } else { flat_prices(0) })
}

fn run(prepared: [Prepared], mix: Mix, corrections: Size) -> (List<Float>, Cost) {
  var device = Device.new(prepared, mix)
  var answer = device.first_answer()
  for _ in 0..corrections { answer = device.corrected(answer, device.residual(answer)) }
  (answer, device.cost())
}

fn answer_to(rows: Str, mix: Mix, corrections: Size) -> List<Float> {
  run(prepare_all(rows), mix, corrections).0
}

test "corrections in halves reach a double's accuracy, far below a half's range" {
  expect answer_to("3 1", half_with_doubles, 0) == floats_of("0.333251953125")
  expect answer_to("3 1", half_with_doubles, 1) == floats_of("0.333333313465118408203125")
  expect answer_to("3 1", half_with_doubles, 4) == floats_of("0.33333333333333333333")
}

test "scaling doesn't make a system of tiny or large numbers overflow" {
  // These are 2^-14 and 2^14 times the same system.
  rows = each(
    "0.00006103515625 0.00006103515625 0; 0.00006103515625 0.0000648498535156250 0.00006103515625",
    "16384 16384 0; 16384 17408 16384",
  )
  expect answer_to(rows, all_halves, 0) == floats_of("-16 16")
}

test "each operation is charged to the format that runs it" {
  // The half loads 4 numbers and factors, and then narrows 2 numbers and solves each time.
  expect cost_in(:half, 0) == 4_01_01_01 + 2_02_02_02
  expect cost_in(:half, 3) == 4_01_01_01 + 4 * 2_02_02_02

  // The single takes in each solution, and adds each correction.
  expect cost_in(:single, 0) == 2_00_00_00
  expect cost_in(:single, 3) == 2_00_00_00 + 3 * 2_00_00_02

  // The double loads the matrix only if there's a correction, and widens the answer for each.
  expect cost_in(:double, 0) == 2_00_00_00
  expect cost_in(:double, 3) == 6_00_00_00 + 3 * 2_00_04_04
}

fn cost_in(counted: Width, corrections: Size) -> Cost {
  run(prepare_all("4 1 1; 1 3 2", counted), mix_of(:half, :single, :double), corrections).1
}

test "with one format, the matrix is loaded once and the answer isn't widened" {
  prepared = prepare_all("4 1 1; 1 3 2")
  expect run(prepared, all_halves, 0).1 == 4_01_01_01 + 2_00_00_00 + 4_02_02_02
  expect run(prepared, all_halves, 1).1 == 10_03_03_03 + 4_04 + 4_02_02_02 + 2
}

test "an overflow says where it happened" {
  expect answer_to("70000 1", half_with_doubles, 0) fails :overflow(:input)
  expect answer_to("1 70000", all_halves, 0) fails :overflow(:input)
  expect answer_to("70000 1", mix_of(:bfloat, :bfloat, :half), 1) fails :overflow(:input)
  expect answer_to("1 40000 1; 1 -40000 1", half_with_doubles, 0) fails :overflow(:factorization)
  expect answer_to("1 0 1; 0 0.00001 1", half_with_doubles, 0) fails :overflow(:substitution)
  expect answer_to("1 70000", mix_of(:half, :half, :single), 0) fails :overflow(:answer)
  expect answer_to("1 65530", mix_of(:bfloat, :half, :single), 0) fails :overflow(:answer)
  expect answer_to("0.5 60000", mix_of(:bfloat, :bfloat, :half), 1) fails :overflow(:residual)
}

test "a matrix that only rounding makes singular has a zero pivot" {
  expect answer_to("1 1 1; 1 1.0001 2", half_with_doubles, 0) fails :zero_pivot
  expect answer_to("1 1 1; 1 1.0001 2", mix_of(:single, :double, :double), 0).size == 2
}

test "a decimal is loaded with one rounding, and not by way of a double" {
  // As doubles, these would be the ties 2049 and 65520, which a half rounds to 2048 and overflows
  // on.
  halves = prepare_all("2049.00000000000000000001 65519.99999999999999999999")[Int(Width.half)]
  expect halves.matrix == [floats_of("2050")] and halves.constants == floats_of("65504")
}

fn threshold_of(rows: Str, mix: Mix, share: Str) -> List<Float> {
  prepared = prepare_all(rows)
  var device = Device.new(prepared, mix)
  [device.threshold(share_of(share))]
}

test "the threshold is the rounded share times the largest size of a loaded constant" {
  // In halves, 0.1 is 1638 / 2^14 and 2049 is 2048.
  expect threshold_of("1 0 2047; 0 1 -2049", all_halves, "0.1") == floats_of("204.75")
  expect threshold_of("1 0 -5; 0 1 6", mix_of(:half, :half, :double), "0.25") == floats_of("1.5")
}

test "a threshold may underflow, but can't overflow" {
  expect threshold_of("1 60000", all_halves, "1e-8") == floats_of("0")
  expect threshold_of("1 65504", all_halves, "0.99999") == floats_of("65504")
}

test "the threshold costs one convert and one multiply, in the residual's format" {
  counted = each(Width.half, :single, :double)
  prepared = prepare_all("4 1 1; 1 3 2", counted)
  var device = Device.new(prepared, mix_of(:half, :single, :double))
  before = device.cost()
  _ = device.threshold(share_of("0.1"))
  expect device.cost() - before == if counted == :double { 1_00_01_00 } else { 0 }
}
