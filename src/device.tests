import ./fixtures { double, floats_of, half, number_of, single, system_of }
import ./unit { Prices }

const free = Prices { add: 0, multiply: 0, divide: 0, convert: 0 }

// With these prices, each pair of a cost's digits counts one kind of operation.
const counting = Prices { add: 1, multiply: 1_00, divide: 1_00_00, convert: 1_00_00_00 }

// The candidates are a half, a single, a double and a bfloat16. Only one of them costs anything.
fn prepare_all(rows: Str, counted: Size = 0) -> List<Prepared> {
  formats = [half, single, double, Format { exponent_bits: 8, fraction_bits: 7 }]
  List.filled_by(formats.size, i => {
    prices = if i == counted { counting } else { free }
    prepare(system_of(rows), Candidate { name: "any", format: formats[i], prices })
  })
}

fn mix(factor: Size, answer: Size, residual: Size) -> Mix { Mix { factor, answer, residual } }

fn run(prepared: [Prepared], chosen: Mix, corrections: Size) -> (List<Float>, Cost) {
  var device = Device.new(prepared, chosen)
  var answer = device.first_answer()
  for _ in 0..corrections { answer = device.corrected(answer, device.residual(answer)) }
  (answer, device.cost())
}

fn answer_to(rows: Str, chosen: Mix, corrections: Size) -> List<Float> {
  run(prepare_all(rows), chosen, corrections).0
}

test "corrections in halves reach a double's accuracy, far below a half's range" {
  expect answer_to("3 1", mix(0, 2, 2), 0) == floats_of("0.333251953125")
  expect answer_to("3 1", mix(0, 2, 2), 1) == floats_of("0.333333313465118408203125")
  expect answer_to("3 1", mix(0, 2, 2), 4) == floats_of("0.33333333333333333333")
}

test "scaling doesn't make a system of tiny or large numbers overflow" {
  // These are 2^-14 and 2^14 times the same system.
  rows = each(
    "0.00006103515625 0.00006103515625 0; 0.00006103515625 0.0000648498535156250 0.00006103515625",
    "16384 16384 0; 16384 17408 16384",
  )
  expect answer_to(rows, mix(0, 0, 0), 0) == floats_of("-16 16")
}

test "each operation is charged to the format that runs it" {
  // The half loads 4 numbers and factors, and then narrows 2 numbers and solves each time.
  expect cost_in(0, 0) == 4_01_01_01 + 2_02_02_02
  expect cost_in(0, 3) == 4_01_01_01 + 4 * 2_02_02_02

  // The single takes in each solution, and adds each correction.
  expect cost_in(1, 0) == 2_00_00_00
  expect cost_in(1, 3) == 2_00_00_00 + 3 * 2_00_00_02

  // The double loads the matrix only if there's a correction, and widens the answer for each.
  expect cost_in(2, 0) == 2_00_00_00
  expect cost_in(2, 3) == 6_00_00_00 + 3 * 2_00_04_04
}

fn cost_in(counted: Size, corrections: Size) -> Cost {
  run(prepare_all("4 1 1; 1 3 2", counted), mix(0, 1, 2), corrections).1
}

test "with one format, the matrix is loaded once and the answer isn't widened" {
  prepared = prepare_all("4 1 1; 1 3 2")
  expect run(prepared, mix(0, 0, 0), 0).1 == 4_01_01_01 + 2_00_00_00 + 4_02_02_02
  expect run(prepared, mix(0, 0, 0), 1).1 == 10_03_03_03 + 4_04 + 4_02_02_02 + 2
}

test "an overflow says where it happened" {
  expect answer_to("70000 1", mix(0, 2, 2), 0) fails :overflow(:input)
  expect answer_to("1 70000", mix(0, 0, 0), 0) fails :overflow(:input)
  expect answer_to("70000 1", mix(3, 3, 0), 1) fails :overflow(:input)
  expect answer_to("1 40000 1; 1 -40000 1", mix(0, 2, 2), 0) fails :overflow(:factorization)
  expect answer_to("1 0 1; 0 0.00001 1", mix(0, 2, 2), 0) fails :overflow(:substitution)
  expect answer_to("1 70000", mix(0, 0, 1), 0) fails :overflow(:answer)
  expect answer_to("1 65530", mix(3, 0, 1), 0) fails :overflow(:answer)
  expect answer_to("0.5 60000", mix(3, 3, 0), 1) fails :overflow(:residual)
}

test "a matrix that only rounding makes singular has a zero pivot" {
  expect answer_to("1 1 1; 1 1.0001 2", mix(0, 2, 2), 0) fails :zero_pivot
  expect answer_to("1 1 1; 1 1.0001 2", mix(1, 2, 2), 0).size == 2
}

test "a decimal is loaded with one rounding, and not by way of a double" {
  // As doubles, these would be the ties 2049 and 65520, which a half rounds to 2048 and overflows
  // on.
  halves = prepare_all("2049.00000000000000000001 65519.99999999999999999999")[0]
  expect halves.matrix == [floats_of("2050")] and halves.constants == floats_of("65504")
}

fn limit_of(rows: Str, chosen: Mix, share: Str) -> List<Float> {
  prepared = prepare_all(rows)
  var device = Device.new(prepared, chosen)
  [device.limit(number_of(share))]
}

test "the limit is the rounded share times the largest size of a loaded constant" {
  // In halves, 0.1 is 1638 / 2^14 and 2049 is 2048.
  expect limit_of("1 0 2047; 0 1 -2049", mix(0, 0, 0), "0.1") == floats_of("204.75")
  expect limit_of("1 0 -5; 0 1 6", mix(0, 0, 2), "0.25") == floats_of("1.5")
}

test "a limit may underflow, but can't overflow" {
  expect limit_of("1 60000", mix(0, 0, 0), "1e-8") == floats_of("0")
  expect limit_of("1 65504", mix(0, 0, 0), "0.99999") == floats_of("65504")
}

test "the limit costs one convert and one multiply, in the residual's format" {
  counted = each(0, 1, 2)
  prepared = prepare_all("4 1 1; 1 3 2", counted)
  var device = Device.new(prepared, mix(0, 1, 2))
  before = device.cost()
  _ = device.limit(number_of("0.1"))
  expect device.cost() - before == if counted == 2 { 1_00_01_00 } else { 0 }
}
