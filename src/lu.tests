import ./fixtures { candidate_of, counting, double, floats_of, half }
import ./unit { Price, Prices }

fn unit_of(format: Format, fused: Price? = none) -> Unit {
  Unit.new(candidate_of(format, Prices { ..counting, fused }))
}

fn matrix_of(rows: Str) -> Matrix { rows.split(';').map(row => floats_of(row)) }

fn solved(format: Format, rows: Str, constants: Str) -> List<Float> {
  var unit = unit_of(format)
  factor(edit unit, matrix_of(rows)).solve(edit unit, floats_of(constants))
}

test "a factorization and a solution, worked by hand" {
  var unit = unit_of(half)
  factors = factor(edit unit, matrix_of("1 2 4; -4 4 8; 2 4 2"))
  expect factors.order == [1, 2, 0]
  expect factors.rows == matrix_of("-4 4 8; -0.5 6 6; -0.25 0.5 3")
  expect unit.spent == 3_05_05

  expect factors.solve(edit unit, floats_of("9 12 0")) == floats_of("1 -2 3")
  expect unit.spent == 3_05_05 + 3_06_06
}

test "the first of two equal pivots is taken" {
  var unit = unit_of(half)
  expect factor(edit unit, matrix_of("-2 1; 2 1")).order == [0, 1]
}

test "a zero or tiny diagonal is pivoted away" {
  expect solved(half, "0 1; 1 0", "2 3") == floats_of("3 2")
  expect solved(double, "1e-30 1; 1 1", "1 2") == floats_of("1 1")
}

test "a singular matrix has a zero pivot" {
  expect solved(double, each("1 2; 2 4", "0 0; 0 0", "0 1; 0 2"), "1 1") fails ZeroPivot {}
}

test "an entry that grows too large overflows" {
  expect solved(half, "1 40000; 1 -40000", "1 1") fails Overflow {}
  expect solved(half, "0.0009765625", "64") fails Overflow {}
}

test "a product is rounded before it's subtracted" {
  // 47 * 47 is 2209, which a half rounds to 2208.
  var unit = unit_of(half)
  expect unit.subtract_dot(floats_of("2208")[0], floats_of("47"), floats_of("47")).is_zero()
}

test "a fused format charges each pair once, and no multiply or add" {
  var unit = unit_of(half, fused: 1_00_00_00_00)
  factors = factor(edit unit, matrix_of("1 2 4; -4 4 8; 2 4 2"))
  expect unit.spent == 5_00_03_00_00

  expect factors.solve(edit unit, floats_of("9 12 0")) == floats_of("1 -2 3")
  expect unit.spent == 5_00_03_00_00 + 6_00_03_00_00
}

test "a fused format doesn't round a product before it's subtracted" {
  var unit = unit_of(half, fused: 0)
  expect [unit.subtract_dot(floats_of("2208")[0], floats_of("47"), floats_of("47"))]
    == floats_of("-1")
}

test "a fused instruction that overflows is still charged" {
  var unit = unit_of(half, fused: 1_00_00_00_00)
  expect factor(edit unit, matrix_of("1 40000; 1 -40000")) fails Overflow {}
  expect unit.spent == 1_00_01_00_00
}
