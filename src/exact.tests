import ./fixtures { floats_of, number_of, system_of }

fn passes(rows: Str, answer: Str, tolerance: Str) -> Bool {
  system_of(rows).accepts(floats_of(answer), number_of(tolerance))
}

test "an exact answer passes with no tolerance" {
  expect not passes("0.2 0.1 0.075; 1 -3 -2.875", "-0.0625 0.875", "0")
  expect passes("0.2 0.1 0.075; 1 -3 -2.6875", "-0.0625 0.875", "0")
  expect passes("1 0 0; 0 1 1152921504606846976", "0 1152921504606846976", "0")
}

test "the judge uses the decimals that were written, and not their nearest doubles" {
  // The double nearest to 0.1 is too large by 5.55e-17 of it.
  expect not passes("1 0.1", "0.1", "5.5e-17") and passes("1 0.1", "0.1", "5.6e-17")
}

test "a residual that equals the tolerance passes, on either side" {
  answer = each("1.25", "0.75")
  expect passes("4 4", answer, "0.25")
  expect not passes("4 4", answer, "0.249999999999999999999999999999")
}

test "every equation counts, and is measured against the largest constant" {
  expect passes("1 0 -100; 0 1 1", "-100 2", "0.01")
  expect not passes("1 0 -100; 0 1 1", "-100 2.5", "0.01")
}

test "a huge answer to a system that has none doesn't pass" {
  expect not passes("1 1 1; 1 1 2", "1e300 -1e300", "0.1")
}

test "with constants of zero, only an exact answer passes" {
  expect passes("3 0", "0", "0.5") and not passes("3 0", "5e-324", "0.5")
}

test "a tolerance is at least 0 and less than 1" {
  expect Tolerance.of(number_of(each("0", "1e-30", "0.999"))) is not none
  expect Tolerance.of(number_of(each("-1e-9", "1", "25"))) is none
}

// How many bits the system keeps for its numbers.
fn System.bit_count(self) -> Int {
  @equations.sum(equation => {
    (equation.coefficients + [equation.constant]).sum(x => x.digits.magnitude.bit_length())
  })
}

test "one tiny number doesn't make all the others long" {
  expect system_of("1 1e-9999 1; 1 1 1").bit_count() == 6
}

type Power = Int where -9999 <= it <= 9999
type Side = Int where 1 <= it <= 3

test "a system takes no more room than its numbers do apart" (
  size: Side,
  drawn: [(Int, Power); 12],
) {
  words = drawn[..size * (size + 1)].map(((digits, power)) => "{digits}e{power}")
  rows = words.chunks(size + 1).map(row => row.join(" ")).join(";")
  expect system_of(rows).bit_count()
    <= words.sum(word => number_of(word).digits.magnitude.bit_length())
}
