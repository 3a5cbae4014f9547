// Facts about powers of two and about fractions, for the proofs of rounding.
part of float

proof fn powers_multiply(m: Int, n: Int) {
  claim two_to(m) * two_to(n) == two_to(max(m, 0) + max(n, 0))
}

proof fn powers_grow(m: Int, n: Int) {
  require m <= n
  claim two_to(m) <= two_to(n)
}

proof fn power_doubles(n: Int) {
  require n >= 0
  claim two_to(n + 1) == 2 * two_to(n)
}

proof fn power_is_shift(n: Int) {
  require 0 <= n <= 110
  claim two_to(n) == 1 << n
}

proof fn bit_size_bounds(n: Int) {
  require n >= 0
  claim n < two_to(big.bit_size(n))
  claim big.bit_size(n) == 0 or two_to(big.bit_size(n) - 1) <= n

  if n > 0 { bit_size_bounds(n / 2) }
}

// `whole` is within a half of n / d, and is even if it's exactly that far.
spec fn is_nearest_whole(n: Int, d: Int, whole: Int) -> Bool {
  twice_miss = 2 * (whole * d - n).abs()
  twice_miss < d or twice_miss == d and whole % 2 == 0
}

proof fn nearest_whole_is_near(n: Int, d: Int) {
  require n >= 0, d > 0
  claim nearest_whole(n, d) >= 0 and is_nearest_whole(n, d, nearest_whole(n, d))
}

proof fn no_whole_is_nearer(n: Int, d: Int, other: Int) {
  require n >= 0, d > 0

  spec own = nearest_whole(n, d)
  claim (own * d - n).abs() <= (other * d - n).abs()
  claim if other != own and (own * d - n).abs() == (other * d - n).abs() { own % 2 == 0 }
  claim if is_nearest_whole(n, d, other) { other == own }
  claim if other * d <= n { other <= own }
  claim if other * d >= n { other >= own }
}
