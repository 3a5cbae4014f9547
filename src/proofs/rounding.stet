// Why `Format.round` gives the nearest float.
part of float

proof fn zero_rounds_to_zero(format: Format, d: Int) {
  require d > 0
  claim format.nearest(0, d) == 0
}

proof fn nearest_whole_of_equal(n: Int, d: Int, other_n: Int, other_d: Int) {
  require n >= 0, d > 0, other_n >= 0, other_d > 0, n * other_d == other_n * d
  claim nearest_whole(n, d) == nearest_whole(other_n, other_d)

  whole = nearest_whole(n, d)
  (miss, other_miss) = (whole * d - n, whole * other_d - other_n)
  prove (2 * miss.abs() < d) == (2 * other_miss.abs() < other_d)
  prove (2 * miss.abs() == d) == (2 * other_miss.abs() == other_d)
}

proof fn equal_fractions_round_alike(format: Format, n: Int, d: Int, other_n: Int, other_d: Int) {
  require d > 0, other_d > 0, n * other_d == other_n * d
  claim format.nearest(n, d) == format.nearest(other_n, other_d)

  prove (n < 0) == (other_n < 0)

  (a, b) = (n.abs(), other_n.abs())
  quotient_is_no_smaller(a, d, b, other_d)
  quotient_is_no_smaller(b, other_d, a, d)
  step = two_to(format.step_bits(a / d))
  nearest_whole_of_equal(a, d * step, b, other_d * step)
}

proof fn quotient_is_no_smaller(n: Int, d: Int, other_n: Int, other_d: Int) {
  require n >= 0, d > 0, other_n >= 0, other_d > 0, n * other_d == other_n * d
  claim n / d <= other_n / other_d

  mul_monotonic(n / d * d, n, other_d)
}

// Shifting a value left is the same as raising its exponent.
proof fn scaling_adds_exponents(format: Format, value: Int, shift: Int, exponent: Int) {
  require shift >= 0
  claim format.nearest_scaled(value * two_to(shift), exponent)
    == format.nearest_scaled(value, shift + exponent)

  sum = shift + exponent
  powers_multiply(shift, exponent)
  powers_multiply(shift + max(exponent, 0), -sum)
  powers_multiply(sum, -exponent)
  equal_fractions_round_alike(
    format,
    value * two_to(shift) * two_to(exponent),
    two_to(-exponent),
    value * two_to(sum),
    two_to(-sum),
  )
}

// If n / d has its leading bit at 2^(exponent + width - 1), then that sets the size of its steps.
proof fn steps_follow_width(format: Format, n: Int, d: Int, width: Int, exponent: Int) {
  spec unit = d * two_to(exponent)

  require n >= 0, d > 0, width >= 1
  require two_to(width - 1) * unit <= n * two_to(-exponent) < two_to(width) * unit

  claim format.step_bits(n / d)
    == max(exponent + width - 1 - format.fraction_bits, format.subnormal_step_bits())

  size = exponent + width
  powers_multiply(width, exponent)
  powers_multiply(width - 1, exponent)
  if size >= 1 {
    powers_multiply(size, -exponent)
    prove two_to(width - 1) * unit == two_to(size - 1) * d * two_to(-exponent)
    big.bit_size_from_bounds(n / d, size)
  } else {
    powers_grow(width, -exponent)
  }
}

// Dropping `count` bits of n / d, counted in units of 2^exponent, rounds it to those steps.
proof fn magnitude_drops_bits(format: Format, n: Int, d: Int, exponent: Int, count: Int) {
  require n >= 0, d > 0, count >= 0, format.step_bits(n / d) == exponent + count
  claim format.nearest_magnitude(n, d)
    == nearest_whole(n * two_to(-exponent), d * two_to(exponent) * two_to(count))
      * two_to(exponent + count)

  k = exponent + count
  powers_multiply(exponent, count)
  powers_multiply(k, -exponent)
  nearest_whole_of_equal(
    n,
    d * two_to(k),
    n * two_to(-exponent),
    d * two_to(exponent) * two_to(count),
  )
}

// How many of an aligned number's 63 bits the format has no room for.
spec fn Format.extra_bits(self, power: Int) -> Int {
  62 - @fraction_bits + max(1 - @bias() - power, 0)
}

// What an aligned number rounds to, on its own scale.
spec fn Format.without_extra_bits(self, aligned: Int, power: Int) -> Int {
  nearest_whole(aligned, two_to(@extra_bits(power))) * two_to(@extra_bits(power))
}

proof fn aligned_rounds_alike(format: Format, value: Int, exponent: Int, aligned: Int, power: Int) {
  spec shift = 62 - (power - exponent)

  require 0 <= shift <= 62, aligned == value.abs() * (1 << shift), 1 << 62 <= aligned < 1 << 63

  spec nearest = format.nearest_scaled(value, exponent + tick_bits)
  spec magnitude = format.without_extra_bits(aligned, power) * two_to(power - 62 + tick_bits)
  claim nearest
    == if format.extra_bits(power) > 63 { 0 } else if value < 0 { -magnitude } else { magnitude }

  (low, count) = (power - 62 + tick_bits, format.extra_bits(power))
  (n, d) = (aligned * two_to(low), two_to(-low))
  power_is_shift(shift)
  scaling_adds_exponents(format, value, shift, low)
  prove value * two_to(shift) * two_to(low) == if value < 0 { -n } else { n }
  prove n > 0
  prove nearest
    == if value < 0 { -format.nearest_magnitude(n, d) } else { format.nearest_magnitude(n, d) }
  steps_follow_width(format, n, d, 63, low)
  magnitude_drops_bits(format, n, d, low, count)
  nearest_whole_of_equal(aligned, two_to(count), n * two_to(-low), d * two_to(low) * two_to(count))
  prove format.nearest_magnitude(n, d)
    == nearest_whole(aligned, two_to(count)) * two_to(low + count)
  if count > 63 {
    powers_grow(64, count)
    no_whole_is_nearer(aligned, two_to(count), 0)
  } else {
    powers_multiply(count, low)
  }
}

proof fn nearest_multiple_is_unique(bits: Int, count: Int, rounded: Int) {
  require bits >= 0, 1 <= count <= 63, rounded >= 0, rounded % (1 << count) == 0
  require 2 * (rounded - bits) <= 1 << count, 2 * (bits - rounded) <= 1 << count
  require if 2 * (bits % (1 << count)) == 1 << count { rounded / (1 << count) % 2 == 0 }
  claim rounded == nearest_whole(bits, two_to(count)) * two_to(count)

  power_is_shift(count)
  step = two_to(count)
  whole = rounded / step

  // A tie in either direction leaves a remainder of half a step.
  if 2 * (bits - rounded) == step { division_is_unique(bits, step, whole, bits - rounded) }
  no_whole_is_nearer(bits, step, whole)
}

// The rounded bits overflow as their leading bit does, and otherwise lose nothing as a Float.
proof fn rounded_is_packed(format: Format, rounded: Int, power: Int) {
  require 1 << 62 <= rounded <= 1 << 63, rounded % 1024 == 0, power >= -1075

  spec carry = Int(rounded == 1 << 63)
  spec magnitude = rounded * two_to(power - 62 + tick_bits)
  claim (magnitude >= format.overflow_point()) == (power + carry > format.bias())
  claim magnitude == (rounded / 1024 - (carry << 52)) * two_to(power + carry - 52 + tick_bits)

  low = power - 62 + tick_bits
  powers_multiply(10 + carry, low)
  powers_multiply(62 + carry, low)
  if power + carry > format.bias() {
    powers_grow(format.bias() + 1 + tick_bits, 62 + carry + low)
  } else {
    powers_grow(63 + carry + low, format.bias() + 1 + tick_bits)
  }
}
