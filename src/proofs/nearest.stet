// Why `nearest` is IEEE 754's rounding. Each lemma is about a magnitude n / d.
part of float

// The rounded magnitude is this many steps.
spec fn Format.steps(self, n: Int, d: Int) -> Int {
  if d <= 0 { 0 } else { nearest_whole(n, d * two_to(@step_bits(n / d))) }
}

// A magnitude is less than twice as many steps as the leading bit stands for, and unless it's
// subnormal, it's at least that many.
proof fn steps_are_bounded(format: Format, n: Int, d: Int) {
  require n >= 0, d > 0

  spec k = format.step_bits(n / d)
  spec leading = two_to(format.fraction_bits)
  claim k >= format.subnormal_step_bits() >= 0
  claim n < 2 * leading * (d * two_to(k)) and 0 <= format.steps(n, d) <= 2 * leading
  claim if k > format.subnormal_step_bits() {
    leading * (d * two_to(k)) <= n and leading <= format.steps(n, d)
  }

  claim format.nearest_magnitude(n, d) == format.steps(n, d) * two_to(k)
    and format.nearest_magnitude(n, d) >= 0

  f = format.fraction_bits
  bit_size_bounds(n / d)
  powers_multiply(f, k)
  power_doubles(f + k)
  powers_grow(big.bit_size(n / d), f + k + 1)
}

proof fn no_magnitude_is_nearer(format: Format, n: Int, d: Int, other: Fields) {
  require n >= 0, d > 0, format.has(other)

  spec own = format.nearest_magnitude(n, d)
  spec miss = (own * d - n).abs()
  spec other_miss = (format.ticks(other) * d - n).abs()
  claim own >= 0 and miss <= other_miss
  claim if miss == other_miss and format.ticks(other) != own { format.steps(n, d) % 2 == 0 }

  k = format.step_bits(n / d)
  leading = two_to(format.fraction_bits)
  other_k = max(other.exponent, 1) - 1 + format.subnormal_step_bits()
  magnitude = other.fraction + if other.exponent == 0 { 0 } else { leading }
  other_steps = if other.is_negative { -magnitude } else { magnitude }
  steps_are_bounded(format, n, d)
  prove format.ticks(other) == other_steps * two_to(other_k)
  if other_k >= k {
    // The other float is a whole number of the same steps.
    powers_multiply(other_k - k, k)
    whole = other_steps * two_to(other_k - k)
    no_whole_is_nearer(n, d * two_to(k), whole)
  } else {
    // It's below the power of two that n / d starts from, which is nearer.
    power_doubles(other_k)
    powers_grow(other_k + 1, k)
    mul_monotonic(format.ticks(other) + 1, leading * two_to(k), d)
    no_whole_is_nearer(n, d * two_to(k), leading)
  }
}

spec fn fields_of_nearest(format: Format, n: Int, d: Int, is_negative: Bool) -> Fields {
  leading = two_to(format.fraction_bits)
  steps = format.steps(n, d)
  exponent = if d <= 0 { 0 } else { format.step_bits(n / d) - format.subnormal_step_bits() + 1 }
  if steps < leading { return Fields { is_negative, exponent: 0, fraction: steps } }
  if steps == 2 * leading {
    return Fields { is_negative, exponent: exponent + 1, fraction: 0 }
  }

  Fields { is_negative, exponent, fraction: steps - leading }
}

proof fn nearest_has_fields(format: Format, n: Int, d: Int, is_negative: Bool) {
  require n >= 0, d > 0, format.nearest_magnitude(n, d) < format.overflow_point()

  spec own = fields_of_nearest(format, n, d, is_negative)
  spec magnitude = format.nearest_magnitude(n, d)
  claim format.has(own) and format.ticks(own) == if is_negative { -magnitude } else { magnitude }
  claim if format.steps(n, d) % 2 == 0 { own.fraction % 2 == 0 }

  (k, f) = (format.step_bits(n / d), format.fraction_bits)
  steps_are_bounded(format, n, d)
  power_doubles(f - 1)
  powers_multiply(f, k)
  overflow_bits = format.bias() + 1 + tick_bits
  if overflow_bits <= f + k { powers_grow(overflow_bits, f + k) }
}

proof fn magnitude_overflows(format: Format, n: Int, d: Int) {
  require n >= 0, d > 0

  spec top_k = format.bias() - format.fraction_bits + tick_bits
  spec leading = two_to(format.fraction_bits)
  claim (format.nearest_magnitude(n, d) >= format.overflow_point())
    == (2 * n >= (4 * leading - 1) * two_to(top_k) * d)

  (k, f, steps) = (format.step_bits(n / d), format.fraction_bits, format.steps(n, d))
  steps_are_bounded(format, n, d)
  powers_multiply(f, top_k)
  power_doubles(f + top_k)
  prove format.overflow_point() == 2 * leading * two_to(top_k)
  top_step = d * two_to(top_k)
  prove top_step >= 1
  prove (4 * leading - 1) * two_to(top_k) * d == 4 * (leading * top_step) - top_step
  if k > top_k {
    power_doubles(top_k)
    powers_grow(top_k + 1, k)
    mul_monotonic(leading, steps, two_to(k))
    mul_monotonic(2 * two_to(top_k), two_to(k), leading)
    mul_monotonic(2 * two_to(top_k) * leading, two_to(k) * leading, d)
    prove n >= 2 * (leading * top_step)
  } else if k < top_k {
    power_doubles(k)
    powers_grow(k + 1, top_k)
    mul_monotonic(steps, 2 * leading, two_to(k))
    mul_monotonic(2 * two_to(k), two_to(top_k), leading)
    mul_monotonic(2 * two_to(k) * leading, two_to(top_k) * leading, d)
    mul_monotonic(1, leading, top_step)
    prove n < leading * top_step
  } else {
    nearest_whole_is_near(n, top_step)
    if steps < 2 * leading {
      mul_monotonic(steps, 2 * leading - 1, top_step)
      mul_monotonic(steps, 2 * leading - 1, two_to(k))
      if steps < 2 * leading - 1 { mul_monotonic(steps, 2 * leading - 2, top_step) }
    }
  }
}
