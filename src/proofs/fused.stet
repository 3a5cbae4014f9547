// Why a fused multiply-add, which drops bits in two steps, still rounds as its exact result would.
part of float

// A product of two floats is a whole number of squared ticks, so terms are measured in those.
spec fn Term.unit(self) -> Int { two_to(@exponent + 2 * tick_bits) }

spec fn Term.size(self) -> Int { @significand * @unit() }

spec fn Term.is_full(self) -> Bool {
  (@significand == 0 or 1 << 104 <= @significand.abs() < 1 << 106) and -2254 <= @exponent <= 1942
}

// It's exactly that size, or else it ends in a sticky bit that's below all that a format keeps.
spec fn Term.stands_for(self, size: Int) -> Bool {
  size == @size() or @significand.abs() >= 1 << 55 and is_sticky(@significand, size, @unit())
}

proof fn terms_are_exact(from: Float, a: Float, b: Float, start: Term, product: Term) {
  require start.significand == from.significand * (1 << 53), start.exponent == from.exponent - 53
  require product.significand == -(a.significand * b.significand)
  require product.exponent == a.exponent + b.exponent
  claim start.is_full() and product.is_full()
  claim start.size() + product.size() == from.ticks() * one() - a.ticks() * b.ticks()

  power_is_shift(53)
  powers_multiply(53, start.exponent + 2 * tick_bits)
  powers_multiply(from.exponent + tick_bits, tick_bits)
  powers_multiply(a.exponent + tick_bits, b.exponent + tick_bits)
  prove start.size() == from.ticks() * one()
}

proof fn sticky_scales(bits: Int, n: Int, d: Int, scale: Int) {
  require is_sticky(bits, n, d), scale > 0
  claim is_sticky(bits, n * scale, d * scale)
}

proof fn sum_stands_for_terms(large: Term, small: Term, narrowed: Int) {
  spec gap = large.exponent - small.exponent

  require large.is_full(), small.is_full(), large.significand != 0, gap >= 0
  require is_sticky(narrowed, small.significand * 16, two_to(min(gap, 110)))

  spec bits = large.significand * 16 + narrowed
  spec unit = two_to(large.exponent - 4 + 2 * tick_bits)
  spec size = large.size() + small.size()
  claim narrowed.abs() <= 1 << 110
  claim size == bits * unit or bits.abs() >= 1 << 55 and is_sticky(bits, size, unit)

  (widened, low) = (small.significand * 16, small.exponent - 4 + 2 * tick_bits)
  power_is_shift(min(gap, 110))

  // Past a gap of 110, the smaller term is less than one unit either way.
  if gap > 110 { powers_grow(110, gap) }
  prove is_sticky(narrowed, widened, two_to(gap))

  // Bits are lost only if the smaller term is too small to cancel the larger.
  if gap <= 4 {
    prove widened == narrowed * two_to(gap) by { cases gap }
  } else {
    power_is_shift(5)
    powers_grow(5, gap)
    if narrowed > 1 { mul_monotonic(32, two_to(gap), narrowed - 1) }
    if narrowed < -1 { mul_monotonic(32, two_to(gap), -narrowed - 1) }
    prove narrowed.abs() <= 1 << 105
  }

  top = large.significand * 16 * two_to(gap) + widened

  // The larger term ends in zeros, so adding it keeps the sticky bit.
  prove is_sticky(bits, top, two_to(gap))
  powers_multiply(4, low)
  powers_multiply(4, gap + low)
  powers_multiply(gap, low)
  sticky_scales(bits, top, two_to(gap), two_to(low))
}

proof fn narrowed_sum_rounds_alike(format: Format, size: Int, sum: Term, excess: Int, bits: Int) {
  require sum.stands_for(size), sum.exponent >= -2 * tick_bits, excess >= 0
  require is_sticky(bits, sum.significand, two_to(excess))
  require sum.significand.abs() < two_to(excess) * (1 << 61)
  require excess == 0 or sum.significand.abs() >= two_to(excess) * (1 << 60)
  claim bits.abs() <= 1 << 61
  claim format.nearest(size, one())
    == format.nearest_scaled(bits, sum.exponent + excess + tick_bits)

  low = sum.exponent + tick_bits
  powers_multiply(-low, low + tick_bits)
  powers_multiply(tick_bits, low)
  multiply_both_sides(two_to(-low) * sum.unit(), one() * two_to(low), size)
  result_rounds_alike(format, size, one(), size, sum.unit(), sum.significand, low)

  // The second step rounds as the first's bits do.
  (n, d) = (sum.significand * two_to(low), two_to(-low))
  high = low + excess
  powers_multiply(low, -high)
  powers_multiply(max(low, 0) + max(-high, 0), excess)
  powers_multiply(-low, high)
  result_rounds_alike(format, n, d, sum.significand, two_to(excess), bits, high)
}
