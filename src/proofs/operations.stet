// Why the bits that each operation works out round just as its exact result would.
part of float

// `bits` is n / d exactly, or else it's one of the two whole numbers around it, whichever is odd.
spec fn is_sticky(bits: Int, n: Int, d: Int) -> Bool {
  n == bits * d or bits % 2 != 0 and (bits - 1) * d < n < (bits + 1) * d
}

// Every tie is at an even number, so none lies between an odd number and a fraction near it.
proof fn sticky_bit_keeps_side(bits: Int, n: Int, d: Int, count: Int) {
  require bits > 0, n >= 0, d > 0, count >= 2, bits % 2 != 0, (bits - 1) * d < n < (bits + 1) * d
  claim nearest_whole(n, d * two_to(count)) == nearest_whole(bits, two_to(count))

  (step, quarter) = (two_to(count), two_to(count - 2))
  whole = nearest_whole(bits, step)
  power_doubles(count - 2)
  power_doubles(count - 1)
  quarters = whole * quarter
  prove 4 * quarters - 2 * quarter <= bits - 1 and bits + 1 <= 4 * quarters + 2 * quarter
  no_whole_is_nearer(n, d * step, whole)
}

proof fn inexact_magnitude_drops_bits(format: Format, n: Int, d: Int, bits: Int, exponent: Int) {
  spec unit = d * two_to(exponent)

  require n >= 0, d > 0, bits >= 1 << 55, bits % 2 != 0
  require (bits - 1) * unit < n * two_to(-exponent) < (bits + 1) * unit

  spec count =
    max(big.bit_size(bits) - 1 - format.fraction_bits, format.subnormal_step_bits() - exponent)
  claim format.nearest_magnitude(n, d)
    == nearest_whole(bits, two_to(count)) * two_to(exponent + count)

  width = big.bit_size(bits)
  bit_size_bounds(bits)
  if width <= 55 { powers_grow(width, 55) }
  steps_follow_width(format, n, d, width, exponent)
  magnitude_drops_bits(format, n, d, exponent, count)
  sticky_bit_keeps_side(bits, n * two_to(-exponent), unit, count)
}

// n / d ticks round as bits * 2^exponent does, if the sticky bit is below all that a format keeps.
proof fn sticky_rounds_alike(format: Format, n: Int, d: Int, bits: Int, exponent: Int) {
  spec unit = d * two_to(exponent)

  require d > 0, is_sticky(bits, n * two_to(-exponent), unit)
  require bits.abs() >= 1 << 55 or n * two_to(-exponent) == bits * unit

  claim format.nearest(n, d) == format.nearest_scaled(bits, exponent)

  (up, down) = (two_to(exponent), two_to(-exponent))
  if n * down == bits * unit {
    equal_fractions_round_alike(format, n, d, bits * up, down)
  } else {
    prove (n < 0) == (bits < 0) and (bits * up < 0) == (bits < 0)
    prove (bits * up).abs() == bits.abs() * up
    inexact_magnitude_drops_bits(format, n.abs(), d, bits.abs(), exponent)
    inexact_magnitude_drops_bits(format, bits.abs() * up, down, bits.abs(), exponent)
  }
}

// n / d ticks are top / bottom units of 2^exponent, and the operation worked out `bits` of those.
proof fn result_rounds_alike(
  format: Format,
  n: Int,
  d: Int,
  top: Int,
  bottom: Int,
  bits: Int,
  exponent: Int,
) {
  require d > 0, bottom > 0, n * two_to(-exponent) * bottom == top * (d * two_to(exponent))
  require is_sticky(bits, top, bottom), bits.abs() >= 1 << 55 or top == bits * bottom
  claim format.nearest(n, d) == format.nearest_scaled(bits, exponent)

  sticky_rounds_alike(format, n, d, bits, exponent)
}

proof fn shift_is_sticky(n: Int, count: Int) {
  require -(1 << 62) < n < 1 << 62, 0 <= count <= 62
  claim is_sticky((n >> count) | Int(n & ((1 << count) - 1) != 0), n, 1 << count)
}

proof fn sum_rounds_alike(format: Format, large: Float, small: Float, narrowed: Int) {
  spec gap = large.exponent - small.exponent

  require gap >= 0, is_sticky(narrowed, small.significand * 512, 1 << min(gap, 62))

  claim format.nearest(large.ticks() + small.ticks(), 1)
    == format.nearest_scaled(large.significand * 512 + narrowed, large.exponent - 9 + tick_bits)

  (widened, low) = (small.significand * 512, small.exponent - 9 + tick_bits)
  bits = large.significand * 512 + narrowed
  power_is_shift(min(gap, 62))

  // Past a gap of 62, the smaller number is less than one unit either way.
  if gap > 62 { powers_grow(62, gap) }

  // Bits are lost only if the smaller number is far too small to cancel the larger.
  if gap <= 9 {
    prove widened == narrowed * two_to(gap) by { cases gap }
  } else {
    power_is_shift(10)
    powers_grow(10, gap)
    if narrowed > 1 { mul_monotonic(1024, two_to(gap), narrowed - 1) }
    if narrowed < -1 { mul_monotonic(1024, two_to(gap), -narrowed - 1) }
    prove narrowed.abs() <= 1 << 53
    prove bits.abs() >= 1 << 55
  }

  top = large.significand * 512 * two_to(gap) + widened
  powers_multiply(9, low)
  powers_multiply(9, gap + low)
  powers_multiply(gap, low)
  prove two_to(-(gap + low)) == 1
  result_rounds_alike(format, large.ticks() + small.ticks(), 1, top, two_to(gap), bits, gap + low)
}

proof fn product_rounds_alike(format: Format, a: Float, b: Float, bits: Int) {
  require is_sticky(bits, a.significand * b.significand, 1 << 44)

  spec exponent = a.exponent + b.exponent + 44 + tick_bits
  claim format.nearest(a.ticks() * b.ticks(), one()) == format.nearest_scaled(bits, exponent)

  product = a.significand * b.significand
  (a_bits, b_bits) = (a.exponent + tick_bits, b.exponent + tick_bits)
  prove product == 0 or product.abs() >= 1 << 104
  powers_multiply(a_bits, b_bits)
  powers_multiply(a_bits + b_bits, -exponent)
  powers_multiply(a_bits + b_bits + max(-exponent, 0), 44)
  powers_multiply(tick_bits, exponent)
  multiply_both_sides(
    two_to(a_bits + b_bits) * two_to(-exponent) * two_to(44),
    one() * two_to(exponent),
    product,
  )
  result_rounds_alike(format, a.ticks() * b.ticks(), one(), product, two_to(44), bits, exponent)
}

proof fn quotient_rounds_alike(format: Format, a: Float, b: Float, magnitude: Int) {
  require b.significand != 0,
    is_sticky(magnitude, a.significand.abs() * (1 << 62), b.significand.abs())

  spec bits = if (a.significand < 0) != (b.significand < 0) { -magnitude } else { magnitude }
  spec exponent = a.exponent - b.exponent - 62 + tick_bits
  claim format.nearest(a.ticks() * one(), b.ticks()) == format.nearest_scaled(bits, exponent)

  (a_bits, b_bits) = (a.exponent + tick_bits, b.exponent + tick_bits)
  (top, bottom) =
    (if b.significand < 0 { -a.significand } else { a.significand }, b.significand.abs())
  (n, d) = (top * two_to(a_bits + tick_bits), bottom * two_to(b_bits))
  powers_multiply(a_bits, tick_bits)
  prove (a.ticks() * one(), b.ticks()) == if b.significand < 0 { (-n, -d) } else { (n, d) }

  prove if a.significand == 0 { magnitude == 0 } else { magnitude >= 1 << 55 }
  powers_multiply(a_bits + tick_bits, -exponent)
  powers_multiply(62, b_bits)
  powers_multiply(62 + b_bits, exponent)
  result_rounds_alike(format, n, d, top * (1 << 62), bottom, bits, exponent)
}

spec fn is_sticky_quotient(bits: Int, n: Int, d: Int) -> Bool {
  d > 0 and bits == n / d + Int(n % d != 0 and n / d % 2 == 0)
}

proof fn fraction_rounds_alike(format: Format, n: Int, d: Int, exponent: Int, magnitude: Int) {
  require d > 0, exponent == big.bit_size(n.abs()) - big.bit_size(d) - 61
  require is_sticky_quotient(magnitude, n.abs() * two_to(-exponent), d * two_to(exponent))

  spec bits = if n < 0 { -magnitude } else { magnitude }
  claim format.nearest(n * one(), d) == format.nearest_scaled(bits, exponent + tick_bits)

  (top, bottom) = (n * two_to(-exponent), d * two_to(exponent))

  // The shift leaves the quotient at least 61 bits.
  if n != 0 {
    (n_size, d_size) = (big.bit_size(n.abs()), big.bit_size(d))
    bit_size_bounds(n.abs())
    bit_size_bounds(d)
    power_is_shift(60)
    powers_multiply(n_size - 1, -exponent)
    powers_multiply(d_size, exponent)
    powers_multiply(60, d_size + max(exponent, 0))
    mul_monotonic(two_to(n_size - 1), n.abs(), two_to(-exponent))
    prove n.abs() * two_to(-exponent) >= (1 << 60) * bottom
    prove magnitude >= 1 << 55
  }

  raised = exponent + tick_bits
  powers_multiply(tick_bits, -raised)
  powers_multiply(tick_bits + max(-raised, 0), exponent)
  powers_multiply(-exponent, raised)
  multiply_both_sides(
    one() * two_to(-raised) * two_to(exponent),
    two_to(-exponent) * two_to(raised),
    n * d,
  )
  result_rounds_alike(format, n * one(), d, top, bottom, bits, raised)
}

// Every float but zero has all 53 bits, so a larger exponent means a larger size.
proof fn keys_order_sizes(a: Float, b: Float) {
  claim a.ticks().abs() == a.significand.abs() * two_to(a.exponent + tick_bits)
  claim if a.exponent < b.exponent { a.ticks().abs() < b.ticks().abs() }

  if a.exponent < b.exponent {
    power_doubles(a.exponent + tick_bits)
    powers_grow(a.exponent + tick_bits + 1, b.exponent + tick_bits)
  }
}
