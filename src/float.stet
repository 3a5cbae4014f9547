// Binary floats of any width up to an IEEE double's, built from integer operations.
//
// They follow IEEE 754: each operation rounds once, to the nearest float with ties to even, and
// there are subnormals. An operation whose result would be infinite fails with Overflow, so there
// are no infinities or NaNs, and zero has no sign.
//
// An operation first works out at least 60 bits of its exact result, and sets the lowest of them if
// anything was left over. That "sticky" bit lies well below the 53 bits that a format can keep, so
// these bits round just as the exact result would. nearest.stet defines the words in the claims.

part nearest, proofs/powers, proofs/nearest, proofs/rounding, proofs/operations, proofs/fused

import big { Integer, Nat }

pub type ExponentBits = Int where 2 <= it <= 11
pub type FractionBits = Int where 1 <= it <= 52

// As in IEEE 754, the leading 1 isn't stored, so a half has 5 exponent bits and 10 fraction bits.
pub data Format { exponent_bits: ExponentBits, fraction_bits: FractionBits }

pub data Overflow {}

// The smallest double has the exponent -1126. Zero's is below that, so that it sorts first.
const zero_exponent = -1127

type Significand = Int where -(1 << 53) < it < 1 << 53
type Exponent = Int where zero_exponent <= it <= 971

// The number significand * 2^exponent. Every format uses this one layout, in which even a subnormal
// has all 53 bits, and a narrow format leaves the lowest of them clear. So `==` compares values.
pub type Float { pub readonly significand: Significand, pub readonly exponent: Exponent }
  claim (@significand == 0) == (@exponent == zero_exponent)
  claim @significand == 0 or @significand.abs() >= 1 << 52

pub const zero: Float = Float { significand: 0, exponent: zero_exponent }

pub fn Float.is_zero(self) -> Bool { @significand == 0 }

pub fn Float.negated(self) -> Float { Float { significand: -@significand, exponent: @exponent } }

// Returns a key that orders floats by their absolute values.
pub fn Float.magnitude_key(self) -> (Int, Int) { (@exponent, @significand.abs()) }

// Whether its absolute value is at most the other's.
pub fn Float.is_within(self, other: Float) -> Bool {
  claim result == (@ticks().abs() <= other.ticks().abs())

  proof keys_order_sizes(self, other)
  proof keys_order_sizes(other, self)
  @magnitude_key() <= other.magnitude_key()
}

// Returns the largest absolute value.
pub fn largest_size(xs: [Float]) -> Float {
  claim every x in xs { x.ticks().abs() <= result.ticks() }
  claim xs.is_empty() or any x in xs { x.ticks().abs() == result.ticks() }

  var largest = zero
  for x in xs {
    if not x.is_within(largest) {
      largest = if x.significand < 0 { x.negated() } else { x }
    }
  }

  largest
}

// Returns the power of two that the float's leading bit stands for, or none for zero.
pub fn Float.leading_power(self) -> Int? {
  if @is_zero() { none } else { @exponent + 52 }
}

// Returns how many bits a float of this format takes on a device, with its sign.
pub fn Format.width(self) -> Int { 1 + @exponent_bits + @fraction_bits }

pub inline fn Format.add(self, a: Float, b: Float) -> Float {
  spec nearest = @nearest(a.ticks() + b.ticks(), 1)
  claim if @overflows(nearest) { fails } else { succeeds and result.ticks() == nearest }
  claim never panics

  (large, small) = if a.exponent >= b.exponent { (a, b) } else { (b, a) }

  // After a shift of 62, only the sign and the sticky bit are left, so a longer one is the same.
  gap = min(large.exponent - small.exponent, 62)
  widened = small.significand * 512

  // This is `shift_sticky` in 64 bits. Calling that, which has 128, slows a large study by a tenth.
  sticky = Int(widened & ((1 << gap) - 1) != 0)
  narrowed = (widened >> gap) | sticky
  proof shift_is_sticky(widened, gap)
  proof sum_rounds_alike(self, large, small, narrowed)
  @round(large.significand * 512 + narrowed, large.exponent - 9)
}

pub inline fn Format.subtract(self, a: Float, b: Float) -> Float {
  spec nearest = @nearest(a.ticks() - b.ticks(), 1)
  claim if @overflows(nearest) { fails } else { succeeds and result.ticks() == nearest }
  claim never panics

  @add(a, b.negated())
}

pub inline fn Format.multiply(self, a: Float, b: Float) -> Float {
  spec nearest = @nearest(a.ticks() * b.ticks(), one())
  claim if @overflows(nearest) { fails } else { succeeds and result.ticks() == nearest }
  claim never panics

  product = i128(a.significand) * b.significand
  narrowed = Int(shift_sticky(product, 44))
  proof power_is_shift(44)
  proof product_rounds_alike(self, a, b, narrowed)
  @round(narrowed, a.exponent + b.exponent + 44)
}

// Returns from - a * b, as a fused multiply-add does. The product is exact, whatever its size.
pub inline fn Format.subtract_fused(self, from: Float, a: Float, b: Float) -> Float {
  spec nearest = @nearest(from.ticks() * one() - a.ticks() * b.ticks(), one())
  claim if @overflows(nearest) { fails } else { succeeds and result.ticks() == nearest }
  claim never panics

  product = Term {
    significand: -(i128(a.significand) * b.significand),
    exponent: a.exponent + b.exponent,
  }

  start = Term { significand: i128(from.significand) * (1 << 53), exponent: from.exponent - 53 }
  proof terms_are_exact(from, a, b, start, product)
  sum = start.plus(product)

  // The terms may have canceled, so the sum can have any number of bits.
  excess = u64(sum.significand.abs() >> 61).bit_width()
  prove sum.significand.abs() < two_to(excess) * (1 << 61)
      and (excess == 0 or sum.significand.abs() >= two_to(excess) * (1 << 60)) by {
    cases excess
  }

  narrowed = shift_sticky(sum.significand, excess)
  proof narrowed_sum_rounds_alike(self, start.size() + product.size(), sum, excess, narrowed)
  @round(Int(narrowed), sum.exponent + excess)
}

// The number significand * 2^exponent, with room for a whole product.
data Term { significand: i128, exponent: Int }

// Adds two terms, each of which is zero or has 105 or 106 bits. The sum ends in a sticky bit.
inline fn Term.plus(self, other: Term) -> Term {
  proved require @is_full() and other.is_full()
  claim result.stands_for(@size() + other.size())
  claim result.significand.abs() < 1 << 112 and -2300 <= result.exponent <= 2000

  if @significand == 0 { return other }
  if other.significand == 0 { return self }
  (large, small) = if @exponent >= other.exponent { (self, other) } else { (other, self) }

  // After a shift of 110, only the sign and the sticky bit are left, so a longer one is the same.
  narrowed = shift_sticky(small.significand * 16, min(large.exponent - small.exponent, 110))
  proof sum_stands_for_terms(large, small, narrowed)
  Term { significand: large.significand * 16 + narrowed, exponent: large.exponent - 4 }
}

// Drops the lowest `count` bits, and sets the lowest that's left if any of them was set.
inline fn shift_sticky(bits: i128, count: Int) -> i128 {
  proved require -(1 << 112) < bits < 1 << 112, 0 <= count <= 110
  claim is_sticky(result, bits, two_to(count))

  proof power_is_shift(count)
  (bits >> count) | Int(bits & ((i128(1) << count) - 1) != 0)
}

pub fn Format.divide(self, a: Float, b: Float) -> Float {
  require not b.is_zero()
  spec nearest = @nearest(a.ticks() * one(), b.ticks())
  claim if @overflows(nearest) { fails } else { succeeds and result.ticks() == nearest }
  claim never panics

  // This divides |a| * 2^64 by |b| * 2^2, which leaves a quotient of 62 or 63 bits.
  (quotient, remainder) = u64(a.significand.abs()).div_wide(0, u64(b.significand.abs()) << 2)
  magnitude = Int(quotient) | Int(remainder != 0)
  is_negative = (a.significand < 0) != (b.significand < 0)
  proof quotient_rounds_alike(self, a, b, magnitude)
  @round(if is_negative { -magnitude } else { magnitude }, a.exponent - b.exponent - 62)
}

// Rounds x * 2^scale to this format, whichever format x came from.
pub fn Format.convert(self, x: Float, scale: Int = 0) -> Float {
  spec nearest = @nearest_scaled(x.ticks(), scale)
  claim if @overflows(nearest) { fails } else { succeeds and result.ticks() == nearest }

  proof scaling_adds_exponents(self, x.significand, x.exponent + tick_bits, scale)
  @round(x.significand, x.exponent + scale)
}

// Rounds a fraction of any size straight to this format. Going by way of a double would round
// twice.
pub fn Format.round_fraction(self, numerator: Integer, denominator: Nat) -> Float {
  require not denominator.is_zero()
  spec nearest = @nearest(numerator.value() * one(), denominator.value())
  claim if @overflows(nearest) { fails } else { succeeds and result.ticks() == nearest }

  // Shift one side so that the quotient has 61 or 62 bits.
  exponent = numerator.magnitude.bit_length() - denominator.bit_length() - 61
  dividend = numerator.magnitude.shl(max(-exponent, 0))
  division = dividend.div_rem(denominator.shl(max(exponent, 0))) else panic("the divisor isn't 0")
  quotient = division.quotient.to_u64() else panic("the quotient has at most 62 bits")
  magnitude = Int(quotient) | Int(not division.remainder.is_zero())
  prove dividend.value() == numerator.value().abs() * two_to(-exponent)
  prove magnitude == quotient + Int(division.remainder.value() != 0 and quotient % 2 == 0)
  proof fraction_rounds_alike(self, numerator.value(), denominator.value(), exponent, magnitude)
  @round(if numerator.negative { -magnitude } else { magnitude }, exponent)
}

// Rounds value * 2^exponent to this format. Every operation ends with one call of this.
pub inline fn Format.round(self, value: Int, exponent: Int) -> Float {
  require value > Int.min_value()
  spec nearest = @nearest_scaled(value, exponent + tick_bits)
  claim if @overflows(nearest) { fails } else { succeeds and result.ticks() == nearest }

  proof zero_rounds_to_zero(self, two_to(-(exponent + tick_bits)))
  if value == 0 { return zero }
  max_power = (1 << (@exponent_bits - 1)) - 1
  min_power = 1 - max_power

  magnitude = u64(value.abs())
  bit_count = magnitude.bit_width()
  power = exponent + bit_count - 1
  aligned = align(magnitude, bit_count)
  proof aligned_rounds_alike(self, value, exponent, aligned, power)
  rounded = if power >= min_power {
    round_off(aligned, 62 - @fraction_bits)
  } else {
    // Below the normal range, each halving costs one more bit.
    if power < min_power - @fraction_bits - 1 { return zero }
    subnormal = round_off(aligned, 62 - @fraction_bits + (min_power - power))
    if subnormal == 0 { return zero }
    subnormal
  }

  // Rounding up may have carried into bit 63. The sign is multiplied in, since a branch on it
  // couldn't be predicted.
  carry = Int(rounded >> 63)
  proof rounded_is_packed(self, rounded, power)
  if power + carry > max_power { fail Overflow {} }
  kept = Int(rounded >> 10) - (carry << 52)
  Float { significand: kept * ((value >> 63) | 1), exponent: power + carry - 52 }
}

// Moves the leading bit to bit 62. The claim shows that the shift, which isn't checked, loses
// nothing.
inline fn align(magnitude: u64, bit_count: Int) -> u64 {
  require 0 < magnitude < 1 << 63, bit_count == magnitude.bit_width()
  claim 1 << 62 <= result < 1 << 63 and result >> (63 - bit_count) == magnitude
  claim result == magnitude * (1 << (63 - bit_count))

  magnitude <<% (63 - bit_count)
}

// Returns the multiple of 2^count that's nearest to `bits`, or the even multiple if two are.
inline fn round_off(bits: u64, count: Int) -> u64 {
  require bits < 1 << 63, 1 <= count <= 63
  claim result <= 1 << 63
    and if bits >= 1 << 62 { result >= 1 << 62 or result == 0 and count == 63 }
  claim result % (1 << count) == 0
  claim 2 * (result - bits) <= 1 << count and 2 * (bits - result) <= 1 << count
  claim if 2 * (bits % (1 << count)) == 1 << count { (result >> count) % 2 == 0 }
  claim result == nearest_whole(bits, two_to(count)) * two_to(count)

  mask = (u64(1) << count) - 1
  is_odd = (bits >> count) & 1
  rounded = (bits + (mask >> 1) + is_odd) & ~mask
  proof nearest_multiple_is_unique(bits, count, rounded)
  rounded
}
