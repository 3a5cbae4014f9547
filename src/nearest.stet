// What it means to round once. Only claims use this, and it shares no code with the arithmetic.
//
// Numbers here are measured in ticks. A tick is so small that every float is a whole number of
// them, and an operation's exact result is a fraction of two whole numbers.
part of float

// A tick is 2^-1200.
const tick_bits = 1200

// This is 1 if n is negative, so two_to(n) / two_to(-n) is 2^n for any n.
pub spec fn two_to(n: Int) -> Int {
  opaque

  claim result >= 1

  big.power(2, n)
}

// The number 1, in ticks.
pub spec fn one() -> Int { two_to(tick_bits) }

pub spec fn Float.ticks(self) -> Int { @significand * two_to(@exponent + tick_bits) }

// Returns numerator / denominator, rounded to the format as if its exponent had no upper limit.
pub spec fn Format.nearest(self, numerator: Int, denominator: Int) -> Int {
  opaque

  magnitude = @nearest_magnitude(numerator.abs(), denominator.abs())
  if (numerator < 0) != (denominator < 0) { -magnitude } else { magnitude }
}

// The same, of value * 2^exponent ticks.
pub spec fn Format.nearest_scaled(self, value: Int, exponent: Int) -> Int {
  @nearest(value * two_to(exponent), two_to(-exponent))
}

// Whether a result of `nearest` is beyond the format's largest float.
pub spec fn Format.overflows(self, rounded: Int) -> Bool { rounded.abs() >= @overflow_point() }

// The power of two just above the format's largest float.
spec fn Format.overflow_point(self) -> Int { two_to(@bias() + 1 + tick_bits) }

spec fn Format.bias(self) -> Int { (1 << (@exponent_bits - 1)) - 1 }

spec fn Format.nearest_magnitude(self, numerator: Int, denominator: Int) -> Int {
  if denominator <= 0 { return 0 }
  step = two_to(@step_bits(numerator / denominator))
  nearest_whole(numerator, denominator * step) * step
}

// Around this magnitude, the format's floats are 2^step_bits ticks apart.
spec fn Format.step_bits(self, magnitude: Int) -> Int {
  max(big.bit_size(magnitude) - 1 - @fraction_bits, @subnormal_step_bits())
}

spec fn Format.subnormal_step_bits(self) -> Int { 1 - @bias() - @fraction_bits + tick_bits }

// Returns the whole number that's nearest to a fraction, or the even one if two are.
spec fn nearest_whole(numerator: Int, denominator: Int) -> Int {
  opaque

  if denominator <= 0 { return 0 }
  (below, twice_left) = (numerator / denominator, 2 * (numerator % denominator))
  if twice_left < denominator or twice_left == denominator and below % 2 == 0 {
    below
  } else {
    below + 1
  }
}

// The rest checks those definitions against IEEE 754's, which start from a float's stored fields.
pub spec data Fields { is_negative: Bool, exponent: Int, fraction: Int }

// An exponent of all ones would be an infinity or a NaN.
pub spec fn Format.has(self, fields: Fields) -> Bool {
  0 <= fields.exponent < (1 << @exponent_bits) - 1 and 0 <= fields.fraction < two_to(@fraction_bits)
}

pub spec fn Format.ticks(self, fields: Fields) -> Int {
  leading = if fields.exponent == 0 { 0 } else { two_to(@fraction_bits) }
  step = two_to(max(fields.exponent, 1) - @bias() - @fraction_bits + tick_bits)
  (if fields.is_negative { -(leading + fields.fraction) } else { leading + fields.fraction }) * step
}

// Unless it overflows, the result is one of the format's floats. No `other` float is nearer to the
// exact number, and if one is as near, then the result's last bit is 0.
pub proof fn no_float_is_nearer(format: Format, numerator: Int, denominator: Int, other: Fields) {
  require denominator != 0, format.has(other)

  spec rounded = format.nearest(numerator, denominator)
  spec miss = (rounded * denominator - numerator).abs()
  spec other_miss = (format.ticks(other) * denominator - numerator).abs()
  claim miss <= other_miss
  claim format.overflows(rounded) or any own: Fields {
    format.has(own)
      and format.ticks(own) == rounded
      and if miss == other_miss and format.ticks(other) != rounded { own.fraction % 2 == 0 }
  }

  is_negative = (numerator < 0) != (denominator < 0)
  (n, d) = (numerator.abs(), denominator.abs())
  mirrored = Fields { ..other, is_negative: other.is_negative != is_negative }
  no_magnitude_is_nearer(format, n, d, mirrored)
  if not format.overflows(rounded) { nearest_has_fields(format, n, d, is_negative) }
}

// A number overflows exactly if it's at least half a step past the format's largest float.
pub proof fn overflow_starts_halfway(format: Format, numerator: Int, denominator: Int) {
  require denominator != 0

  spec top = Fields {
    is_negative: false,
    exponent: (1 << format.exponent_bits) - 2,
    fraction: two_to(format.fraction_bits) - 1,
  }

  spec step = format.ticks(top) - format.ticks(Fields { ..top, fraction: top.fraction - 1 })
  claim format.overflows(format.nearest(numerator, denominator))
    == (2 * numerator.abs() >= (2 * format.ticks(top) + step) * denominator.abs())

  magnitude_overflows(format, numerator.abs(), denominator.abs())
}
