import random
import ./fixtures { double, half, single }

type Operation = add | subtract | multiply | divide

// Returns none for an overflow.
fn Format.apply(self, operation: Operation, a: Float, b: Float) -> Float? {
  match operation {
    :add => @add(a, b)
    :subtract => @subtract(a, b)
    :multiply => @multiply(a, b)
    :divide => @divide(a, b)
  } catch _ {
    none
  }
}

// Reads the fields of a hardware double, without rounding anything. Returns none for an infinity.
fn from_hardware(x: F64) -> Float? {
  field = Int(x.bits() >> 52) & 0x7ff
  if field == 0x7ff { return none }
  if x == 0.0 { return zero }
  var significand = Int(x.bits() & ((1 << 52) - 1)), exponent = max(field, 1) - 1075
  if field > 0 { significand += 1 << 52 }
  while significand < 1 << 52 { (significand, exponent) = (significand * 2, exponent - 1) }
  Float { significand: if x < 0.0 { -significand } else { significand }, exponent }
}

fn exactly(x: F64) -> Float { from_hardware(x) else panic("the number is finite") }

// Draws the bits of a finite float. Its fraction often has long runs of zeros or ones, and its
// exponent is often close to `near`, since that's where ties, carries and cancellation happen.
fn draw_bits(edit rng: random.Rng, format: Format, near: Int) -> u64 {
  last_field = (1 << format.exponent_bits) - 2
  spread = if rng.chance(0.8) { format.fraction_bits + 12 } else { last_field }
  field = (near + rng.between(-spread, spread)).clamp(0, last_field)
  pattern = match rng.below(4) {
    0 => rng.next()
    1 => rng.next() <<% rng.below(64)
    2 => ~(rng.next() >> rng.below(64))
    else => (u64(1) << rng.below(64)) | (u64(1) << rng.below(64))
  }

  sign_and_field = u64((rng.below(2) << format.exponent_bits) + field)
  (sign_and_field << format.fraction_bits) | (pattern >> (64 - format.fraction_bits))
}

test "doubles agree with the hardware's" (seed: u32, operation: Operation) {
  var rng = random.new(seed)
  for _ in 0..200 {
    near = [0, 500, 1023, 1535, 2046][rng.below(5)]
    a = F64.from_bits(draw_bits(edit rng, double, near))
    b = F64.from_bits(draw_bits(edit rng, double, near))
    if operation == :divide and b == 0.0 { continue }
    expected = match operation {
      :add => a + b
      :subtract => a - b
      :multiply => a * b
      :divide => a / b
    }

    expect double.apply(operation, exactly(a), exactly(b)) == from_hardware(expected)
  }
}

test "singles agree with the hardware's" (seed: u32, operation: Operation) {
  var rng = random.new(seed)
  for _ in 0..200 {
    near = [0, 60, 127, 191, 254][rng.below(5)]
    a = F32.from_bits(u32(draw_bits(edit rng, single, near)))
    b = F32.from_bits(u32(draw_bits(edit rng, single, near)))
    if operation == :divide and b == 0.0 { continue }
    expected = match operation {
      :add => a + b
      :subtract => a - b
      :multiply => a * b
      :divide => a / b
    }

    expect single.apply(operation, exactly(a), exactly(b)) == from_hardware(expected)
  }
}

test "narrowing a double to a single agrees with the hardware" (seed: u32) {
  var rng = random.new(seed)
  for _ in 0..200 {
    near = 1023 + [-140, 0, 127][rng.below(3)]
    x = F64.from_bits(draw_bits(edit rng, double, near))
    narrowed: Float? = single.convert(exactly(x)) catch _ { none }
    expect narrowed == from_hardware(F32(x))
  }
}

test "a tie goes to the even neighbor" {
  expect half.add(exactly(2048.0), exactly(1.0)) == exactly(2048.0)
  expect half.add(exactly(2050.0), exactly(1.0)) == exactly(2052.0)
}

test "a half overflows from halfway past its largest value" {
  expect half.add(exactly(65504.0), exactly(15.0)) == exactly(65504.0)
  expect half.add(exactly(65504.0), exactly(16.0)) fails Overflow {}
  expect half.convert(exactly(-1.0), 16) fails Overflow {}
}

test "a half underflows gradually" {
  expect half.round(3, -25) == double.round(2, -24)
  expect half.round(3, -26) == double.round(1, -24)
  expect half.round(1, -25) == zero and half.round(-1, -900) == zero
}

// The plain version that follows works on exact fractions, and has no sticky bit.
data Fraction { numerator: Integer, denominator: Nat }

fn Fraction.times_power_of_two(self, power: Int) -> Fraction {
  Fraction {
    numerator: @numerator.shl(max(power, 0)),
    denominator: @denominator.shl(max(-power, 0)),
  }
}

fn fraction(numerator: Int, power: Int) -> Fraction {
  whole = Fraction { numerator: Integer.from_int(numerator), denominator: Nat.from_u64(1) }
  whole.times_power_of_two(power)
}

fn Float.fraction(self) -> Fraction {
  fraction(@significand, if @is_zero() { 0 } else { @exponent })
}

fn exact_result(operation: Operation, a: Fraction, b: Fraction) -> Fraction {
  left = a.numerator.mul(b.denominator.to_integer())
  right = b.numerator.mul(a.denominator.to_integer())
  denominator = a.denominator.mul(b.denominator)
  match operation {
    :add => Fraction { numerator: left.add(right), denominator }
    :subtract => Fraction { numerator: left.sub(right), denominator }
    :multiply => Fraction { numerator: a.numerator.mul(b.numerator), denominator }
    :divide => Fraction { numerator: left.mul_int(right.sign()), denominator: right.magnitude }
  }
}

// Finds the spacing of the format's floats around x, and rounds x to a whole number of those steps.
fn Format.plainly_round(self, x: Fraction) -> Float? {
  bias = Int(2).pow(@exponent_bits - 1) - 1
  var power = x.numerator.magnitude.bit_length() - x.denominator.bit_length()
  scaled = x.times_power_of_two(-power)
  if scaled.numerator.magnitude.compare(scaled.denominator) < 0 { power -= 1 }

  var exponent = max(power, 1 - bias) - @fraction_bits
  steps = x.times_power_of_two(-exponent)
  rounded = steps.numerator.div_rounded(steps.denominator.to_integer(), :half_even)
  var significand = rounded?.to_int() else panic("a significand has at most 54 bits")
  if significand == 0 { return zero }
  if significand.abs() == 1 << 53 { (significand, exponent) = (significand / 2, exponent + 1) }
  while significand.abs() < 1 << 52 { (significand, exponent) = (significand * 2, exponent - 1) }
  if exponent + 52 > bias { none } else { Float { significand, exponent } }
}

// Reads a finite float's bits, as IEEE 754 lays them out.
fn Format.decode(self, bits: u64) -> Float {
  field = Int(bits >> @fraction_bits) % (1 << @exponent_bits)
  magnitude = Int(bits % (u64(1) << @fraction_bits)) + (Int(field > 0) << @fraction_bits)
  sign = if bits >> (@width() - 1) == 1 { -1 } else { 1 }
  exponent = max(field, 1) - ((1 << (@exponent_bits - 1)) - 1) - @fraction_bits
  double.plainly_round(fraction(sign * magnitude, exponent)) else panic("a double holds any float")
}

fn Format.agrees_with_plain(self, operation: Operation, a: Float, b: Float) -> Bool {
  if operation == :divide and b.is_zero() { return true }
  @apply(operation, a, b) == @plainly_round(exact_result(operation, a.fraction(), b.fraction()))
}

fn Format.all_floats(self) -> List<Float> {
  var floats = List<Float>()
  for bits in 0..((1 << @exponent_bits) - 1) << @fraction_bits {
    floats.extend([@decode(u64(bits)), @decode(u64(bits)).negated()])
  }

  floats
}

test "every operation on every pair of floats of up to 7 bits rounds once" {
  (exponent_bits, fraction_bits) = each((2, 1), (2, 4), (3, 3), (4, 2), (5, 1))
  format = Format { exponent_bits, fraction_bits }
  floats = format.all_floats()
  for operation in Operation.all {
    for a in floats {
      for b in floats { expect format.agrees_with_plain(operation, a, b) }
    }
  }
}

test "operations round once in every format" (format: Format, seed: u32) {
  var rng = random.new(seed)
  for _ in 0..20 {
    near = rng.below(1 << format.exponent_bits)
    a = format.decode(draw_bits(edit rng, format, near))
    b = format.decode(draw_bits(edit rng, format, near))
    for operation in Operation.all { expect format.agrees_with_plain(operation, a, b) }
  }
}

test "converting and scaling together round once" (from: Format, to: Format, seed: u32) {
  var rng = random.new(seed)
  for _ in 0..20 {
    x = from.decode(draw_bits(edit rng, from, 1 << (from.exponent_bits - 1)))
    scale = rng.between(-(1 << to.exponent_bits), 1 << to.exponent_bits)
    converted: Float? = to.convert(x, scale) catch _ { none }
    expect converted == to.plainly_round(x.fraction().times_power_of_two(scale))
  }
}

test "a fraction rounds once" (format: Format, numerator: Int, denominator: u64, power: i8) {
  x = Fraction {
    numerator: Integer.from_int(numerator),
    denominator: Nat.from_u64(denominator).add(Nat.from_u64(1)),
  }.times_power_of_two(power)

  rounded: Float? = format.round_fraction(x.numerator, x.denominator) catch _ { none }
  expect rounded == format.plainly_round(x)
}

test "a fraction that's a hair past a tie isn't taken for the tie" {
  // As a double, 2049 + 2^-200 would be 2049, which a half rounds down to 2048.
  x = exact_result(:add, fraction(2049, 0), fraction(1, -200))
  expect half.round_fraction(x.numerator, x.denominator) == exactly(2050.0)
}

// Returns none for an overflow.
fn Format.fused(self, from: Float, a: Float, b: Float) -> Float? {
  @subtract_fused(from, a, b) catch _ { none }
}

fn Format.fuses_as_plain(self, from: Float, a: Float, b: Float) -> Bool {
  product = exact_result(:multiply, a.fraction(), b.fraction())
  @fused(from, a, b) == @plainly_round(exact_result(:subtract, from.fraction(), product))
}

test "a fused product isn't rounded, and doesn't overflow or underflow by itself" {
  // Alone, a half would round 47 * 47 to 2208, and 2^-13 * 2^-12 to 0.
  expect half.fused(exactly(2208.0), exactly(47.0), exactly(47.0)) == exactly(-1.0)
  expect half.fused(half.round(3, -24), half.round(1, -13), half.round(1, -12))
    == half.round(2, -24)
  expect half.fused(exactly(60000.0), exactly(2.0), exactly(40000.0)) == exactly(-20000.0)
  expect half.fused(exactly(-30000.0), exactly(2.0), exactly(20000.0)) is none
}

test "a tiny number decides which way a fused product's tie goes" {
  // 3 * (2^52 + 1) is halfway between two doubles.
  (a, b) = (exactly(-3.0), double.round((1 << 52) + 1, 0))
  power = each(-1, -51, -52, -56, -57, -58, -109, -110, -111, -1074)
  expect double.fused(double.round(1, power), a, b) != double.fused(double.round(-1, power), a, b)
  expect double.fuses_as_plain(double.round(each(1, 0, -1), power), a, b)
}

test "a fused multiply-add of any three floats of up to 6 bits rounds once" {
  (exponent_bits, fraction_bits) = each((2, 1), (2, 2), (3, 1), (4, 1))
  format = Format { exponent_bits, fraction_bits }
  floats = format.all_floats()
  for from in floats {
    for a in floats {
      for b in floats { expect format.fuses_as_plain(from, a, b) }
    }
  }
}

test "a fused multiply-add rounds once in every format" (drawn: Format, seed: u32) {
  var rng = random.new(seed)
  for format in [drawn, double] {
    bias = (1 << (format.exponent_bits - 1)) - 1
    for _ in 0..10 {
      near = rng.below(1 << format.exponent_bits)
      from = format.decode(draw_bits(edit rng, format, near))
      a = format.decode(draw_bits(edit rng, format, near))
      b = format.decode(draw_bits(edit rng, format, bias))
      expect format.fuses_as_plain(from, a, b)
      expect format.fuses_as_plain(zero, a, b) and format.fuses_as_plain(from, a, zero)

      // All but the product's rounding error cancels here.
      if format.apply(:multiply, a, b) is some(product) {
        expect format.fuses_as_plain(product, a, b)
      }
    }
  }
}
