import random

const half = Format { exponent_bits: 5, fraction_bits: 10 }
const single = Format { exponent_bits: 8, fraction_bits: 23 }
const double = Format { exponent_bits: 11, fraction_bits: 52 }

type Operation = add | subtract | multiply | divide

// Returns none for an overflow.
fn Format.apply(self, operation: Operation, a: Float, b: Float) -> Float? {
  match operation {
    :add => @add(a, b)
    :subtract => @subtract(a, b)
    :multiply => @multiply(a, b)
    :divide => @divide(a, b)
  } catch _ {
    none
  }
}

// Reads the fields of a hardware double, without rounding anything. Returns none for an infinity.
fn from_hardware(x: F64) -> Float? {
  field = Int(x.bits() >> 52) & 0x7ff
  if field == 0x7ff { return none }
  if x == 0.0 { return zero }
  var significand = Int(x.bits() & ((1 << 52) - 1)), exponent = max(field, 1) - 1075
  if field > 0 { significand += 1 << 52 }
  while significand < 1 << 52 { (significand, exponent) = (significand * 2, exponent - 1) }
  Float { significand: if x < 0.0 { -significand } else { significand }, exponent }
}

fn exactly(x: F64) -> Float { from_hardware(x) else panic("the number is finite") }

// Draws the bits of a finite float. Its fraction often has long runs of zeros or ones, and its
// exponent is often close to `near`, since that's where ties, carries and cancellation happen.
fn draw_bits(edit rng: random.Rng, format: Format, near: Int) -> u64 {
  last_field = (1 << format.exponent_bits) - 2
  spread = if rng.chance(0.8) { format.fraction_bits + 12 } else { last_field }
  field = (near + rng.between(-spread, spread)).clamp(0, last_field)
  pattern = match rng.below(4) {
    0 => rng.next()
    1 => rng.next() <<% rng.below(64)
    2 => ~(rng.next() >> rng.below(64))
    else => (u64(1) << rng.below(64)) | (u64(1) << rng.below(64))
  }

  sign_and_field = u64((rng.below(2) << format.exponent_bits) + field)
  (sign_and_field << format.fraction_bits) | (pattern >> (64 - format.fraction_bits))
}

test "doubles agree with the hardware's" (seed: u32, operation: Operation) {
  var rng = random.new(seed)
  for _ in 0..200 {
    near = [0, 500, 1023, 1535, 2046][rng.below(5)]
    a = F64.from_bits(draw_bits(edit rng, double, near))
    b = F64.from_bits(draw_bits(edit rng, double, near))
    if operation == :divide and b == 0.0 { continue }
    expected = match operation {
      :add => a + b
      :subtract => a - b
      :multiply => a * b
      :divide => a / b
    }

    expect double.apply(operation, exactly(a), exactly(b)) == from_hardware(expected)
  }
}

test "singles agree with the hardware's" (seed: u32, operation: Operation) {
  var rng = random.new(seed)
  for _ in 0..200 {
    near = [0, 60, 127, 191, 254][rng.below(5)]
    a = F32.from_bits(u32(draw_bits(edit rng, single, near)))
    b = F32.from_bits(u32(draw_bits(edit rng, single, near)))
    if operation == :divide and b == 0.0 { continue }
    expected = match operation {
      :add => a + b
      :subtract => a - b
      :multiply => a * b
      :divide => a / b
    }

    expect single.apply(operation, exactly(a), exactly(b)) == from_hardware(expected)
  }
}

test "narrowing a double to a single agrees with the hardware" (seed: u32) {
  var rng = random.new(seed)
  for _ in 0..200 {
    near = 1023 + [-140, 0, 127][rng.below(3)]
    x = F64.from_bits(draw_bits(edit rng, double, near))
    narrowed: Float? = single.convert(exactly(x)) catch _ { none }
    expect narrowed == from_hardware(F32(x))
  }
}

test "a tie goes to the even neighbor" {
  expect half.add(exactly(2048.0), exactly(1.0)) == exactly(2048.0)
  expect half.add(exactly(2050.0), exactly(1.0)) == exactly(2052.0)
}

test "a half overflows from halfway past its largest value" {
  expect half.add(exactly(65504.0), exactly(15.0)) == exactly(65504.0)
  expect half.add(exactly(65504.0), exactly(16.0)) fails Overflow {}
  expect half.convert(exactly(-1.0), 16) fails Overflow {}
}

test "a half underflows gradually" {
  expect half.round(3, -25) == double.round(2, -24)
  expect half.round(3, -26) == double.round(1, -24)
  expect half.round(1, -25) == zero and half.round(-1, -900) == zero
}
