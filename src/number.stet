// Decimal numbers, kept exactly as the user wrote them.
import big { Integer, Nat }
import decimal
import system

// This is far outside any float's range. Without it, 1e99999999999 would fill the memory.
const max_exponent = 9999

// The number digits / 10^places.
pub data Number { digits: Integer, places: Size }

pub table Unreadable | message: Text {
  not_a_number       | "isn't a decimal number"
  huge_exponent      | "has an exponent outside -9999 to 9999"
}

pub fn zero() -> Number { Number { digits: Integer.from_int(0), places: 0 } }

// Reads text such as 12, -0.5 or 1.2e-7.
pub fn parse(text: Str) -> Number {
  written = decimal.split(text) else fail Unreadable.not_a_number
  if written.exponent.abs() > max_exponent { fail Unreadable.huge_exponent }
  (significant, power) = written.significant()
  if significant.is_empty() { return zero() }

  magnitude = Nat.parse_decimal(significant, system.no_limit) else panic("these are all digits")
  whole = magnitude.mul(power_of_ten(max(power, 0)))
  Number {
    digits: Integer.from_sign_and_magnitude(written.is_negative, whole),
    places: max(-power, 0),
  }
}

pub fn power_of_ten(n: Size) -> Nat {
  claim result.value() == big.power(10, n)

  if n <= 19 { Nat.from_u64(u64(10).pow(n)) } else { Nat.from_u64(10).pow(n) }
}

// Whether it's at least 0 and below 1.
pub fn is_proper_fraction(x: Number) -> Bool {
  not x.digits.negative and x.digits.magnitude.compare(power_of_ten(x.places)) < 0
}

// Returns the number times 10^places, which has to be enough to make it whole.
fn Number.scaled(self, places: Size) -> Integer {
  require places >= @places
  claim result.value() == @times_ten_to(places)

  @digits.mul(power_of_ten(places - @places).to_integer())
}

// `places` has to be at least the number's own.
pub spec fn Number.times_ten_to(self, places: Int) -> Int {
  @digits.value() * big.power(10, places - @places)
}

// Returns the number times significand * 2^exponent.
pub fn Number.times_binary(self, significand: Int, exponent: Size) -> Number {
  claim result.places == @places
  claim result.digits.value() == @digits.value() * (significand * big.power(2, exponent))

  Number { digits: @digits.mul_int(significand).shl(exponent), places: @places }
}

pub fn Number.add(self, other: Number) -> Number {
  claim result.is_sum_of(self, other)

  if @places < other.places { return other.add(self) }
  if @places == other.places { return Number { ..self, digits: @digits.add(other.digits) } }
  Number { ..self, digits: @digits.add(other.scaled(@places)) }
}

pub spec fn Number.is_sum_of(self, a: Number, b: Number) -> Bool {
  @places == max(a.places, b.places)
    and @digits.value() == a.times_ten_to(@places) + b.times_ten_to(@places)
}

pub proof fn sum_holds_at(places: Int, sum: Number, a: Number, b: Number) {
  require sum.is_sum_of(a, b), places >= sum.places
  claim sum.times_ten_to(places) == a.times_ten_to(places) + b.times_ten_to(places)

  big.exponents_add(10, sum.places - a.places, places - sum.places)
  big.exponents_add(10, sum.places - b.places, places - sum.places)
}

// Returns the one with the largest absolute value.
pub fn largest(numbers: [Number]) -> Number {
  require numbers.size > 0
  claim numbers.has(result) and every x in numbers { x.is_within(result) }

  var found = numbers[0]
  for x in numbers {
    (own, other) = x.ratio_to(found)
    if own.compare(other) > 0 { found = x }
  }

  found
}

// Whether its absolute value is at most the other's.
pub spec fn Number.is_within(self, other: Number) -> Bool {
  @digits.magnitude.value() * big.power(10, other.places)
    <= other.digits.magnitude.value() * big.power(10, @places)
}

// Returns the two numbers' absolute values, on one scale.
pub fn Number.ratio_to(self, other: Number) -> (Nat, Nat) {
  (
    @digits.magnitude.mul(power_of_ten(other.places)),
    other.digits.magnitude.mul(power_of_ten(@places)),
  )
}

// Writes significand * 2^exponent in full. A decimal can always do that, since 2^-n is 5^n / 10^n.
pub fn binary_text(significand: Int, exponent: Int) -> Text {
  places = max(-exponent, 0)
  whole = Integer.from_int(significand).magnitude.shl(max(exponent, 0))
  digits = whole.mul(Nat.from_u64(5).pow(places)).decimal().pad_start(places + 1, '0')
  sign = if significand < 0 { "-" } else { "" }
  point = digits.size - places
  if places == 0 { return "{sign}{digits}" }
  "{sign}{digits[..point]}.{digits[point..]}".without_trailing_zeros()
}

// Writes a ratio with two digits, as in 3.1e-7. It rounds up, so that a residual never looks
// smaller than it is.
pub fn ratio_text(numerator: Nat, denominator: Nat) -> Text {
  require numerator.is_zero() or not denominator.is_zero()

  if numerator.is_zero() { return "0" }

  // With this power for its last digit, the quotient is above 10 and at most 1,000.
  var power = numerator.decimal().size - denominator.decimal().size - 2
  dividend = numerator.mul(power_of_ten(max(-power, 0)))
  division =
    dividend.div_rem(denominator.mul(power_of_ten(max(power, 0)))) else panic("the divisor isn't 0")
  quotient = division.quotient.to_u64() else panic("the quotient is at most 1,000")
  var digits = Int(quotient) + Int(not division.remainder.is_zero())
  while digits >= 100 { (digits, power) = (digits.ceil_div(10), power + 1) }
  "{digits / 10}.{digits % 10}e{power + 1}"
}

test "a binary number is written with all its digits" {
  expect binary_text(1365, -12) == "0.333251953125"
  expect binary_text(-5, 2) == "-20"
    and binary_text(80, -3) == "10"
    and binary_text(0, -1127) == "0"
}

test "what's written reads back as the same number" (significand: Int, exponent: i8) {
  places = max(-Int(exponent), 0)
  read_back = parse(binary_text(significand, exponent)).scaled(places).shl(places)
  whole = Integer.from_int(significand).shl(max(Int(exponent), 0))
  expect read_back == whole.mul(power_of_ten(places).to_integer())
}

test "a ratio is rounded up to two digits" {
  (numerator, denominator, expected) = each(
    (0, 0, "0"),
    (1, 1_000_000, "1.0e-6"),
    (1_000_001, 1_000_000_000_000, "1.1e-6"),
    (1, 3, "3.4e-1"),
    (1, 999, "1.1e-3"),
    (999, 1, "1.0e3"),
    (990, 1, "9.9e2"),
  )
  expect ratio_text(Nat.from_u64(u64(numerator)), Nat.from_u64(u64(denominator))) == expected
}

test "a number is read exactly" {
  expect parse("0.1") == Number { digits: Integer.from_int(1), places: 1 }
  expect parse("-12.50e3") == Number { digits: Integer.from_int(-12_500), places: 0 }
  expect parse("+.25E-2") == Number { digits: Integer.from_int(25), places: 4 }
  expect parse("-0.00") == parse("0")
  expect parse("1.00000000000000000000000001").scaled(26).text() == "100000000000000000000000001"
}

test "what isn't a number is refused" {
  expect parse(each("", ".", "1e", "1/3", "0x10", "nan", "inf", "1,5")) fails :not_a_number
}

test "an exponent that would fill the memory is refused" {
  expect parse("1e-9999").places == 9999
  expect parse(each("1e10000", "1e-10000", "1e99999999999999999999999")) fails :huge_exponent
}
