type Sign = absent | plus | minus
type Digit = Int where 0 <= it <= 9

table sign_text(sign: Sign) -> Str {
  :absent => ""
  :plus   => "+"
  :minus  => "-"
}

// The exact judge is only as good as this, so the expected value is built a digit at a time.
test "every way to write a number reads as its value" (
  sign: Sign,
  whole: List<Digit>,
  fraction: List<Digit>?,
  exponent: (Sign, u8)?,
  is_capital: Bool,
) {
  decimals = fraction else []
  var text = sign_text(sign) + whole.map(digit => "{digit}").join("")
  if fraction is not none { text.add("." + decimals.map(digit => "{digit}").join("")) }
  var power = -decimals.size
  if exponent is some((its_sign, size)) {
    text.add("{if is_capital { "E" } else { "e" }}{sign_text(its_sign)}{size}")
    power += if its_sign == :minus { -Int(size) } else { size }
  }

  if whole.is_empty() and decimals.is_empty() {
    expect parse(text) fails :not_a_number
    return
  }

  places = max(-power, 0)
  var expected = Integer.from_int(0)
  for digit in whole + decimals { expected = expected.mul_int(10).add_int(digit) }
  for _ in 0..power + places { expected = expected.mul_int(10) }
  expect parse(text).scaled(places) == if sign == :minus { expected.neg() } else { expected }
}
