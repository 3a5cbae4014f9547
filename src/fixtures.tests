// Formats and small systems that several modules' tests use.
import ./exact { Equation, System }
import ./float { Float, Format }
import ./number { Number }

pub const half = Format { exponent_bits: 5, fraction_bits: 10 }
pub const single = Format { exponent_bits: 8, fraction_bits: 23 }
pub const double = Format { exponent_bits: 11, fraction_bits: 52 }

pub fn number_of(text: Str) -> Number {
  number.parse(text) catch _ { panic("it's a number") }
}

// Reads rows such as "2 1 3; 1 3 4", each of which ends with its constant.
pub fn system_of(rows: Str) -> System {
  System.new("sample", rows.split(';').map(row => {
    numbers = row.words().map(word => number_of(word))
    Equation { coefficients: numbers[..numbers.size - 1], constant: numbers[numbers.size - 1] }
  }))
}

// Rounds each of the words to a double.
pub fn floats_of(words: Str) -> List<Float> {
  words.words().map(word => {
    x = number_of(word)
    double.round_fraction(x.digits, number.power_of_ten(x.places)) catch _ { panic("it fits") }
  })
}
