// The formats, prices, mixes and small systems that several modules' tests use.
import ./device { Mix, Prepared, Share }
import ./exact { Equation, System }
import ./float { Float, Format }
import ./number { Number }
import ./unit { Candidate, Prices }

pub const half = Format { exponent_bits: 5, fraction_bits: 10 }
pub const single = Format { exponent_bits: 8, fraction_bits: 23 }
pub const double = Format { exponent_bits: 11, fraction_bits: 52 }
pub const bfloat = Format { exponent_bits: 8, fraction_bits: 7 }

// With these prices, each pair of a cost's digits counts one kind of operation.
pub const counting = Prices { add: 1, multiply: 1_00, divide: 1_00_00, convert: 1_00_00_00 }

// Each add, multiply and divide has this price, and converting is free.
pub fn flat_prices(price: Size) -> Prices {
  Prices { add: price, multiply: price, divide: price, convert: 0 }
}

pub fn candidate_of(format: Format, prices: Prices) -> Candidate {
  Candidate { name: "any", format, prices }
}

// The formats that `prepare_each` lists, in the order that `mix_of` relies on.
pub table Width | format: Format {
  half          | half
  single        | single
  double        | double
  bfloat        | bfloat
}

pub fn prepare_each(system: System, prices_of: fn(Width) -> Prices) -> List<Prepared> {
  Width.all.map(width => device.prepare(system, candidate_of(width.format, prices_of(width))))
}

pub fn mix_of(factor: Width, answer: Width, residual: Width) -> Mix {
  Mix { factor: Int(factor), answer: Int(answer), residual: Int(residual) }
}

pub const all_halves = mix_of(:half, :half, :half)
pub const half_with_doubles = mix_of(:half, :double, :double)

pub fn number_of(text: Str) -> Number {
  number.parse(text) catch _ { panic("it's a number") }
}

pub fn share_of(text: Str) -> Share { Share { value: number_of(text) } }

// Reads rows such as "2 1 3; 1 3 4", each of which ends with its constant.
pub fn system_of(rows: Str) -> System {
  System.new("sample", rows.split(';').map(row => {
    numbers = row.words().map(word => number_of(word))
    Equation { coefficients: numbers[..numbers.size - 1], constant: numbers[numbers.size - 1] }
  }))
}

// Rounds each of the words to a double.
pub fn floats_of(words: Str) -> List<Float> {
  words.words().map(word => {
    x = number_of(word)
    double.round_fraction(x.digits, number.power_of_ten(x.places)) catch _ { panic("it fits") }
  })
}
