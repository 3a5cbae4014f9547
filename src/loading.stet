// Rounds a system's exact numbers into a format. Each is given as a numerator over one denominator.
import big { Integer, Nat }
import ./exact { System }
import ./float { Float, Format }
import ./lu { Matrix }
import ./number { Number }

pub fn load_matrix(format: Format, system: System, denominator: Nat) -> Matrix? {
  claim is_matrix_loaded(result, format, system, denominator.value())

  var rows: Matrix = []
  for equation in system.equations {
    rows.push(try load(format, equation.coefficients, denominator))
  }

  rows
}

// Returns none if a number overflows.
pub fn load(format: Format, numerators: [Integer], denominator: Nat) -> List<Float>? {
  claim is_loaded(result, format, numerators, denominator.value())

  numerators.map(numerator => format.round_fraction(numerator, denominator)) catch _ { none }
}

pub spec fn is_matrix_loaded(
  loaded: Matrix?,
  format: Format,
  system: System,
  denominator: Int,
) -> Bool {
  match loaded {
    some(rows) => rows.size == system.equations.size and every i, equation in system.equations {
      are_nearest(rows[i], format, equation.coefficients, denominator)
    }
    none => any equation in system.equations {
      has_overflow(format, equation.coefficients, denominator)
    }
  }
}

pub spec fn is_loaded(
  loaded: List<Float>?,
  format: Format,
  numerators: [Integer],
  denominator: Int,
) -> Bool {
  match loaded {
    some(xs) => are_nearest(xs, format, numerators, denominator)
    none => has_overflow(format, numerators, denominator)
  }
}

spec fn are_nearest(xs: [Float], format: Format, numerators: [Integer], denominator: Int) -> Bool {
  xs.size == numerators.size and every j, numerator in numerators {
    xs[j].ticks() == format.nearest(numerator.value() * float.one(), denominator)
      and not format.overflows(xs[j].ticks())
  }
}

spec fn has_overflow(format: Format, numerators: [Integer], denominator: Int) -> Bool {
  any numerator in numerators {
    format.overflows(format.nearest(numerator.value() * float.one(), denominator))
  }
}

// A system keeps its numbers times a power of ten, which doesn't change what they round to.
pub proof fn rounds_as_written(format: Format, written: Number, whole: Integer, places: Size) {
  require written.is_scaled_to(whole, places)
  claim format.nearest(whole.value() * float.one(), big.power(10, places))
    == format.nearest(written.digits.value() * float.one(), big.power(10, written.places))

  big.exponents_add(10, places - written.places, written.places)
  float.equal_fractions_round_alike(
    format,
    whole.value() * float.one(),
    big.power(10, places),
    written.digits.value() * float.one(),
    big.power(10, written.places),
  )
}
