// Rounds a system's exact numbers into a format.
import big
import ./exact { System }
import ./float { Float, Format }
import ./lu { Matrix }
import ./number { Number }

pub fn load_matrix(format: Format, system: System) -> Matrix? {
  claim is_matrix_loaded(result, format, system)

  var rows: Matrix = []
  for equation in system.equations { rows.push(try load(format, equation.coefficients)) }
  rows
}

// Returns none if a number overflows.
pub fn load(format: Format, numbers: [Number]) -> List<Float>? {
  claim is_loaded(result, format, numbers)

  numbers.map(x => format.round_fraction(x.digits, number.power_of_ten(x.places))) catch _ { none }
}

pub spec fn is_matrix_loaded(loaded: Matrix?, format: Format, system: System) -> Bool {
  match loaded {
    some(rows) => rows.size == system.equations.size and every i, equation in system.equations {
      are_nearest(rows[i], format, equation.coefficients)
    }
    none => any equation in system.equations { has_overflow(format, equation.coefficients) }
  }
}

pub spec fn is_loaded(loaded: List<Float>?, format: Format, numbers: [Number]) -> Bool {
  match loaded {
    some(xs) => are_nearest(xs, format, numbers)
    none => has_overflow(format, numbers)
  }
}

spec fn are_nearest(xs: [Float], format: Format, numbers: [Number]) -> Bool {
  xs.size == numbers.size and every j, x in numbers {
    xs[j].ticks() == nearest(format, x) and not format.overflows(xs[j].ticks())
  }
}

spec fn has_overflow(format: Format, numbers: [Number]) -> Bool {
  any x in numbers { format.overflows(nearest(format, x)) }
}

pub spec fn nearest(format: Format, x: Number) -> Int {
  format.nearest(x.digits.value() * float.one(), big.power(10, x.places))
}
