// A system of equations as the user wrote it, and the judge of its answers. Nothing here rounds.
//
// Multiplying a whole system by a number doesn't change how its residual compares with its
// right-hand side. So the judge clears the decimals with a power of ten, and the answer's binary
// fractions with a power of two, and works on integers.
import big { Integer, Nat }
import ./float { Float }
import ./number { Number }

// coefficients · x = constant
pub data Equation<T> { coefficients: List<T>, constant: T }

// Its equations are the user's, times 10^places.
pub type System {
  pub readonly name: Text,
  pub readonly equations: List<Equation<Integer>>,
  pub readonly places: Size,
}
  claim is_square(@equations)

// A tolerance of 1 or more would accept an answer of all zeros.
pub type Tolerance = Number
  where not it.digits.negative and it.digits.magnitude.compare(number.power_of_ten(it.places)) < 0

pub fn is_square<T>(equations: [Equation<T>]) -> Bool {
  equations.size > 0 and equations.all(equation => equation.coefficients.size == equations.size)
}

pub fn System.new(name: Str, written: [Equation<Number>]) -> System {
  require is_square(written)
  claim result.equations.size == written.size
  claim every i, equation in written { is_scaled(result.equations[i], equation, result.places) }

  var places: Size = 0
  for equation in written {
    places = max(places, equation.constant.places)
    for coefficient in equation.coefficients { places = max(places, coefficient.places) }
  }

  System { name, equations: written.map(equation => scale(equation, places)), places }
}

fn scale(written: Equation<Number>, places: Size) -> Equation<Integer> {
  claim is_scaled(result, written, places)

  Equation {
    coefficients: written.coefficients.map(coefficient => coefficient.scaled(places)),
    constant: written.constant.scaled(places),
  }
}

spec fn is_scaled(whole: Equation<Integer>, written: Equation<Number>, places: Int) -> Bool {
  whole.coefficients.size == written.coefficients.size
    and written.constant.is_scaled_to(whole.constant, places)
    and every j, coefficient in written.coefficients {
      coefficient.is_scaled_to(whole.coefficients[j], places)
    }
}

pub fn System.size(self) -> Size { @equations.size }

// No equation misses its constant by more than the tolerance times the largest constant.
pub spec fn System.is_solved_by(self, answer: [Float], tolerance: Number) -> Bool {
  shift = binary_places(answer)
  allowed = tolerance.digits.value() * (@largest_constant().value() * big.power(2, shift))
  answer.size == @equations.size and every equation in @equations {
    -allowed <= miss(equation, answer, shift) * big.power(10, tolerance.places) <= allowed
  }
}

// b - a · x, times 2^shift.
spec fn miss(equation: Equation<Integer>, answer: [Float], shift: Int) -> Int {
  equation.constant.value() * big.power(2, shift)
    - dot(equation.coefficients, answer, shift, answer.size)
}

// The first `count` terms of a · x, times 2^shift.
spec fn dot(coefficients: [Integer], answer: [Float], shift: Int, count: Int) -> Int {
  if not (0 < count <= min(coefficients.size, answer.size)) { return 0 }
  term = coefficients[count - 1].value() * shifted(answer[count - 1], shift)
  dot(coefficients, answer, shift, count - 1) + term
}

spec fn shifted(x: Float, shift: Int) -> Int { x.significand * big.power(2, x.exponent + shift) }

// Most answers fail at their first equation, so this stops there.
pub fn System.accepts(self, answer: [Float], tolerance: Number) -> Bool {
  require answer.size == @size()
  claim result == @is_solved_by(answer, tolerance)

  shift = binary_places(answer)
  allowed = tolerance.digits.mul(@largest_constant().shl(shift))
  denominator = number.power_of_ten(tolerance.places).to_integer()
  @equations.all(equation => {
    residual(equation, answer, shift).mul(denominator).abs().compare(allowed) <= 0
  })
}

// Returns the largest miss and the largest constant, on one scale. Their ratio is what `accepts`
// compares with the tolerance.
pub fn System.relative_residual(self, answer: [Float]) -> (Nat, Nat) {
  require answer.size == @size()

  shift = binary_places(answer)
  var worst = Nat.zero()
  for equation in @equations {
    missed = residual(equation, answer, shift).magnitude
    if missed.compare(worst) > 0 { worst = missed }
  }

  (worst, @largest_constant().magnitude.shl(shift))
}

// Returns the largest absolute value on the right-hand side.
fn System.largest_constant(self) -> Integer {
  claim every equation in @equations { equation.constant.magnitude.value() <= result.value() }
  claim any equation in @equations { equation.constant.magnitude.value() == result.value() }

  var largest = @equations[0].constant.abs()
  for equation in @equations {
    if equation.constant.magnitude.compare(largest.magnitude) > 0 {
      largest = equation.constant.abs()
    }
  }

  largest
}

// Returns a power of two that makes every entry whole.
fn binary_places(answer: [Float]) -> Size {
  claim every x in answer { x.significand == 0 or x.exponent + result >= 0 }

  var places: Size = 0
  for x in answer {
    if not x.is_zero() { places = max(places, -x.exponent) }
  }

  places
}

fn residual(equation: Equation<Integer>, answer: [Float], shift: Size) -> Integer {
  require answer.size == equation.coefficients.size
  claim result.value() == miss(equation, answer, shift)

  var total = Integer.from_int(0)
  for j, x in answer {
    if x.is_zero() { continue }
    total = total.add(equation.coefficients[j].mul_int(x.significand).shl(x.exponent + shift))
  }

  equation.constant.shl(shift).sub(total)
}
