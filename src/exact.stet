// A system of equations as the user wrote it, and the judge of its answers. Nothing here rounds.
//
// The judge clears the answer's binary fractions with a power of two, and works on decimals. Each
// keeps its own number of places, so that one long number doesn't make all the others long.
import big { Integer, Nat }
import ./float { Float }
import ./number { Number }

// coefficients · x = constant
pub data Equation { coefficients: List<Number>, constant: Number }

pub type System {
  pub readonly name: Text,
  pub readonly equations: List<Equation>,
  largest_constant: Number,
}
  claim is_square(@equations)
  claim any equation in @equations { equation.constant == @largest_constant }
  claim every equation in @equations { equation.constant.is_within(@largest_constant) }

// A tolerance of 1 or more would accept an answer of all zeros.
pub type Tolerance = Number where number.is_proper_fraction(it)

pub fn is_square(equations: [Equation]) -> Bool {
  equations.size > 0 and equations.all(equation => equation.coefficients.size == equations.size)
}

pub fn System.new(name: Str, take equations: List<Equation>) -> System {
  require is_square(equations)
  claim result.equations == old equations

  largest_constant = number.largest(equations.map(equation => equation.constant))
  System { name, equations, largest_constant }
}

pub fn System.size(self) -> Size { @equations.size }

// No equation misses its constant by more than the tolerance times the largest constant.
pub spec fn System.is_solved_by(self, answer: [Float], tolerance: Number) -> Bool {
  shift = binary_places(answer)
  allowed =
    tolerance.digits.value() * (@largest_constant.digits.magnitude.value() * big.power(2, shift))
  denominator = big.power(10, tolerance.places + @largest_constant.places)
  answer.size == @equations.size and every equation in @equations {
    miss(equation, answer, shift).abs() * denominator <= allowed * big.power(10, equation.places())
  }
}

// Enough places to make each of its numbers whole.
spec fn Equation.places(self) -> Int {
  opaque

  claim @constant.places <= result and every x in @coefficients { x.places <= result }

  @constant.places + @coefficients.sum(x => x.places)
}

// b - a · x, times 2^shift and 10^places.
spec fn miss(equation: Equation, answer: [Float], shift: Int) -> Int {
  equation.constant.times_ten_to(equation.places()) * big.power(2, shift)
    - dot(equation, answer, shift, answer.size)
}

// The first `count` terms of a · x, on the same scale.
spec fn dot(equation: Equation, answer: [Float], shift: Int, count: Int) -> Int {
  if not (0 < count <= min(equation.coefficients.size, answer.size)) { return 0 }
  coefficient = equation.coefficients[count - 1].times_ten_to(equation.places())
  dot(equation, answer, shift, count - 1) + coefficient * shifted(answer[count - 1], shift)
}

spec fn shifted(x: Float, shift: Int) -> Int { x.significand * big.power(2, x.exponent + shift) }

// Most answers fail at their first equation, so this stops there.
pub fn System.accepts(self, answer: [Float], tolerance: Number) -> Bool {
  require answer.size == @size()
  claim result == @is_solved_by(answer, tolerance)

  shift = binary_places(answer)
  allowed = tolerance.digits.mul(@largest_constant.digits.abs().shl(shift))
  denominator = number.power_of_ten(tolerance.places + @largest_constant.places).to_integer()
  @equations.all(equation => {
    missed = residual(equation, answer, shift)
    allowed_miss = allowed.mul(number.power_of_ten(missed.places).to_integer())
    proof compares_alike(missed, equation.places(), denominator.value(), allowed.value())
    missed.digits.abs().mul(denominator).compare(allowed_miss) <= 0
  })
}

// It makes no difference how many places a number is compared at.
proof fn compares_alike(x: Number, places: Int, denominator: Int, allowed: Int) {
  require places >= x.places
  claim (x.times_ten_to(places).abs() * denominator <= allowed * big.power(10, places))
    == (x.digits.value().abs() * denominator <= allowed * big.power(10, x.places))

  big.exponents_add(10, x.places, places - x.places)
}

// Returns the largest miss and the largest constant, on one scale. Their ratio is what `accepts`
// compares with the tolerance.
pub fn System.relative_residual(self, answer: [Float]) -> (Nat, Nat) {
  require answer.size == @size()

  shift = binary_places(answer)
  worst = number.largest(@equations.map(equation => residual(equation, answer, shift)))
  (missed, constant) = worst.ratio_to(@largest_constant)
  (missed, constant.shl(shift))
}

// Returns a power of two that makes every entry whole.
fn binary_places(answer: [Float]) -> Size {
  claim every x in answer { x.significand == 0 or x.exponent + result >= 0 }

  var places: Size = 0
  for x in answer {
    if not x.is_zero() { places = max(places, -x.exponent) }
  }

  places
}

fn residual(equation: Equation, answer: [Float], shift: Size) -> Number {
  require answer.size == equation.coefficients.size, answer.size > 0
  claim result.places <= equation.places()
  claim result.times_ten_to(equation.places()) == miss(equation, answer, shift)

  constant = equation.constant.times_binary(1, shift)
  terms = minus_terms(equation, answer, shift, 0, answer.size)
  total = constant.add(terms)
  proof number.sum_holds_at(equation.places(), total, constant, terms)
  total
}

// Adds up -a · x from `start` to `end`. It goes by halves, since a running total would be long for
// every term after a long one.
fn minus_terms(equation: Equation, answer: [Float], shift: Size, start: Size, end: Size) -> Number {
  require start < end <= answer.size, answer.size == equation.coefficients.size
  claim result.places <= equation.places()
  claim result.times_ten_to(equation.places())
    == dot(equation, answer, shift, start) - dot(equation, answer, shift, end)

  if end - start == 1 {
    x = answer[start]
    if x.is_zero() { return number.zero() }
    return equation.coefficients[start].times_binary(-x.significand, x.exponent + shift)
  }

  middle = (start + end) / 2
  first_half = minus_terms(equation, answer, shift, start, middle)
  second_half = minus_terms(equation, answer, shift, middle, end)
  total = first_half.add(second_half)
  proof number.sum_holds_at(equation.places(), total, first_half, second_half)
  total
}
