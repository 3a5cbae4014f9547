// What the device does with one system: it factors, solves, measures the residual and corrects.
// It never sees an exact residual, and has no say in whether an answer is good.
import ./costs { Rates }
import ./exact { System }
import ./float { Float, Format, Overflow }
import ./loading { is_loaded, is_matrix_loaded, load, load_matrix }
import ./lu { Factors, Matrix, ZeroPivot }
import ./number { Number }
import ./unit { Candidate, Cost, Unit }

// A combination of precisions. Each field is a position in the list of candidates.
pub data Mix { factor: Size, answer: Size, residual: Size }

// The part of its largest constant that the device accepts in its own rounded residual. It has its
// own type so that it can't be swapped with the Tolerance, which judges the exact residual.
pub data Share { value: Number } where number.is_proper_fraction(value)

// Why the device couldn't produce another answer.
pub type Breakdown = zero_pivot | overflow(Stage)

pub table Stage | place: Str {
  input         | "the input"
  factorization | "the factorization"
  substitution  | "the substitution"
  answer        | "the answer"
  residual      | "the residual"
}

// All the work on a system that depends on only one format. It's done once, and trials share it.
pub type Prepared {
  candidate: Candidate,
  matrix: Matrix?,  // This is none if it overflows, and so is the next.
  constants: List<Float>?,
  factoring: Factoring,
  pub readonly factoring_cost: Cost,
  pub readonly factorizations: Size,  // A matrix that overflows as it's loaded isn't factored.
}

// Each residual is scaled so that its largest entry has its leading bit at `residual_power`.
data Factored { factors: Factors, residual_power: Int }
type Factoring = done(Factored) | failed(Breakdown)

// Each of the system's numbers was rounded once, straight from its exact value.
pub spec fn Prepared.holds(self, system: System, candidate: Candidate) -> Bool {
  constants = system.equations.map(equation => equation.constant)
  @candidate == candidate
    and is_matrix_loaded(@matrix, candidate.format, system)
    and is_loaded(@constants, candidate.format, constants)
}

// Why there are no factors, if there aren't.
pub spec fn Prepared.breakdown(self) -> Breakdown? {
  if @factoring is :failed(breakdown) { breakdown } else { none }
}

// Whether one of the system's numbers is too large for the format.
pub spec fn Prepared.has_overflowed(self) -> Bool { @matrix is none or @constants is none }

pub fn prepare(system: System, candidate: Candidate) -> Prepared {
  claim result.holds(system, candidate)
  claim result.factoring_cost
    == system.size() * system.size() * candidate.prices.convert + candidate.prices.of_calls()
  claim if result.breakdown() is none {
    n = system.size()
    result.factoring_cost
      == n * n * candidate.prices.convert + costs.elimination(candidate.prices, n)
  }

  claim (result.breakdown() == :overflow(:input)) == (result.matrix is none)
  claim (result.breakdown() == :overflow(:factorization)) == (lu.factor failed Overflow { .. })
  claim (result.breakdown() == :zero_pivot) == (lu.factor failed ZeroPivot { .. })
  claim (result.breakdown() is none) == (lu.factor returned _)
  claim result.factorizations == lu.factor.calls.size
  claim lu.factor.calls.size <= 1
  claim before Format.round(format, _, _) { format == candidate.format }
  claim never uses Format.round except [load, Unit.subtract_product, Unit.divide]

  format = candidate.format
  matrix = load_matrix(format, system)
  constants = load(format, system.equations.map(equation => equation.constant))

  var unit = Unit.new(candidate), factorizations: Size = 0
  unit.charge_for_loading(system.size() * system.size())
  factoring: Factoring = if matrix is some(loaded) {
    factorizations += 1
    factor(edit unit, loaded)
  } else {
    :failed(:overflow(:input))
  }

  Prepared { candidate, matrix, constants, factoring, factoring_cost: unit.spent, factorizations }
}

fn factor(edit unit: Unit, matrix: Matrix) -> Factoring {
  claim unit.has_paid_since(old unit)
  claim before Format.round(_, _, _) { Format.round never failed }
  claim (result is :failed(:overflow(_))) == (Format.round failed _)

  factors = lu.factor(edit unit, matrix) catch e {
    return match e {
      ZeroPivot(_) => :failed(:zero_pivot)
      Overflow(_) => :failed(:overflow(:factorization))
    }
  }

  // Unscaled, a small residual would underflow in a narrow format. At the square root of the
  // matrix's size, the residual and its correction are equally far from 1, so both have room.
  power = matrix.filter_map(row => largest_power(row)).max() else panic("a pivot wasn't zero")
  :done(Factored { factors, residual_power: power.floor_div(2) })
}

// Returns none if all are zero.
fn largest_power(xs: [Float]) -> Int? { xs.max_by(x => x.exponent)?.leading_power() }

// One trial's device. It has a unit for each of the mix's formats, and borrows the shared work.
pub type Device {
  mix: Mix,
  factor_format: read Prepared,
  residual_format: read Prepared,
  factor_unit: Unit,
  answer_unit: Unit,
  residual_unit: Unit,
  pub readonly has_residual_matrix: Bool,
}
  claim every method {
    @factor_format.factoring_cost == old @factor_format.factoring_cost and @rates() == old @rates()
  }

  claim every method { @total() >= old @total() }

// `prepared` has one system in each of the candidate formats.
pub fn Device.new(prepared: [Prepared], mix: Mix) -> Device {
  claim result.factor_unit.is_for(prepared[mix.factor].candidate)
    and result.answer_unit.is_for(prepared[mix.answer].candidate)
    and result.residual_unit.is_for(prepared[mix.residual].candidate)
  claim result.rates() == rates(prepared, mix)
    and result.total() == prepared[mix.factor].factoring_cost
  claim result.has_residual_matrix == (mix.residual == mix.factor)

  Device {
    mix,
    factor_format: prepared[mix.factor],
    residual_format: prepared[mix.residual],
    factor_unit: Unit.new(prepared[mix.factor].candidate),
    answer_unit: Unit.new(prepared[mix.answer].candidate),
    residual_unit: Unit.new(prepared[mix.residual].candidate),
    has_residual_matrix: mix.residual == mix.factor,
  }
}

pub spec fn rates(prepared: [Prepared], mix: Mix) -> Rates? {
  factor_format = try prepared.get(mix.factor)
  answer_format = try prepared.get(mix.answer)
  residual_format = try prepared.get(mix.residual)
  Rates {
    mix,
    factor: factor_format.candidate.prices,
    answer: answer_format.candidate.prices,
    residual: residual_format.candidate.prices,
  }
}

pub spec fn Device.rates(self) -> Rates {
  Rates {
    mix: @mix,
    factor: @factor_unit.prices,
    answer: @answer_unit.prices,
    residual: @residual_unit.prices,
  }
}

// Whether one of the system's numbers is too large for the residual's format.
pub spec fn Device.has_overflowed_input(self) -> Bool { @residual_format.has_overflowed() }

pub spec fn Device.total(self) -> Int {
  @factor_format.factoring_cost + @factor_unit.spent + @answer_unit.spent + @residual_unit.spent
}

// A real device has to factor the matrix itself, so every trial pays for the shared factorization.
pub fn Device.cost(self) -> Cost {
  @factor_format.factoring_cost + @factor_unit.spent + @answer_unit.spent + @residual_unit.spent
}

pub fn Device.first_answer(edit self) -> List<Float> {
  claim if @residual_format.constants is none { fails }
  claim if succeeds {
    @total() == old @total() + @rates().first_answer(result.size)
  }

  claim lu.Factors.solve.calls.size <= 1
  claim before Format.round(_, _, _) { Format.round never failed }
  claim if Format.round failed _ { fails :overflow(_) }

  if @factor_format.factoring is :failed(breakdown) { fail breakdown }
  constants = @residual_format.constants else fail Breakdown.overflow(:input)
  @residual_unit.charge_for_loading(constants.size)
  @solve(constants)
}

// Returns the largest size that the device accepts in a residual, once it has a first answer.
pub fn Device.threshold(edit self, share: Share) -> Float {
  claim @total() == old @total() + @rates().threshold()
  claim @residual_format.constants is some(constants)
    and is_threshold(result, old @residual_unit.format, share, constants)

  claim before Format.round(_, _, _) { Format.round never failed }
  claim if succeeds { Format.round never failed }

  constants = @residual_format.constants else panic("the first answer came from these")
  @residual_unit.multiply(@residual_unit.load(share.value), float.largest_size(constants)) catch _ {
    panic("a share rounds to at most 1, so the threshold is no larger than a constant")
  }
}

// The share, rounded to the format, times the largest size of a constant, and rounded again.
spec fn is_threshold(threshold: Float, format: Format, share: Share, constants: [Float]) -> Bool {
  constants.is_empty() or any largest in constants {
    size = largest.ticks().abs()
    threshold.ticks() == format.nearest(loading.nearest(format, share.value) * size, float.one())
      and every x in constants { x.ticks().abs() <= size }
  }
}

// Corrects an answer by its residual. The result depends on nothing but those two.
pub fn Device.corrected(edit self, answer: [Float], residual: [Float]) -> List<Float> {
  require residual.size == answer.size
  claim if succeeds {
    result.size == answer.size and @total() == old @total() + @rates().correction(answer.size)
  }

  claim lu.Factors.solve.calls.size <= 1
  claim before Format.round(_, _, _) { Format.round never failed }
  claim if Format.round failed _ { fails :overflow(_) }

  correction = @solve(residual)
  @answer_unit.add_each(answer, correction) catch _ { fail Breakdown.overflow(:answer) }
}

// Returns b - Ax, in the residual's format.
pub fn Device.residual(edit self, answer: [Float]) -> List<Float> {
  claim if @residual_format.matrix is none { fails :overflow(:input) }
  claim if succeeds {
    loading_cost = if old @has_residual_matrix { 0 } else { @rates().matrix(answer.size) }
    @has_residual_matrix
      and @total() == old @total() + loading_cost + @rates().one_residual(answer.size)
  }

  claim before Format.round(_, _, _) { Format.round never failed }
  claim if Format.round failed _ { fails :overflow(_) }

  constants = @residual_format.constants else panic("the first answer came from these")
  matrix = @residual_format.matrix else fail Breakdown.overflow(:input)
  if not @has_residual_matrix {
    @residual_unit.charge_for_loading(answer.size * answer.size)
    @has_residual_matrix = true
  }

  {
    x = if @mix.answer == @mix.residual { copy answer } else { @residual_unit.convert(answer) }
    @residual_unit.subtract_dots(constants, matrix, x)
  } catch _ {
    fail Breakdown.overflow(:residual)
  }
}

// Solves with the factors, and returns the solution in the answer's format.
fn Device.solve(edit self, constants: [Float]) -> List<Float> {
  claim if succeeds {
    result.size == constants.size and @total() == old @total() + @rates().solve(constants.size)
  }

  claim lu.Factors.solve.calls.size <= 1
  claim before Format.round(_, _, _) { Format.round never failed }
  claim if Format.round failed _ { fails :overflow(_) }

  :done(factored) = @factor_format.factoring else panic("the first answer checked this")
  scale = if largest_power(constants) is some(power) { factored.residual_power - power } else { 0 }
  scaled_solution = {
    scaled = @factor_unit.convert(constants, scale)
    factored.factors.solve(edit @factor_unit, scaled)
  } catch _ {
    fail Breakdown.overflow(:substitution)
  }

  @answer_unit.convert(scaled_solution, -scale) catch _ { fail Breakdown.overflow(:answer) }
}
