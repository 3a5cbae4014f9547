// The device's arithmetic in one format, which adds up the price of each operation that it runs.
import ./costs
import ./float { Float, Format }
import ./loading
import ./number { Number }

pub type Price = Int where it >= 0

// A sum of prices. It's wide enough for more operations than any run could simulate.
pub type Cost = i128

// Subtracting costs the same as adding. `convert` is for rounding a number into this format.
// `fused` is none if the format has no fused multiply-add.
pub data Prices { add: Price, multiply: Price, divide: Price, convert: Price, fused: Price? = none }

// A format that the device could use.
pub data Candidate { name: Text, format: Format, prices: Prices }

// An operation that overflows has still been run, so each is charged before its result is known.
pub type Unit {
  pub readonly format: Format,
  pub readonly prices: Prices,
  pub readonly spent: Cost = 0,
}
  claim @spent >= 0

  // Each method pays for just the operations that it ran, even if it fails, and runs them in this
  // unit's format.
  claim every method except [load, charge_for_loading] { @has_paid_since(old self) }
  claim every method { @spent >= old @spent }
  claim every method { fails == (Format.round failed _) }
  claim every method {
    before Format.round(format, _, _) { format == old @format }
  }

  // Only a format with a price for the fused instruction runs it.
  claim every method {
    if @prices.fused is none { Format.subtract_fused never called }
  }

// `Format.subtract` calls `Format.add`, so it's counted there.
pub spec fn Prices.of_calls(self) -> Int {
  Format.add.calls.size * @add
    + Format.multiply.calls.size * @multiply
    + Format.divide.calls.size * @divide
    + Format.convert.calls.size * @convert
    + Format.subtract_fused.calls.size * (@fused else 0)
}

pub spec fn Unit.has_paid_since(self, earlier: Unit) -> Bool {
  @format == earlier.format
    and @prices == earlier.prices
    and @spent == earlier.spent + @prices.of_calls()
}

pub spec fn Unit.is_for(self, candidate: Candidate) -> Bool {
  @format == candidate.format and @prices == candidate.prices
}

pub fn Unit.new(candidate: Candidate) -> Unit {
  claim result.is_for(candidate) and result.spent == 0

  Unit { format: candidate.format, prices: candidate.prices }
}

pub fn Unit.add(edit self, a: Float, b: Float) -> Float {
  @spent += @prices.add
  @format.add(a, b)
}

pub fn Unit.add_each(edit self, a: [Float], b: [Float]) -> List<Float> {
  require a.size == b.size
  claim if succeeds {
    result.size == a.size and @spent == old @spent + a.size * @prices.add
  }

  var sums = copy a
  for i in 0..a.size { sums[i] = @add(a[i], b[i]) }
  sums
}

pub fn Unit.multiply(edit self, a: Float, b: Float) -> Float {
  @spent += @prices.multiply
  @format.multiply(a, b)
}

// Returns from - a * b. Unless the format fuses them, these are two operations, so the product is
// rounded before it's subtracted.
pub inline fn Unit.subtract_product(edit self, from: Float, a: Float, b: Float) -> Float {
  claim if @prices.fused is some(price) {
    @spent == old @spent + price and Format.multiply never called and Format.add never called
  }

  claim if succeeds { @spent == old @spent + costs.pair(@prices) }
  claim if succeeds {
    result.ticks()
      == if @prices.fused is none {
        @format.nearest(from.ticks() - @format.nearest(a.ticks() * b.ticks(), float.one()), 1)
      } else {
        @format.nearest(from.ticks() * float.one() - a.ticks() * b.ticks(), float.one())
      }
  }

  if @prices.fused is some(price) {
    @spent += price
    return @format.subtract_fused(from, a, b)
  }

  @spent += @prices.multiply
  product = @format.multiply(a, b)
  @spent += @prices.add
  @format.subtract(from, product)
}

// Returns from - a · b, taking the terms from left to right.
pub fn Unit.subtract_dot(edit self, from: Float, a: [Float], b: [Float]) -> Float {
  require a.size == b.size
  claim if succeeds { @spent == old @spent + a.size * costs.pair(@prices) }

  var rest = from
  for j in 0..a.size { rest = @subtract_product(rest, a[j], b[j]) }
  rest
}

// Returns from - rows · x.
pub fn Unit.subtract_dots(
  edit self,
  from: [Float],
  rows: [List<Float>],
  x: [Float],
) -> List<Float> {
  require from.size == x.size
  claim if succeeds { @spent == old @spent + x.size * x.size * costs.pair(@prices) }

  var rests = copy from
  for i in 0..x.size {
    invariant @spent == old @spent + i * x.size * costs.pair(@prices)

    rests[i] = @subtract_dot(from[i], rows[i], x)
  }

  rests
}

pub fn Unit.divide(edit self, a: Float, b: Float) -> Float {
  require not b.is_zero()

  @spent += @prices.divide
  @format.divide(a, b)
}

// Rounds each number times 2^scale into this format.
pub fn Unit.convert(edit self, xs: [Float], scale: Int = 0) -> List<Float> {
  claim if succeeds {
    result.size == xs.size and @spent == old @spent + xs.size * @prices.convert
  }

  xs.map(x => {
    @spent += @prices.convert
    @format.convert(x, scale)
  })
}

// Rounds an exact number into this format.
pub fn Unit.load(edit self, x: Number) -> Float {
  claim @spent == old @spent + @prices.convert
  claim if succeeds { result.ticks() == loading.nearest(@format, x) }

  @charge_for_loading(1)
  @format.round_fraction(x.digits, number.power_of_ten(x.places))
}

// Charges for rounding this many inputs into the format, which the simulation does ahead of time.
pub fn Unit.charge_for_loading(edit self, count: Size) {
  claim @spent == old @spent + count * @prices.convert

  @spent += i128(count) * @prices.convert
}
