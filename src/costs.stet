// What a trial has to cost, from the size of its system and its count of corrections. Only claims
// use this, and it shares no code with the charging.
import ./device { Mix }
import ./unit { Prices }

// A mix, with the prices of its three formats.
pub spec data Rates { mix: Mix, factor: Prices, answer: Prices, residual: Prices }

// Everything after the factorization, for n equations. A device that tests its residual also pays
// for a threshold, and for the residual of its last answer.
pub spec fn Rates.refinement(self, n: Int, corrections: Int, is_testing: Bool) -> Int {
  @first_answer(n)
    + corrections * @correction(n)
    + @residuals(n, corrections + Int(is_testing))
    + if is_testing { @threshold() } else { 0 }
}

pub spec fn Rates.first_answer(self, n: Int) -> Int { n * @residual.convert + @solve(n) }

pub spec fn Rates.correction(self, n: Int) -> Int { @solve(n) + n * @answer.add }

pub spec fn Rates.threshold(self) -> Int { @residual.convert + @residual.multiply }

pub spec fn Rates.residuals(self, n: Int, count: Int) -> Int {
  is_loading = count > 0 and @mix.residual != @mix.factor
  count * @one_residual(n) + if is_loading { @matrix(n) } else { 0 }
}

pub spec fn Rates.matrix(self, n: Int) -> Int { n * n * @residual.convert }

pub spec fn Rates.one_residual(self, n: Int) -> Int {
  opaque

  widening = if @mix.answer == @mix.residual { 0 } else { n * @residual.convert }
  widening + n * n * pair(@residual)
}

pub spec fn Rates.solve(self, n: Int) -> Int {
  opaque

  n * @factor.convert + substitution(@factor, n) + n * @answer.convert
}

// Each row below the first pivot takes a division, and a pair for each of its other entries. Then
// there's one equation fewer.
pub spec fn elimination(prices: Prices, n: Int) -> Int {
  if n <= 1 { return 0 }
  (n - 1) * (prices.divide + (n - 1) * pair(prices)) + elimination(prices, n - 1)
}

// Each entry off the diagonal is multiplied and subtracted, and each one on it is divided by.
pub spec fn substitution(prices: Prices, n: Int) -> Int {
  n * (n - 1) * pair(prices) + n * prices.divide
}

// Multiplying two numbers, and subtracting the product from a third.
pub spec fn pair(prices: Prices) -> Int {
  if prices.fused is some(price) { price } else { prices.multiply + prices.add }
}
