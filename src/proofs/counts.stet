// How an attempt at one count bears on the later counts, for the proofs of fixed.run.
part of fixed

// The attempt is where `count` corrections would have taken it.
spec fn Attempt.is_at(self, prepared: [Prepared], mix: Mix, count: Int) -> Bool {
  @corrections <= count
    and mix.factor < prepared.size
    and @has_paid(prepared[mix.factor].factoring_cost)
    and @simulated.rates() == device.rates(prepared, mix)
    and (@breakdown is not none or @corrections == count)
    and if attempt_at(prepared, mix, count) is some(alone) { identical(alone, self) }
}

// It has paid for the factorization, and unless it broke down, for just its corrections since.
spec fn Attempt.has_paid(self, factoring: Cost) -> Bool {
  rates = @simulated.rates()
  @simulated.total() >= factoring
    and (@breakdown is not none
      or @answer is some(x)
        and @simulated.total() == factoring + rates.refinement(x.size, @corrections, false)
        and @simulated.has_residual_matrix
          == (rates.mix.residual == rates.mix.factor or @corrections > 0))
}

// Later counts cost no less, and change nothing after a breakdown.
spec fn Attempt.leads_to(self, later: Attempt) -> Bool {
  @simulated.total() <= later.simulated.total()
    and if @breakdown is not none { identical(later, self) }
}

proof fn leads_on(attempt: Attempt, prepared: [Prepared], mix: Mix, count: Int, more: Int) {
  require attempt.is_at(prepared, mix, count), 0 <= count <= more
  claim if attempt_at(prepared, mix, more) is some(later) { attempt.leads_to(later) }

  if more > count { leads_on(attempt, prepared, mix, count, more - 1) }
}
