// How an attempt at one count bears on the later counts, for the proofs of fixed.run.
part of fixed

// The attempt is where `count` corrections would have taken it.
spec fn Attempt.is_at(self, prepared: [Prepared], mix: Mix, count: Int) -> Bool {
  @corrections <= count
    and (@breakdown is not none or @corrections == count)
    and if attempt_at(prepared, mix, count) is some(alone) { identical(alone, self) }
}

// Later counts cost no less, and change nothing after a breakdown.
spec fn Attempt.leads_to(self, later: Attempt) -> Bool {
  @simulated.total() <= later.simulated.total()
    and if @breakdown is not none { identical(later, self) }
}

proof fn leads_on(attempt: Attempt, prepared: [Prepared], mix: Mix, count: Int, more: Int) {
  require attempt.is_at(prepared, mix, count), 0 <= count <= more
  claim if attempt_at(prepared, mix, more) is some(later) { attempt.leads_to(later) }

  if more > count { leads_on(attempt, prepared, mix, count, more - 1) }
}
