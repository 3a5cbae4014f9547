// How a trial at one count bears on the later counts, for the proofs of fixed.run.
part of fixed

// It's where `count` corrections would have taken it.
spec fn Progress.is_at(self, prepared: [Prepared], mix: Mix, count: Int) -> Bool {
  @corrections() <= count
    and @is_paid_up(prepared, mix)
    and (self is :broke_down(_) or @corrections() == count)
    and if progress_at(prepared, mix, count) is some(alone) { identical(alone, self) }
}

// It has paid for the factorization, and unless it broke down, for just its corrections since.
spec fn Progress.is_paid_up(self, prepared: [Prepared], mix: Mix) -> Bool {
  mix.factor < prepared.size
    and @cost() >= prepared[mix.factor].factoring_cost
    and if self is :running(current) { current.is_paid_up(prepared, mix, 0) }
}

// Later counts cost no less, and change nothing after a breakdown.
spec fn Progress.leads_to(self, later: Progress) -> Bool {
  @cost() <= later.cost() and if self is :broke_down(_) { identical(later, self) }
}

proof fn leads_on(progress: Progress, prepared: [Prepared], mix: Mix, count: Int, more: Int) {
  require progress.is_at(prepared, mix, count), 0 <= count <= more
  claim if progress_at(prepared, mix, more) is some(later) { progress.leads_to(later) }

  if more > count { leads_on(progress, prepared, mix, count, more - 1) }
}
