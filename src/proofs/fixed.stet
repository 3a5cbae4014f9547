// The terms in fixed.stet's claims, and the lemma behind them. None of this runs.
part of fixed

// One sample's trial, taken to this count with no regard to the others.
spec fn progress_at(prepared: [Prepared], mix: Mix, count: Int) -> Progress? {
  if count <= 0 { return new_or_none(prepared, mix) }
  if progress_at(prepared, mix, count - 1) is some(earlier) {
    corrected_or_none(earlier)
  } else {
    none
  }
}

// The trial of a device that always makes `count` corrections.
pub spec fn trial_at(
  system: System,
  prepared: [Prepared],
  mix: Mix,
  tolerance: Tolerance,
  count: Int,
) -> Trial? {
  if progress_at(prepared, mix, count) is some(progress) {
    judged_or_none(progress, system, tolerance)
  } else {
    none
  }
}

// Whether a device that always makes `count` corrections solves every sample.
pub spec fn solves_at(
  samples: [System],
  prepared: [List<Prepared>],
  mix: Mix,
  tolerance: Tolerance,
  count: Int,
) -> Bool {
  prepared.size == samples.size and every s, sample in samples {
    trial_at(sample, prepared[s], mix, tolerance, count) is some(alone) and alone.outcome is :solved
  }
}

// These three only make a result optional, which a proof takes to be none if the call wouldn't
// return. Without that, a spec function couldn't use what the calls claim, since they might panic
// or run out of memory. See `stet doc PROVE-MORE.grows`.
fn new_or_none(prepared: [Prepared], mix: Mix) -> Progress? { Progress.new(prepared, mix) }
fn corrected_or_none(progress: Progress) -> Progress? { progress.corrected() }

fn judged_or_none(progress: Progress, system: System, tolerance: Tolerance) -> Trial? {
  progress.judged(system, tolerance)
}

spec fn Progress.breakdown(self) -> Breakdown? {
  if self is :broke_down(broken) { broken.trial.breakdown() } else { none }
}

spec fn Progress.answer(self) -> List<Float>? {
  match self {
    :running(current) => current.answer
    :broke_down(broken) => broken.trial.answer
  }
}

spec fn Progress.corrections(self) -> Int {
  match self {
    :running(current) => current.corrections
    :broke_down(broken) => broken.trial.corrections
  }
}

spec fn Progress.cost(self) -> Int {
  match self {
    :running(current) => current.simulated.total()
    :broke_down(broken) => broken.trial.cost
  }
}

spec fn Progress.is_solved(self, system: System, tolerance: Tolerance) -> Bool {
  self is :running(current) and system.is_solved_by(current.answer, tolerance)
}

// It's where `count` corrections would have taken it.
spec fn Progress.is_at(self, prepared: [Prepared], mix: Mix, count: Int) -> Bool {
  @corrections() <= count
    and @is_paid_up(prepared, mix)
    and (self is :broke_down(_) or @corrections() == count)
    and if progress_at(prepared, mix, count) is some(alone) { identical(alone, self) }
}

// It has paid for the factorization, and unless it broke down, for just its corrections since.
spec fn Progress.is_paid_up(self, prepared: [Prepared], mix: Mix) -> Bool {
  mix.factor < prepared.size
    and @cost() >= prepared[mix.factor].factoring_cost
    and if self is :running(current) { current.is_paid_up(prepared, mix, 0) }
}

// Later counts cost no less, and change nothing after a breakdown.
spec fn Progress.leads_to(self, later: Progress) -> Bool {
  @cost() <= later.cost() and if self is :broke_down(_) { identical(later, self) }
}

proof fn leads_on(progress: Progress, prepared: [Prepared], mix: Mix, count: Int, more: Int) {
  require progress.is_at(prepared, mix, count), 0 <= count <= more
  claim if progress_at(prepared, mix, more) is some(later) { progress.leads_to(later) }

  if more > count { leads_on(progress, prepared, mix, count, more - 1) }
}
