// The steps that a trial takes under any rule for stopping. trial.stet and fixed.stet choose which
// step comes next.
import ./device { Breakdown, Device, Mix, Prepared, Share }
import ./float { Float, Format }
import ./trial { Outcome, Trial }

// A trial that's under way. `answer` is the device's latest, and `corrections` went into it.
pub type Attempt {
  pub readonly simulated: Device,
  pub readonly answer: List<Float>,
  pub readonly corrections: Size,
}

// A step that breaks down ends the attempt, and fails with this.
pub type BrokeDown { pub readonly trial: Trial }
  claim @trial.outcome is :broke_down(_)

// Takes it as far as its first answer. `prepared` has the system in each of the candidate formats.
pub fn Attempt.new(prepared: [Prepared], mix: Mix) -> Attempt {
  var simulated = Device.new(prepared, mix)
  answer = simulated.first_answer() catch breakdown {
    outcome = Outcome.broke_down(breakdown)
    fail BrokeDown {
      trial: Trial { outcome, answer: none, corrections: 0, cost: simulated.cost() },
    }
  }

  Attempt { simulated, answer, corrections: 0 }
}

pub fn Attempt.threshold(edit self, share: Share) -> Float { @simulated.threshold(share) }

pub fn Attempt.residual(edit self) -> List<Float> {
  @simulated.residual(@answer) catch breakdown { fail @broken_by(breakdown) }
}

// Corrects the answer by its residual, and returns the answer that this replaces.
pub fn Attempt.correct(edit self, residual: [Float]) -> List<Float> {
  next = @simulated.corrected(@answer, residual) catch breakdown { fail @broken_by(breakdown) }
  @corrections += 1
  replace(edit @answer, next)
}

fn Attempt.broken_by(self, breakdown: Breakdown) -> BrokeDown {
  BrokeDown { trial: (copy self).ended(:broke_down(breakdown)) }
}

pub fn Attempt.ended(take self, outcome: Outcome) -> Trial {
  cost = @simulated.cost()
  Trial { outcome, answer: take @answer, corrections: @corrections, cost }
}

// It has paid for the factorization, its first answer, each correction and its residual, and
// `extra`.
pub spec fn Attempt.is_paid_up(self, prepared: [Prepared], mix: Mix, extra: Int) -> Bool {
  rates = @simulated.rates()
  mix.factor < prepared.size
    and rates == device.rates(prepared, mix)
    and @simulated.total()
      == prepared[mix.factor].factoring_cost
        + rates.refinement(@answer.size, @corrections, false)
        + extra
    and @simulated.has_residual_matrix == (mix.residual == mix.factor or @corrections > 0)
}

// The rule on breakdowns, for claims about any run of steps. `reported` is the breakdown that they
// ended in, and `factoring` is why there were no factors for them to start from.
pub spec fn breaks_down_rightly(
  reported: Breakdown?,
  factoring: Breakdown?,
  has_overflowed_input: Bool,
) -> Bool {
  reports_overflow = if Format.round failed _ { reported is some(:overflow(_)) }
  reports_factoring = if factoring is not none { reported == factoring }
  has_cause = if reported is some(breakdown) {
    Format.round failed _
      or factoring == breakdown
      or breakdown == :overflow(:input) and has_overflowed_input
  }

  reports_overflow and reports_factoring and has_cause
}
