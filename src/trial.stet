// One combination's attempt at one system: it corrects the answer until the stopping rule accepts
// it, or until it's clear that it won't.
import ./device { Breakdown, Device, Mix, Prepared }
import ./exact { System, Tolerance }
import ./float { Float, Format }
import ./lu
import ./unit { Cost, Unit }

// When the device stops correcting. Under every rule, the exact check judges the answer.
pub type Stop =
  | exact             // at the first answer that passes that check, which no real device could run
  | fixed             // after the same count of corrections on every sample, which fixed.stet finds
  | share(Tolerance)  // once its own residual is within this share of its largest constant

pub data Goal { tolerance: Tolerance, max_corrections: Size, stop: Stop = :exact }

pub type Outcome = solved | stopped_too_soon | stalled(Stall) | broke_down(Breakdown)

// A correction depends only on the answer before it, so once an answer repeats, no later one is
// new. A residual that merely grows isn't a stall, since it may still shrink.
pub type Stall = repeated | out_of_corrections

// `answer` is the last one that the device produced, and `corrections` is how many went into it.
pub data Trial { outcome: Outcome, answer: List<Float>?, corrections: Size, cost: Cost }

// It's called solved only if its answer passes the exact check. If that passes, it fails only
// because a real device wouldn't have stopped there.
pub spec fn Trial.is_honest(self, system: System, goal: Goal) -> Bool {
  passes = @answer is some(x) and system.is_solved_by(x, goal.tolerance)
  match @outcome {
    :solved => passes
    :stopped_too_soon => goal.stop is :share(_) and not passes
    :stalled(_) => goal.stop is :share(_) or not passes
    :broke_down(_) => goal.stop is not :exact or not passes
  }
}

// The device's latest residual is this answer's, and was or wasn't all within its limit.
spec fn has_tested(answer: [Float], is_within: Bool) -> Bool {
  last Device.limit returned limit
    and last Device.residual(_, from) returned residual
    and from == answer
    and is_within == every x in residual { x.ticks().abs() <= limit.ticks().abs() }
}

// Unless it broke down, its cost is the price of the factorization and of each step after it.
pub spec fn Trial.has_paid(self, prepared: [Prepared], mix: Mix, stop: Stop) -> Bool {
  @outcome is :broke_down(_)
    or @answer is some(x)
      and device.rates(prepared, mix) is some(rates)
      and mix.factor < prepared.size
      and @cost
        == prepared[mix.factor].factoring_cost
          + rates.refinement(x.size, @corrections, stop is :share(_))
}

// `prepared` has the system in each of the candidate formats.
pub fn run(system: System, prepared: [Prepared], mix: Mix, goal: Goal) -> Trial {
  require goal.stop is not :fixed
  claim result.is_honest(system, goal)
  claim result.corrections <= goal.max_corrections

  // The count is of the corrections that were run, apart from one that broke down.
  claim Device.corrected.calls.size <= goal.max_corrections
  claim result.corrections == Device.corrected.calls.size - Int(Device.corrected failed _)
  claim lu.Factors.solve.calls.size <= 1 + goal.max_corrections

  // It doesn't give up early, and it corrects only an answer that its rule has turned down.
  claim if result.outcome == :stalled(:out_of_corrections) {
    result.corrections == goal.max_corrections
  }

  claim if result.outcome == :stalled(:repeated) {
    any Device.corrected(_, from, _) returned _ { result.answer is some(x) and x == from }
  }

  claim (result.outcome is :broke_down(_))
    == (Device.first_answer failed _ or Device.residual failed _ or Device.corrected failed _)
  claim before Device.corrected(_, from, _) {
    if goal.stop is :exact { not system.is_solved_by(from, goal.tolerance) }
  }

  // With a share, the device stops exactly when its last answer's residual is within its one limit.
  claim if goal.stop is :share(_) {
    Device.limit.calls.size == Int(result.answer is not none)
      and (result.outcome is :solved | :stopped_too_soon)
        == (result.answer is some(x) and has_tested(x, true))
  }

  claim before Device.limit(_, share) { goal.stop == :share(share) }
  claim before Device.corrected(_, from, _) {
    if goal.stop is :share(_) { has_tested(from, false) }
  }

  claim before Device.corrected(_, from, by) {
    last Device.residual(_, of) returned residual and of == from and residual == by
  }

  // An overflow ends the trial at once, and is reported as one.
  claim before Format.round(_, _, _) { Format.round never failed }
  claim if Format.round failed _ { result.outcome is :broke_down(:overflow(_)) }
  claim if prepared[mix.factor].breakdown() is some(breakdown) {
    result.outcome == :broke_down(breakdown)
  }

  // It breaks down for no other reason than those, or an input that's too large.
  claim if result.outcome is :broke_down(breakdown) {
    Format.round failed _
      or prepared[mix.factor].breakdown() == breakdown
      or breakdown == :overflow(:input) and prepared[mix.residual].has_overflowed()
  }

  // All of its arithmetic goes through a unit, which charges for it, and it pays for the
  // factorization though it doesn't run one.
  claim never uses Format.round except [
    Unit.add,
    Unit.multiply,
    Unit.subtract_product,
    Unit.divide,
    Unit.convert,
    Unit.load,
  ]
  claim result.cost >= prepared[mix.factor].factoring_cost
  claim result.has_paid(prepared, mix, goal.stop)
  claim device.prepare never called and lu.factor never called

  var simulated = Device.new(prepared, mix)
  var answer = simulated.first_answer() catch breakdown {
    return Trial {
      outcome: :broke_down(breakdown),
      answer: none,
      corrections: 0,
      cost: simulated.cost(),
    }
  }

  limit: Float? = if goal.stop is :share(share) { simulated.limit(share) } else { none }
  var corrections: Size = 0, outcome: Outcome = :solved, earlier = Set<List<Float>>()
  spec rates = simulated.rates()
  spec start_cost = simulated.total()
  spec n = answer.size
  loop {
    invariant answer.size == n and simulated.rates() == rates
    invariant simulated.has_residual_matrix == (mix.residual == mix.factor or corrections > 0)
    invariant simulated.total()
      == start_cost + corrections * rates.correction(n) + rates.residuals(n, corrections)

    // Without these, the proofs need a long search.
    invariant corrections == Device.corrected.calls.size and corrections <= goal.max_corrections
    invariant lu.Factors.solve.calls.size <= 1 + corrections and Format.round never failed
    invariant every x in earlier {
      any Device.corrected(_, from, _) returned _ { x == from }
    }

    var tested: List<Float>? = none
    if limit is some(largest) {
      residual = simulated.residual(answer) catch breakdown {
        outcome = :broke_down(breakdown)
        break
      }

      if residual.all(x => x.is_within(largest)) {
        if not system.accepts(answer, goal.tolerance) { outcome = :stopped_too_soon }
        break
      }

      tested = residual
    } else if system.accepts(answer, goal.tolerance) {
      break
    }

    if earlier.has(answer) {
      outcome = :stalled(:repeated)
      break
    }

    if corrections == goal.max_corrections {
      outcome = :stalled(:out_of_corrections)
      break
    }

    next = simulated.corrected(answer, tested else simulated.residual(answer)) catch breakdown {
      outcome = :broke_down(breakdown)
      break
    }

    earlier.add(replace(edit answer, next))
    corrections += 1
  }

  Trial { outcome, answer, corrections, cost: simulated.cost() }
}
