// One combination's trial on one system: it corrects the answer until the stopping rule accepts
// it, or until it's clear that it won't.
import ./attempt { Attempt, breaks_down_rightly }
import ./device { Breakdown, Device, Mix, Prepared, Share }
import ./exact { System, Tolerance }
import ./float { Float, Format }
import ./lu
import ./unit { Cost, Unit }

// When the device stops correcting. Under every rule, the exact check judges the answer.
pub type Stop =
  | exact         // at the first answer that passes that check, which no real device could run
  | fixed         // after the same count of corrections on every sample, which fixed.stet finds
  | share(Share)  // once its own residual is within this share of its largest constant

pub data Goal { tolerance: Tolerance, max_corrections: Size, stop: Stop = :exact }

pub type Outcome = solved | stopped_too_soon | stalled(Stall) | broke_down(Breakdown)

// A correction depends only on the answer before it, so once an answer repeats, no later one is
// new. A residual that merely grows isn't a stall, since it may still shrink.
pub type Stall = repeated | out_of_corrections

// `answer` is the last one that the device produced, and `corrections` is how many went into it.
pub data Trial { outcome: Outcome, answer: List<Float>?, corrections: Size, cost: Cost }

pub spec fn Trial.breakdown(self) -> Breakdown? {
  if @outcome is :broke_down(breakdown) { breakdown } else { none }
}

// It's called solved only if its answer passes the exact check. If that passes, it fails only
// because a real device wouldn't have stopped there.
pub spec fn Trial.is_honest(self, system: System, goal: Goal) -> Bool {
  passes = @answer is some(x) and system.is_solved_by(x, goal.tolerance)
  match @outcome {
    :solved => passes
    :stopped_too_soon => goal.stop is :share(_) and not passes
    :stalled(_) => goal.stop is :share(_) or not passes
    :broke_down(_) => goal.stop is not :exact or not passes
  }
}

// The device's latest residual is this answer's, and was or wasn't all within its threshold.
spec fn has_tested(answer: [Float], is_within: Bool) -> Bool {
  last Device.threshold returned threshold
    and last Device.residual(_, from) returned residual
    and from == answer
    and is_within == every x in residual { x.ticks().abs() <= threshold.ticks().abs() }
}

// Unless it broke down, its cost is the price of the factorization and of each step after it.
pub spec fn Trial.has_paid(self, prepared: [Prepared], mix: Mix, stop: Stop) -> Bool {
  @outcome is :broke_down(_)
    or @answer is some(x)
      and device.rates(prepared, mix) is some(rates)
      and mix.factor < prepared.size
      and @cost
        == prepared[mix.factor].factoring_cost
          + rates.refinement(x.size, @corrections, stop is :share(_))
}

// `prepared` has the system in each of the candidate formats.
pub fn run(system: System, prepared: [Prepared], mix: Mix, goal: Goal) -> Trial {
  require goal.stop is not :fixed
  claim result.is_honest(system, goal)
  claim result.corrections <= goal.max_corrections

  // The count is of the corrections that were run, apart from one that broke down.
  claim Device.corrected.calls.size <= goal.max_corrections
  claim result.corrections == Device.corrected.calls.size - Int(Device.corrected failed _)
  claim lu.Factors.solve.calls.size <= 1 + goal.max_corrections

  // It doesn't give up early, and it corrects only an answer that its rule has turned down.
  claim if result.outcome == :stalled(:out_of_corrections) {
    result.corrections == goal.max_corrections
  }

  claim if result.outcome == :stalled(:repeated) {
    any Device.corrected(_, from, _) returned _ { result.answer is some(x) and x == from }
  }

  claim (result.outcome is :broke_down(_))
    == (Device.first_answer failed _ or Device.residual failed _ or Device.corrected failed _)
  claim before Device.corrected(_, from, _) {
    if goal.stop is :exact { not system.is_solved_by(from, goal.tolerance) }
  }

  // With a share, the device stops exactly when its last answer's residual is within its one
  // threshold.
  claim if goal.stop is :share(_) {
    Device.threshold.calls.size == Int(result.answer is not none)
      and (result.outcome is :solved | :stopped_too_soon)
        == (result.answer is some(x) and has_tested(x, true))
  }

  claim before Device.threshold(_, share) { goal.stop == :share(share) }
  claim before Device.corrected(_, from, _) {
    if goal.stop is :share(_) { has_tested(from, false) }
  }

  claim before Device.corrected(_, from, by) {
    last Device.residual(_, of) returned residual and of == from and residual == by
  }

  // An overflow ends the trial at once.
  claim before Format.round(_, _, _) { Format.round never failed }
  claim breaks_down_rightly(
    result.breakdown(),
    prepared[mix.factor].breakdown(),
    prepared[mix.residual].has_overflowed(),
  )

  // All of its arithmetic goes through a unit, which charges for it, and it pays for the
  // factorization though it doesn't run one.
  claim never uses Format.round except [
    Unit.add,
    Unit.multiply,
    Unit.subtract_product,
    Unit.divide,
    Unit.convert,
    Unit.load,
  ]
  claim result.cost >= prepared[mix.factor].factoring_cost
  claim result.has_paid(prepared, mix, goal.stop)
  claim device.prepare never called and lu.factor never called

  match goal.stop {
    :exact => refine_until_passing(system, prepared, mix, goal)
    :share(share) => refine_to_share(system, prepared, mix, goal, share)
    :fixed => panic("fixed.run takes all the samples together")
  } catch broken {
    broken.trial
  }
}

// The exact check itself stops the device, which works out a residual only to correct by it.
fn refine_until_passing(system: System, prepared: [Prepared], mix: Mix, goal: Goal) -> Trial {
  var current = Attempt.new(prepared, mix), earlier = Answers()
  while not system.accepts(current.answer, goal.tolerance) {
    invariant current.is_paid_up(prepared, mix, 0)
      and is_on_track(current, earlier, prepared, mix, goal)

    if stall_of(current, earlier, goal) is some(stall) { return current.ended(:stalled(stall)) }
    earlier.add(current.correct(current.residual()))
  }

  current.ended(:solved)
}

// The device tests each answer's residual, and the exact check judges only the one it stops at.
fn refine_to_share(
  system: System,
  prepared: [Prepared],
  mix: Mix,
  goal: Goal,
  share: Share,
) -> Trial {
  var current = Attempt.new(prepared, mix), earlier = Answers()
  threshold = current.threshold(share)
  loop {
    invariant current.is_paid_up(prepared, mix, current.simulated.rates().threshold())
      and is_on_track(current, earlier, prepared, mix, goal)

    residual = current.residual()
    if residual.all(x => x.is_within(threshold)) { break }
    if stall_of(current, earlier, goal) is some(stall) { return current.ended(:stalled(stall)) }
    earlier.add(current.correct(residual))
  }

  passes = system.accepts(current.answer, goal.tolerance)
  current.ended(if passes { :solved } else { :stopped_too_soon })
}

type Answers = Set<List<Float>>

// Why the current answer shouldn't be corrected, though it was turned down.
fn stall_of(current: Attempt, earlier: Answers, goal: Goal) -> Stall? {
  if earlier.has(current.answer) { return :repeated }
  if current.corrections == goal.max_corrections { :out_of_corrections } else { none }
}

// For both loops' proofs: nothing has overflowed, and the count and `earlier` match the calls.
spec fn is_on_track(
  current: Attempt,
  earlier: Answers,
  prepared: [Prepared],
  mix: Mix,
  goal: Goal,
) -> Bool {
  Format.round never failed
    and max(mix.factor, mix.residual) < prepared.size
    and prepared[mix.factor].breakdown() is none
    and current.simulated.has_overflowed_input() == prepared[mix.residual].has_overflowed()
    and current.corrections == Device.corrected.calls.size
    and current.corrections <= goal.max_corrections
    and lu.Factors.solve.calls.size <= 1 + current.corrections
    and every x in earlier {
      any Device.corrected(_, from, _) returned _ { x == from }
    }
}
