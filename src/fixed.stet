// One combination's trials on a device that tests nothing, and makes the same count of corrections
// on every sample.
//
// A correction can spoil an answer that passed, so no sample's trial can find the count alone. They
// all go forward together, a correction at a time, until they all pass at once.

part proofs/counts

import ./device { Breakdown, Device, Mix, Prepared }
import ./exact { System, Tolerance }
import ./float { Float, Format }
import ./lu
import ./trial { Goal, Outcome, Trial }
import ./unit { Cost, Unit }

// A trial that can be taken further. It has an answer unless it broke down before its first.
type Attempt { simulated: Device, answer: List<Float>?, corrections: Size, breakdown: Breakdown? }

fn Attempt.new(prepared: [Prepared], mix: Mix) -> Attempt {
  claim result.corrections == 0 and Device.corrected never called
  claim result.has_paid(prepared[mix.factor].factoring_cost)
    and result.simulated.rates() == device.rates(prepared, mix)

  // It breaks down at once at an overflow, and for just the reasons that any trial does.
  claim before Format.round(_, _, _) { Format.round never failed }
  claim if Format.round failed _ { result.breakdown is some(:overflow(_)) }
  claim if prepared[mix.factor].breakdown() is some(breakdown) { result.breakdown == breakdown }
  claim if result.breakdown is some(breakdown) {
    Format.round failed _
      or prepared[mix.factor].breakdown() == breakdown
      or breakdown == :overflow(:input) and prepared[mix.residual].has_overflowed()
  }

  var simulated = Device.new(prepared, mix)
  answer = simulated.first_answer() catch breakdown {
    return Attempt { simulated, answer: none, corrections: 0, breakdown }
  }

  Attempt { simulated, answer, corrections: 0, breakdown: none }
}

// Makes one more correction, unless it has broken down.
fn Attempt.corrected(take self) -> Attempt {
  claim if old @breakdown is not none { identical(result, old self) and Format.round never called }
  claim if result.breakdown is none {
    Device.residual.calls.size == 1 and Device.corrected.calls.size == 1
  }

  claim result.corrections == old @corrections + Int(result.breakdown is none)
  claim result.simulated.total() >= old @simulated.total()
  claim result.simulated.rates() == old @simulated.rates()
  claim every factoring: Cost {
    if (old self).has_paid(factoring) { result.has_paid(factoring) }
  }

  // It breaks down only at an overflow, and at once.
  claim before Format.round(_, _, _) { Format.round never failed }
  claim if Format.round failed _ { result.breakdown is some(:overflow(_)) }
  claim if old @breakdown is none and result.breakdown is some(breakdown) {
    Format.round failed _
      or breakdown == :overflow(:input) and old @simulated.has_overflowed_input()
  }

  if @breakdown is not none { return self }
  answer = @answer else panic("it hasn't broken down")
  var simulated = @simulated
  next = simulated.corrected(answer, simulated.residual(answer)) catch breakdown {
    return Attempt { ..self, simulated, breakdown }
  }

  Attempt { simulated, answer: next, corrections: @corrections + 1, breakdown: none }
}

// How the trial would end if the device stopped here.
fn Attempt.outcome(self, system: System, tolerance: Tolerance) -> Outcome {
  claim (result is :solved) == @is_solved(system, tolerance)

  if @breakdown is some(breakdown) { return :broke_down(breakdown) }
  answer = @answer else panic("it hasn't broken down")
  if system.accepts(answer, tolerance) { :solved } else { :stalled(:out_of_corrections) }
}

fn Attempt.judged(self, system: System, tolerance: Tolerance) -> Trial {
  claim (result.outcome is :solved) == @is_solved(system, tolerance)
  claim result.outcome is :solved | :stalled(:out_of_corrections) | :broke_down(_)
  claim @breakdown == if result.outcome is :broke_down(breakdown) { some(breakdown) } else { none }
  claim result.answer == @answer
    and result.corrections == @corrections
    and result.cost == @simulated.total()

  outcome = @outcome(system, tolerance)
  Trial { outcome, answer: @answer, corrections: @corrections, cost: @simulated.cost() }
}

// Returns each sample's trial at the least count that solves them all, or else at the most that's
// allowed. prepared[s] has sample s in each of the candidate formats.
pub fn run(samples: [System], prepared: [List<Prepared>], mix: Mix, goal: Goal) -> List<Trial> {
  require prepared.size == samples.size, goal.stop is :fixed
  claim result.size == samples.size
  claim every s, sample in samples { result[s].is_honest(sample, goal) }
  claim every s, own in result { own.cost >= prepared[s][mix.factor].factoring_cost }
  claim every s, own in result { own.has_paid(prepared[s], mix, :fixed) }

  // All the trials are at one count, which is the limit unless it solves them all.
  spec is_solved = every own in result { own.outcome is :solved }
  claim every own in result { own.corrections <= goal.max_corrections }
  claim every own in result {
    if own.outcome is :stalled(stall) {
      stall is :out_of_corrections and own.corrections == goal.max_corrections
    }
  }

  claim if is_solved {
    every own in result { own.corrections == result[0].corrections }
  }

  claim every s, sample in samples {
    count = if is_solved { result[s].corrections } else { goal.max_corrections }
    if trial_at(sample, prepared[s], mix, goal.tolerance, count) is some(alone) {
      result[s] == alone
    }
  }

  // No allowed count solves them all with fewer corrections, or for less.
  claim every other in 0..=goal.max_corrections {
    if solves_at(samples, prepared, mix, goal.tolerance, other) {
      is_solved and every s, sample in samples {
        result[s].corrections <= other
          and if trial_at(sample, prepared[s], mix, goal.tolerance, other) is some(rival) {
            result[s].cost <= rival.cost
          }
      }
    }
  }

  claim device.prepare never called and lu.factor never called
  claim never uses Format.round except [Unit.add, Unit.subtract_product, Unit.divide, Unit.convert]

  var attempts = prepared.map(formats => Attempt.new(formats, mix)), count: Size = 0
  while count < goal.max_corrections and not is_settled(attempts, samples, goal.tolerance) {
    invariant count <= goal.max_corrections and attempts.size == samples.size
    invariant every s, attempt in attempts { attempt.is_at(prepared[s], mix, count) }
    invariant every fewer in 0..count {
      not solves_at(samples, prepared, mix, goal.tolerance, fewer)
    }

    prove not solves_at(samples, prepared, mix, goal.tolerance, count)
    for s, edit attempt in attempts {
      invariant attempts.size == samples.size
        and every t, other in attempts { other.is_at(prepared[t], mix, count + Int(t < s)) }

      attempt = attempt.corrected()
    }

    count += 1
  }

  prove every s in 0..attempts.size, more in count..=goal.max_corrections {
    if attempt_at(prepared[s], mix, more) is some(later) { attempts[s].leads_to(later) }
  } by {
    // Each later count is one more correction on the one before.
    leads_on(attempts[s], prepared[s], mix, count, more)
  }

  List.filled_by(samples.size, s => attempts[s].judged(samples[s], goal.tolerance))
}

// Whether more corrections are of no use, since every sample is solved or every one has broken
// down.
fn is_settled(attempts: [Attempt], samples: [System], tolerance: Tolerance) -> Bool {
  require attempts.size == samples.size
  claim result
    == (every s, attempt in attempts { attempt.is_solved(samples[s], tolerance) }
      or every attempt in attempts { attempt.breakdown is not none })

  if attempts.all(attempt => attempt.breakdown is not none) { return true }
  for s, attempt in attempts {
    if attempt.outcome(samples[s], tolerance) is not :solved { return false }
  }

  true
}

// The rest is only for claims.

spec fn Attempt.is_solved(self, system: System, tolerance: Tolerance) -> Bool {
  @breakdown is none and @answer is some(x) and system.is_solved_by(x, tolerance)
}

// One sample's attempt, taken to this count with no regard to the others.
spec fn attempt_at(prepared: [Prepared], mix: Mix, count: Int) -> Attempt? {
  if count <= 0 { return started(prepared, mix) }
  if attempt_at(prepared, mix, count - 1) is some(earlier) { advanced(earlier) } else { none }
}

// The trial of a device that always makes `count` corrections.
pub spec fn trial_at(
  system: System,
  prepared: [Prepared],
  mix: Mix,
  tolerance: Tolerance,
  count: Int,
) -> Trial? {
  if attempt_at(prepared, mix, count) is some(attempt) {
    ended(attempt, system, tolerance)
  } else {
    none
  }
}

// To a proof, each of these is none if its call wouldn't return.
fn started(prepared: [Prepared], mix: Mix) -> Attempt? { Attempt.new(prepared, mix) }
fn advanced(attempt: Attempt) -> Attempt? { attempt.corrected() }

fn ended(attempt: Attempt, system: System, tolerance: Tolerance) -> Trial? {
  attempt.judged(system, tolerance)
}

// Whether a device that always makes `count` corrections solves every sample.
pub spec fn solves_at(
  samples: [System],
  prepared: [List<Prepared>],
  mix: Mix,
  tolerance: Tolerance,
  count: Int,
) -> Bool {
  prepared.size == samples.size and every s, sample in samples {
    trial_at(sample, prepared[s], mix, tolerance, count) is some(alone) and alone.outcome is :solved
  }
}
