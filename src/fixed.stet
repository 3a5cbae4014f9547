// One combination's trials on a device that tests nothing, and makes the same count of corrections
// on every sample.
//
// A correction can spoil an answer that passed, so no sample's trial can find the count alone. They
// all go forward together, a correction at a time, until they all pass at once.

part proofs/fixed

import ./attempt { Attempt, BrokeDown, breaks_down_rightly }
import ./device { Breakdown, Device, Mix, Prepared }
import ./exact { System, Tolerance }
import ./float { Float, Format }
import ./lu
import ./trial { Goal, Outcome, Trial }
import ./unit { Cost, Unit }

// How far one sample has got. One that has broken down waits for the others.
type Progress = running(Attempt) | broke_down(BrokeDown)

fn Progress.new(prepared: [Prepared], mix: Mix) -> Progress {
  claim result.is_paid_up(prepared, mix)
  claim result.corrections() == 0 and Device.corrected never called
  claim before Format.round(_, _, _) { Format.round never failed }
  claim breaks_down_rightly(
    result.breakdown(),
    prepared[mix.factor].breakdown(),
    prepared[mix.residual].has_overflowed(),
  )

  first = Attempt.new(prepared, mix) catch broken { return :broke_down(broken) }
  :running(first)
}

// Makes one more correction, unless it has broken down.
fn Progress.corrected(take self) -> Progress {
  claim if old self is :broke_down(_) { identical(result, old self) and Format.round never called }
  claim if result is :running(_) {
    Device.residual.calls.size == 1 and Device.corrected.calls.size == 1
  }

  claim result.corrections() == old @corrections() + Int(result is :running(_))
  claim result.cost() >= old @cost()
  claim every prepared: [Prepared], mix: Mix {
    if (old self).is_paid_up(prepared, mix) { result.is_paid_up(prepared, mix) }
  }

  claim before Format.round(_, _, _) { Format.round never failed }
  claim if old self is :running(earlier) {
    breaks_down_rightly(result.breakdown(), none, earlier.simulated.has_overflowed_input())
  }

  match take self {
    :broke_down(broken) => :broke_down(broken)
    :running(earlier) => {
      var current = earlier
      _ = current.correct(current.residual()) catch broken { return :broke_down(broken) }
      :running(current)
    }
  }
}

fn Progress.passes(self, system: System, tolerance: Tolerance) -> Bool {
  claim result == @is_solved(system, tolerance)

  self is :running(current) and system.accepts(current.answer, tolerance)
}

// The trial, if the device stops here.
fn Progress.judged(self, system: System, tolerance: Tolerance) -> Trial {
  claim (result.outcome is :solved) == @is_solved(system, tolerance)
  claim result.outcome is :solved | :stalled(:out_of_corrections) | :broke_down(_)
  claim result.breakdown() == @breakdown()
  claim result.answer == @answer()
    and result.corrections == @corrections()
    and result.cost == @cost()

  match self {
    :broke_down(broken) => broken.trial
    :running(current) => {
      is_passing = @passes(system, tolerance)
      (copy current).ended(if is_passing { :solved } else { :stalled(:out_of_corrections) })
    }
  }
}

// Returns each sample's trial at the least count that solves them all, or else at the most that's
// allowed. prepared[s] has sample s in each of the candidate formats.
pub fn run(samples: [System], prepared: [List<Prepared>], mix: Mix, goal: Goal) -> List<Trial> {
  require prepared.size == samples.size, goal.stop is :fixed
  claim result.size == samples.size
  claim every s, sample in samples { result[s].is_honest(sample, goal) }
  claim every s, own in result { own.cost >= prepared[s][mix.factor].factoring_cost }
  claim every s, own in result { own.has_paid(prepared[s], mix, :fixed) }

  // All the trials are at one count, which is `max_corrections` unless a count solves them all.
  spec is_solved = every own in result { own.outcome is :solved }
  claim every own in result { own.corrections <= goal.max_corrections }
  claim every own in result {
    if own.outcome is :stalled(stall) {
      stall is :out_of_corrections and own.corrections == goal.max_corrections
    }
  }

  claim if is_solved {
    every own in result { own.corrections == result[0].corrections }
  }

  claim every s, sample in samples {
    count = if is_solved { result[s].corrections } else { goal.max_corrections }
    if trial_at(sample, prepared[s], mix, goal.tolerance, count) is some(alone) {
      result[s] == alone
    }
  }

  // No allowed count solves them all with fewer corrections, or for less.
  claim every other in 0..=goal.max_corrections {
    if solves_at(samples, prepared, mix, goal.tolerance, other) {
      is_solved and every s, sample in samples {
        result[s].corrections <= other
          and if trial_at(sample, prepared[s], mix, goal.tolerance, other) is some(rival) {
            result[s].cost <= rival.cost
          }
      }
    }
  }

  claim device.prepare never called and lu.factor never called
  claim never uses Format.round except [Unit.add, Unit.subtract_product, Unit.divide, Unit.convert]

  var so_far = prepared.map(formats => Progress.new(formats, mix)), count: Size = 0
  while count < goal.max_corrections and not is_settled(so_far, samples, goal.tolerance) {
    invariant count <= goal.max_corrections and so_far.size == samples.size
    invariant every s, progress in so_far { progress.is_at(prepared[s], mix, count) }
    invariant every fewer in 0..count {
      not solves_at(samples, prepared, mix, goal.tolerance, fewer)
    }

    prove not solves_at(samples, prepared, mix, goal.tolerance, count)
    for s, edit progress in so_far {
      invariant so_far.size == samples.size
        and every t, other in so_far { other.is_at(prepared[t], mix, count + Int(t < s)) }

      progress = progress.corrected()
    }

    count += 1
  }

  prove every s in 0..so_far.size, more in count..=goal.max_corrections {
    if progress_at(prepared[s], mix, more) is some(later) { so_far[s].leads_to(later) }
  } by {
    // Each later count is one more correction on the one before.
    leads_on(so_far[s], prepared[s], mix, count, more)
  }

  List.filled_by(samples.size, s => so_far[s].judged(samples[s], goal.tolerance))
}

// Whether more corrections are of no use, since every sample is solved or every one has broken
// down.
fn is_settled(so_far: [Progress], samples: [System], tolerance: Tolerance) -> Bool {
  require so_far.size == samples.size
  claim result
    == (every s, progress in so_far { progress.is_solved(samples[s], tolerance) }
      or every progress in so_far { progress is :broke_down(_) })

  if so_far.all(progress => progress is :broke_down(_)) { return true }
  for s, progress in so_far {
    if not progress.passes(samples[s], tolerance) { return false }
  }

  true
}
