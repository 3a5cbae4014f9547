// One combination's trials on a device that tests nothing, and makes the same count of corrections
// on every sample.
//
// A correction can spoil an answer that passed, so no sample's trial can find the count alone. They
// all go forward together, a correction at a time, until they all pass at once.
import ./device { Breakdown, Device, Mix, Prepared }
import ./exact { System, Tolerance }
import ./float { Float }
import ./trial { Goal, Outcome, Trial }

// A trial that can be taken further. It has an answer unless it broke down before its first.
type Attempt { simulated: Device, answer: List<Float>?, corrections: Size, breakdown: Breakdown? }

fn Attempt.new(prepared: [Prepared], mix: Mix) -> Attempt {
  var simulated = Device.new(prepared, mix)
  answer = simulated.first_answer() catch breakdown {
    return Attempt { simulated, answer: none, corrections: 0, breakdown }
  }

  Attempt { simulated, answer, corrections: 0, breakdown: none }
}

// Makes one more correction, unless it has broken down.
fn Attempt.corrected(take self) -> Attempt {
  if @breakdown is not none { return self }
  answer = @answer else panic("it hasn't broken down")
  var simulated = @simulated
  next = simulated.corrected(answer, simulated.residual(answer)) catch breakdown {
    return Attempt { ..self, simulated, breakdown }
  }

  Attempt { simulated, answer: next, corrections: @corrections + 1, breakdown: none }
}

// How the trial would end if the device stopped here.
fn Attempt.outcome(self, system: System, tolerance: Tolerance) -> Outcome {
  if @breakdown is some(breakdown) { return :broke_down(breakdown) }
  answer = @answer else panic("it hasn't broken down")
  if system.accepts(answer, tolerance) { :solved } else { :stalled(:out_of_corrections) }
}

fn Attempt.judged(self, system: System, tolerance: Tolerance) -> Trial {
  outcome = @outcome(system, tolerance)
  Trial { outcome, answer: @answer, corrections: @corrections, cost: @simulated.cost() }
}

// Returns each sample's trial at the least count that solves them all, or else at the most that's
// allowed. prepared[s] has sample s in each of the candidate formats.
pub fn run(samples: [System], prepared: [List<Prepared>], mix: Mix, goal: Goal) -> List<Trial> {
  require prepared.size == samples.size

  var attempts = prepared.map(formats => Attempt.new(formats, mix))
  for _ in 0..goal.max_corrections {
    if are_solved(attempts, samples, goal.tolerance) { break }
    if attempts.all(attempt => attempt.breakdown is not none) { break }
    for edit attempt in attempts { attempt = attempt.corrected() }
  }

  List.filled_by(samples.size, s => attempts[s].judged(samples[s], goal.tolerance))
}

fn are_solved(attempts: [Attempt], samples: [System], tolerance: Tolerance) -> Bool {
  for s, attempt in attempts {
    if attempt.outcome(samples[s], tolerance) is not :solved { return false }
  }

  true
}
