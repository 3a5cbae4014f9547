// Tries every combination of precisions on every sample.

part proofs/search

import parallel
import ./device { Mix, Prepared }
import ./exact { System }
import ./findings { Findings }
import ./fixed
import ./lu
import ./mixes { all_mixes, is_allowed, lists_every_mix }
import ./trial { Goal, Trial }
import ./unit { Candidate }

pub fn run(samples: [System], candidates: [Candidate], goal: Goal) -> Findings {
  claim lists_every_mix(result.mixes, candidates)
  claim result.trials.size == samples.size
  claim every s, sample in samples {
    every m, mix in result.mixes {
      if goal.stop is not :fixed and try_alone(sample, candidates, mix, goal) returns alone {
        result.trials[s][m] == alone
      }
    }
  }

  claim if goal.stop is :fixed {
    every m in 0..result.mixes.size {
      has_one_count(result, m, samples, candidates, goal)
        and has_least_count(result, m, samples, candidates, goal)
    }
  }

  claim every s, sample in samples {
    every each_trial in result.trials[s] { each_trial.is_honest(sample, goal) }
  }

  claim result.factorizations <= samples.size * candidates.size
  claim never uses lu.factor except [try_sample, run_fixed]

  mixes = all_mixes(candidates)
  if goal.stop is :fixed { return run_fixed(samples, candidates, mixes, goal) }
  tried = parallel.map(samples, sample => try_sample(sample, candidates, mixes, goal))
  factorizations = tried.sum(each_one => each_one.factorizations)
  var trials = List<List<Trial>>()
  for each_one in take tried { trials.push(take each_one.trials) }
  Findings { mixes, trials, factorizations }
}

data TriedSample { trials: List<Trial>, factorizations: Int }

// Factors the sample once in each format, however many mixes there are.
fn try_sample(sample: System, candidates: [Candidate], mixes: [Mix], goal: Goal) -> TriedSample {
  claim prepare_all.calls.size <= 1
  claim never uses lu.factor except [prepare_all]
  claim result.factorizations <= candidates.size
  claim result.trials.size == mixes.size
  claim every m, mix in mixes {
    if try_alone(sample, candidates, mix, goal) returns alone { result.trials[m] == alone }
  }

  claim every each_trial in result.trials { each_trial.is_honest(sample, goal) }

  prepared = prepare_all(sample, candidates)
  TriedSample {
    trials: parallel.map(mixes, mix => trial.run(sample, prepared, mix, goal)),
    factorizations: prepared.sum(each_one => each_one.factorizations),
  }
}

// A mix's count depends on all the samples, so this prepares them all before it tries any.
fn run_fixed(
  samples: [System],
  candidates: [Candidate],
  take mixes: List<Mix>,
  goal: Goal,
) -> Findings {
  require goal.stop is :fixed
  claim never uses lu.factor except [prepare_all]
  claim result.factorizations <= samples.size * candidates.size
  claim result.mixes == old mixes and result.trials.size == samples.size
  claim every m in 0..result.mixes.size {
    has_one_count(result, m, samples, candidates, goal)
      and has_least_count(result, m, samples, candidates, goal)
  }

  claim every s, sample in samples {
    every each_trial in result.trials[s] { each_trial.is_honest(sample, goal) }
  }

  prepared = parallel.map(samples, sample => prepare_all(sample, candidates))
  factorizations = prepared.sum(formats => formats.sum(each_one => each_one.factorizations))
  by_mix = parallel.map(mixes, mix => fixed.run(samples, prepared, mix, goal))
  trials = List.filled_by(samples.size, s => by_mix.map(column => column[s]))

  prove every m in 0..mixes.size {
    (every row in trials { row[m].outcome is :solved })
      == every own in by_mix[m] { own.outcome is :solved }
  }

  Findings { mixes, trials, factorizations }
}

fn prepare_all(sample: System, candidates: [Candidate]) -> List<Prepared> {
  claim never uses lu.factor except [device.prepare]

  parallel.map(candidates, candidate => device.prepare(sample, candidate))
}
