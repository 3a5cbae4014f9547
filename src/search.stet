// Tries every combination of precisions on every sample.

part proofs/search

import parallel
import ./device { Mix, Prepared }
import ./exact { System }
import ./findings { Findings }
import ./fixed
import ./lu
import ./mixes { all_mixes, is_allowed, lists_every_mix }
import ./trial { Goal, Trial }
import ./unit { Candidate }

pub fn run(samples: [System], candidates: [Candidate], goal: Goal) -> Findings {
  claim lists_every_mix(result.mixes, candidates)
  claim result.trials.size == samples.size
  claim every s, sample in samples {
    every m, mix in result.mixes {
      if goal.stop is not :fixed and try_alone(sample, candidates, mix, goal) returns alone {
        result.trials[s][m] == alone
      }
    }
  }

  claim if goal.stop is :fixed {
    every m in 0..result.mixes.size {
      has_one_count(result.trials, result.mixes, m, samples, candidates, goal)
        and has_least_count(result.trials, result.mixes, m, samples, candidates, goal)
    }
  }

  claim every s, sample in samples {
    every each_trial in result.trials[s] { each_trial.is_honest(sample, goal) }
  }

  claim result.factorizations <= samples.size * candidates.size
  claim never uses lu.factor except [try_sample, try_together]

  mixes = all_mixes(candidates)
  tried = match goal.stop {
    :exact | :share(_) =>
      parallel.map(samples, sample => try_sample(sample, candidates, mixes, goal))
    :fixed => try_together(samples, candidates, mixes, goal)
  }

  factorizations = tried.sum(each_one => each_one.factorizations)
  var trials = List<List<Trial>>()
  for each_one in take tried { trials.push(take each_one.trials) }
  Findings { mixes, trials, factorizations }
}

// One sample's trials, in the order of the mixes, and how many factorizations they shared.
data TriedSample { trials: List<Trial>, factorizations: Int }

// Factors the sample once in each format, however many mixes there are.
fn try_sample(sample: System, candidates: [Candidate], mixes: [Mix], goal: Goal) -> TriedSample {
  claim prepare_all.calls.size <= 1
  claim never uses lu.factor except [prepare_all]
  claim result.factorizations <= candidates.size
  claim result.trials.size == mixes.size
  claim every m, mix in mixes {
    if try_alone(sample, candidates, mix, goal) returns alone { result.trials[m] == alone }
  }

  claim every each_trial in result.trials { each_trial.is_honest(sample, goal) }

  prepared = prepare_all(sample, candidates)
  TriedSample {
    trials: parallel.map(mixes, mix => trial.run(sample, prepared, mix, goal)),
    factorizations: count_factorizations(prepared),
  }
}

// A mix's count depends on all the samples, so this prepares them all before it tries any.
fn try_together(
  samples: [System],
  candidates: [Candidate],
  mixes: [Mix],
  goal: Goal,
) -> List<TriedSample> {
  require goal.stop is :fixed
  spec rows = result.map(each_one => each_one.trials)
  claim never uses lu.factor except [prepare_all]
  claim result.size == samples.size
  claim every each_one in result {
    each_one.factorizations <= candidates.size and each_one.trials.size == mixes.size
  }

  claim every m in 0..mixes.size {
    has_one_count(rows, mixes, m, samples, candidates, goal)
      and has_least_count(rows, mixes, m, samples, candidates, goal)
  }

  claim every s, sample in samples {
    every each_trial in result[s].trials { each_trial.is_honest(sample, goal) }
  }

  prepared = parallel.map(samples, sample => prepare_all(sample, candidates))

  // Counting first lets the factors be freed before the trials are copied into rows.
  counts = prepared.map(formats => count_factorizations(formats))
  by_mix = parallel.map(mixes, mix => fixed.run(samples, prepared, mix, goal))
  tried = List.filled_by(samples.size, s => TriedSample {
    trials: by_mix.map(column => column[s]),
    factorizations: counts[s],
  })

  prove every m in 0..mixes.size {
    (every row in tried.map(each_one => each_one.trials) { row[m].outcome is :solved })
      == every own in by_mix[m] { own.outcome is :solved }
  }

  tried
}

fn prepare_all(sample: System, candidates: [Candidate]) -> List<Prepared> {
  claim never uses lu.factor except [device.prepare]

  parallel.map(candidates, candidate => device.prepare(sample, candidate))
}

fn count_factorizations(prepared: [Prepared]) -> Int {
  prepared.sum(each_one => each_one.factorizations)
}
