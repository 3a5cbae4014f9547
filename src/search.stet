// Tries every combination of precisions on every sample, and picks the cheapest that solves all.
import parallel
import ./device { Mix, Prepared }
import ./exact { System }
import ./fixed
import ./lu
import ./trial { Goal, Trial }
import ./unit { Candidate, Cost }

// trials[s][m] is what mixes[m] did with sample s.
pub data Findings { mixes: List<Mix>, trials: List<List<Trial>>, factorizations: Int }
  where trials.all(row => row.size == mixes.size)

// Precision doesn't fall from the factors to the answer to the residual. The same format may be
// chosen more than once, as the plain solver to beat.
pub spec fn is_allowed(mix: Mix, candidates: [Candidate]) -> Bool {
  max(mix.factor, max(mix.answer, mix.residual)) < candidates.size
    and candidates[mix.factor].format.fraction_bits <= candidates[mix.answer].format.fraction_bits
    and candidates[mix.answer].format.fraction_bits <= candidates[mix.residual].format.fraction_bits
}

// The list has each allowed mix once, in the order of the input, and nothing else.
pub spec fn lists_every_mix(mixes: [Mix], candidates: [Candidate]) -> Bool {
  is_rising(mixes) and every mix: Mix { mixes.has(mix) == is_allowed(mix, candidates) }
}

spec fn is_rising(mixes: [Mix]) -> Bool {
  every j, later in mixes {
    every i in 0..j { positions(mixes[i]) < positions(later) }
  }
}

spec fn positions(mix: Mix) -> (Int, Int, Int) { (mix.factor, mix.answer, mix.residual) }

// The trial as it would be if it shared nothing. Only claims call this.
pub fn try_alone(sample: System, candidates: [Candidate], mix: Mix, goal: Goal) -> Trial {
  trial.run(sample, candidates.map(candidate => device.prepare(sample, candidate)), mix, goal)
}

// The same, on a device that always makes `count` corrections. It's none if that wouldn't return.
pub spec fn try_count(
  sample: System,
  candidates: [Candidate],
  mix: Mix,
  goal: Goal,
  count: Int,
) -> Trial? {
  prepared = try prepare_alone(sample, candidates)
  fixed.trial_at(sample, prepared, mix, goal.tolerance, count)
}

fn prepare_alone(sample: System, candidates: [Candidate]) -> List<Prepared>? {
  candidates.map(candidate => device.prepare(sample, candidate))
}

// Mix m's trials are as they would be alone, at one count. That's the limit unless it solves them
// all.
pub spec fn Findings.has_one_count(
  self,
  m: Int,
  samples: [System],
  candidates: [Candidate],
  goal: Goal,
) -> Bool {
  0 <= m < @mixes.size and @trials.size == samples.size and every s, sample in samples {
    is_solved = every row in @trials { row[m].outcome is :solved }
    count = if is_solved { @trials[0][m].corrections } else { goal.max_corrections }
    alone = try_count(sample, candidates, @mixes[m], goal, count)
    count <= goal.max_corrections and (alone is none or alone == @trials[s][m])
  }
}

// If any allowed count would solve every sample, then mix m did, with no more corrections or cost.
pub spec fn Findings.has_least_count(
  self,
  m: Int,
  samples: [System],
  candidates: [Candidate],
  goal: Goal,
) -> Bool {
  0 <= m < @mixes.size
    and @trials.size == samples.size
    and every count in 0..=goal.max_corrections {
      would_solve = every sample in samples {
        try_count(sample, candidates, @mixes[m], goal, count) is some(rival)
          and rival.outcome is :solved
      }

      if would_solve {
        every s, sample in samples {
          own = @trials[s][m]
          own.outcome is :solved
            and own.corrections <= count
            and try_count(sample, candidates, @mixes[m], goal, count) is some(rival)
            and own.cost <= rival.cost
        }
      }
    }
}

pub fn run(samples: [System], candidates: [Candidate], goal: Goal) -> Findings {
  claim lists_every_mix(result.mixes, candidates)
  claim result.trials.size == samples.size
  claim every s, sample in samples {
    every m, mix in result.mixes {
      if goal.stop is not :fixed and try_alone(sample, candidates, mix, goal) returns alone {
        result.trials[s][m] == alone
      }
    }
  }

  claim if goal.stop is :fixed {
    every m in 0..result.mixes.size {
      result.has_one_count(m, samples, candidates, goal)
        and result.has_least_count(m, samples, candidates, goal)
    }
  }

  claim every s, sample in samples {
    every each_trial in result.trials[s] { each_trial.is_honest(sample, goal) }
  }

  claim result.factorizations <= samples.size * candidates.size
  claim never uses lu.factor except [try_sample, run_fixed]

  mixes = all_mixes(candidates)
  if goal.stop is :fixed { return run_fixed(samples, candidates, mixes, goal) }
  tried = parallel.map(samples, sample => try_sample(sample, candidates, mixes, goal))
  factorizations = tried.sum(each_one => each_one.factorizations)
  var trials = List<List<Trial>>()
  for each_one in take tried { trials.push(take each_one.trials) }
  Findings { mixes, trials, factorizations }
}

fn all_mixes(candidates: [Candidate]) -> List<Mix> {
  claim lists_every_mix(result, candidates)

  precisions = candidates.map(candidate => candidate.format.fraction_bits)
  var mixes = List<Mix>()
  for factor in 0..candidates.size {
    for answer in 0..candidates.size {
      for residual in 0..candidates.size {
        invariant lists_mixes_before(mixes, candidates, (factor, answer, residual))

        if precisions[factor] <= precisions[answer] <= precisions[residual] {
          mixes.push(Mix { factor, answer, residual })
        }
      }
    }
  }

  mixes
}

spec fn lists_mixes_before(mixes: [Mix], candidates: [Candidate], next: (Int, Int, Int)) -> Bool {
  is_rising(mixes) and every mix: Mix {
    mixes.has(mix) == (is_allowed(mix, candidates) and positions(mix) < next)
  }
}

data TriedSample { trials: List<Trial>, factorizations: Int }

// Factors the sample once in each format, however many mixes there are.
fn try_sample(sample: System, candidates: [Candidate], mixes: [Mix], goal: Goal) -> TriedSample {
  claim prepare_all.calls.size <= 1
  claim never uses lu.factor except [prepare_all]
  claim result.factorizations <= candidates.size
  claim result.trials.size == mixes.size
  claim every m, mix in mixes {
    if try_alone(sample, candidates, mix, goal) returns alone { result.trials[m] == alone }
  }

  claim every each_trial in result.trials { each_trial.is_honest(sample, goal) }

  prepared = prepare_all(sample, candidates)
  TriedSample {
    trials: parallel.map(mixes, mix => trial.run(sample, prepared, mix, goal)),
    factorizations: prepared.sum(each_one => each_one.factorizations),
  }
}

// A mix's count depends on all the samples, so this prepares them all before it tries any.
fn run_fixed(
  samples: [System],
  candidates: [Candidate],
  take mixes: List<Mix>,
  goal: Goal,
) -> Findings {
  require goal.stop is :fixed
  claim never uses lu.factor except [prepare_all]
  claim result.factorizations <= samples.size * candidates.size
  claim result.mixes == old mixes and result.trials.size == samples.size
  claim every m in 0..result.mixes.size {
    result.has_one_count(m, samples, candidates, goal)
      and result.has_least_count(m, samples, candidates, goal)
  }

  claim every s, sample in samples {
    every each_trial in result.trials[s] { each_trial.is_honest(sample, goal) }
  }

  prepared = parallel.map(samples, sample => prepare_all(sample, candidates))
  factorizations = prepared.sum(formats => formats.sum(each_one => each_one.factorizations))
  by_mix = parallel.map(mixes, mix => fixed.run(samples, prepared, mix, goal))
  trials = List.filled_by(samples.size, s => by_mix.map(column => column[s]))

  prove every m in 0..mixes.size {
    (every row in trials { row[m].outcome is :solved })
      == every own in by_mix[m] { own.outcome is :solved }
  }

  Findings { mixes, trials, factorizations }
}

fn prepare_all(sample: System, candidates: [Candidate]) -> List<Prepared> {
  claim never uses lu.factor except [device.prepare]

  parallel.map(candidates, candidate => device.prepare(sample, candidate))
}

pub fn Findings.solves_all(self, m: Int) -> Bool {
  require 0 <= m < @mixes.size
  claim result == every row in @trials { row[m].outcome is :solved }

  @trials.all(row => row[m].outcome is :solved)
}

pub spec fn Findings.total(self, m: Int) -> Int {
  if 0 <= m < @mixes.size { @trials.sum(row => row[m].cost) } else { 0 }
}

pub fn Findings.cost(self, m: Int) -> Cost {
  require 0 <= m < @mixes.size
  claim result == @total(m)

  var total: Cost = 0
  for row in @trials { total += row[m].cost }
  total
}

// Returns the position of the mix to recommend. A tie goes to the one with the fewest bits in its
// three formats, and then to the first.
pub fn Findings.cheapest(self, candidates: [Candidate]) -> Int? {
  claim (result is none) == every m in 0..@mixes.size { not @solves_all(m) }
  claim if result is some(best) {
    0 <= best < @mixes.size and @solves_all(best) and every m in 0..@mixes.size {
      if @solves_all(m) { @total(best) <= @total(m) }
    }
  }

  claim if lists_every_mix(@mixes, candidates) and result is some(best) {
    every m in 0..@mixes.size {
      if @solves_all(m) and @total(m) == @total(best) {
        (bits(@mixes[best], candidates), best) <= (bits(@mixes[m], candidates), m)
      }
    }
  }

  var best: Int? = none
  for m, mix in @mixes {
    if not @solves_all(m) { continue }
    if best is some(b)
        and (@cost(b), bits(@mixes[b], candidates)) <= (@cost(m), bits(mix, candidates)) {
      continue
    }

    best = m
  }

  best
}

fn bits(mix: Mix, candidates: [Candidate]) -> Int {
  [mix.factor, mix.answer, mix.residual].sum(i => candidates[i].format.width())
}

// Whatever is recommended has an answer to every sample that passes the exact check.
pub proof fn recommendation_works(samples: [System], candidates: [Candidate], goal: Goal) {
  spec findings = run(samples, candidates, goal)
  claim if findings.cheapest(candidates) is some(best) {
    every s, sample in samples {
      findings.trials[s][best].answer is some(x) and sample.is_solved_by(x, goal.tolerance)
    }
  }
}

// If any allowed mix would solve every sample on its own, then something is recommended, and it
// costs no more. `alone` has that mix's trials.
pub proof fn no_mix_is_overlooked(
  samples: [System],
  candidates: [Candidate],
  goal: Goal,
  mix: Mix,
  alone: [Trial],
) {
  require goal.stop is not :fixed, is_allowed(mix, candidates), alone.size == samples.size
  require every s, sample in samples {
    try_alone(sample, candidates, mix, goal) returns _
      and try_alone(sample, candidates, mix, goal) == alone[s]
  }

  require every own in alone { own.outcome is :solved }

  claim if run(samples, candidates, goal) returns findings {
    if findings.cheapest(candidates) returns chosen {
      chosen is some(best) and findings.total(best) <= alone.sum(own => own.cost)
    }
  }

  if run(samples, candidates, goal) returns findings {
    if findings.mixes.find(mix) is some(m) {
      prove every s in 0..samples.size { findings.trials[s][m] == alone[s] }
      prove findings.solves_all(m)
    }
  }
}

// The same for a fixed count: if any allowed mix would solve every sample at any allowed count,
// then something is recommended, and it costs no more.
pub proof fn no_count_is_overlooked(
  samples: [System],
  candidates: [Candidate],
  goal: Goal,
  mix: Mix,
  count: Size,
  alone: [Trial],
) {
  require goal.stop is :fixed, count <= goal.max_corrections
  require is_allowed(mix, candidates), alone.size == samples.size
  require every s, sample in samples { try_count(sample, candidates, mix, goal, count) == alone[s] }
  require every own in alone { own.outcome is :solved }

  claim if run(samples, candidates, goal) returns findings {
    if findings.cheapest(candidates) returns chosen {
      chosen is some(best) and findings.total(best) <= alone.sum(own => own.cost)
    }
  }

  if run(samples, candidates, goal) returns findings {
    if findings.mixes.find(mix) is some(m) { prove findings.total(m) <= alone.sum(own => own.cost) }
  }
}
