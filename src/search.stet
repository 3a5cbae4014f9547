// Tries every combination of precisions on every sample, and picks the cheapest that solves all.
import parallel
import ./device { Mix, Prepared }
import ./exact { System }
import ./lu
import ./trial { Goal, Trial }
import ./unit { Candidate, Cost }

// trials[s][m] is what mixes[m] did with sample s.
pub data Findings { mixes: List<Mix>, trials: List<List<Trial>>, factorizations: Int }
  where trials.all(row => row.size == mixes.size)

pub fn run(samples: [System], candidates: [Candidate], goal: Goal) -> Findings {
  claim result.trials.size == samples.size
  claim every s, sample in samples {
    every each_trial in result.trials[s] { each_trial.is_honest(sample, goal) }
  }

  claim result.factorizations <= samples.size * candidates.size
  claim never uses lu.factor except [try_sample]

  mixes = all_mixes(candidates)
  tried = parallel.map(samples, sample => try_sample(sample, candidates, mixes, goal))
  factorizations = tried.sum(each_one => each_one.factorizations)
  var trials = List<List<Trial>>()
  for each_one in take tried { trials.push(take each_one.trials) }
  Findings { mixes, trials, factorizations }
}

// Returns each choice of three formats whose precision doesn't fall from the factors to the answer
// to the residual. The same format may be chosen more than once, as the plain solver to beat.
fn all_mixes(candidates: [Candidate]) -> List<Mix> {
  precisions = candidates.map(candidate => candidate.format.fraction_bits)
  var mixes = List<Mix>()
  for factor in 0..candidates.size {
    for answer in 0..candidates.size {
      for residual in 0..candidates.size {
        if precisions[factor] <= precisions[answer] <= precisions[residual] {
          mixes.push(Mix { factor, answer, residual })
        }
      }
    }
  }

  mixes
}

data TriedSample { trials: List<Trial>, factorizations: Int }

// Factors the sample once in each format, however many mixes there are.
fn try_sample(sample: System, candidates: [Candidate], mixes: [Mix], goal: Goal) -> TriedSample {
  claim prepare_all.calls.size <= 1
  claim never uses lu.factor except [prepare_all]
  claim result.factorizations <= candidates.size
  claim result.trials.size == mixes.size
  claim every each_trial in result.trials { each_trial.is_honest(sample, goal) }

  prepared = prepare_all(sample, candidates)
  TriedSample {
    trials: parallel.map(mixes, mix => trial.run(sample, prepared, mix, goal)),
    factorizations: prepared.sum(each_one => each_one.factorizations),
  }
}

fn prepare_all(sample: System, candidates: [Candidate]) -> List<Prepared> {
  claim never uses lu.factor except [device.prepare]

  parallel.map(candidates, candidate => device.prepare(sample, candidate))
}

pub fn Findings.solves_all(self, m: Int) -> Bool {
  require 0 <= m < @mixes.size
  claim result == every row in @trials { row[m].outcome is :solved }

  @trials.all(row => row[m].outcome is :solved)
}

pub fn Findings.cost(self, m: Int) -> Cost {
  require 0 <= m < @mixes.size
  claim result == @trials.sum(row => row[m].cost)

  var total: Cost = 0
  for row in @trials { total += row[m].cost }
  total
}

// Returns the position of the mix to recommend. A tie goes to the one with the fewest bits in its
// three formats, and then to the first.
pub fn Findings.cheapest(self, candidates: [Candidate]) -> Int? {
  claim (result is none) == every m in 0..@mixes.size { not @solves_all(m) }
  claim if result is some(best) {
    0 <= best < @mixes.size and @solves_all(best) and every m in 0..@mixes.size {
      if @solves_all(m) { @cost(best) <= @cost(m) }
    }
  }

  var best: Int? = none
  for m, mix in @mixes {
    if not @solves_all(m) { continue }
    if best is some(b)
        and (@cost(b), bits(@mixes[b], candidates)) <= (@cost(m), bits(mix, candidates)) {
      continue
    }

    best = m
  }

  best
}

fn bits(mix: Mix, candidates: [Candidate]) -> Int {
  [mix.factor, mix.answer, mix.residual].sum(i => candidates[i].format.width())
}

// Whatever is recommended has an answer to every sample that passes the exact check.
pub proof fn recommendation_works(samples: [System], candidates: [Candidate], goal: Goal) {
  spec findings = run(samples, candidates, goal)
  claim if findings.cheapest(candidates) is some(best) {
    every s, sample in samples {
      findings.trials[s][best].answer is some(x) and sample.is_solved_by(x, goal.tolerance)
    }
  }
}
