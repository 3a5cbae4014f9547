// The terms in search.stet's claims, which compare its trials with ones that share nothing, and
// what those claims prove about the recommendation. None of this runs.
part of search

// The trial as it would be if it shared nothing.
pub fn try_alone(sample: System, candidates: [Candidate], mix: Mix, goal: Goal) -> Trial {
  trial.run(sample, candidates.map(candidate => device.prepare(sample, candidate)), mix, goal)
}

// The same, on a device that always makes `count` corrections. It's none if that wouldn't return.
pub spec fn try_count(
  sample: System,
  candidates: [Candidate],
  mix: Mix,
  goal: Goal,
  count: Int,
) -> Trial? {
  prepared = try prepared_or_none(sample, candidates)
  fixed.trial_at(sample, prepared, mix, goal.tolerance, count)
}

// This only makes the result optional, so that `try_count` can speak of just the calls that return.
// proofs/fixed.stet has three more like it, and the reason.
fn prepared_or_none(sample: System, candidates: [Candidate]) -> List<Prepared>? {
  candidates.map(candidate => device.prepare(sample, candidate))
}

// Mix m's trials are as they would be alone, at one count. That's `max_corrections`, unless a count
// solves them all.
pub spec fn has_one_count(
  trials: [List<Trial>],
  mixes: [Mix],
  m: Int,
  samples: [System],
  candidates: [Candidate],
  goal: Goal,
) -> Bool {
  0 <= m < mixes.size
    and trials.size == samples.size
    and trials.all(row => row.size == mixes.size)
    and every s, sample in samples {
      is_solved = every row in trials { row[m].outcome is :solved }
      count = if is_solved { trials[0][m].corrections } else { goal.max_corrections }
      alone = try_count(sample, candidates, mixes[m], goal, count)
      count <= goal.max_corrections and (alone is none or alone == trials[s][m])
    }
}

// If any allowed count would solve every sample, then mix m did, with no more corrections or cost.
pub spec fn has_least_count(
  trials: [List<Trial>],
  mixes: [Mix],
  m: Int,
  samples: [System],
  candidates: [Candidate],
  goal: Goal,
) -> Bool {
  0 <= m < mixes.size
    and trials.size == samples.size
    and trials.all(row => row.size == mixes.size)
    and every count in 0..=goal.max_corrections {
      would_solve = every sample in samples {
        try_count(sample, candidates, mixes[m], goal, count) is some(rival)
          and rival.outcome is :solved
      }

      if would_solve {
        every s, sample in samples {
          own = trials[s][m]
          own.outcome is :solved
            and own.corrections <= count
            and try_count(sample, candidates, mixes[m], goal, count) is some(rival)
            and own.cost <= rival.cost
        }
      }
    }
}

// Whatever is recommended has an answer to every sample that passes the exact check.
pub proof fn recommendation_works(samples: [System], candidates: [Candidate], goal: Goal) {
  spec findings = run(samples, candidates, goal)
  claim if findings.cheapest(candidates) is some(best) {
    every s, sample in samples {
      findings.trials[s][best].answer is some(x) and sample.is_solved_by(x, goal.tolerance)
    }
  }
}

// If any allowed mix would solve every sample on its own, then something is recommended, and it
// costs no more. `alone` has that mix's trials.
pub proof fn no_mix_is_overlooked(
  samples: [System],
  candidates: [Candidate],
  goal: Goal,
  mix: Mix,
  alone: [Trial],
) {
  require goal.stop is not :fixed, is_allowed(mix, candidates), alone.size == samples.size
  require every s, sample in samples {
    try_alone(sample, candidates, mix, goal) returns _
      and try_alone(sample, candidates, mix, goal) == alone[s]
  }

  require every own in alone { own.outcome is :solved }

  claim if run(samples, candidates, goal) returns findings {
    if findings.cheapest(candidates) returns chosen {
      chosen is some(best) and findings.total(best) <= alone.sum(own => own.cost)
    }
  }

  if run(samples, candidates, goal) returns findings {
    if findings.mixes.find(mix) is some(m) {
      prove every s in 0..samples.size { findings.trials[s][m] == alone[s] }
      prove findings.solves_all(m)
    }
  }
}

// The same for a fixed count: if any allowed mix would solve every sample at any allowed count,
// then something is recommended, and it costs no more.
pub proof fn no_count_is_overlooked(
  samples: [System],
  candidates: [Candidate],
  goal: Goal,
  mix: Mix,
  count: Size,
  alone: [Trial],
) {
  require goal.stop is :fixed, count <= goal.max_corrections
  require is_allowed(mix, candidates), alone.size == samples.size
  require every s, sample in samples { try_count(sample, candidates, mix, goal, count) == alone[s] }
  require every own in alone { own.outcome is :solved }

  claim if run(samples, candidates, goal) returns findings {
    if findings.cheapest(candidates) returns chosen {
      chosen is some(best) and findings.total(best) <= alone.sum(own => own.cost)
    }
  }

  if run(samples, candidates, goal) returns findings {
    if findings.mixes.find(mix) is some(m) { prove findings.total(m) <= alone.sum(own => own.cost) }
  }
}
