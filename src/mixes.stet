// Lists the combinations of precisions that the search tries.
import ./device { Mix }
import ./unit { Candidate }

pub fn all_mixes(candidates: [Candidate]) -> List<Mix> {
  claim lists_every_mix(result, candidates)

  precisions = candidates.map(candidate => candidate.format.fraction_bits)
  var mixes = List<Mix>()
  for factor in 0..candidates.size {
    for answer in 0..candidates.size {
      for residual in 0..candidates.size {
        invariant lists_mixes_before(mixes, candidates, (factor, answer, residual))

        if precisions[factor] <= precisions[answer] <= precisions[residual] {
          mixes.push(Mix { factor, answer, residual })
        }
      }
    }
  }

  mixes
}

// Precision doesn't fall from the factors to the answer to the residual. The same format may be
// chosen more than once, as the plain solver to beat.
pub spec fn is_allowed(mix: Mix, candidates: [Candidate]) -> Bool {
  max(mix.factor, max(mix.answer, mix.residual)) < candidates.size
    and candidates[mix.factor].format.fraction_bits <= candidates[mix.answer].format.fraction_bits
    and candidates[mix.answer].format.fraction_bits <= candidates[mix.residual].format.fraction_bits
}

// The list has each allowed mix once, in the order of the input, and nothing else.
pub spec fn lists_every_mix(mixes: [Mix], candidates: [Candidate]) -> Bool {
  is_rising(mixes) and every mix: Mix { mixes.has(mix) == is_allowed(mix, candidates) }
}

spec fn is_rising(mixes: [Mix]) -> Bool {
  every j, later in mixes {
    every i in 0..j { positions(mixes[i]) < positions(later) }
  }
}

spec fn positions(mix: Mix) -> (Int, Int, Int) { (mix.factor, mix.answer, mix.residual) }

spec fn lists_mixes_before(mixes: [Mix], candidates: [Candidate], next: (Int, Int, Int)) -> Bool {
  is_rising(mixes) and every mix: Mix {
    mixes.has(mix) == (is_allowed(mix, candidates) and positions(mix) < next)
  }
}
