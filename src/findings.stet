// What the search found, and which combination that recommends.
import ./device { Mix }
import ./mixes { lists_every_mix }
import ./trial { Trial }
import ./unit { Candidate, Cost }

// trials[s][m] is what mixes[m] did with sample s.
pub data Findings { mixes: List<Mix>, trials: List<List<Trial>>, factorizations: Int }
  where trials.all(row => row.size == mixes.size)

pub fn Findings.solves_all(self, m: Int) -> Bool {
  require 0 <= m < @mixes.size
  claim result == every row in @trials { row[m].outcome is :solved }

  @trials.all(row => row[m].outcome is :solved)
}

pub spec fn Findings.total(self, m: Int) -> Int {
  if 0 <= m < @mixes.size { @trials.sum(row => row[m].cost) } else { 0 }
}

pub fn Findings.cost(self, m: Int) -> Cost {
  require 0 <= m < @mixes.size
  claim result == @total(m)

  var total: Cost = 0
  for row in @trials { total += row[m].cost }
  total
}

// Returns the position of the mix to recommend. A tie goes to the one with the fewest bits in its
// three formats, and then to the first.
pub fn Findings.cheapest(self, candidates: [Candidate]) -> Int? {
  claim (result is none) == every m in 0..@mixes.size { not @solves_all(m) }
  claim if result is some(best) {
    0 <= best < @mixes.size and @solves_all(best) and every m in 0..@mixes.size {
      if @solves_all(m) { @total(best) <= @total(m) }
    }
  }

  claim if lists_every_mix(@mixes, candidates) and result is some(best) {
    every m in 0..@mixes.size {
      if @solves_all(m) and @total(m) == @total(best) {
        (bits(@mixes[best], candidates), best) <= (bits(@mixes[m], candidates), m)
      }
    }
  }

  var best: Int? = none
  for m, mix in @mixes {
    if not @solves_all(m) { continue }
    if best is some(b)
        and (@cost(b), bits(@mixes[b], candidates)) <= (@cost(m), bits(mix, candidates)) {
      continue
    }

    best = m
  }

  best
}

fn bits(mix: Mix, candidates: [Candidate]) -> Int {
  [mix.factor, mix.answer, mix.residual].sum(i => candidates[i].format.width())
}
