import ./fixtures { candidate_of, double, flat_prices, half, number_of, single, system_of }
import ./float { Format }
import ./unit { Prices }

fn candidate(format: Format, price: Size) -> Candidate { candidate_of(format, flat_prices(price)) }

fn usual_candidates() -> List<Candidate> {
  [candidate(half, 1), candidate(single, 4), candidate(double, 16)]
}

fn goal_of(tolerance: Str) -> Goal {
  Goal { tolerance: number_of(tolerance), max_corrections: 20 }
}

fn formats_of(mix: Mix, candidates: [Candidate]) -> (Format, Format, Format) {
  (candidates[mix.factor].format, candidates[mix.answer].format, candidates[mix.residual].format)
}

fn recommended(
  samples: [Str],
  candidates: [Candidate],
  tolerance: Str,
) -> (Format, Format, Format)? {
  findings = run(samples.map(rows => system_of(rows)), candidates, goal_of(tolerance))
  formats_of(findings.mixes[try findings.cheapest(candidates)], candidates)
}

test "precision never falls within a mix, whatever order the formats are listed in" {
  falling = [candidate(double, 1), candidate(half, 1)]
  expect all_mixes(falling).map(mix => formats_of(mix, falling))
    == [(double, double, double), (half, double, double), (half, half, double), (half, half, half)]
  expect all_mixes(usual_candidates()).size == 10
  expect all_mixes([candidate(half, 1), candidate(half, 2)]).size == 8
}

test "a tighter tolerance needs wider formats" {
  expect recommended(["3 1"], usual_candidates(), "1e-3") == (half, half, half)
  expect recommended(["3 1"], usual_candidates(), "1e-6") == (single, single, single)
  expect recommended(["3 1"], usual_candidates(), "1e-12") == (double, double, double)
  expect recommended(["3 1"], usual_candidates(), "1e-20") is none
}

test "narrow factors win when the wide ones cost more than the corrections" {
  slow_division = candidate_of(double, Prices { ..flat_prices(2), divide: 500 })
  expect recommended(["3 1"], [candidate(half, 1), slow_division], "1e-12")
    == (half, double, double)
}

test "one sample that overflows rules a mix out, though failing early is cheap" {
  samples = each(["3 1", "1e5 1"], ["1e5 1", "3 1"])
  expect recommended(samples, usual_candidates(), "1e-3") == (single, single, single)
}

test "a tie goes to the fewest bits" {
  expect recommended(["2 1"], [candidate(double, 0), candidate(half, 0), candidate(single, 0)], "0")
    == (half, half, half)
}

test "the highest prices don't overflow a total" {
  prices = Prices { add: 0, multiply: 0, divide: Int.max_value(), convert: Int.max_value() }
  findings = run([system_of("2 1")], [candidate_of(half, prices)], goal_of("0"))
  expect findings.cost(0) == 5 * i128(Int.max_value())
}

test "sharing factorizations among trials that run at once changes no result" (entries: [i8; 12]) {
  sample = system_of(entries.chunks(4).map(row => row.map(n => "{n}.1").join(" ")).join(";"))
  candidates = usual_candidates()
  findings = run([sample, sample], candidates, goal_of("1e-9"))
  for m, mix in findings.mixes {
    fresh = candidates.map(each_one => device.prepare(sample, each_one))
    alone = trial.run(sample, fresh, mix, goal_of("1e-9"))
    expect findings.trials[0][m] == alone and findings.trials[1][m] == alone
  }
}
