// A proof can't add up the calls that a parallel loop makes, so they're counted here. This has a
// file of its own, since a `tested claim` slows down every test beside it.
import ./fixtures {
  candidate_of, double, flat_prices, half, number_of, share_of, single, system_of,
}
import ./lu
import ./search
import ./trial { Goal, Stop }

fn factorizations_of_awkward_samples(stop: Stop) -> Int {
  tested claim result == lu.factor.calls.size

  in_all_three = ["3 1", "1 1e5", "1 2 1; 2 4 1", "1 40000 1; 1 -40000 1"]
  samples = (in_all_three[..] + ["1e5 1", "1e400 1"]).map(rows => system_of(rows))
  candidates = [half, single, double].map(format => candidate_of(format, flat_prices(1)))
  goal = Goal { tolerance: number_of("1e-9"), max_corrections: 20, stop }
  search.run(samples, candidates, goal).factorizations
}

test "a factorization that fails is counted, and a matrix that doesn't load isn't" {
  expect factorizations_of_awkward_samples(each(:exact, :fixed, :share(share_of("1e-9"))))
    == 4 * 3 + 2
}
