// Tunes, drops, saves, loads and pools. A file in bins/ declares the type `Bin`, and the bins `a`,
// `b` and `x`.
import bytes { Bytes }
import local/flatwalk { FinalRun, Options, Pool, Tuner, Weights }

%bin%
%saving%

fn run_along(weights: Weights<Bin>, path: [Bin]) -> FinalRun<Bin> {
  var run = FinalRun<Bin>.new(weights, a)
  for to in path { _ = run.propose(to, 0.0) }
  FinalRun<Bin>.load(run.save())
}

fn main() {
  var tuner = Tuner<Bin>.new(a, Options { min_visits: 2 })
  tuner.add_bin(x)
  tuner.add_bin(b)
  for to in [a, b, a, b, a, b] { _ = tuner.propose(to, 0.0) }
  Console.print("dropped: {tuner.drop_bin(x)}")

  weights = Tuner<Bin>.load(tuner.save()).freeze()
  pool = Pool.new([run_along(weights, [a, a, a, b]), run_along(weights, [a, b, b, b])])
  Console.print("{pool.proposals} proposals")
  for bin in [a, b] {
    estimate = pool.estimates()[bin]
    counts = "log weight {weights.log_weights[bin]}, {pool.visits(bin)} visits"
    Console.print("{counts}, share {estimate.share}, error {estimate.relative_error else -1.0}")
  }
}
