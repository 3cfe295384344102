// Pools two final runs under its own weights, and never tunes or saves.
import local/flatwalk { FinalRun, Pool, Weights }

fn run_with(a_visits: Int, b_visits: Int) -> FinalRun<Text> {
  weights = Weights<Text>.new(Map.of_pairs([("a", 0.0), ("b", F64(3).ln())]))
  var run = FinalRun<Text>.new(weights, "a")
  for _ in 0..a_visits { _ = run.propose("a", 0.0) }
  for _ in 0..b_visits { _ = run.propose("b", 0.0) }
  run
}

fn main() {
  pool = Pool.new([run_with(3, 3), run_with(1, 9)])
  Console.print("{pool.proposals} proposals")
  for bin, estimate in pool.estimates() {
    error = estimate.relative_error else -1.0
    Console.print("{bin}: share {estimate.share.to_fixed(12)}, error {error.to_fixed(12)}")
  }
}
