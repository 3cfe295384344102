// Tunes README.md's 30 coins, pools ten final runs, and checks the error for 30 heads against the
// exact share. That takes millions of proposals a seed, which is too many for an ordinary test.
import flatwalk { FinalRun, Pool, PooledEstimate, Tuner }
import random
import ./helpers/coins { Walk }
import ./helpers/report { Report }

fn estimate_all_heads(seed: Int) -> PooledEstimate {
  var tuning_walk = Walk.new(30, seed), tuner = Tuner.new(0)
  tuning_walk.tune(edit tuner, 10_000_000)
  if not tuner.is_settled() { panic("tuning should have settled by now") }

  runs = List.filled_by(10, index => {
    var walk = Walk { ..tuning_walk, rng: random.stream(seed, index + 1) }
    var run = FinalRun.new(tuner.freeze(), tuner.current())
    for _ in 0..500_000 { walk.propose_to_run(edit run) }
    run
  })

  Pool.new(runs).estimates()[30]
}

fn main() -> u8 {
  var report = Report.new(), covered = 0
  for seed in 1..=20 {
    estimate = estimate_all_heads(seed)
    error = estimate.relative_error else panic("ten runs give an error")
    miss = (estimate.log_share + 30.0 * F64(2).ln()).abs()
    report.add(
      0.005 <= error <= 0.1,
      "seed {seed}: the error is {error.to_fixed(4)}, and it's off by {miss.to_fixed(4)}",
    )
    if miss <= 3.0 * error { covered += 1 }
  }

  report.add(covered >= 17, "{covered} logs are within three errors")
  report.exit_code()
}
