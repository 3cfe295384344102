// Tunes README.md's 30 coins, pools ten final runs, and checks the error for 30 heads against the
// exact share. That takes millions of proposals a seed, which is too many for an ordinary test.
import flatwalk { FinalRun, Pool, PooledEstimate, Tuner }
import random

fn estimate_all_heads(seed: Int) -> PooledEstimate {
  var rng = random.new(seed), tuned_coins: u32 = 0, tuner = Tuner.new(0)
  while not tuner.is_settled() {
    if tuner.proposals == 10_000_000 { panic("tuning should have settled by now") }
    next = tuned_coins ^ (1 << rng.below(30))
    if tuner.propose(next.count_ones(), rng.float()) { tuned_coins = next }
  }

  runs = List.filled_by(10, index => {
    var own_rng = random.stream(seed, index + 1), coins = tuned_coins
    var run = FinalRun.new(tuner.freeze(), tuner.current())
    for _ in 0..500_000 {
      next = coins ^ (1 << own_rng.below(30))
      if run.propose(next.count_ones(), own_rng.float()) { coins = next }
    }

    run
  })

  Pool.new(runs).estimates()[30]
}

fn main() -> u8 {
  var plausible = 0, covered = 0
  for seed in 1..=20 {
    estimate = estimate_all_heads(seed)
    error = estimate.relative_error else panic("ten runs give an error")
    miss = (estimate.log_share + 30.0 * F64(2).ln()).abs()
    Console.print(
      "seed {seed}: the error is {error.to_fixed(4)}, and it's off by {miss.to_fixed(4)}"
    )
    if 0.005 <= error <= 0.1 { plausible += 1 }
    if miss <= 3.0 * error { covered += 1 }
  }

  Console.print("{plausible} errors are in range, and {covered} logs are within three errors")
  if plausible == 20 and covered >= 17 { 0 } else { 1 }
}
