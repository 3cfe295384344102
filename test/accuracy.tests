// Runs whole walks on problems whose exact answers are known.
import flatwalk { Estimate, FinalRun, Options, Tuner, Weights }
import random
import ./helpers/coins { Walk }

const coin_count = 20

fn settled_tuner(edit walk: Walk) -> Tuner<Int> {
  var tuner = Tuner.new(0)
  walk.tune(edit tuner, 1_000_000)
  expect tuner.is_settled()
  tuner
}

fn expect_binomial(estimates: Map<Int, Estimate>) {
  expect estimates.size == coin_count + 1
  var exact = F64(2).powi(-coin_count)
  for heads in 0..=coin_count {
    expect estimates[heads].log_share.is_near(exact.ln(), 0.2)
    exact *= F64(coin_count - heads) / F64(heads + 1)
  }
}

test "the estimates for coins are binomial, down to one in a million" {
  var walk = Walk.new(coin_count, each(1..=3))
  expect_binomial(settled_tuner(edit walk).estimates())
}

test "a log ratio corrects for unequal states and lopsided proposals" {
  natural = [0.9, 0.099, 0.001]
  proposed = [0.2, 0.7, 0.1]
  var rng = random.new(each(1..=3)), tuner = Tuner.new(0)
  for _ in 0..100_000 {
    from = tuner.current()
    to = rng.weighted(proposed) else panic("the weights are positive")
    ratio = natural[to] * proposed[from] / (natural[from] * proposed[to])
    _ = tuner.propose(to, rng.float(), ratio.ln())
  }

  estimates = tuner.estimates()
  for bin, share in natural { expect estimates[bin].log_share.is_near(share.ln(), 0.1) }
}

test "a rare bin that's found after a long idle is still tuned" {
  var rng = random.new(each(1..=3)), tuner = Tuner.new(false, Options { final_step: 1e-3 })
  for _ in 0..10_000 { _ = tuner.propose(false, rng.float()) }
  for _ in 0..500_000 { _ = tuner.propose(rng.below(50) == 0, rng.float()) }
  expect tuner.is_settled()
  expect tuner.estimates()[true].share.is_near(0.02, 0.004)
}

test "a final run spends its time evenly, and still gives the natural answers" {
  var walk = Walk.new(coin_count, each(1..=3))
  weights = settled_tuner(edit walk).freeze()
  walk.coins = 0
  var run = FinalRun.new(weights, 0), squares = 0.0, total_weight = 0.0
  for _ in 0..(coin_count + 1) * 20_000 {
    walk.propose_to_run(edit run)
    weight = weights.sample_weight(run.current())
    squares += weight * F64(walk.coins.count_ones() - coin_count / 2).powi(2)
    total_weight += weight
  }

  for heads in 0..=coin_count { expect 16_000 < run.visits(heads) < 24_000 }
  expect_binomial(run.estimates())
  expect (squares / total_weight).is_near(F64(coin_count) / 4.0, 0.1)  // This is the variance.
}

test "a final run is unbiased even with wrong or missing weights" {
  natural = [0.7, 0.2, 0.1]
  var rng = random.new(each(1..=3))
  var run = FinalRun.new(Weights.new(Map.of_pairs([(0, 1.0), (1, -0.5)])), 0)
  for _ in 0..100_000 {
    to = rng.weighted(natural) else panic("the weights are positive")
    _ = run.propose(to, rng.float())
  }

  estimates = run.estimates()
  for bin, share in natural { expect estimates[bin].share.is_near(share, 0.01) }
}
