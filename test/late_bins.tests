// GUIDE.md's warnings about a rare bin that comes late, or that's dropped though it can be
// reached.
import flatwalk { FinalRun, Tuner }
import random

// Bin 1 is e^`rarity` times rarer than bin 0, by its log ratio.
fn tune(edit tuner: Tuner<Int>, rarity: F64, budget: Int) {
  var rng = random.new(1)
  while not tuner.is_settled() and tuner.proposals < budget {
    to = rng.below(2)
    _ = tuner.propose(to, rng.float(), F64(tuner.current() - to) * rarity)
  }
}

fn with_rare_bin_after(proposals: Int) -> Tuner<Int> {
  var tuner = Tuner.new(0)
  for _ in 0..proposals { expect tuner.propose(0, 0.0) }
  tuner.add_bin(1)
  tuner
}

test "a new tuner settles before one that got the rare bin late has even visited it" {
  rarity = each(100.0, 1000.0)
  var early = with_rare_bin_after(0), late = with_rare_bin_after(20_000)
  tune(edit early, rarity, 40_000)
  tune(edit late, rarity, 400_000)
  expect early.is_settled() and not late.is_settled() and late.visits(1) == 0
}

test "freezing just after a drop keeps a final run out of a rare bin that it could reach" {
  var tuner = with_rare_bin_after(0)
  tune(edit tuner, 100.0, 40_000)
  expect tuner.is_settled()
  expect tuner.freeze().accepts(0, 1, 0.5, -100.0)

  expect tuner.propose(0, 0.0, 100.0) and tuner.drop_bin(1) and not tuner.is_settled()
  var run = FinalRun.new(tuner.freeze(), 0)
  expect not run.propose(1, 1e-40, -100.0)
}
