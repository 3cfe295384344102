// A long wait for a very rare bin makes the penalties large, and also calls for a very fine step.
// Each visit still has to count. Getting there takes too many proposals for an ordinary test.
import flatwalk { Options, Tuner }

const wait = 1 << 27
const visits = 1024

fn main() -> u8 {
  var tuner = Tuner.new(0, Options { evenness_percent: 0 })
  tuner.add_bin(1)
  for _ in 0..wait { _ = tuner.propose(0, 0.5) }
  while tuner.step() > 2.0 / F64(wait) {
    _ = tuner.propose(1 - tuner.current(), 0.5, F64.infinity())
  }

  before = tuner.freeze().log_weight(1)
  for _ in 0..visits { _ = tuner.propose(0, 0.5, F64.infinity()) }
  steps = (tuner.freeze().log_weight(1) - before) / tuner.step()
  Console.print("{visits} visits moved the weights by {steps} steps")
  if steps == F64(visits) { 0 } else { 1 }
}
