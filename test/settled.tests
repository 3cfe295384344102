// Whatever the walk, "settled" has to mean that the known bins' estimates and weights are fit to
// use. This draws walks whose exact answers are known, and knows nothing of how the tuner decides.
import flatwalk { Options, Tuner }
import random

type BinCount = Int where 1 <= it <= 2
type Rarity = Int where 1 <= it <= 200

// How a walk gets to its rare bins. `afresh` draws each state from the natural distribution. The
// others go between neighbors in a row, where a move to a rarer bin is either seldom proposed or
// held back by its log ratio. They can pass often between rare bins that they seldom get to.
type Moves = afresh | seldom_proposed | seldom_accepted

// Returns the proposed bin and its log ratio.
fn Moves.draw(self, natural: [F64], from: Int, edit rng: random.Rng) -> (Int, F64) {
  neighbor = (from + 2 * rng.below(2) - 1).clamp(0, natural.size - 1)
  ratio = natural[neighbor] / natural[from]
  match self {
    :afresh => (rng.weighted(natural) else panic("the weights are positive"), 0.0)
    :seldom_proposed => (if rng.float() < ratio { neighbor } else { from }, 0.0)
    :seldom_accepted => (neighbor, ratio.ln())
  }
}

// These are coarse, so that a bin needn't be very rare to be too rare for them.
table FinalStep | step: F64 {
  largest       | 1.0
  coarse        | 0.03
  finer         | 0.001
}

test "once settled, each estimate and weight is within a factor of 2" (
  moves: Moves,
  ordinary_bins: BinCount,
  rare_bins: BinCount,
  rarity: Rarity,
  is_declared: Bool,
  final_step: FinalStep,
  seed: u16,
) {
  natural = List.filled(ordinary_bins, F64(rarity)) + List.filled(rare_bins, 1.0)
  var rng = random.new(seed), tuner = Tuner.new(0, Options { final_step: final_step.step })
  if is_declared {
    for bin in 0..natural.size { tuner.add_bin(bin) }
  }

  while not tuner.is_settled() {
    expect tuner.proposals < 5_000_000
    (to, log_ratio) = moves.draw(natural, tuner.current(), edit rng)
    _ = tuner.propose(to, rng.float(), log_ratio)
  }

  known_total = tuner.bins().sum(bin => natural[bin])
  estimates = tuner.estimates()
  weights = tuner.freeze()
  for bin in tuner.bins() {
    expect 0.5 <= estimates[bin].share / (natural[bin] / known_total) <= 2.0
    expect 0.5 <= weights.sample_weight(bin) / (natural[bin] / natural[0]) <= 2.0
  }
}
