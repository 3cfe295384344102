// The Metropolis-Hastings rule, which decides each move both while tuning and in the final run.

must only panic explicitly

pub type InvalidProposal = random_out_of_range | log_ratio_is_nan

pub InvalidProposal is Shown {
  fn text(self) -> Text {
    match self {
      :random_out_of_range => "the random number must be from 0 to 1"
      :log_ratio_is_nan => "the log ratio must not be NaN"
    }
  }
}

pub spec fn are_good_numbers(random: F64, log_ratio: F64) -> Bool {
  random >= 0.0 and random <= 1.0 and not log_ratio.is_nan()
}

// 1 is allowed, since a generator that divides a 64-bit integer can round up to it.
pub fn validate(random: F64, log_ratio: F64) fails InvalidProposal {
  claim succeeds == are_good_numbers(random, log_ratio)

  if not (0.0 <= random <= 1.0) { fail :random_out_of_range }
  if log_ratio.is_nan() { fail :log_ratio_is_nan }
}

pub fn is_possible(log_ratio: F64) -> Bool { log_ratio > -F64.infinity() }
pub fn is_forced(log_ratio: F64) -> Bool { log_ratio == F64.infinity() }

// `log_bias` is how much the bins' weights favor the move, and `log_ratio` is how much the user's
// own model does.
pub fn accepts(log_bias: F64, log_ratio: F64, random: F64) -> Bool {
  // No weight takes the walk where the user's model says that it can't go.
  claim if log_ratio == -F64.infinity() { not result }

  // Nor does any weight stop a move that the user forces.
  claim if log_ratio == F64.infinity() { result }
  claim if log_bias >= 0.0 and log_ratio >= 0.0 { result }

  // Any other move has a chance of e to the sum of the logs, or is certain if that's 1 or more.
  claim if log_ratio.is_finite() {
    result == (log_bias + log_ratio >= 0.0 or random < (log_bias + log_ratio).exp())
  }

  if not is_possible(log_ratio) { return false }

  // The difference of two saved weights can overflow, and opposite infinities would add up to NaN.
  if is_forced(log_ratio) { return true }

  log_chance = log_bias + log_ratio
  log_chance >= 0.0 or random < log_chance.exp()
}
