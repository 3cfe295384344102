// Turns logs that are known only up to a constant into shares that add up to 1.

must only panic explicitly

// How common a bin naturally is.
pub data Estimate {
  // The fraction of its time that a walk with no weights would spend there.
  share: F64,
  // The natural log of that, which is still useful when the share is too small for an F64.
  log_share: F64,
}

pub fn from_logs<Bin: Key + Copy + Owned>(logs: [(Bin, F64)]) -> Map<Bin, Estimate> {
  // Measuring from the largest log keeps `exp` from overflowing.
  largest = logs.map(((_, log)) => log).max() else return Map()
  var total = 0.0
  for (_, log) in logs { total += (log - largest).exp() }

  log_total = total.ln()
  Map.of(logs, ((bin, log)) => {
    log_share = log - largest - log_total
    (bin, Estimate { share: log_share.exp(), log_share })
  })
}
