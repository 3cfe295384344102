// Turns logs that are known only up to a constant into shares that add up to 1.

must only panic explicitly

// How common a bin naturally is.
pub data Estimate {
  // The fraction of its time that a walk with no weights would spend there.
  share: F64,
  // The natural log of that, which is still useful when the share is too small for an F64.
  log_share: F64,
}

pub fn from_logs<Bin: Key + Copy + Owned>(logs: [(Bin, F64)]) -> Map<Bin, Estimate> {
  claim if logs.all_distinct(pair => pair.0) {
    result.keys() == logs.map(pair => pair.0)
      and are_from_logs(result.values(), logs.map(pair => pair.1))
  }

  // Measuring from the largest log keeps `exp` from overflowing.
  largest = logs.map(((_, log)) => log).max() else return Map()
  var total = 0.0
  for at, (_, log) in logs {
    invariant identical(total, total_relative_to(largest, logs.map(pair => pair.1), at))

    total += (log - largest).exp()
  }

  log_total = total.ln()
  Map.of(logs, ((bin, log)) => {
    log_share = log - largest - log_total
    (bin, Estimate { share: log_share.exp(), log_share })
  })
}

// Each share is e to its log, divided by the total of those. Logs are measured from the largest.
pub spec fn are_from_logs(estimates: [Estimate], logs: [F64]) -> Bool {
  largest = logs.max() else 0.0
  log_total = total_relative_to(largest, logs, logs.size).ln()
  estimates.size == logs.size and every at, estimate in estimates {
    identical(estimate.log_share, logs[at] - largest - log_total)
      and identical(estimate.share, estimate.log_share.exp())
  }
}

// The sum of e to each of the first `count` logs, measured from `largest`.
spec fn total_relative_to(largest: F64, logs: [F64], count: Int) -> F64 {
  if not (0 < count <= logs.size) { return 0.0 }
  total_relative_to(largest, logs, count - 1) + (logs[count - 1] - largest).exp()
}
