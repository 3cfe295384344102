// Works out a pooled share's relative standard error, from how much the runs disagree. In the
// formula, a run's p is its `bin_fraction`, and its q is its `weighted_fraction`.

must only panic explicitly

import math { ExactSum }

// One run's fraction of a bin's visits. Runs are numbered from 0.
pub data Portion { run: Size, bin_fraction: F64 }

pub type Spread {
  // Each run's fraction of all visits, when each counts for its sample weight.
  pub readonly weighted_fractions: List<F64>,
  sum_of_squares: ExactSum,
}

pub fn Spread.new(take weighted_fractions: List<F64>) -> Spread {
  claim identical(result.weighted_fractions, old weighted_fractions)

  var sum_of_squares = ExactSum.new()
  for q in weighted_fractions { sum_of_squares.add(q * q) }
  Spread { weighted_fractions, sum_of_squares }
}

// The square root of k / (k - 1) times the sum of (p - q)², over all k runs. `portions` has the p
// of each run that visited the bin.
pub fn Spread.relative_error(self, portions: [Portion]) -> F64? {
  claim (result is none) == (@weighted_fractions.size < 2)

  k = @weighted_fractions.size
  if k < 2 { return none }

  // Starting as if every p were 0 saves looking at the runs that missed this bin. The sum has to be
  // exact, or what's subtracted could round away a small error, or leave the sum below 0.
  var sum = @sum_of_squares
  for portion in portions {
    p = portion.bin_fraction
    q = @weighted_fractions.get(portion.run) else panic("a portion belongs to one of the runs")
    sum.add(-(q * q))
    sum.add((p - q) * (p - q))
  }

  (F64(k) / F64(k - 1) * sum.value()).sqrt()
}
