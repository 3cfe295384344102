// Works out a pooled share's relative standard error, from how much the runs disagree.

must only panic explicitly

import math { ExactSum }

// One run's fraction of a bin's visits. Runs are numbered from 0.
pub data Portion { run: Size, fraction: F64 }

pub type Spread {
  // Each run's fraction of all visits, when each counts for its sample weight.
  pub readonly fractions: List<F64>,
  sum_of_squares: ExactSum,
}

pub fn Spread.new(take fractions: List<F64>) -> Spread {
  claim identical(result.fractions, old fractions)

  var sum_of_squares = ExactSum.new()
  for q in fractions { sum_of_squares.add(q * q) }
  Spread { fractions, sum_of_squares }
}

// The square root of k / (k - 1) times the sum of (p - q)², over all k runs. `portions` has the p
// of each run that visited the bin.
pub fn Spread.relative_error(self, portions: [Portion]) -> F64? {
  claim (result is none) == (@fractions.size < 2)

  k = @fractions.size
  if k < 2 { return none }

  // Starting as if every p were 0 saves looking at the runs that missed this bin. The sum has to be
  // exact, or what's subtracted could round away a small error, or leave the sum below 0.
  var sum = @sum_of_squares
  for portion in portions {
    p = portion.fraction
    q = @fractions.get(portion.run) else panic("a portion belongs to one of the runs")
    sum.add(-(q * q))
    sum.add((p - q) * (p - q))
  }

  (F64(k) / F64(k - 1) * sum.value()).sqrt()
}
