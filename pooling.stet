// Combines final runs that have the same weights, such as those from several machines.

must only panic explicitly

import ./final_run { FinalRun }
import ./rules/guards
import ./rules/shares { Estimate }
import ./rules/spread { Portion, Spread }

// An `Estimate`, and how far to trust it.
pub data PooledEstimate {
  share: F64,
  log_share: F64,
  // The share's standard error as a fraction of the share, or none if just one run had proposals.
  relative_error: F64?,
}

pub type PoolingFault = different_weights | forced_move | too_many_proposals

// `position` is that of the first run that's at fault, from 0.
pub data CannotPool { position: Size, reason: PoolingFault }

pub CannotPool is Shown {
  fn text(self) -> Text {
    match @reason {
      :different_weights => "run {@position} doesn't have the same weights as run 0"
      :forced_move => "run {@position} has had a forced move, which biases it"
      :too_many_proposals => "with run {@position}, there are more proposals than can be counted"
    }
  }
}

pub type Pool<Bin: Key + Copy + Owned> {
  pub readonly proposals: Size,
  counts: Map<Bin, Size>,
  by_bin: Map<Bin, PooledEstimate>,
}

// Pools the runs as they are now. Each needs the first one's weights, and no forced moves.
pub fn Pool.new(runs: [FinalRun<Bin>]) -> Pool<Bin> fails CannotPool {
  spec are_valid = every run in runs { run.is_valid() }

  claim if are_valid { guards.unreachable never called }
  claim succeeds
    == (every run in runs { can_join(run, runs[0]) }
      and runs.sum(run => run.proposals) <= Size.largest())

  claim if succeeds { result.proposals == runs.sum(run => run.proposals) }
  claim if succeeds {
    every bin: Bin { result.visits(bin) == runs.sum(run => run.visits(bin)) }
  }

  claim if are_valid and succeeds {
    every bin: Bin { result.estimates().has(bin) == (result.visits(bin) > 0) }
  }

  // The shares are those of one run with all the visits, and it takes two runs to give an error.
  claim if succeeds and not runs.is_empty() {
    whole = final_run.estimates_from(runs[0].weights, result.counts)
    has_shares_of(result.estimates(), whole, runs.count(run => run.proposals > 0))
  }

  // No visit is divided by a weight that it wasn't made under, even if its bin isn't listed.
  claim if are_valid and succeeds {
    every run in runs {
      every bin: Bin {
        run.weights.log_weight(bin) == runs[0].weights.log_weight(bin)
      }
    }
  }

  claim if fails CannotPool { position, reason } and reason != :too_many_proposals {
    is_first_fault(runs, position, reason)
  }

  first = runs.first() else return Pool { proposals: 0, counts: Map(), by_bin: Map() }
  check_runs(runs)
  (proposals, counts) = add_up(runs)
  estimates = final_run.estimates_from(first.weights, counts)
  by_bin = with_errors(estimates, gather_fractions(runs, counts, estimates))
  Pool { proposals, counts, by_bin }
}

// A bin's visits in all the runs.
pub fn Pool.visits(self, bin: Bin) -> Size { @counts.get(bin) else 0 }

// What one run with all those visits would estimate, with errors. A bin with no visits is left out.
pub fn Pool.estimates(self) -> Map<Bin, PooledEstimate> { @by_bin }

fn check_runs<Bin: Key + Copy + Owned>(runs: [FinalRun<Bin>]) fails CannotPool {
  claim succeeds == every run in runs { can_join(run, runs[0]) }
  claim if fails CannotPool { position, reason } { is_first_fault(runs, position, reason) }
  claim if succeeds and every run in runs { run.is_valid() } {
    every run in runs {
      run.weights.least_log_weight == runs[0].weights.least_log_weight
    }
  }

  for position, run in runs {
    if fault_of(run, runs[0]) is some(reason) { fail CannotPool { position, reason } }
  }
}

fn fault_of<Bin: Key + Copy + Owned>(run: FinalRun<Bin>, first: FinalRun<Bin>) -> PoolingFault? {
  if run.weights.log_weights != first.weights.log_weights { return :different_weights }
  if run.forced_moves > 0 { :forced_move } else { none }
}

// Returns the runs' total proposals, and each bin's total visits.
fn add_up<Bin: Key + Copy + Owned>(runs: [FinalRun<Bin>]) -> (Size, Map<Bin, Size>)
    fails CannotPool {
  spec are_valid = every run in runs { run.is_valid() }

  claim if are_valid { guards.unreachable never called }
  claim succeeds == (runs.sum(run => run.proposals) <= Size.largest())
  claim if fails CannotPool { reason, .. } { reason == :too_many_proposals }
  claim if succeeds { are_totals_of(runs, result.0, result.1) }
  claim if succeeds and are_valid {
    every _, count in result.1 { count > 0 }
  }

  var proposals: Size = 0, counts = Map<Bin, Size>()
  for position, run in runs {
    invariant are_totals_of(runs[..position], proposals, counts)
    invariant if are_valid {
      every _, count in counts { 0 < count <= proposals }
    }

    proposals = Size.of(proposals + run.proposals)
      else fail CannotPool { position, reason: :too_many_proposals }
    add_counts(edit counts, final_run.counts_of(run))
  }

  (proposals, counts)
}

fn add_counts<Bin: Key + Copy + Owned>(edit totals: Map<Bin, Size>, counts: Map<Bin, Size>) {
  spec fits = every bin, count in counts { (old totals.get(bin) else 0) + count <= Size.largest() }

  claim if fits { guards.unreachable never called }
  claim every bin: Bin {
    (totals.get(bin) else 0) == ((old totals).get(bin) else 0) + (counts.get(bin) else 0)
      and totals.has(bin) == ((old totals).has(bin) or counts.has(bin))
  }

  for bin, count in counts {
    invariant if fits {
      every later, added in _rest { (totals.get(later) else 0) + added <= Size.largest() }
    }

    edit total = totals.get_or_insert(bin, 0)
    total = Size.of(total + count) else guards.unreachable()
  }
}

// The p and q that rules/spread.stet works out the errors from, for the runs with proposals.
data Fractions<Bin: Key + Copy + Owned> {
  // For each bin, the p of each run that visited it.
  portions: Map<Bin, List<Portion>>,
  // Each run's q.
  weighted_fractions: List<F64>,
}

// `totals` and `estimates` are those of all the runs together.
fn gather_fractions<Bin: Key + Copy + Owned>(
  runs: [FinalRun<Bin>],
  totals: Map<Bin, Size>,
  estimates: Map<Bin, Estimate>,
) -> Fractions<Bin> {
  claim if estimates.keys() == totals.keys() and lists_visited_bins(totals, runs) {
    guards.unreachable never called
  }

  claim result.weighted_fractions.size == runs.count(run => run.proposals > 0)

  var portions = Map<Bin, List<Portion>>(), weighted_fractions = List<F64>()
  for position, run in runs {
    invariant weighted_fractions.size == runs[..position].count(earlier => earlier.proposals > 0)

    if run.proposals == 0 { continue }

    // A bin's share is its fraction of the weighted visits, and the run has a portion of that. The
    // sample weights themselves won't do, since they can all be too small for a float.
    var weighted_fraction = 0.0
    for bin, count in final_run.counts_of(run) {
      total = totals.get(bin) else guards.unreachable()
      estimate = estimates.get(bin) else guards.unreachable()
      bin_fraction = F64(count) / F64(total)
      portions.get_or_insert(bin, []).push(Portion { run: weighted_fractions.size, bin_fraction })
      weighted_fraction += bin_fraction * estimate.share
    }

    weighted_fractions.push(weighted_fraction)
  }

  Fractions { portions, weighted_fractions }
}

fn with_errors<Bin: Key + Copy + Owned>(
  estimates: Map<Bin, Estimate>,
  take fractions: Fractions<Bin>,
) -> Map<Bin, PooledEstimate> {
  claim every bin: Bin { result.has(bin) == estimates.has(bin) }
  claim has_shares_of(result, estimates, fractions.weighted_fractions.size)

  Fractions { portions, weighted_fractions } = take fractions
  between_runs = Spread.new(weighted_fractions)
  var pooled = Map<Bin, PooledEstimate>()
  for bin, estimate in estimates {
    invariant has_shares_of(pooled, estimates, between_runs.weighted_fractions.size)

    // No claim covers this, so it isn't `guards.unreachable`.
    own = portions.get(bin) else panic("some run visited each bin that has an estimate")
    pooled[bin] = PooledEstimate {
      share: estimate.share,
      log_share: estimate.log_share,
      relative_error: between_runs.relative_error(own),
    }
  }

  pooled
}

// The claims above are written in these terms.

spec fn can_join<Bin: Key + Copy + Owned>(run: FinalRun<Bin>, first: FinalRun<Bin>) -> Bool {
  has_same_weights(run, first) and run.forced_moves == 0
}

spec fn has_same_weights<Bin: Key + Copy + Owned>(
  run: FinalRun<Bin>,
  first: FinalRun<Bin>,
) -> Bool {
  every bin: Bin {
    run.weights.log_weights.get(bin) == first.weights.log_weights.get(bin)
  }
}

// That run is the first that's at fault, and its weights are blamed if it has both faults.
spec fn is_first_fault<Bin: Key + Copy + Owned>(
  runs: [FinalRun<Bin>],
  position: Size,
  reason: PoolingFault,
) -> Bool {
  position < runs.size
    and every run in runs[..position] { can_join(run, runs[0]) }
    and not can_join(runs[position], runs[0])
    and (reason == :forced_move) == has_same_weights(runs[position], runs[0])
}

spec fn are_totals_of<Bin: Key + Copy + Owned>(
  runs: [FinalRun<Bin>],
  proposals: Int,
  counts: Map<Bin, Size>,
) -> Bool {
  proposals == runs.sum(run => run.proposals)
    and lists_visited_bins(counts, runs)
    and every bin: Bin { (counts.get(bin) else 0) == runs.sum(run => run.visits(bin)) }
}

spec fn lists_visited_bins<Bin: Key + Copy + Owned>(
  counts: Map<Bin, Size>,
  runs: [FinalRun<Bin>],
) -> Bool {
  every run in runs {
    every bin, _ in final_run.counts_of(run) { counts.has(bin) }
  }
}

spec fn has_shares_of<Bin: Key + Copy + Owned>(
  pooled: Map<Bin, PooledEstimate>,
  estimates: Map<Bin, Estimate>,
  run_count: Int,
) -> Bool {
  every bin, own in pooled {
    estimates.get(bin) is some(estimate)
      and identical(own.share, estimate.share)
      and identical(own.log_share, estimate.log_share)
      and (own.relative_error is none) == (run_count < 2)
  }
}
