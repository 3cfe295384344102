// Combines final runs that have the same weights, such as those from several machines.

must only panic explicitly

import ./final_run { FinalRun }
import ./rules/shares { Estimate }
import ./rules/spread { Portion, Spread }

// An `Estimate`, and how far to trust it.
pub data PooledEstimate {
  share: F64,
  log_share: F64,
  // The share's standard error as a fraction of the share, or none if just one run had proposals.
  relative_error: F64?,
}

pub type PoolingFault = different_weights | forced_move | too_many_proposals

// `position` is that of the first run that's at fault, from 0.
pub data CannotPool { position: Size, reason: PoolingFault }

pub CannotPool is Shown {
  fn text(self) -> Text {
    match @reason {
      :different_weights => "run {@position} doesn't have the same weights as run 0"
      :forced_move => "run {@position} has had a forced move, which biases it"
      :too_many_proposals => "with run {@position}, there are more proposals than can be counted"
    }
  }
}

pub type Pool<Bin: Key + Copy + Owned> {
  pub readonly proposals: Size,
  counts: Map<Bin, Size>,
  by_bin: Map<Bin, PooledEstimate>,
}

// Pools the runs as they are now. Each needs the first one's weights, and no forced moves.
pub fn Pool.new(runs: [FinalRun<Bin>]) -> Pool<Bin> fails CannotPool {
  first = runs.first() else return Pool { proposals: 0, counts: Map(), by_bin: Map() }
  for position, run in runs {
    if fault_of(run, first) is some(reason) { fail CannotPool { position, reason } }
  }

  var proposals: Size = 0, counts = Map<Bin, Size>()
  for position, run in runs {
    proposals = Size.of(proposals + run.proposals)
      else fail CannotPool { position, reason: :too_many_proposals }
    for bin, count in final_run.counts_of(run) { counts.get_or_insert(bin, 0) += count }
  }

  by_bin = with_errors(final_run.estimates_from(first.weights, counts), counts, runs)
  Pool { proposals, counts, by_bin }
}

fn fault_of<Bin: Key + Copy + Owned>(run: FinalRun<Bin>, first: FinalRun<Bin>) -> PoolingFault? {
  if run.weights.log_weights != first.weights.log_weights { return :different_weights }
  if run.forced_moves > 0 { :forced_move } else { none }
}

// `estimates` and `totals` are those of all the runs together.
fn with_errors<Bin: Key + Copy + Owned>(
  estimates: Map<Bin, Estimate>,
  totals: Map<Bin, Size>,
  runs: [FinalRun<Bin>],
) -> Map<Bin, PooledEstimate> {
  var portions = Map<Bin, List<Portion>>(), weighted_fractions = List<F64>()
  for run in runs {
    if run.proposals == 0 { continue }

    // A bin's share is its fraction of the weighted visits, and the run has a portion of that. The
    // sample weights themselves won't do, since they can all be too small for a float.
    var weighted_fraction = 0.0
    for bin, count in final_run.counts_of(run) {
      fraction = F64(count) / F64(totals[bin])
      portions.get_or_insert(bin, []).push(Portion { run: weighted_fractions.size, fraction })
      weighted_fraction += fraction * estimates[bin].share
    }

    weighted_fractions.push(weighted_fraction)
  }

  between_runs = Spread.new(weighted_fractions)
  Map.of(estimates.keys(), bin => {
    Estimate { share, log_share } = estimates[bin]
    own = portions.get(bin) else panic("some run visited each bin that has an estimate")
    (bin, PooledEstimate { share, log_share, relative_error: between_runs.relative_error(own) })
  })
}

// A bin's visits in all the runs.
pub fn Pool.visits(self, bin: Bin) -> Size { @counts.get(bin) else 0 }

// What one run with all those visits would estimate, with errors. A bin with no visits is left out.
pub fn Pool.estimates(self) -> Map<Bin, PooledEstimate> { @by_bin }
