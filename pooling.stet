// Combines final runs that have the same weights, such as those from several machines.

must only panic explicitly

import ./final_run { FinalRun }
import ./rules/shares { Estimate }

pub type PoolingFault = different_weights | forced_move | too_many_proposals

// `position` is that of the first run that's at fault, from 0.
pub data CannotPool { position: Size, reason: PoolingFault }

pub CannotPool is Shown {
  fn text(self) -> Text {
    match @reason {
      :different_weights => "run {@position} doesn't have the same weights as run 0"
      :forced_move => "run {@position} has had a forced move, which biases it"
      :too_many_proposals => "with run {@position}, there are more proposals than can be counted"
    }
  }
}

pub type Pool<Bin: Key + Copy + Owned> {
  pub readonly proposals: Size,
  counts: Map<Bin, Size>,
  by_bin: Map<Bin, Estimate>,
}

// Pools the runs as they are now. Each needs the first one's weights, and no forced moves.
pub fn Pool.new(runs: [FinalRun<Bin>]) -> Pool<Bin> fails CannotPool {
  first = runs.first() else return Pool { proposals: 0, counts: Map(), by_bin: Map() }
  for position, run in runs {
    if fault_of(run, first) is some(reason) { fail CannotPool { position, reason } }
  }

  var proposals: Size = 0, counts = Map<Bin, Size>()
  for position, run in runs {
    proposals = Size.of(proposals + run.proposals)
      else fail CannotPool { position, reason: :too_many_proposals }
    for bin, count in final_run.counts_of(run) { counts.get_or_insert(bin, 0) += count }
  }

  Pool { proposals, by_bin: final_run.estimates_from(first.weights, counts), counts }
}

fn fault_of<Bin: Key + Copy + Owned>(run: FinalRun<Bin>, first: FinalRun<Bin>) -> PoolingFault? {
  if run.weights.log_weights != first.weights.log_weights { return :different_weights }
  if run.forced_moves > 0 { :forced_move } else { none }
}

// A bin's visits in all the runs.
pub fn Pool.visits(self, bin: Bin) -> Size { @counts.get(bin) else 0 }

// What one run with all those visits would estimate. A bin with no visits is left out.
pub fn Pool.estimates(self) -> Map<Bin, Estimate> { @by_bin }
