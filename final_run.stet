// A walk under frozen weights. Its rule for accepting a move never changes, so dividing its visits
// by the weights removes their bias, even if tuning got them somewhat wrong.

must only panic explicitly

import bytes { Anywhere, Bytes }
import ./rules/acceptance { InvalidProposal }
import ./rules/envelope { InvalidSave }
import ./rules/frozen { Weights }
import ./rules/shares { Estimate }

pub type FinalRun<Bin: Key + Copy + Owned> {
  pub readonly weights: Weights<Bin>,
  pub readonly proposals: Size,
  // How many of those were forced, by a `log_ratio` of plus infinity. They bias the estimates.
  pub readonly forced_moves: Size,
  bin: Bin,
  counts: Map<Bin, Size>,
}
  claim @proposals == @counts.values().sum()
  claim every _, count in @counts { count > 0 }
  claim @forced_moves <= @proposals
  claim @proposals == 0 or @counts.has(@bin)
  claim every pub method { identical(@weights, old @weights) }

// Starts a run for a walk that's in the bin `start`.
pub fn FinalRun.new(weights: Weights<Bin>, start: Bin) -> FinalRun<Bin> {
  claim identical(result.weights, weights) and result.current() == start and result.proposals == 0
  claim result.forced_moves == 0
  claim every bin: Bin { result.visits(bin) == 0 }

  FinalRun { weights, proposals: 0, forced_moves: 0, bin: start, counts: Map() }
}

// Decides a move and counts a visit, as `Tuner.propose` does, but penalizes nothing.
pub fn FinalRun.propose(edit self, to: Bin, random: F64, log_ratio: F64 = 0.0) -> Bool
    fails InvalidProposal {
  spec before = old self
  spec weight_from = before.weights.log_weight(before.current())
  spec weight_to = before.weights.log_weight(to)

  claim succeeds == acceptance.is_valid(random, log_ratio)
  claim (fails :random_out_of_range) == not (0.0 <= random <= 1.0)
  claim if succeeds { @proposals == before.proposals + 1 } else { identical(self, before) }
  claim if succeeds {
    @current() == if result { to } else { before.current() }
  }

  claim if succeeds {
    every bin: Bin { @visits(bin) == before.visits(bin) + Int(bin == @current()) }
  }

  claim if succeeds {
    @forced_moves == before.forced_moves + Int(log_ratio == F64.infinity())
  }

  // The frozen weights decide, whatever the run has visited so far.
  claim if succeeds {
    result == acceptance.accepts(weight_to - weight_from, log_ratio, random)
  }

  claim if succeeds and log_ratio == -F64.infinity() { not result }
  claim if succeeds and log_ratio == F64.infinity() { result }

  // They never keep the walk from a bin that's at least as rare as the one that it's in.
  claim if succeeds and weight_to >= weight_from and log_ratio >= 0.0 { result }

  is_accepted = @weights.accepts(@bin, to, random, log_ratio)
  if is_accepted { @bin = to }
  @counts.get_or_insert(@bin, 0) += 1
  @proposals += 1
  if acceptance.is_forced(log_ratio) { @forced_moves += 1 }
  is_accepted
}

// The bin that the walk is in.
pub fn FinalRun.current(self) -> Bin { @bin }

// A bin's visits in this run.
pub fn FinalRun.visits(self, bin: Bin) -> Size { @counts.get(bin) else 0 }

// How common each bin naturally is, judging by this run alone. A bin with no visits is left out.
pub fn FinalRun.estimates(self) -> Map<Bin, Estimate> {
  claim every bin: Bin { result.has(bin) == (@visits(bin) > 0) }

  // Each share is in proportion to the bin's visits divided by its weight.
  claim {
    least = result.keys().map(bin => @weights.log_weight(bin)).min() else 0.0
    logs = result.keys().map(bin => F64(@visits(bin)).ln() - (@weights.log_weight(bin) - least))
    shares.are_from_logs(result.values(), logs)
  }

  estimates_from(@weights, @counts)
}

// The visited bins and their visits, for pooling. As a method, it would be offered to users too.
pub fn counts_of<Bin: Key + Copy + Owned>(run: FinalRun<Bin>) -> read Map<Bin, Size> { run.counts }

// Divides the visits of one run, or of several, by their weights.
pub fn estimates_from<Bin: Key + Copy + Owned>(
  weights: Weights<Bin>,
  counts: Map<Bin, Size>,
) -> Map<Bin, Estimate> {
  claim result.keys() == counts.keys()
  claim {
    least = result.keys().map(bin => weights.log_weight(bin)).min() else 0.0
    logs =
      result.keys().map(bin => F64(counts.get(bin) else 0).ln() - (weights.log_weight(bin) - least))
    shares.are_from_logs(result.values(), logs)
  }

  // A huge log weight would round away the visits, so measure from the least that was visited.
  bins = counts.keys()
  least = bins.map(bin => weights.log_weight(bin)).min() else return Map()
  logs = counts.map((bin, count) => (bin, F64(count).ln() - (weights.log_weight(bin) - least)))
  prove logs.map(pair => pair.0) == bins
  shares.from_logs(logs)
}

// All that a save holds. Nothing in it is trusted until `load` has checked it.
data SavedRun<Bin: Key + Copy + Owned> {
  log_weights: Map<Bin, F64>,
  proposals: Size,
  forced_moves: Size,
  bin: Bin,
  counts: Map<Bin, Size>,
}

SavedRun<Bin: Key + Copy + Owned + Bytes<For>> is Bytes { is_saved = true }

// Returns bytes for `load`. It can only fail if the bin's type contains itself.
pub fn FinalRun.save<Bin: Key + Copy + Owned + Bytes<Anywhere>>(self) -> List<u8> fails TooDeep {
  var contents = List<u8>()
  bytes.encode_deep_to(@to_saved(), edit contents)
  envelope.wrap(:final_run, contents)
}

// Returns a run that goes on exactly as the one that was saved would have.
pub fn FinalRun.load<Bin: Key + Copy + Owned + Bytes<Anywhere>>(save: [u8]) -> FinalRun<Bin>
    fails InvalidSave {
  claim if succeeds { envelope.is_intact(:final_run, save) }

  saved = bytes.try_decode<SavedRun<Bin>>(envelope.open(:final_run, save)) else fail :unreadable
  saved.to_run() else fail :inconsistent
}

fn FinalRun.to_saved(self) -> SavedRun<Bin> {
  SavedRun {
    log_weights: copy @weights.log_weights,
    proposals: @proposals,
    forced_moves: @forced_moves,
    bin: @bin,
    counts: copy @counts,
  }
}

// Returns none if the numbers contradict each other.
fn SavedRun.to_run(take self) -> FinalRun<Bin>? {
  SavedRun { log_weights, proposals, forced_moves, bin, counts } = take self
  is_consistent = proposals == counts.values().sum(count => i128(count))
    and counts.all((_, count) => count > 0)
    and forced_moves <= proposals
    and (proposals == 0 or counts.has(bin))
  if not is_consistent { return none }

  weights = Weights.new(log_weights) catch _ { return none }
  FinalRun { weights, proposals, forced_moves, bin, counts }
}
