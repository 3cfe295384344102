// A walk under frozen weights. Its rule for accepting a move never changes, so dividing its visits
// by the weights removes their bias, even if tuning got them somewhat wrong.

must only panic explicitly

import bytes { Anywhere, Bytes }
import ./rules/acceptance { InvalidProposal }
import ./rules/envelope { InvalidSave }
import ./rules/frozen { Weights }
import ./rules/packing
import ./rules/shares { Estimate }

pub type FinalRun<Bin: Key + Copy + Owned> {
  pub readonly weights: Weights<Bin>,
  pub readonly proposals: Size,
  // How many of those were forced, by a `log_ratio` of plus infinity. They bias the estimates.
  pub readonly forced_moves: Size,
  bin: Bin,
  counts: Map<Bin, Size>,
}
  claim every pub method {
    if (old self).is_valid() { @is_valid() }
  }
  claim every pub method { identical(@weights, old @weights) }

// True of every run, since `new` and `load` make it so, and each method keeps it so.
pub spec fn FinalRun.is_valid(self) -> Bool {
  @weights.is_valid()
    and @proposals == @counts.values().sum()
    and every _, count in @counts { count > 0 }
    and @forced_moves <= @proposals
    and (@proposals == 0 or @counts.has(@bin))
}

// Starts a run for a walk that's in the bin `start`.
pub fn FinalRun.new(weights: Weights<Bin>, start: Bin) -> FinalRun<Bin> {
  claim if weights.is_valid() { result.is_valid() }
  claim identical(result.weights, weights) and result.current() == start and result.proposals == 0
  claim result.forced_moves == 0
  claim every bin: Bin { result.visits(bin) == 0 }

  FinalRun { weights, proposals: 0, forced_moves: 0, bin: start, counts: Map() }
}

// Decides a move and counts a visit, as `Tuner.propose` does, but penalizes nothing.
pub fn FinalRun.propose(edit self, to: Bin, random: F64, log_ratio: F64 = 0.0) -> Bool
    fails InvalidProposal {
  spec before = old self
  spec weight_from = before.weights.log_weight(before.current())
  spec weight_to = before.weights.log_weight(to)

  claim succeeds == acceptance.are_good_numbers(random, log_ratio)
  claim (fails :random_out_of_range) == not (0.0 <= random <= 1.0)
  claim if succeeds { @proposals == before.proposals + 1 } else { identical(self, before) }
  claim if succeeds {
    @current() == if result { to } else { before.current() }
  }

  claim if succeeds {
    every bin: Bin { @visits(bin) == before.visits(bin) + Int(bin == @current()) }
  }

  claim if succeeds {
    @forced_moves == before.forced_moves + Int(log_ratio == F64.infinity())
  }

  // The frozen weights decide, whatever the run has visited so far.
  claim if succeeds {
    result == acceptance.accepts(weight_to - weight_from, log_ratio, random)
  }

  claim if succeeds and log_ratio == -F64.infinity() { not result }
  claim if succeeds and log_ratio == F64.infinity() { result }

  // They never keep the walk from a bin that's at least as rare as the one that it's in.
  claim if before.is_valid() and succeeds and weight_to >= weight_from and log_ratio >= 0.0 {
    result
  }

  is_accepted = @weights.accepts(@bin, to, random, log_ratio)
  if is_accepted { @bin = to }
  @counts.get_or_insert(@bin, 0) += 1
  @proposals += 1
  if acceptance.is_forced(log_ratio) { @forced_moves += 1 }
  is_accepted
}

// The bin that the walk is in.
pub fn FinalRun.current(self) -> Bin { @bin }

// A bin's visits in this run.
pub fn FinalRun.visits(self, bin: Bin) -> Size { @counts.get(bin) else 0 }

// How common each bin naturally is, judging by this run alone. A bin with no visits is left out.
pub fn FinalRun.estimates(self) -> Map<Bin, Estimate> {
  claim if @is_valid() {
    every bin: Bin { result.has(bin) == (@visits(bin) > 0) }
  }

  // Each share is in proportion to the bin's visits divided by its weight.
  claim {
    least = result.keys().map(bin => @weights.log_weight(bin)).min() else 0.0
    logs = result.keys().map(bin => F64(@visits(bin)).ln() - (@weights.log_weight(bin) - least))
    shares.are_from_logs(result.values(), logs)
  }

  estimates_from(@weights, @counts)
}

// The visited bins and their visits, for pooling. As a method, it would be offered to users too.
pub fn counts_of<Bin: Key + Copy + Owned>(run: FinalRun<Bin>) -> read Map<Bin, Size> { run.counts }

// Divides the visits of one run, or of several, by their weights.
pub fn estimates_from<Bin: Key + Copy + Owned>(
  weights: Weights<Bin>,
  counts: Map<Bin, Size>,
) -> Map<Bin, Estimate> {
  claim result.keys() == counts.keys()
  claim {
    least = result.keys().map(bin => weights.log_weight(bin)).min() else 0.0
    logs =
      result.keys().map(bin => F64(counts.get(bin) else 0).ln() - (weights.log_weight(bin) - least))
    shares.are_from_logs(result.values(), logs)
  }

  // A huge log weight would round away the visits, so measure from the least that was visited.
  bins = counts.keys()
  least = bins.map(bin => weights.log_weight(bin)).min() else return Map()
  logs = counts.map((bin, count) => (bin, F64(count).ln() - (weights.log_weight(bin) - least)))

  // So no bin is listed twice.
  prove logs.map(pair => pair.0) == bins
  shares.from_logs(logs)
}

// A save has three lists of bins: the listed ones, the visited ones and the current one. This is
// the rest, with its lists in the same orders.
data SavedRun { log_weights: List<F64>, counts: List<Size>, proposals: Size, forced_moves: Size }

SavedRun is Bytes { is_saved = true }

// Returns bytes for `load`. It can only fail if the bin's type contains itself.
pub fn FinalRun.save<Bin: Key + Copy + Owned + Bytes<Anywhere>>(self) -> List<u8> fails TooDeep {
  packing.pack(:final_run, @saved_bins(), @to_saved())
}

// Returns a run that goes on exactly as the one that was saved would have.
pub fn FinalRun.load<Bin: Key + Copy + Owned + Bytes<Anywhere>>(save: [u8]) -> FinalRun<Bin>
    fails InvalidSave {
  (bins, saved) = packing.unpack<List<List<Bin>>, SavedRun>(:final_run, save)
  saved.to_run(bins) else fail :inconsistent
}

fn FinalRun.saved_bins(self) -> List<List<Bin>> {
  [@weights.log_weights.keys(), @counts.keys(), [@bin]]
}

fn FinalRun.to_saved(self) -> SavedRun {
  SavedRun {
    log_weights: @weights.log_weights.values(),
    counts: @counts.values(),
    proposals: @proposals,
    forced_moves: @forced_moves,
  }
}

// Returns none if the save contradicts itself.
fn SavedRun.to_run<Bin: Key + Copy + Owned>(self, bins: [List<Bin>]) -> FinalRun<Bin>? {
  claim if result is some(loaded) { loaded.is_valid() }
  claim every run: FinalRun<Bin> {
    if run.is_valid() and run.saved_bins() == bins and identical(run.to_saved(), self) {
      result is some(loaded) and is_copy(loaded, run)
    }
  }

  [listed, visited, [bin]] = bins else return none
  counts = try packing.join(visited, @counts)
  is_consistent = @proposals == @counts.sum(count => i128(count))
    and counts.all((_, count) => count > 0)
    and @forced_moves <= @proposals
    and (@proposals == 0 or counts.has(bin))
  if not is_consistent { return none }

  weights = Weights.new(try packing.join(listed, @log_weights)) catch _ { return none }
  FinalRun { weights, proposals: @proposals, forced_moves: @forced_moves, bin, counts }
}

// They differ at most in their hash tables, which no code can see.
pub spec fn is_copy<Bin: Key + Copy + Owned>(a: FinalRun<Bin>, b: FinalRun<Bin>) -> Bool {
  identical(a.weights.log_weights.entry_list(), b.weights.log_weights.entry_list())
    and identical(a.weights.least_log_weight, b.weights.least_log_weight)
    and identical(a.counts.entry_list(), b.counts.entry_list())
    and a.bin == b.bin
    and a.proposals == b.proposals
    and a.forced_moves == b.forced_moves
}

pub proof fn copies_are_identical<Bin: Key + Copy + Owned>(a: FinalRun<Bin>, b: FinalRun<Bin>) {
  require is_copy(a, b)

  claim identical(a, b)

  maps_go_by_entries()
}
