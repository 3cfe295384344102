// What a tuner's save holds, and how it becomes a tuner again. save_checks.stet has the checks.

part of flatwalk

// Returns bytes for `load`. It can only fail if the bin's type contains itself.
pub fn Tuner.save<Bin: Key + Copy + Owned + Bytes<Anywhere>>(self) -> List<u8> fails TooDeep {
  packing.pack(:tuner, @bins(), @to_saved())
}

// Returns a tuner that goes on exactly as the one that was saved would have.
pub fn Tuner.load<Bin: Key + Copy + Owned + Bytes<Anywhere>>(save: [u8]) -> Tuner<Bin>
    fails InvalidSave {
  (bins, saved) = packing.unpack<List<Bin>, SavedTuner>(:tuner, save)
  saved.to_tuner(bins) else fail :inconsistent
}

// All but the bins themselves. Each list is in their order.
internal data SavedTuner {
  options: Options,
  proposals: Size,
  forced_moves: Size,
  tallies: List<Tally>,
  test_visits: List<Size>,
  longest_tour: Size,
  tour_length: Size,
  is_missing_from_tour: List<Bool>,
  position: Size,
  inverse_step: Size,
  has_passed_since_disruption: Bool,
  // Saves from before bins could be dropped don't have these.
  dropped_visits: Size = 0,
  proposals_at_last_drop: Size = 0,
}

pub SavedTuner is Bytes { is_saved = true }

internal fn Tuner.to_saved(self) -> SavedTuner {
  SavedTuner {
    options: @options,
    proposals: @proposals,
    forced_moves: @forced_moves,
    tallies: @tallies.values(),
    test_visits: copy @histogram.counts,
    longest_tour: @tours.longest,
    tour_length: @tours.length,
    is_missing_from_tour: copy @tours.is_missing,
    position: @position,
    inverse_step: @inverse_step,
    has_passed_since_disruption: @has_passed_since_disruption,
    dropped_visits: @dropped_visits,
    proposals_at_last_drop: @proposals_at_last_drop,
  }
}

// Returns none if the numbers contradict each other.
fn SavedTuner.to_tuner<Bin: Key + Copy + Owned>(self, bins: [Bin]) -> Tuner<Bin>? {
  claim (result is not none)
    == (@is_consistent() and bins.size == @tallies.size and bins.all_distinct(bin => bin))
  claim if result is some(tuner) { tuner.is_valid() }
  claim if result is some(tuner) { identical(tuner.to_saved(), self) and tuner.bins() == bins }

  if not @passes_checks() { return none }

  Tuner {
    options: @options,
    proposals: @proposals,
    forced_moves: @forced_moves,
    tallies: try packing.join(bins, @tallies),
    histogram: try Histogram.resume(@test_visits),
    tours: try Tours.resume(@longest_tour, @tour_length, @is_missing_from_tour),
    position: @position,
    inverse_step: @inverse_step,
    has_passed_since_disruption: @has_passed_since_disruption,
    tallies_at_disruption: proof_only(Map()),
    dropped_visits: @dropped_visits,
    proposals_at_last_drop: @proposals_at_last_drop,
  }
}
