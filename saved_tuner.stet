// What a tuner's save holds, and the checks that it has to pass before it's a tuner again.

part of flatwalk

// Returns bytes for `load`. It can only fail if the bin's type contains itself.
pub fn Tuner.save<Bin: Key + Copy + Owned + Bytes<Anywhere>>(self) -> List<u8> fails TooDeep {
  packing.pack(:tuner, @bins(), @to_saved())
}

// Returns a tuner that goes on exactly as the one that was saved would have.
pub fn Tuner.load<Bin: Key + Copy + Owned + Bytes<Anywhere>>(save: [u8]) -> Tuner<Bin>
    fails InvalidSave {
  (bins, saved) = packing.unpack<List<Bin>, SavedTuner>(:tuner, save)
  saved.to_tuner(bins) else fail :inconsistent
}

// All but the bins themselves. Each list is in their order.
internal data SavedTuner {
  options: Options,
  proposals: Size,
  forced_moves: Size,
  tallies: List<Tally>,
  test_visits: List<Size>,
  longest_tour: Size,
  tour_length: Size,
  is_missing_from_tour: List<Bool>,
  position: Size,
  inverse_step: Size,
  has_passed_since_disruption: Bool,
  // Saves from before bins could be dropped don't have these.
  dropped_visits: Size = 0,
  proposals_at_last_drop: Size = 0,
}

pub SavedTuner is Bytes { is_saved = true }

internal fn Tuner.to_saved(self) -> SavedTuner {
  SavedTuner {
    options: @options,
    proposals: @proposals,
    forced_moves: @forced_moves,
    tallies: @tallies.values(),
    test_visits: copy @histogram.counts,
    longest_tour: @tours.longest,
    tour_length: @tours.length,
    is_missing_from_tour: copy @tours.is_missing,
    position: @position,
    inverse_step: @inverse_step,
    has_passed_since_disruption: @has_passed_since_disruption,
    dropped_visits: @dropped_visits,
    proposals_at_last_drop: @proposals_at_last_drop,
  }
}

// Returns none if the numbers contradict each other.
fn SavedTuner.to_tuner<Bin: Key + Copy + Owned>(self, bins: [Bin]) -> Tuner<Bin>? {
  claim (result is not none)
    == (@is_sound() and bins.size == @tallies.size and bins.all_distinct(bin => bin))
  claim if result is some(tuner) { tuner.is_valid() }
  claim if result is some(tuner) { identical(tuner.to_saved(), self) and tuner.bins() == bins }

  is_consistent = @has_matching_sizes()
    and @has_sound_counts()
    and @has_sound_penalties()
    and @has_sound_test()
    and @has_room_for_disruptions()
    and @has_sound_tours()
    and @had_last_visit_in_current_bin()
  if not is_consistent { return none }

  Tuner {
    options: @options,
    proposals: @proposals,
    forced_moves: @forced_moves,
    tallies: try packing.join(bins, @tallies),
    histogram: try Histogram.resume(@test_visits),
    tours: try Tours.resume(@longest_tour, @tour_length, @is_missing_from_tour),
    position: @position,
    inverse_step: @inverse_step,
    has_passed_since_disruption: @has_passed_since_disruption,
    tallies_at_disruption: proof_only(Map()),
    dropped_visits: @dropped_visits,
    proposals_at_last_drop: @proposals_at_last_drop,
  }
}

fn SavedTuner.has_matching_sizes(self) -> Bool {
  @position < @tallies.size
    and @test_visits.size == @tallies.size
    and @is_missing_from_tour.size == @tallies.size
}

fn SavedTuner.has_sound_counts(self) -> Bool {
  @proposals == @dropped_visits + @tallies.sum(tally => i128(tally.visits))
    and @forced_moves <= @proposals
    and @dropped_visits <= @proposals_at_last_drop
}

// Each visit added a whole number of today's steps, and at most 1. The first bin started from 0,
// unless a drop made it the first.
fn SavedTuner.has_sound_penalties(self) -> Bool {
  require @has_matching_sizes()

  claim result == @keeps_penalty_rules()

  if not @inverse_step.is_power_of_two() { return false }

  step = i128(penalties.of_step(@inverse_step))
  first = @tallies[0]
  most_steps = i128(first.visits) + @proposals_at_last_drop
  first.penalty <= most_steps * penalties.one and @tallies.all(tally => {
    tally.penalty % step == 0
      and tally.visits * step <= tally.penalty <= i128(@proposals) * penalties.one
  })
}

// The visits from before this test were enough for the passes so far, and this one hasn't passed.
fn SavedTuner.has_sound_test(self) -> Bool {
  require @has_matching_sizes() and @inverse_step > 0

  claim result == @keeps_test_rules()

  total = @test_visits.sum(count => i128(count))
  if @inverse_step > 1 + @proposals - total { return false }
  if @has_passed_since_disruption and @inverse_step == 1 { return false }

  each_in_pass = if @inverse_step > 1 { max(@options.min_visits, @inverse_step / 2) } else { 0 }
  for position, count in @test_visits {
    earlier = @tallies[position].visits - count
    if earlier < if @has_passed_since_disruption { each_in_pass } else { 0 } { return false }
  }

  // The last pass had the first bin in it, or else one that has been dropped.
  if @tallies[0].visits - @test_visits[0] + @dropped_visits < each_in_pass { return false }

  var histogram = Histogram.resume(@test_visits) else return false
  not histogram.passes_test(@options.evenness_percent, max(@options.min_visits, @inverse_step))
}

// This test's visits, and those of a pass that can settle tuning, came after every forced move and
// every drop. Only the last forced move's own visit can be among them.
fn SavedTuner.has_room_for_disruptions(self) -> Bool {
  each_in_pass = if @has_passed_since_disruption {
    max(@options.min_visits, @inverse_step / 2)
  } else {
    0
  }

  undisturbed = @test_visits.sum(count => i128(count)) + i128(@tallies.size) * each_in_pass
  max(@forced_moves - 1, @proposals_at_last_drop) + undisturbed <= @proposals
}

// This tour's visits are among those of its bins, and each earlier tour went to the first bin.
// Until one has been to every bin, the test can't have passed, and its visits are all in this tour.
// Only the tours since the last drop count.
fn SavedTuner.has_sound_tours(self) -> Bool {
  require @has_matching_sizes()

  claim result == @keeps_tour_rules()

  may_have_toured_all = @longest_tour >= @tallies.size
  var visits_to_seen: i128 = 0
  for position, is_missing in @is_missing_from_tour {
    visits = @tallies[position].visits
    if is_missing {
      if @test_visits[position] > 0 and not may_have_toured_all { return false }
    } else {
      if visits == 0 { return false }
      visits_to_seen += visits
    }
  }

  most_earlier_tours = @tallies[0].visits - Int(not @is_missing_from_tour[0])
  toured = @proposals - @proposals_at_last_drop
  @tour_length <= visits_to_seen
    and @longest_tour <= toured <= i128(most_earlier_tours) * @longest_tour + @tour_length
    and (may_have_toured_all or not @has_passed_since_disruption)
}

fn SavedTuner.had_last_visit_in_current_bin(self) -> Bool {
  require @has_matching_sizes()

  if @proposals == 0 { return @position == 0 }

  @tallies[@position].visits > 0
    and (@test_visits[@position] > 0 or @test_visits.all(count => count == 0))
    and (not @is_missing_from_tour[@position] or @tour_length == 0)
}

// The rules that those checks enforce. proofs/reloading.stet shows that every tuner keeps them.

spec fn SavedTuner.is_sound(self) -> Bool {
  @has_matching_sizes()
    and @proposals == @dropped_visits + @tallies.sum(tally => tally.visits)
    and @forced_moves <= @proposals
    and @dropped_visits <= @proposals_at_last_drop
    and @keeps_penalty_rules()
    and @keeps_test_rules()
    and @keeps_disruption_rule()
    and @keeps_tour_rules()
    and @keeps_position_rules()
    and tours.is_possible(@longest_tour, @tour_length, @is_missing_from_tour)
}

spec fn SavedTuner.keeps_penalty_rules(self) -> Bool {
  @has_matching_sizes()
    and @inverse_step.is_power_of_two()
    and @penalty_at(0) <= (@visits_at(0) + @proposals_at_last_drop) * penalties.one
    and every at in 0..@tallies.size {
      penalties.is_from_visits(@penalty_at(at), @visits_at(at), @inverse_step)
        and @penalty_at(at) <= @proposals * penalties.one
    }
}

spec fn SavedTuner.keeps_test_rules(self) -> Bool {
  each_in_pass = max(@options.min_visits, @inverse_step / 2)
  @inverse_step <= 1 + @proposals - @test_visits.sum()
    and (@inverse_step != 1 or not @has_passed_since_disruption)
    and not @would_pass(@test_visits)
    and every at, count in @test_visits {
      earlier = @visits_at(at) - count
      earlier >= (if @has_passed_since_disruption { each_in_pass } else { 0 })
        and (at > 0 or @inverse_step <= 1 or earlier + @dropped_visits >= each_in_pass)
    }
}

spec fn SavedTuner.keeps_disruption_rule(self) -> Bool {
  in_pass = @tallies.size * max(@options.min_visits, @inverse_step / 2)
  @proposals - max(@forced_moves - 1, @proposals_at_last_drop)
    >= @test_visits.sum() + if @has_passed_since_disruption { in_pass } else { 0 }
}

spec fn SavedTuner.keeps_tour_rules(self) -> Bool {
  most_earlier_tours = @visits_at(0) - Int(@is_seen(0))
  toured = @proposals - @proposals_at_last_drop
  @tour_length <= @visits_to_seen_before(@tallies.size)
    and @longest_tour <= toured <= most_earlier_tours * @longest_tour + @tour_length
    and (@longest_tour >= @tallies.size or not @has_passed_since_disruption)
    and every at, count in @test_visits {
      if @is_seen(at) { @visits_at(at) > 0 } else { count == 0 or @longest_tour >= @tallies.size }
    }
}

spec fn SavedTuner.keeps_position_rules(self) -> Bool {
  if @proposals == 0 { return @position == 0 }

  @visits_at(@position) > 0
    and (@test_visits.get(@position) != 0 or every count in @test_visits { count == 0 })
    and (@is_seen(@position) or @tour_length == 0)
}

// A position past the end stands for a bin that's about to be discovered.
spec fn SavedTuner.visits_at(self, at: Int) -> Int { @tallies.get(at)?.visits else 0 }

spec fn SavedTuner.penalty_at(self, at: Int) -> Int {
  @tallies.get(if at < @tallies.size { at } else { @position })?.penalty else 0
}

spec fn SavedTuner.is_seen(self, at: Int) -> Bool { @is_missing_from_tour.get(at) == false }

spec fn SavedTuner.visits_to_seen_before(self, end: Int) -> Int {
  claim 0 <= result <= max(end, 0) * Size.largest()

  if end <= 0 { return 0 }
  @visits_to_seen_before(end - 1) + if @is_seen(end - 1) { @visits_at(end - 1) } else { 0 }
}

spec fn SavedTuner.would_pass(self, counts: [Int]) -> Bool {
  evenness.is_even(counts, @options.evenness_percent, max(@options.min_visits, @inverse_step))
}
