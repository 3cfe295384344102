// What a tuner's save holds, and the checks that it has to pass before it's a tuner again.

part of flatwalk

// Its lists are in the order of `tallies`.
data SavedTuner<Bin: Key + Copy + Owned> {
  options: Options,
  proposals: Size,
  forced_moves: Size,
  tallies: Map<Bin, Tally>,
  test_visits: List<Size>,
  longest_tour: Size,
  tour_length: Size,
  is_missing_from_tour: List<Bool>,
  position: Size,
  inverse_step: Size,
  has_passed_since_disruption: Bool,
}

SavedTuner<Bin: Key + Copy + Owned + Bytes<For>> is Bytes { is_saved = true }

fn Tuner.to_saved(self) -> SavedTuner<Bin> {
  SavedTuner {
    options: @options,
    proposals: @proposals,
    forced_moves: @forced_moves,
    tallies: copy @tallies,
    test_visits: copy @histogram.counts,
    longest_tour: @tours.longest,
    tour_length: @tours.length,
    is_missing_from_tour: copy @tours.is_missing,
    position: @position,
    inverse_step: @inverse_step,
    has_passed_since_disruption: @has_passed_since_disruption,
  }
}

// Returns none if the numbers contradict each other.
fn SavedTuner.to_tuner(take self) -> Tuner<Bin>? {
  claim if result is some(tuner) { identical(tuner.to_saved(), old self) }

  is_consistent = @has_matching_sizes()
    and @has_sound_counts()
    and @has_sound_penalties()
    and @has_sound_test()
    and @has_sound_tours()
    and @had_last_visit_in_current_bin()
  if not is_consistent { return none }

  Tuner {
    options: @options,
    proposals: @proposals,
    forced_moves: @forced_moves,
    tallies: @tallies,
    histogram: Histogram.resume(@test_visits),
    tours: try Tours.resume(@longest_tour, @tour_length, @is_missing_from_tour),
    position: @position,
    inverse_step: @inverse_step,
    has_passed_since_disruption: @has_passed_since_disruption,
    tallies_before_forced_move: proof_only(Map()),
  }
}

fn SavedTuner.has_matching_sizes(self) -> Bool {
  @position < @tallies.size
    and @test_visits.size == @tallies.size
    and @is_missing_from_tour.size == @tallies.size
}

fn SavedTuner.has_sound_counts(self) -> Bool {
  @proposals == @tallies.values().sum(tally => i128(tally.visits)) and @forced_moves <= @proposals
}

// Each visit added a whole number of today's steps, and at most 1. The first bin started from 0.
fn SavedTuner.has_sound_penalties(self) -> Bool {
  proved require @has_matching_sizes()

  if not @inverse_step.is_power_of_two() { return false }

  step = i128(penalties.of_step(@inverse_step))
  first = @tallies.value_at(0)
  first.penalty <= i128(first.visits) * penalties.one and @tallies.all((_, tally) => {
    tally.penalty % step == 0
      and tally.visits * step <= tally.penalty <= i128(@proposals) * penalties.one
  })
}

// The visits from before this test were enough for the passes so far, and this one hasn't passed.
fn SavedTuner.has_sound_test(self) -> Bool {
  proved require @has_matching_sizes() and @inverse_step > 0

  claim if result { @inverse_step <= 1 + @proposals - @test_visits.sum() }
  claim if result {
    every position, count in @test_visits {
      visits = @tallies.value_at(position).visits
      count <= visits
        and (not @has_passed_since_disruption
          or max(@options.min_visits, @inverse_step / 2) <= visits)
    }
  }

  total = @test_visits.sum(count => i128(count))
  if @inverse_step > 1 + @proposals - total { return false }
  if @has_passed_since_disruption and @inverse_step == 1 { return false }

  for position, count in @test_visits {
    was_in_last_pass = @has_passed_since_disruption or (position == 0 and @inverse_step > 1)
    earlier = if was_in_last_pass { max(@options.min_visits, @inverse_step / 2) } else { 0 }
    if @tallies.value_at(position).visits < earlier + count { return false }
  }

  var histogram = Histogram.resume(@test_visits)
  not histogram.passes_test(@options.evenness_percent, max(@options.min_visits, @inverse_step))
}

// This tour's visits are among those of its bins, and each earlier tour went to the first bin.
fn SavedTuner.has_sound_tours(self) -> Bool {
  proved require @has_matching_sizes()

  var visits_to_seen: i128 = 0
  for position, is_missing in @is_missing_from_tour {
    if is_missing { continue }
    visits = @tallies.value_at(position).visits
    if visits == 0 { return false }
    visits_to_seen += visits
  }

  most_earlier_tours = @tallies.value_at(0).visits - Int(not @is_missing_from_tour[0])
  @tour_length <= visits_to_seen
    and @longest_tour <= @proposals <= i128(most_earlier_tours) * @longest_tour + @tour_length
    and (not @has_passed_since_disruption or @longest_tour >= @tallies.size)
}

fn SavedTuner.had_last_visit_in_current_bin(self) -> Bool {
  proved require @has_matching_sizes()

  if @proposals == 0 { return @position == 0 }

  @tallies.value_at(@position).visits > 0
    and (@test_visits[@position] > 0 or @test_visits.all(count => count == 0))
    and (not @is_missing_from_tour[@position] or @tour_length == 0)
}
