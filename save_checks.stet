// What a tuner's save has to pass before it's loaded. Two words are used for two things:
// - A tuner is *valid* if it keeps the rules that its calls rely on (`Tuner.is_valid`).
// - A save is *consistent* if its numbers keep the rules here. That asks more, so whatever loads is
//   valid. proofs/consistent_saves.stet shows that every tuner's save is consistent.
//
// Each check `has_consistent_x` claims to enforce just the rule `keeps_x_rules`, which is below it.
// They're written apart on purpose, so that one slip can't change both.

part of flatwalk

fn SavedTuner.passes_checks(self) -> Bool {
  @has_matching_sizes()
    and @has_consistent_counts()
    and @has_consistent_penalties()
    and @has_consistent_test()
    and @has_consistent_disruptions()
    and @has_consistent_tours()
    and @has_consistent_position()
    and @has_consistent_oldest_bin()
}

// The last of these is checked by `Tours.resume`.
spec fn SavedTuner.is_consistent(self) -> Bool {
  @has_matching_sizes()
    and @keeps_count_rules()
    and @keeps_penalty_rules()
    and @keeps_test_rules()
    and @keeps_disruption_rules()
    and @keeps_tour_rules()
    and @keeps_position_rules()
    and @keeps_oldest_bin_rules()
    and tours.is_possible(@longest_tour, @tour_length, @is_missing_from_tour)
}

fn SavedTuner.has_matching_sizes(self) -> Bool {
  @position < @tallies.size
    and @test_visits.size == @tallies.size
    and @is_missing_from_tour.size == @tallies.size
}

// Each proposal's visit belongs to a known bin, or else was dropped.
fn SavedTuner.has_consistent_counts(self) -> Bool {
  claim result == @keeps_count_rules()

  @proposals == @dropped_visits + @tallies.sum(tally => i128(tally.visits))
    and @forced_moves <= @proposals
    and @dropped_visits <= @proposals_at_last_drop
}

spec fn SavedTuner.keeps_count_rules(self) -> Bool {
  @proposals == @dropped_visits + @tallies.sum(tally => tally.visits)
    and @forced_moves <= @proposals
    and @dropped_visits <= @proposals_at_last_drop
}

// Each visit added a whole number of today's steps, and at most 1.
fn SavedTuner.has_consistent_penalties(self) -> Bool {
  require @has_matching_sizes()

  claim result == @keeps_penalty_rules()

  if not @inverse_step.is_power_of_two() { return false }

  step = i128(penalties.of_step(@inverse_step))
  @tallies.all(tally => {
    tally.penalty % step == 0
      and tally.visits * step <= tally.penalty <= i128(@proposals) * penalties.one
  })
}

spec fn SavedTuner.keeps_penalty_rules(self) -> Bool {
  @has_matching_sizes() and @inverse_step.is_power_of_two() and every at in 0..@tallies.size {
    penalties.is_from_visits(@penalty_at(at), @visits_at(at), @inverse_step)
      and @penalty_at(at) <= @proposals * penalties.one
  }
}

// The visits from before this test were enough for the passes so far, and this one hasn't passed.
fn SavedTuner.has_consistent_test(self) -> Bool {
  require @has_matching_sizes() and @inverse_step > 0

  claim result == @keeps_test_rules()

  total = @test_visits.sum(count => i128(count))
  if @inverse_step > 1 + @proposals - total { return false }
  if @has_passed_since_disruption and @inverse_step == 1 { return false }

  each_passed = @needed_since_disruption()
  for position, count in @test_visits {
    if @tallies[position].visits - count < each_passed { return false }
  }

  var histogram = Histogram.resume(@test_visits) else return false
  not histogram.passes_test(@options.evenness_percent, max(@options.min_visits, @inverse_step))
}

spec fn SavedTuner.keeps_test_rules(self) -> Bool {
  @inverse_step <= 1 + @proposals - @test_visits.sum()
    and (@inverse_step != 1 or not @has_passed_since_disruption)
    and not @would_pass(@test_visits)
    and every at, count in @test_visits {
      @visits_at(at) - count >= if @has_passed_since_disruption { @last_pass_minimum() } else { 0 }
    }
}

// This test's visits, and those of a pass that can settle tuning, came after every forced move and
// every drop. Only the last forced move's own visit can be among them.
fn SavedTuner.has_consistent_disruptions(self) -> Bool {
  claim result == @keeps_disruption_rules()

  passed = i128(@tallies.size) * @needed_since_disruption()
  undisturbed = @test_visits.sum(count => i128(count)) + passed
  max(@forced_moves - 1, @proposals_at_last_drop) + undisturbed <= @proposals
}

spec fn SavedTuner.keeps_disruption_rules(self) -> Bool {
  in_pass = @tallies.size * @last_pass_minimum()
  @proposals - max(@forced_moves - 1, @proposals_at_last_drop)
    >= @test_visits.sum() + if @has_passed_since_disruption { in_pass } else { 0 }
}

// This tour's visits are among those of its bins, and no tour began before the last drop. Until one
// has been to every bin, the test can't have passed, and its visits are all in this tour.
fn SavedTuner.has_consistent_tours(self) -> Bool {
  require @has_matching_sizes()

  claim result == @keeps_tour_rules()

  may_have_toured_all = @longest_tour >= @tallies.size
  var visits_to_seen: i128 = 0
  for position, is_missing in @is_missing_from_tour {
    visits = @tallies[position].visits
    if is_missing {
      if @test_visits[position] > 0 and not may_have_toured_all { return false }
    } else {
      if visits == 0 { return false }
      visits_to_seen += visits
    }
  }

  @tour_length <= visits_to_seen
    and @longest_tour <= @proposals - @proposals_at_last_drop
    and (may_have_toured_all or not @has_passed_since_disruption)
}

spec fn SavedTuner.keeps_tour_rules(self) -> Bool {
  @tour_length <= @visits_to_seen_before(@tallies.size)
    and @longest_tour <= @proposals - @proposals_at_last_drop
    and (@longest_tour >= @tallies.size or not @has_passed_since_disruption)
    and every at, count in @test_visits {
      if @is_seen(at) { @visits_at(at) > 0 } else { count == 0 or @longest_tour >= @tallies.size }
    }
}

// The last visit was to the current bin, so any test or tour that has begun includes it.
fn SavedTuner.has_consistent_position(self) -> Bool {
  require @has_matching_sizes()

  claim result == @keeps_position_rules()

  if @proposals == 0 { return @position == 0 }

  @tallies[@position].visits > 0
    and (@test_visits[@position] > 0 or @test_visits.all(count => count == 0))
    and (not @is_missing_from_tour[@position] or @tour_length == 0)
}

spec fn SavedTuner.keeps_position_rules(self) -> Bool {
  if @proposals == 0 { return @position == 0 }

  @visits_at(@position) > 0
    and (@test_visits.get(@position) != 0 or every count in @test_visits { count == 0 })
    and (@is_seen(@position) or @tour_length == 0)
}

// The bins are in the order of their discovery, so the first is the oldest. Until there's a drop,
// it's where the walk started, so its penalty began at 0, and it was in every pass and every tour.
// A drop can leave a later bin first, so each of those three rules has an allowance, which is 0
// until then.
fn SavedTuner.has_consistent_oldest_bin(self) -> Bool {
  require @has_matching_sizes()

  claim result == @keeps_oldest_bin_rules()

  oldest = @tallies[0]

  // It may have begun with a penalty of up to 1 for each proposal before the last drop.
  most_penalty = (i128(oldest.visits) + @proposals_at_last_drop) * penalties.one
  if oldest.penalty > most_penalty { return false }

  // The last pass may have had a dropped bin's visits in place of its own.
  most_passed = oldest.visits - @test_visits[0] + @dropped_visits
  if @inverse_step > 1 and most_passed < @needed_for_last_pass() { return false }

  // It needn't have been in any tour before the last drop.
  most_earlier_tours = oldest.visits - Int(not @is_missing_from_tour[0])
  @proposals - @proposals_at_last_drop <= i128(most_earlier_tours) * @longest_tour + @tour_length
}

spec fn SavedTuner.keeps_oldest_bin_rules(self) -> Bool {
  visits = @visits_at(0)
  before_test = visits - (@test_visits.get(0) else 0)
  before_tour = visits - Int(@is_seen(0))
  @penalty_at(0) <= (visits + @proposals_at_last_drop) * penalties.one
    and (@inverse_step <= 1 or before_test + @dropped_visits >= @last_pass_minimum())
    and @proposals - @proposals_at_last_drop <= before_tour * @longest_tour + @tour_length
}

// The checks' helpers.

// The visits that each bin needed for the last pass, if there has been one.
fn SavedTuner.needed_for_last_pass(self) -> Size { max(@options.min_visits, @inverse_step / 2) }

// The visits that each known bin must have had in a pass since the last disruption.
fn SavedTuner.needed_since_disruption(self) -> Size {
  if @has_passed_since_disruption { @needed_for_last_pass() } else { 0 }
}

// The rules' terms.

spec fn SavedTuner.last_pass_minimum(self) -> Int { max(@options.min_visits, @inverse_step / 2) }

// A position past the end stands for a bin that's about to be discovered.
spec fn SavedTuner.visits_at(self, at: Int) -> Int { @tallies.get(at)?.visits else 0 }

spec fn SavedTuner.penalty_at(self, at: Int) -> Int {
  @tallies.get(if at < @tallies.size { at } else { @position })?.penalty else 0
}

spec fn SavedTuner.is_seen(self, at: Int) -> Bool { @is_missing_from_tour.get(at) == false }

spec fn SavedTuner.visits_to_seen_before(self, end: Int) -> Int {
  claim 0 <= result <= max(end, 0) * Size.largest()

  if end <= 0 { return 0 }
  @visits_to_seen_before(end - 1) + if @is_seen(end - 1) { @visits_at(end - 1) } else { 0 }
}

spec fn SavedTuner.would_pass(self, counts: [Int]) -> Bool {
  evenness.is_even(counts, @options.evenness_percent, max(@options.min_visits, @inverse_step))
}
