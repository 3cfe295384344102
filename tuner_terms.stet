// The terms that the tuner's claims are written in. None of this is ever run.

part of flatwalk

// True of every tuner, since `new` and `load` make it so, and each method keeps it so.
pub spec fn Tuner.is_valid(self) -> Bool {
  @has_place_for_each_bin()
    and @tour_awaits_only_unvisited_bins()
    and @visits_add_up()
    and @has_sound_step()
    and @has_bounded_penalties()
    and @tests_only_visits_since_disruption()
    and if @has_passed_since_disruption { @has_enough_visits_since_disruption() }
}

spec fn Tuner.has_place_for_each_bin(self) -> Bool {
  @histogram.counts.size == @tallies.size
    and @tours.waits.size == @tallies.size
    and @position < @tallies.size
}

spec fn Tuner.tour_awaits_only_unvisited_bins(self) -> Bool {
  every position in 0..@tallies.size {
    @tours.under_way.has(position) or @has_gone_unvisited(position, @tours.under_way.size)
  }
}

spec fn Tuner.visits_add_up(self) -> Bool {
  @proposals == @dropped_visits + @tallies.values().sum(tally => tally.visits)
}

// However long the walk idles, the step is never less than 1 / (proposals + 1). A power of two
// keeps it exact.
spec fn Tuner.has_sound_step(self) -> Bool {
  1 <= @inverse_step <= 1 + @proposals - @histogram.counts.sum() and @inverse_step.is_power_of_two()
}

// This keeps each penalty from overflowing.
spec fn Tuner.has_bounded_penalties(self) -> Bool {
  every _, tally in @tallies { tally.penalty <= @proposals * penalties.one }
}

// No visit from before the last disruption counts toward the test that's under way.
spec fn Tuner.tests_only_visits_since_disruption(self) -> Bool {
  every bin: Bin { @test_visits(bin) <= @visits_since_disruption(bin) }
}

// A bin that isn't known yet would start level with the current one.
spec fn Tuner.penalty_or_guess(self, bin: Bin) -> Penalty {
  @tallies.get(bin)?.penalty else @tallies.value_at(@position).penalty
}

// The current bin has gained one visit, and no other has gained any.
spec fn Tuner.has_one_more_visit_than(self, before: Tuner<Bin>) -> Bool {
  @proposals == before.proposals + 1
    and every bin: Bin { @visits(bin) == before.visits(bin) + Int(bin == @current()) }
}

// The current bin's penalty has grown by one step, and no other has changed.
spec fn Tuner.has_one_more_penalty_than(self, before: Tuner<Bin>) -> Bool {
  every bin: Bin {
    if @tallies.get(bin) is some(tally) {
      rise = tally.penalty - before.penalty_or_guess(bin)
      rise == if bin == @current() { penalties.of_step(before.inverse_step) } else { 0 }
    }
  }
}

// The current bin's wait is over, and each other bin has waited for one more proposal.
spec fn Tuner.has_waited_one_more_than(self, before: Tuner<Bin>) -> Bool {
  every position, wait in @tours.waits {
    wait == if position == @position { 0 } else { (before.tours.waits.get(position) else 0) + 1 }
  }
}

// The bin had no visit in the last `proposals` proposals.
spec fn Tuner.has_gone_unvisited(self, position: Int, proposals: Int) -> Bool {
  @tours.waits[position] >= proposals or @tallies.values()[position].visits == 0
}

// A bin's visits since the last disruption, including that proposal's own, or else all told.
spec fn Tuner.visits_since_disruption(self, bin: Bin) -> Int {
  @visits(bin) - (@tallies_at_disruption.get(bin)?.visits else 0)
}

// Since then, every known bin has had as many visits as a pass at the previous step needs.
spec fn Tuner.has_enough_visits_since_disruption(self) -> Bool {
  every bin, _ in @tallies {
    @visits_since_disruption(bin) >= max(@options.min_visits, @inverse_step / 2)
  }
}

// The step is at most known bins / (25 * the longest tour).
spec fn Tuner.is_step_fine_enough(self) -> Bool {
  25 * @longest_tour() <= @tallies.size * @inverse_step
}

// The test has judged the visits so far, or only the latest after a discovery or a forced move. If
// they were even, the step has halved and the test has restarted. Otherwise the step is the same.
spec fn Tuner.has_tested_visit(self, before: Tuner<Bin>, disrupts: Bool) -> Bool {
  judged = @judged_visits(before, disrupts)
  min_visits = max(@options.min_visits, before.inverse_step)
  if evenness.is_even(judged, @options.evenness_percent, min_visits) {
    @inverse_step == 2 * before.inverse_step and every count in @histogram.counts { count == 0 }
  } else {
    @inverse_step == before.inverse_step and @histogram.counts == judged
  }
}

spec fn Tuner.judged_visits(self, before: Tuner<Bin>, disrupts: Bool) -> [Int] {
  range_list(0, @tallies.size).map(position => {
    earlier = if disrupts { 0 } else { before.histogram.counts.get(position) else 0 }
    earlier + Int(position == @position)
  })
}
