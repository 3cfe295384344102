// The terms that the tuner's claims are written in. None of this is ever run.

part of flatwalk

// What makes a tuner valid.

// True of every tuner, since `new` and `load` make it so, and each method keeps it so.
pub spec fn Tuner.is_valid(self) -> Bool {
  @has_place_for_each_bin()
    and @tour_awaits_only_unvisited_bins()
    and @visits_add_up()
    and @has_bounded_step()
    and @has_bounded_penalties()
    and @tests_only_visits_since_disruption()
    and if @has_passed_since_disruption { @has_enough_visits_since_disruption() }
}

spec fn Tuner.has_place_for_each_bin(self) -> Bool {
  @histogram.counts.size == @tallies.size
    and @tours.waits.size == @tallies.size
    and @position < @tallies.size
}

spec fn Tuner.tour_awaits_only_unvisited_bins(self) -> Bool {
  every position in 0..@tallies.size {
    @tours.under_way.has(position) or @has_gone_unvisited(position, @tours.under_way.size)
  }
}

spec fn Tuner.visits_add_up(self) -> Bool {
  @proposals == @dropped_visits + @tallies.values().sum(tally => tally.visits)
}

// However long the walk idles, the step is never less than 1 / (proposals + 1). A power of two
// keeps it exact.
spec fn Tuner.has_bounded_step(self) -> Bool {
  1 <= @inverse_step <= 1 + @proposals - @histogram.counts.sum() and @inverse_step.is_power_of_two()
}

// This keeps each penalty from overflowing.
spec fn Tuner.has_bounded_penalties(self) -> Bool {
  every _, tally in @tallies { tally.penalty <= @proposals * penalties.one }
}

// No visit from before the last disruption counts toward the test that's under way.
spec fn Tuner.tests_only_visits_since_disruption(self) -> Bool {
  every bin: Bin { @test_visits(bin) <= @visits_since_disruption(bin) }
}

// Since the last disruption, each known bin has had the visits that the last pass needed.
spec fn Tuner.has_enough_visits_since_disruption(self) -> Bool {
  every bin, _ in @tallies {
    @visits_since_disruption(bin) >= max(@options.min_visits, @inverse_step / 2)
  }
}

// What a proposal does. In each of these, `before` is the tuner just before it.

spec fn Tuner.would_discover(self, to: Bin, log_ratio: F64) -> Bool {
  not @tallies.has(to) and log_ratio != -F64.infinity()
}

spec fn Tuner.is_disrupted_by(self, to: Bin, log_ratio: F64) -> Bool {
  @would_discover(to, log_ratio) or log_ratio == F64.infinity()
}

// The penalties favor a move by as much as the current bin's is above the proposed one's.
spec fn Tuner.would_accept(self, to: Bin, random: F64, log_ratio: F64) -> Bool {
  log_bias = penalties.difference(@penalty_or_guess(@current()), @penalty_or_guess(to))
  log_ratio != -F64.infinity() and acceptance.accepts(log_bias, log_ratio, random)
}

// The walk has moved only if it was accepted, but a refused move can discover its bin too.
spec fn Tuner.has_moved(
  self,
  before: Tuner<Bin>,
  to: Bin,
  log_ratio: F64,
  is_accepted: Bool,
) -> Bool {
  @current() == (if is_accepted { to } else { before.current() })
    and @bins()
      == if before.would_discover(to, log_ratio) { before.bins() + [to] } else { before.bins() }
}

// The current bin has gained one visit, and no other has gained any. The other counts keep up.
spec fn Tuner.has_counted_proposal(self, before: Tuner<Bin>, log_ratio: F64) -> Bool {
  identical(@options, before.options)
    and @proposals == before.proposals + 1
    and @forced_moves == before.forced_moves + Int(log_ratio == F64.infinity())
    and @longest_tour() >= before.longest_tour()
    and every bin: Bin { @visits(bin) == before.visits(bin) + Int(bin == @current()) }
}

// A disruption sets aside the earlier passes and visits, but not its own proposal's.
spec fn Tuner.has_counted_from_disruption(self, before: Tuner<Bin>, disrupts: Bool) -> Bool {
  has_just_passed = @inverse_step > before.inverse_step
  @has_passed_since_disruption
      == (has_just_passed or (before.has_passed_since_disruption and not disrupts))
    and every bin: Bin {
      earlier = if disrupts { 0 } else { before.visits_since_disruption(bin) }
      @visits_since_disruption(bin) == earlier + Int(bin == @current())
    }
}

// The current bin's penalty has grown by one step, and no other has changed.
spec fn Tuner.has_one_more_penalty_than(self, before: Tuner<Bin>) -> Bool {
  every bin: Bin {
    if @tallies.get(bin) is some(tally) {
      rise = tally.penalty - before.penalty_or_guess(bin)
      rise == if bin == @current() { penalties.of_step(before.inverse_step) } else { 0 }
    }
  }
}

// The test has judged the visits so far, or only the latest after a disruption.
spec fn Tuner.has_tested_visit(self, before: Tuner<Bin>, disrupts: Bool) -> Bool {
  @has_judged(@judged_visits(before, disrupts), before.inverse_step)
}

// If the visits were even, the step has halved and the test has restarted. Otherwise it goes on.
spec fn Tuner.has_judged(self, visits: [Int], old_inverse_step: Int) -> Bool {
  min_visits = max(@options.min_visits, old_inverse_step)
  if evenness.is_even(visits, @options.evenness_percent, min_visits) {
    @inverse_step == 2 * old_inverse_step and every count in @histogram.counts { count == 0 }
  } else {
    @inverse_step == old_inverse_step and @histogram.counts == visits
  }
}

spec fn Tuner.judged_visits(self, before: Tuner<Bin>, disrupts: Bool) -> [Int] {
  range_list(0, @tallies.size).map(position => {
    earlier = if disrupts { 0 } else { before.histogram.counts.get(position) else 0 }
    earlier + Int(position == @position)
  })
}

// The visit has joined the tour. Its bin's wait is over, and each other has waited for one more.
spec fn Tuner.has_toured_visit(self, before: Tuner<Bin>) -> Bool {
  @tours.has_extended_tour(before.tours, @position, @bins().size)
    and @longest_tour() == @tours.longest
    and every position, wait in @tours.waits {
      wait == if position == @position { 0 } else { (before.tours.waits.get(position) else 0) + 1 }
    }
}

// The terms above follow the code, and so could share its mistakes. These go by what a user sees.
spec fn Tuner.has_done_no_harm(self, before: Tuner<Bin>, disrupts: Bool) -> Bool {
  @has_lost_no_visit_to_rounding(before)
    and @shows_visits_since_restart(before, disrupts)
    and @has_longer_tour_only_after_wait(before)
    and if @inverse_step == before.inverse_step {
      @is_settled() == (before.is_settled() and not disrupts and @is_step_fine_enough())
    }
}

// `has_one_more_penalty_than` takes its step from the code's `of_step`, so it would still hold if
// that rounded a fine step to 0. This wouldn't.
spec fn Tuner.has_lost_no_visit_to_rounding(self, before: Tuner<Bin>) -> Bool {
  @penalty_or_guess(@current()) > before.penalty_or_guess(@current())
}

spec fn Tuner.shows_visits_since_restart(self, before: Tuner<Bin>, disrupts: Bool) -> Bool {
  has_just_passed = @inverse_step > before.inverse_step
  every bin: Bin {
    earlier = if disrupts { 0 } else { before.test_visits(bin) }
    @test_visits(bin) == if has_just_passed { 0 } else { earlier + Int(bin == @current()) }
  }
}

// The longest tour delays settling, so it only grows while a bin goes unvisited for that long.
spec fn Tuner.has_longer_tour_only_after_wait(self, before: Tuner<Bin>) -> Bool {
  @longest_tour() <= before.longest_tour() or any position in 0..before.tallies.size {
    before.has_gone_unvisited(position, @longest_tour() - 1)
  }
}

// What adding or dropping a bin does.

spec fn Tuner.has_same_progress_as(self, before: Tuner<Bin>) -> Bool {
  identical(@options, before.options)
    and @proposals == before.proposals
    and @forced_moves == before.forced_moves
    and @inverse_step == before.inverse_step
}

spec fn Tuner.has_same_tally_as(self, before: Tuner<Bin>, bin: Bin) -> Bool {
  @visits(bin) == before.visits(bin)
    and identical(@penalty_or_guess(bin), before.penalty_or_guess(bin))
}

spec fn Tuner.is_just_disrupted(self) -> Bool {
  not @is_settled() and not @has_passed_since_disruption and every bin: Bin {
    @test_visits(bin) == 0 and @visits_since_disruption(bin) == 0
  }
}

// The bin is gone, and the others have closed up in their order.
spec fn Tuner.has_forgotten(self, before: Tuner<Bin>, bin: Bin) -> Bool {
  @bins() == before.bins().filter(other => other != bin)
    and @visits(bin) == 0
    and @penalty(bin) is none
    and if before.tallies.position(bin) is some(at) {
      @bins() == before.bins().without(at)
        and identical(@tallies.values(), before.tallies.values().without(at))
        and @position == before.position - Int(at < before.position)
    }
}

// The test and the tours have a place for each of that many bins, and no tour has begun.
spec fn Tuner.has_fresh_tours_for(self, bin_count: Int) -> Bool {
  @histogram.counts.size == bin_count
    and @tours.waits.size == bin_count
    and @longest_tour() == 0
    and @tours.under_way == []
}

// What several of those are measured by.

// A bin that isn't known yet would start level with the current one.
spec fn Tuner.penalty_or_guess(self, bin: Bin) -> Penalty {
  @tallies.get(bin)?.penalty else @tallies.value_at(@position).penalty
}

// A bin's visits since the last disruption, including that proposal's own, or else all told.
spec fn Tuner.visits_since_disruption(self, bin: Bin) -> Int {
  @visits(bin) - (@tallies_at_disruption.get(bin)?.visits else 0)
}

// The bin had no visit in the last `proposals` proposals.
spec fn Tuner.has_gone_unvisited(self, position: Int, proposals: Int) -> Bool {
  @tours.waits[position] >= proposals or @tallies.values()[position].visits == 0
}

// The step is at most known bins / (25 * the longest tour).
spec fn Tuner.is_step_fine_enough(self) -> Bool {
  25 * @longest_tour() <= @tallies.size * @inverse_step
}
