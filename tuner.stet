// The tuner, and the calls that change it. tuner_terms.stet defines the terms in their claims.

part of flatwalk

// Up to a constant, a bin's penalty tends to the log of how common it naturally is.
internal data Tally { penalty: Penalty, visits: Size }

pub type Tuner<Bin: Key + Copy + Owned> {
  pub readonly options: Options,
  pub readonly proposals: Size,
  // How many of those were forced, by a `log_ratio` of plus infinity.
  pub readonly forced_moves: Size,
  tallies: Map<Bin, Tally>,
  histogram: Histogram,  // It numbers the bins by their positions in `tallies`.
  tours: Tours,          // So does this.
  position: Size,        // The position of the bin that the walk is in.
  inverse_step: Size,
  // A disruption is a discovery, a forced move or a drop. Each restarts the evenness test.
  has_passed_since_disruption: Bool,
  // Claims count the visits since then from this. It's empty until the first disruption.
  tallies_at_disruption: ProofOnly<Map<Bin, Tally>>,
  // Loading needs these two to check a save's other numbers. Both are 0 until there's a drop.
  dropped_visits: Size,  // The visits that went with the dropped bins.
  proposals_at_last_drop: Size,
}
  claim every pub method {
    if (old self).is_valid() { @is_valid() }
  }
  claim every pub method {
    if (old self).is_valid() { guards.unreachable never called }
  }

// Starts tuning a walk that's in the bin `start`, with a step of 1.
pub fn Tuner.new(start: Bin, options: Options = Options {}) -> Tuner<Bin> {
  claim result.is_valid()
  claim result.current() == start and result.proposals == 0 and result.inverse_step == 1
  claim identical(result.options, options) and not result.has_passed_since_disruption
  claim result.bins() == [start] and result.visits(start) == 0 and result.test_visits(start) == 0
  claim result.longest_tour() == 0 and result.tours.under_way == [] and result.tours.waits == [0]
  claim result.forced_moves == 0 and result.tallies_at_disruption.is_empty()
  claim result.dropped_visits == 0 and result.proposals_at_last_drop == 0

  var tallies = Map<Bin, Tally>()
  tallies[start] = Tally { penalty: 0, visits: 0 }
  Tuner {
    options,
    proposals: 0,
    forced_moves: 0,
    tallies,
    histogram: Histogram.new(),
    tours: Tours.new(),
    position: 0,
    inverse_step: 1,
    has_passed_since_disruption: false,
    tallies_at_disruption: proof_only(Map()),
    dropped_visits: 0,
    proposals_at_last_drop: 0,
  }
}

// Decides a move to a state in the bin `to`, and returns true if the walk should make it. Report
// every proposal, even one that stays in its bin. `random` is a fresh uniform number from 0 to 1.
//
// Leave out `log_ratio` if all states are equally likely, and each move is proposed as often as its
// reverse. Otherwise it's ln(p(new) * q(new to old) / (p(old) * q(old to new))), where p is a
// state's natural probability and q is the chance of proposing a move. Plus infinity forces the
// move, which restarts the evenness test and unsettles tuning until that passes again.
pub fn Tuner.propose(edit self, to: Bin, random: F64, log_ratio: F64 = 0.0) -> Bool
    fails InvalidProposal {
  spec before = old self
  spec was_valid = before.is_valid()
  spec discovers = not before.tallies.has(to) and log_ratio != -F64.infinity()
  spec forces = log_ratio == F64.infinity()
  spec disrupts = discovers or forces

  claim succeeds == acceptance.are_good_numbers(random, log_ratio)
  claim (fails :random_out_of_range) == not (0.0 <= random <= 1.0)
  claim if fails { identical(self, before) }
  claim identical(@options, before.options)
  claim @longest_tour() >= before.longest_tour()

  claim if succeeds {
    @current() == if result { to } else { before.current() }
  }

  claim if succeeds {
    @bins() == if discovers { before.bins() + [to] } else { before.bins() }
  }

  claim if succeeds { @forced_moves == before.forced_moves + Int(forces) }
  claim if succeeds { @has_one_more_visit_than(before) }
  claim if was_valid and succeeds { @has_one_more_penalty_than(before) }
  claim if was_valid and succeeds { @has_tested_visit(before, disrupts) }
  claim if was_valid and succeeds { @has_waited_one_more_than(before) }
  claim if was_valid and succeeds {
    @tours.has_extended_tour(before.tours, @position, @bins().size)
      and @longest_tour() == @tours.longest
  }

  claim if succeeds {
    @has_passed_since_disruption
      == (@inverse_step > before.inverse_step
        or (before.has_passed_since_disruption and not disrupts))
  }

  claim if succeeds {
    every bin: Bin {
      earlier = if disrupts { 0 } else { before.visits_since_disruption(bin) }
      @visits_since_disruption(bin) == earlier + Int(bin == @current())
    }
  }

  // The counts that a user sees are those since the test last restarted.
  claim if was_valid and succeeds {
    every bin: Bin {
      earlier = if disrupts { 0 } else { before.test_visits(bin) }
      has_passed = @inverse_step > before.inverse_step
      @test_visits(bin) == if has_passed { 0 } else { earlier + Int(bin == @current()) }
    }
  }

  // However long tuning has gone on, and however fine the step, a visit is never lost to rounding.
  claim if was_valid and succeeds {
    @penalty_or_guess(@current()) > before.penalty_or_guess(@current())
  }

  // The longest tour delays settling, so it only grows while a bin goes unvisited for that long.
  claim if was_valid and @longest_tour() > before.longest_tour() {
    any position in 0..before.tallies.size {
      before.has_gone_unvisited(position, @longest_tour() - 1)
    }
  }

  claim if was_valid and succeeds and @inverse_step == before.inverse_step {
    @is_settled() == (before.is_settled() and not disrupts and @is_step_fine_enough())
  }

  claim if was_valid and succeeds {
    log_bias =
      penalties.difference(before.penalty_or_guess(before.current()), before.penalty_or_guess(to))
    if log_ratio == -F64.infinity() {
      not result
    } else {
      result == acceptance.accepts(log_bias, log_ratio, random)
    }
  }

  prove if was_valid {
    any position in 0..@tallies.size { @has_gone_unvisited(position, @tours.under_way.size) }
  }

  acceptance.validate(random, log_ratio)
  if acceptance.is_forced(log_ratio) { @record_forced_move() }

  // An impossible move discovers nothing, since a bin with no way in would fail the test forever.
  target = if acceptance.is_possible(log_ratio) { @find_or_discover(to) } else { @position }
  log_bias = penalties.difference(@current_penalty(), @tallies.value_at(target).penalty)
  is_accepted = acceptance.accepts(log_bias, log_ratio, random)
  if is_accepted { @position = target }

  @visit_current()
  prove if was_valid { @has_place_for_each_bin() and @visits_add_up() }
  prove if was_valid { @histogram.counts == @judged_visits(before, disrupts) }
  prove if was_valid { @has_sound_step() }
  prove if was_valid {
    every bin: Bin {
      earlier = if disrupts { 0 } else { before.test_visits(bin) }
      @test_visits(bin) == earlier + Int(bin == @current())
    }
  }

  prove if was_valid { @tests_only_visits_since_disruption() }
  prove if was_valid and @has_passed_since_disruption { @has_enough_visits_since_disruption() }

  @shrink_step_if_even()
  prove @longest_tour() == max(before.longest_tour(), before.tours.under_way.size + 1)
  prove if was_valid { @tour_awaits_only_unvisited_bins() }
  prove if was_valid { @has_sound_step() }
  prove if was_valid { @has_bounded_penalties() }
  prove if was_valid { @tests_only_visits_since_disruption() }
  prove if was_valid and @has_passed_since_disruption { @has_enough_visits_since_disruption() }
  is_accepted
}

// Makes a bin known before the walk finds it, so that tuning can't settle without it. If the walk
// can't reach it, the step doesn't shrink until it's dropped. Adding a known bin does nothing.
// Add rare bins before the first proposal, since a late one can make settling far slower.
pub fn Tuner.add_bin(edit self, bin: Bin) {
  spec before = old self

  claim if before.tallies.has(bin) {
    identical(self, before)
  } else if before.is_valid() {
    @bins() == before.bins() + [bin]
      and not @is_settled()
      and not @has_passed_since_disruption
      and @tours.waits == before.tours.waits + [0]
      and every other: Bin {
        @test_visits(other) == 0 and @visits_since_disruption(other) == 0
      }
  }

  claim identical(@options, before.options) and @proposals == before.proposals
  claim @forced_moves == before.forced_moves and @inverse_step == before.inverse_step
  claim if before.is_valid() { @current() == before.current() }
  claim @longest_tour() == before.longest_tour() and @tours.under_way == before.tours.under_way
  claim if before.is_valid() {
    every other: Bin {
      @visits(other) == before.visits(other)
        and identical(@penalty_or_guess(other), before.penalty_or_guess(other))
    }
  }

  _ = @find_or_discover(bin)
}

// Forgets a bin and its visits, so that tuning no longer waits for it. The evenness test restarts,
// and the tours start again from 0. Proposing or adding the bin later discovers it afresh,
// which can be very slow to settle, so drop only a bin that the walk can't reach.
//
// It returns false and changes nothing if the bin isn't known, or if the walk is in it, since a
// refused move has to count for that bin. It takes time in proportion to the known bins.
pub fn Tuner.drop_bin(edit self, bin: Bin) -> Bool {
  spec before = old self
  spec was_valid = before.is_valid()

  claim if was_valid {
    result == (before.bins().has(bin) and bin != before.current())
  }

  claim if not result { identical(self, before) }
  claim identical(@options, before.options) and @proposals == before.proposals
  claim @forced_moves == before.forced_moves and @inverse_step == before.inverse_step
  claim if was_valid { @current() == before.current() }
  claim if was_valid {
    every other: Bin {
      other == bin
        or (@visits(other) == before.visits(other)
          and identical(@penalty_or_guess(other), before.penalty_or_guess(other)))
    }
  }

  claim if result {
    @bins() == before.bins().filter(other => other != bin)
      and @visits(bin) == 0
      and @penalty(bin) is none
  }

  claim if result and before.tallies.position(bin) is some(at) {
    @bins() == before.bins().without(at)
      and identical(@tallies.values(), before.tallies.values().without(at))
      and @position == before.position - Int(at < before.position)
  }

  // The test and the tours have a place for each bin that's left, and for no other.
  claim if was_valid and result {
    @histogram.counts.size == before.bins().size - 1 and @tours.waits.size == before.bins().size - 1
  }

  claim if was_valid and result {
    not @is_settled()
      and not @has_passed_since_disruption
      and @longest_tour() == 0
      and @tours.under_way == []
      and every other: Bin {
        @test_visits(other) == 0 and @visits_since_disruption(other) == 0
      }
  }

  position = @tallies.position(bin) else return false
  if position == @position { return false }

  visits = @tallies.value_at(position).visits
  @dropped_visits = Size.of(@dropped_visits + visits) else guards.unreachable()
  @proposals_at_last_drop = @proposals
  @tallies.retain((other, _) => other != bin)
  prove identical(@tallies.entry_list(), before.tallies.entry_list().without(position)) by {
    filter_drops_one(before.tallies.entry_list(), position, entry => entry.key != bin)
  }

  prove @tallies.keys() == before.bins().without(position)
  prove identical(@tallies.values(), before.tallies.values().without(position))
  prove if was_valid { @visits_add_up() }
  proof filter_drops_one(before.bins(), position, other => other != bin)
  if position < @position { @position -= 1 }

  guards.restate_for_release(@histogram.counts.size > 1 and @tours.is_missing.size > 1)
  @histogram.drop_bin()
  @tours.drop_bin()
  @disrupt_test()
  true
}

// These helpers are inline so that the prover follows `propose` through all of them.

// Returns the bin's position.
inline fn Tuner.find_or_discover(edit self, bin: Bin) -> Size {
  if @tallies.position(bin) is some(position) { return position }
  @disrupt_test()

  // A new bin starts level with the one that it was found from. At 0, it would hold the walk until
  // its penalty had caught up.
  @tallies[bin] = Tally { penalty: @current_penalty(), visits: 0 }
  @tours.add_bin()
  @histogram.add_bin()
  @tallies.size - 1
}

inline fn Tuner.current_penalty(self) -> Penalty {
  guards.restate_for_release(@position < @tallies.size)
  @tallies.value_at(@position).penalty
}

// Forced moves ignore the penalties, so they can make the visits even while those are wrong.
inline fn Tuner.record_forced_move(edit self) {
  @disrupt_test()
  @forced_moves += 1
}

inline fn Tuner.disrupt_test(edit self) {
  @histogram.restart()
  @has_passed_since_disruption = false
  @tallies_at_disruption = proof_only(@tallies)
}

inline fn Tuner.visit_current(edit self) {
  @proposals += 1
  guards.restate_for_release(@inverse_step > 0)
  edit tally = @tallies.value_at(@position)
  tally.penalty =
    Penalty.of(tally.penalty + penalties.of_step(@inverse_step)) else guards.unreachable()
  tally.visits += 1
  guards.restate_for_release(@position < @histogram.counts.size)
  @histogram.add_visit(@position)
  guards.restate_for_release(@position < @tours.is_missing.size)
  @tours.add_visit(@position)
}

inline fn Tuner.shrink_step_if_even(edit self) {
  // With a fixed minimum, the step could shrink faster than it corrects the penalties.
  min_visits = max(@options.min_visits, @inverse_step)
  if not @histogram.passes_test(@options.evenness_percent, min_visits) { return }

  @inverse_step = Size.of(2 * @inverse_step) else guards.unreachable()
  @histogram.restart()
  @has_passed_since_disruption = true
}
