// The tuner, and the calls that change it. tuner_terms.stet defines the terms in their claims.

part of flatwalk

// Up to a constant, a bin's penalty tends to the log of how common it naturally is.
internal data Tally { penalty: Penalty, visits: Size }

pub type Tuner<Bin: Key + Copy + Owned> {
  pub readonly options: Options,
  pub readonly proposals: Size,
  // How many of those were forced, by a `log_ratio` of plus infinity.
  pub readonly forced_moves: Size,
  tallies: Map<Bin, Tally>,
  histogram: Histogram,  // It numbers the bins by their positions in `tallies`.
  tours: Tours,          // So does this.
  position: Size,        // The position of the bin that the walk is in.
  inverse_step: Size,
  // A disruption is a discovery, a forced move or a drop. Each restarts the evenness test.
  has_passed_since_disruption: Bool,
  // This lets the claims count the visits since the last one. It's empty until the first.
  tallies_at_disruption: ProofOnly<Map<Bin, Tally>>,
  // Loading needs these two to check a save's other numbers. Both are 0 until there's a drop.
  dropped_visits: Size,  // The visits that went with the dropped bins.
  proposals_at_last_drop: Size,
}
  claim every pub method {
    if (old self).is_valid() { @is_valid() }
  }
  claim every pub method {
    if (old self).is_valid() { guards.unreachable never called }
  }

// Starts tuning a walk that's in the bin `start`, with a step of 1.
pub fn Tuner.new(start: Bin, options: Options = Options {}) -> Tuner<Bin> {
  claim result.is_valid()
  claim result.current() == start and result.proposals == 0 and result.inverse_step == 1
  claim identical(result.options, options) and not result.has_passed_since_disruption
  claim result.bins() == [start] and result.visits(start) == 0 and result.test_visits(start) == 0
  claim result.longest_tour() == 0 and result.tours.under_way == [] and result.tours.waits == [0]
  claim result.forced_moves == 0 and result.tallies_at_disruption.is_empty()
  claim result.dropped_visits == 0 and result.proposals_at_last_drop == 0

  var tallies = Map<Bin, Tally>()
  tallies[start] = Tally { penalty: 0, visits: 0 }
  Tuner {
    options,
    proposals: 0,
    forced_moves: 0,
    tallies,
    histogram: Histogram.new(),
    tours: Tours.new(),
    position: 0,
    inverse_step: 1,
    has_passed_since_disruption: false,
    tallies_at_disruption: proof_only(Map()),
    dropped_visits: 0,
    proposals_at_last_drop: 0,
  }
}

// Decides a move to a state in the bin `to`, and returns true if the walk should make it. Report
// every proposal, even one that stays in its bin. `random` is a fresh uniform number from 0 to 1.
//
// Leave out `log_ratio` if all states are equally likely, and each move is proposed as often as its
// reverse. Otherwise it's ln(p(new) * q(new to old) / (p(old) * q(old to new))), where p is a
// state's natural probability and q is the chance of proposing a move. Plus infinity forces the
// move, which restarts the evenness test and unsettles tuning until that passes again.
pub fn Tuner.propose(edit self, to: Bin, random: F64, log_ratio: F64 = 0.0) -> Bool
    fails InvalidProposal {
  spec before = old self
  spec disrupts = before.is_disrupted_by(to, log_ratio)

  claim succeeds == acceptance.are_good_numbers(random, log_ratio)
  claim (fails :random_out_of_range) == not (0.0 <= random <= 1.0)
  claim if fails { identical(self, before) }
  claim if succeeds {
    @has_moved(before, to, log_ratio, result)
      and @has_counted_proposal(before, log_ratio)
      and @has_counted_from_disruption(before, disrupts)
  }

  claim if succeeds and before.is_valid() {
    result == before.would_accept(to, random, log_ratio)
      and @has_one_more_penalty_than(before)
      and @has_tested_visit(before, disrupts)
      and @has_toured_visit(before)
  }

  claim if succeeds and before.is_valid() { @has_done_no_harm(before, disrupts) } by {
    rules_do_no_harm(before, self, to, log_ratio, result)
  }

  acceptance.validate(random, log_ratio)
  is_accepted = @choose_bin(to, random, log_ratio)
  @visit_current()

  // This step keeps the search short.
  prove if before.is_valid() { @histogram.counts == @judged_visits(before, disrupts) }
  @shrink_step_if_even()
  is_accepted
}

// Makes a bin known before the walk finds it, so that tuning can't settle without it. If the walk
// can't reach it, the step doesn't shrink until it's dropped. Adding a known bin does nothing.
// Add rare bins before the first proposal, since a late one can make settling far slower.
pub fn Tuner.add_bin(edit self, bin: Bin) {
  spec before = old self

  claim @has_same_progress_as(before)
  claim @longest_tour() == before.longest_tour() and @tours.under_way == before.tours.under_way
  claim if before.tallies.has(bin) {
    identical(self, before)
  } else if before.is_valid() {
    @bins() == before.bins() + [bin]
      and @current() == before.current()
      and @tours.waits == before.tours.waits + [0]
      and @is_just_disrupted()
      and every other: Bin { @has_same_tally_as(before, other) }
  }

  _ = @find_or_discover(bin)
}

// Forgets a bin and its visits, so that tuning no longer waits for it. The evenness test restarts,
// and the tours start again from 0. Proposing or adding the bin later discovers it afresh,
// which can be very slow to settle, so drop only a bin that the walk can't reach.
//
// It returns false and changes nothing if the bin isn't known, or if the walk is in it, since a
// refused move has to count for that bin. It takes time in proportion to the known bins.
pub fn Tuner.drop_bin(edit self, bin: Bin) -> Bool {
  spec before = old self

  claim @has_same_progress_as(before)
  claim if result { @has_forgotten(before, bin) } else { identical(self, before) }
  claim if before.is_valid() {
    result == (before.bins().has(bin) and bin != before.current())
      and @current() == before.current()
      and every other: Bin { other == bin or @has_same_tally_as(before, other) }
      and if result {
        @is_just_disrupted() and @has_fresh_tours_for(before.bins().size - 1)
      }
  }

  position = @tallies.position(bin) else return false
  if position == @position { return false }

  visits = @tallies.value_at(position).visits
  @dropped_visits = Size.of(@dropped_visits + visits) else guards.unreachable()
  @proposals_at_last_drop = @proposals
  @tallies.retain((other, _) => other != bin)
  proof retain_drops_one(before.tallies, @tallies, bin, position)
  if position < @position { @position -= 1 }

  guards.restate_for_release(@histogram.counts.size > 1 and @tours.is_missing.size > 1)
  @histogram.drop_bin()
  @tours.drop_bin()
  @disrupt_test()
  true
}

// The three stages of a proposal, and their helpers. The stages' claims only let the proof of
// `propose` go one stage at a time. They're all inline, since it's in the user's inner loop.

// Moves the walk if the proposal is accepted, and returns whether it was.
inline fn Tuner.choose_bin(edit self, to: Bin, random: F64, log_ratio: F64) -> Bool {
  spec before = old self
  spec disrupts = before.is_disrupted_by(to, log_ratio)

  require not log_ratio.is_nan()

  claim if before.is_valid() { @is_valid() }
  claim if before.is_valid() { result == before.would_accept(to, random, log_ratio) }
  claim @has_moved(before, to, log_ratio, result)
  claim every bin: Bin { @visits(bin) == before.visits(bin) }
  claim @tours.longest == before.tours.longest and @tours.under_way == before.tours.under_way
  claim @tours.waits
    == before.tours.waits + if before.would_discover(to, log_ratio) { [0] } else { [] }
  claim if disrupts {
    @is_just_disrupted() and every count in @histogram.counts { count == 0 }
  } else {
    identical(self, Tuner { ..before, position: @position })
  }

  if acceptance.is_forced(log_ratio) { @record_forced_move() }

  // An impossible move discovers nothing, since a bin with no way in would fail the test forever.
  target = if acceptance.is_possible(log_ratio) { @find_or_discover(to) } else { @position }
  prove if before.is_valid() { @is_valid() }
  log_bias = penalties.difference(@current_penalty(), @tallies.value_at(target).penalty)
  is_accepted = acceptance.accepts(log_bias, log_ratio, random)
  if is_accepted { @position = target }
  is_accepted
}

inline fn Tuner.visit_current(edit self) {
  spec before = old self

  claim @has_counted_from_disruption(before, false)
  claim if before.is_valid() {
    @is_valid() and @has_toured_visit(before) and @histogram.counts == @judged_visits(before, false)
  }

  @proposals += 1
  guards.restate_for_release(@inverse_step > 0)
  edit tally = @tallies.value_at(@position)
  tally.penalty =
    Penalty.of(tally.penalty + penalties.of_step(@inverse_step)) else guards.unreachable()
  tally.visits += 1
  guards.restate_for_release(@position < @histogram.counts.size)
  @histogram.add_visit(@position)
  guards.restate_for_release(@position < @tours.is_missing.size)
  @tours.add_visit(@position)
}

inline fn Tuner.shrink_step_if_even(edit self) {
  claim if (old self).is_valid() { @is_valid() }
  claim @has_judged(old @histogram.counts, old @inverse_step)

  // With a fixed minimum, the step could shrink faster than it corrects the penalties.
  min_visits = max(@options.min_visits, @inverse_step)
  if not @histogram.passes_test(@options.evenness_percent, min_visits) { return }

  @inverse_step = Size.of(2 * @inverse_step) else guards.unreachable()
  @histogram.restart()
  @has_passed_since_disruption = true
}

// Returns the bin's position.
inline fn Tuner.find_or_discover(edit self, bin: Bin) -> Size {
  if @tallies.position(bin) is some(position) { return position }
  @disrupt_test()

  // A new bin starts level with the one that it was found from. At 0, it would hold the walk until
  // its penalty had caught up.
  @tallies[bin] = Tally { penalty: @current_penalty(), visits: 0 }
  @tours.add_bin()
  @histogram.add_bin()
  @tallies.size - 1
}

inline fn Tuner.current_penalty(self) -> Penalty {
  guards.restate_for_release(@position < @tallies.size)
  @tallies.value_at(@position).penalty
}

// Forced moves ignore the penalties, so they can make the visits even while those are wrong.
inline fn Tuner.record_forced_move(edit self) {
  @disrupt_test()
  @forced_moves += 1
}

inline fn Tuner.disrupt_test(edit self) {
  @histogram.restart()
  @has_passed_since_disruption = false
  @tallies_at_disruption = proof_only(@tallies)
}
