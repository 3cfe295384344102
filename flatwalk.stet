// Tunes a random walk by the Wang-Landau method, so that it spends its time evenly across common
// and rare kinds of state. The caller owns the states and the random numbers. This package sees
// only each state's bin, which can be any type that a Map can use as a key.

pub module

must only panic explicitly

part saved_tuner, proofs/reloading

import bytes { Anywhere, Bytes }
import ./final_run
import ./pooling
import ./rules/acceptance
import ./rules/envelope
import ./rules/evenness { Histogram }
import ./rules/frozen
import ./rules/guards { unreachable }
import ./rules/packing
import ./rules/penalties { Penalty }
import ./rules/shares
import ./rules/tours { Tours }

pub type CannotPool = pooling.CannotPool
pub type Estimate = shares.Estimate
pub type FinalRun<Bin: Key + Copy + Owned> = final_run.FinalRun<Bin>
pub type InvalidProposal = acceptance.InvalidProposal
pub type InvalidSave = envelope.InvalidSave
pub type Percent = evenness.Percent
pub type Pool<Bin: Key + Copy + Owned> = pooling.Pool<Bin>
pub type PooledEstimate = pooling.PooledEstimate
pub type PoolingFault = pooling.PoolingFault
pub type WeightNotFinite = frozen.WeightNotFinite
pub type Weights<Bin: Key + Copy + Owned> = frozen.Weights<Bin>

pub type Step = F64 where 0.0 < it <= 1.0

pub data Options {
  // To pass the evenness test, each known bin needs this percentage of the mean visits.
  evenness_percent: Percent = 80,
  // It also needs this many visits, or 1 / step if that's more.
  min_visits: Size = 100,
  // Tuning isn't settled above this step. Expect 1 / final_step proposals for each bin, or more.
  final_step: Step = 1e-4,
}

// While a bin waits for a visit, the others' penalties grow, and so its estimate falls. To settle,
// the longest tour may add no more than 1 / this to the bins' mean penalty. It was chosen by
// simulation: at 25 the worst estimate is typically off by 15%, and at 10 it's sometimes off by a
// factor of 2.
const tours_per_unit_penalty = 25

// Up to a constant, a bin's penalty tends to the log of how common it naturally is.
internal data Tally { penalty: Penalty, visits: Size }

pub type Tuner<Bin: Key + Copy + Owned> {
  pub readonly options: Options,
  pub readonly proposals: Size,
  // How many of those were forced, by a `log_ratio` of plus infinity.
  pub readonly forced_moves: Size,
  tallies: Map<Bin, Tally>,
  histogram: Histogram,  // It numbers the bins by their positions in `tallies`.
  tours: Tours,          // So does this.
  position: Size,        // The position of the bin that the walk is in.
  inverse_step: Size,
  has_passed_since_disruption: Bool,  // A disruption is a discovery, a forced move or a drop.
  // Loading needs these two to check a save's other numbers. Both are 0 until there's a drop.
  dropped_visits: Size,               // The visits that went with the dropped bins.
  proposals_at_last_drop: Size,
  // The cutoff is just before the last forced move or just after the last drop, whichever is later.
  // This is empty if there has been neither.
  tallies_at_cutoff: ProofOnly<Map<Bin, Tally>>,
}
  claim every pub method {
    if (old self).is_valid() { @is_valid() }
  }
  claim every pub method {
    if (old self).is_valid() { unreachable never called }
  }

// True of every tuner, since `new` and `load` make it so, and each method keeps it so.
pub spec fn Tuner.is_valid(self) -> Bool {
  @has_place_for_each_bin()
    and @tour_awaits_only_unvisited_bins()
    and @visits_add_up()
    and @has_sound_step()
    and @has_bounded_penalties()
    and @tests_only_visits_since_cutoff()
    and if @has_passed_since_disruption { @has_enough_visits_since_cutoff() }
}

// Starts tuning a walk that's in the bin `start`, with a step of 1.
pub fn Tuner.new(start: Bin, options: Options = Options {}) -> Tuner<Bin> {
  claim result.is_valid()
  claim result.current() == start and result.proposals == 0 and result.inverse_step == 1
  claim identical(result.options, options) and not result.has_passed_since_disruption
  claim result.bins() == [start] and result.visits(start) == 0 and result.test_visits(start) == 0
  claim result.longest_tour() == 0 and result.tours.under_way == [] and result.tours.waits == [0]
  claim result.forced_moves == 0 and result.tallies_at_cutoff.is_empty()
  claim result.dropped_visits == 0 and result.proposals_at_last_drop == 0

  var tallies = Map<Bin, Tally>()
  tallies[start] = Tally { penalty: 0, visits: 0 }
  Tuner {
    options,
    proposals: 0,
    forced_moves: 0,
    tallies,
    histogram: Histogram.new(),
    tours: Tours.new(),
    position: 0,
    inverse_step: 1,
    has_passed_since_disruption: false,
    dropped_visits: 0,
    proposals_at_last_drop: 0,
    tallies_at_cutoff: proof_only(Map()),
  }
}

// Decides a move to a state in the bin `to`, and returns true if the walk should make it. Report
// every proposal, even one that stays in its bin. `random` is a fresh uniform number from 0 to 1.
//
// Leave out `log_ratio` if all states are equally likely, and each move is proposed as often as its
// reverse. Otherwise it's ln(p(new) * q(new to old) / (p(old) * q(old to new))), where p is a
// state's natural probability and q is the chance of proposing a move. Plus infinity forces the
// move, which restarts the evenness test and unsettles tuning until that passes again.
pub fn Tuner.propose(edit self, to: Bin, random: F64, log_ratio: F64 = 0.0) -> Bool
    fails InvalidProposal {
  spec before = old self
  spec was_valid = before.is_valid()
  spec discovers = not before.tallies.has(to) and log_ratio != -F64.infinity()
  spec forces = log_ratio == F64.infinity()
  spec disrupts = discovers or forces

  claim succeeds == acceptance.is_valid(random, log_ratio)
  claim (fails :random_out_of_range) == not (0.0 <= random <= 1.0)
  claim if fails { identical(self, before) }
  claim identical(@options, before.options)
  claim @longest_tour() >= before.longest_tour()

  claim if succeeds {
    @current() == if result { to } else { before.current() }
  }

  claim if succeeds {
    @bins() == if discovers { before.bins() + [to] } else { before.bins() }
  }

  claim if succeeds { @forced_moves == before.forced_moves + Int(forces) }
  claim if succeeds { @has_one_more_visit_than(before) }
  claim if was_valid and succeeds { @has_one_more_penalty_than(before) }
  claim if was_valid and succeeds { @has_tested_visit(before, disrupts) }
  claim if was_valid and succeeds { @has_waited_one_more_than(before) }
  claim if was_valid and succeeds {
    @tours.has_extended_tour(before.tours, @position, @bins().size)
      and @longest_tour() == @tours.longest
  }

  claim if succeeds {
    @has_passed_since_disruption
      == (@inverse_step > before.inverse_step
        or (before.has_passed_since_disruption and not disrupts))
  }

  claim if succeeds {
    every bin: Bin {
      earlier = if forces { 0 } else { before.visits_since_cutoff(bin) }
      @visits_since_cutoff(bin) == earlier + Int(bin == @current())
    }
  }

  // The counts that a user sees are those since the test last restarted.
  claim if was_valid and succeeds {
    every bin: Bin {
      earlier = if disrupts { 0 } else { before.test_visits(bin) }
      has_passed = @inverse_step > before.inverse_step
      @test_visits(bin) == if has_passed { 0 } else { earlier + Int(bin == @current()) }
    }
  }

  // However long tuning has gone on, and however fine the step, a visit is never lost to rounding.
  claim if was_valid and succeeds {
    @penalty_or_guess(@current()) > before.penalty_or_guess(@current())
  }

  // The longest tour delays settling, so it only grows while a bin goes unvisited for that long.
  claim if was_valid and @longest_tour() > before.longest_tour() {
    any position in 0..before.tallies.size {
      before.has_gone_unvisited(position, @longest_tour() - 1)
    }
  }

  claim if was_valid and succeeds and @inverse_step == before.inverse_step {
    @is_settled() == (before.is_settled() and not disrupts and @is_step_fine_enough())
  }

  claim if was_valid and succeeds {
    log_bias =
      penalties.difference(before.penalty_or_guess(before.current()), before.penalty_or_guess(to))
    if log_ratio == -F64.infinity() {
      not result
    } else {
      result == acceptance.accepts(log_bias, log_ratio, random)
    }
  }

  prove if was_valid {
    any position in 0..@tallies.size { @has_gone_unvisited(position, @tours.under_way.size) }
  }

  acceptance.validate(random, log_ratio)
  if acceptance.is_forced(log_ratio) { @record_forced_move() }

  // An impossible move discovers nothing, since a bin with no way in would fail the test forever.
  target = if acceptance.is_possible(log_ratio) { @find_or_discover(to) } else { @position }
  if @position >= @tallies.size { unreachable() }
  log_bias =
    penalties.difference(@tallies.value_at(@position).penalty, @tallies.value_at(target).penalty)
  is_accepted = acceptance.accepts(log_bias, log_ratio, random)
  if is_accepted { @position = target }

  @visit_current()
  prove if was_valid { @has_place_for_each_bin() and @visits_add_up() }
  prove if was_valid { @histogram.counts == @judged_visits(before, disrupts) }
  prove if was_valid { @has_sound_step() }
  prove if was_valid {
    every bin: Bin {
      earlier = if disrupts { 0 } else { before.test_visits(bin) }
      @test_visits(bin) == earlier + Int(bin == @current())
    }
  }

  prove if was_valid { @tests_only_visits_since_cutoff() }
  prove if was_valid and @has_passed_since_disruption { @has_enough_visits_since_cutoff() }

  @shrink_step_if_even()
  prove @longest_tour() == max(before.longest_tour(), before.tours.under_way.size + 1)
  prove if was_valid { @tour_awaits_only_unvisited_bins() }
  prove if was_valid { @has_sound_step() }
  prove if was_valid { @has_bounded_penalties() }
  prove if was_valid { @tests_only_visits_since_cutoff() }
  prove if was_valid and @has_passed_since_disruption { @has_enough_visits_since_cutoff() }
  is_accepted
}

// Makes a bin known before the walk finds it, so that tuning can't settle without it. If the walk
// can't reach it, the step doesn't shrink until it's dropped. Adding a known bin does nothing.
// Add rare bins before the first proposal, since a late one can make settling far slower.
pub fn Tuner.add_bin(edit self, bin: Bin) {
  spec before = old self

  claim if before.tallies.has(bin) {
    identical(self, before)
  } else if before.is_valid() {
    @bins() == before.bins() + [bin]
      and not @is_settled()
      and not @has_passed_since_disruption
      and @tours.waits == before.tours.waits + [0]
      and every other: Bin { @test_visits(other) == 0 }
  }

  claim identical(@options, before.options) and @proposals == before.proposals
  claim @forced_moves == before.forced_moves and @inverse_step == before.inverse_step
  claim if before.is_valid() { @current() == before.current() }
  claim @longest_tour() == before.longest_tour() and @tours.under_way == before.tours.under_way
  claim if before.is_valid() {
    every other: Bin {
      @visits(other) == before.visits(other)
        and @visits_since_cutoff(other) == before.visits_since_cutoff(other)
        and identical(@penalty_or_guess(other), before.penalty_or_guess(other))
    }
  }

  _ = @find_or_discover(bin)
}

// Forgets a bin and its visits, so that tuning no longer waits for it. The evenness test restarts,
// and the tours start again from 0. Proposing or adding the bin later discovers it afresh,
// which can be very slow to settle, so drop only a bin that the walk can't reach.
//
// It returns false and changes nothing if the bin isn't known, or if the walk is in it, since a
// refused move has to count for that bin. It takes time in proportion to the known bins.
pub fn Tuner.drop_bin(edit self, bin: Bin) -> Bool {
  spec before = old self
  spec was_valid = before.is_valid()

  claim if was_valid {
    result == (before.bins().has(bin) and bin != before.current())
  }

  claim if not result { identical(self, before) }
  claim identical(@options, before.options) and @proposals == before.proposals
  claim @forced_moves == before.forced_moves and @inverse_step == before.inverse_step
  claim if was_valid { @current() == before.current() }
  claim if was_valid {
    every other: Bin {
      other == bin
        or (@visits(other) == before.visits(other)
          and identical(@penalty_or_guess(other), before.penalty_or_guess(other)))
    }
  }

  claim if result {
    @bins() == before.bins().filter(other => other != bin)
      and @visits(bin) == 0
      and @penalty(bin) is none
  }

  claim if result and before.tallies.position(bin) is some(at) {
    @bins() == before.bins().without(at)
      and identical(@tallies.values(), before.tallies.values().without(at))
      and @position == before.position - Int(at < before.position)
  }

  // The test and the tours have a place for each bin that's left, and for no other.
  claim if was_valid and result {
    @histogram.counts.size == before.bins().size - 1 and @tours.waits.size == before.bins().size - 1
  }

  claim if was_valid and result {
    not @is_settled()
      and not @has_passed_since_disruption
      and @longest_tour() == 0
      and @tours.under_way == []
      and every other: Bin {
        @test_visits(other) == 0 and @visits_since_cutoff(other) == 0
      }
  }

  position = @tallies.position(bin) else return false
  if position == @position { return false }

  visits = @tallies.value_at(position).visits
  @dropped_visits = Size.of(@dropped_visits + visits) else unreachable()
  @proposals_at_last_drop = @proposals
  @tallies.retain((other, _) => other != bin)
  prove identical(@tallies.entry_list(), before.tallies.entry_list().without(position)) by {
    filter_drops_one(before.tallies.entry_list(), position, entry => entry.key != bin)
  }

  prove @tallies.keys() == before.bins().without(position)
  prove identical(@tallies.values(), before.tallies.values().without(position))
  prove if was_valid { @visits_add_up() }
  proof filter_drops_one(before.bins(), position, other => other != bin)
  @tallies_at_cutoff = proof_only(@tallies)
  if position < @position { @position -= 1 }

  if @histogram.counts.size <= 1 or @tours.is_missing.size <= 1 { unreachable() }
  @histogram.drop_bin()
  @tours.drop_bin()
  @has_passed_since_disruption = false
  true
}

// These helpers are inline so that the prover follows `propose` through all of them.

// Returns the bin's position.
inline fn Tuner.find_or_discover(edit self, bin: Bin) -> Size {
  if @tallies.position(bin) is some(position) { return position }
  @disrupt_test()

  // A new bin starts level with the one that it was found from. At 0, it would hold the walk until
  // its penalty had caught up.
  if @position >= @tallies.size { unreachable() }
  penalty = @tallies.value_at(@position).penalty
  @tallies[bin] = Tally { penalty, visits: 0 }
  @tours.add_bin()
  @histogram.add_bin()
  @tallies.size - 1
}

// Forced moves ignore the penalties, so they can make the visits even while those are wrong.
inline fn Tuner.record_forced_move(edit self) {
  @disrupt_test()
  @forced_moves += 1
  @tallies_at_cutoff = proof_only(@tallies)
}

inline fn Tuner.disrupt_test(edit self) {
  @histogram.restart()
  @has_passed_since_disruption = false
}

inline fn Tuner.visit_current(edit self) {
  @proposals += 1
  if @inverse_step == 0 { unreachable() }
  edit tally = @tallies.value_at(@position)
  tally.penalty = Penalty.of(tally.penalty + penalties.of_step(@inverse_step)) else unreachable()
  tally.visits += 1
  if @position >= @histogram.counts.size or @position >= @tours.is_missing.size { unreachable() }
  @histogram.add_visit(@position)
  @tours.add_visit(@position)
}

inline fn Tuner.shrink_step_if_even(edit self) {
  // With a fixed minimum, the step could shrink faster than it corrects the penalties.
  min_visits = max(@options.min_visits, @inverse_step)
  if not @histogram.passes_test(@options.evenness_percent, min_visits) { return }

  @inverse_step = Size.of(2 * @inverse_step) else unreachable()
  @histogram.restart()
  @has_passed_since_disruption = true
}

// The penalty that the next visit adds to its bin.
pub fn Tuner.step(self) -> F64 {
  claim if @is_valid() { 0.0 < result <= 1.0 and result == 1.0 / F64(@inverse_step) }

  1.0 / F64(@inverse_step)
}

// Whether the evenness test has passed since the last discovery, forced move or drop, and the step
// is down to both `final_step` and known bins / (25 * `longest_tour`). Tuning may go on after that,
// and any of those three or a longer tour can unsettle it. A walk never settles if it can't return
// to some known bin, or restarts more often than the test can pass, so give the loop a budget too.
pub fn Tuner.is_settled(self) -> Bool {
  claim result
    == (@has_passed_since_disruption and @step() <= @options.final_step and @is_step_fine_enough())

  // No bin has been waiting for long enough to raise the mean penalty by over 0.08, at this step.
  claim if @is_valid() and result {
    every wait in @tours.waits { 100 * wait <= 8 * @tallies.size * @inverse_step }
  }

  // A walk can't settle on the strength of where its forced moves put it.
  claim if @is_valid() and result { @has_enough_visits_since_cutoff() }

  @has_passed_since_disruption
    and @step() <= @options.final_step
    and tours_per_unit_penalty * @tours.longest <= i128(@tallies.size) * @inverse_step
}

// The most proposals that any tour since the last drop has taken, including the one that's under
// way. A tour lasts until every known bin has had a visit, and then the next one begins.
pub fn Tuner.longest_tour(self) -> Size { @tours.longest }

// How common each visited bin naturally is. Until tuning is settled, these can be wrong by any
// factor. A bin with no visits is left out, since its penalty is still a guess.
pub fn Tuner.estimates(self) -> Map<Bin, Estimate> {
  claim every bin: Bin { result.has(bin) == (@visits(bin) > 0) }
  claim shares.are_from_logs(
    result.values(),
    result.keys().map(bin => penalties.difference(@penalty_or_guess(bin), @largest_penalty())),
  )

  largest = @largest_penalty()
  visited = @tallies.filter((_, tally) => tally.visits > 0)
  logs = visited.map((bin, tally) => (bin, penalties.difference(tally.penalty, largest)))
  spec bins = logs.map(pair => pair.0)
  prove every bin, tally in visited { identical(@tallies.get(bin), some(tally)) }
  prove bins == visited.keys()
  prove every bin: Bin { bins.has(bin) == (@visits(bin) > 0) }
  prove identical(
    logs.map(pair => pair.1),
    bins.map(bin => penalties.difference(@penalty_or_guess(bin), largest)),
  )
  prove logs.all_distinct(pair => pair.0)
  shares.from_logs(logs)
}

// Returns weights for a final run, which further tuning doesn't affect. The commonest bin has a log
// weight of 0, and rarer ones have more. Until tuning is settled, they can trap a run in one bin.
pub fn Tuner.freeze(self) -> Weights<Bin> {
  claim never panics except [unreachable]
  claim if @is_valid() { unreachable never called }
  claim result.is_valid() and result.log_weights.keys() == @bins()

  // Each log weight is how far the bin's penalty is below the largest.
  claim any _, commonest in @tallies {
    every bin, tally in @tallies {
      tally.penalty <= commonest.penalty
        and result.log_weight(bin) == penalties.difference(commonest.penalty, tally.penalty)
    }
  }

  // No bin is favored over a rarer one.
  claim every bin, tally in @tallies {
    every other, other_tally in @tallies {
      if tally.penalty <= other_tally.penalty { result.log_weight(bin) >= result.log_weight(other) }
    }
  }

  // A bin that tuning never saw can't trap the walk, since it's level with the least favored one.
  claim any bin, _ in @tallies { result.log_weight(bin) == 0.0 }
  claim every bin: Bin {
    if @tallies.has(bin) { result.log_weight(bin) >= 0.0 } else { result.log_weight(bin) == 0.0 }
  }

  largest = @largest_penalty()
  log_weights = Map.of(
    @tallies.entry_list(),
    entry => (entry.key, penalties.difference(largest, entry.value.penalty)),
  )
  prove every bin, tally in @tallies {
    identical(log_weights.get(bin), some(penalties.to_float(largest - tally.penalty)))
  }

  prove every bin, tally in @tallies {
    every other, other_tally in @tallies {
      if tally.penalty <= other_tally.penalty { log_weights[bin] >= log_weights[other] }
    }
  } by {
    penalties.to_float_keeps_order(largest - other_tally.penalty, largest - tally.penalty)
  }

  Weights.new(log_weights) catch _ { panic("a difference of penalties is finite") }
}

fn Tuner.largest_penalty(self) -> Penalty {
  claim every _, tally in @tallies { tally.penalty <= result }
  claim any _, tally in @tallies { tally.penalty == result }

  @tallies.map((_, tally) => tally.penalty).max() else unreachable()
}

// The bin that the walk is in.
pub fn Tuner.current(self) -> Bin {
  claim if @is_valid() { unreachable never called }

  if @position >= @tallies.size { unreachable() }
  @tallies.key_at(@position)
}

// The known bins, in the order of their discovery.
pub fn Tuner.bins(self) -> List<Bin> { @tallies.keys() }

// A bin's visits since it was discovered, or 0 if it isn't known.
pub fn Tuner.visits(self, bin: Bin) -> Size { @tallies.get(bin)?.visits else 0 }

// A bin's visits since the evenness test last restarted. If tuning doesn't settle, these show which
// bins hold it up. A pass, a discovery, a forced move or a drop sets them all to 0, so list the
// stuck bins before you drop any.
pub fn Tuner.test_visits(self, bin: Bin) -> Size {
  claim if @is_valid() { unreachable never called }

  position = @tallies.position(bin) else return 0
  @histogram.counts.get(position) else unreachable()
}

// A bin's penalty, rounded to a float, or none if it isn't known. Only the differences between
// penalties matter, and `freeze` gives those more exactly.
pub fn Tuner.penalty(self, bin: Bin) -> F64? {
  claim (result is not none) == @bins().has(bin)
  claim if result is some(penalty) { penalty == penalties.to_float(@penalty_or_guess(bin)) }

  tally = try @tallies.get(bin)
  penalties.to_float(tally.penalty)
}

// Returns bytes for `load`. It can only fail if the bin's type contains itself.
pub fn Tuner.save<Bin: Key + Copy + Owned + Bytes<Anywhere>>(self) -> List<u8> fails TooDeep {
  packing.pack(:tuner, @bins(), @to_saved())
}

// Returns a tuner that goes on exactly as the one that was saved would have.
pub fn Tuner.load<Bin: Key + Copy + Owned + Bytes<Anywhere>>(save: [u8]) -> Tuner<Bin>
    fails InvalidSave {
  (bins, saved) = packing.unpack<List<Bin>, SavedTuner>(:tuner, save)
  saved.to_tuner(bins) else fail :inconsistent
}

// The claims above are written in these terms.

spec fn Tuner.has_place_for_each_bin(self) -> Bool {
  @histogram.counts.size == @tallies.size
    and @tours.waits.size == @tallies.size
    and @position < @tallies.size
}

spec fn Tuner.tour_awaits_only_unvisited_bins(self) -> Bool {
  every position in 0..@tallies.size {
    @tours.under_way.has(position) or @has_gone_unvisited(position, @tours.under_way.size)
  }
}

spec fn Tuner.visits_add_up(self) -> Bool {
  @proposals == @dropped_visits + @tallies.values().sum(tally => tally.visits)
}

// However long the walk idles, the step is never less than 1 / (proposals + 1). A power of two
// keeps it exact.
spec fn Tuner.has_sound_step(self) -> Bool {
  1 <= @inverse_step <= 1 + @proposals - @histogram.counts.sum() and @inverse_step.is_power_of_two()
}

// This keeps each penalty from overflowing.
spec fn Tuner.has_bounded_penalties(self) -> Bool {
  every _, tally in @tallies { tally.penalty <= @proposals * penalties.one }
}

// No visit from before the cutoff counts toward the test that's under way.
spec fn Tuner.tests_only_visits_since_cutoff(self) -> Bool {
  every bin: Bin { @test_visits(bin) <= @visits_since_cutoff(bin) }
}

// A bin that isn't known yet would start level with the current one.
spec fn Tuner.penalty_or_guess(self, bin: Bin) -> Penalty {
  @tallies.get(bin)?.penalty else @tallies.value_at(@position).penalty
}

// The current bin has gained one visit, and no other has gained any.
spec fn Tuner.has_one_more_visit_than(self, before: Tuner<Bin>) -> Bool {
  @proposals == before.proposals + 1
    and every bin: Bin { @visits(bin) == before.visits(bin) + Int(bin == @current()) }
}

// The current bin's penalty has grown by one step, and no other has changed.
spec fn Tuner.has_one_more_penalty_than(self, before: Tuner<Bin>) -> Bool {
  every bin: Bin {
    if @tallies.get(bin) is some(tally) {
      rise = tally.penalty - before.penalty_or_guess(bin)
      rise == if bin == @current() { penalties.of_step(before.inverse_step) } else { 0 }
    }
  }
}

// The current bin's wait is over, and each other bin has waited for one more proposal.
spec fn Tuner.has_waited_one_more_than(self, before: Tuner<Bin>) -> Bool {
  every position, wait in @tours.waits {
    wait == if position == @position { 0 } else { (before.tours.waits.get(position) else 0) + 1 }
  }
}

// The bin had no visit in the last `proposals` proposals.
spec fn Tuner.has_gone_unvisited(self, position: Int, proposals: Int) -> Bool {
  @tours.waits[position] >= proposals or @tallies.values()[position].visits == 0
}

// A bin's visits since the last drop or forced move, including that move's own, or else all told.
spec fn Tuner.visits_since_cutoff(self, bin: Bin) -> Int {
  @visits(bin) - (@tallies_at_cutoff.get(bin)?.visits else 0)
}

// Since the cutoff, every known bin has had as many visits as a pass at the previous step needs.
spec fn Tuner.has_enough_visits_since_cutoff(self) -> Bool {
  every bin, _ in @tallies {
    @visits_since_cutoff(bin) >= max(@options.min_visits, @inverse_step / 2)
  }
}

// The step is at most known bins / (25 * the longest tour).
spec fn Tuner.is_step_fine_enough(self) -> Bool {
  25 * @longest_tour() <= @tallies.size * @inverse_step
}

// The test has judged the visits so far, or only the latest after a discovery or a forced move. If
// they were even, the step has halved and the test has restarted. Otherwise the step is the same.
spec fn Tuner.has_tested_visit(self, before: Tuner<Bin>, disrupts: Bool) -> Bool {
  judged = @judged_visits(before, disrupts)
  min_visits = max(@options.min_visits, before.inverse_step)
  if evenness.is_even(judged, @options.evenness_percent, min_visits) {
    @inverse_step == 2 * before.inverse_step and every count in @histogram.counts { count == 0 }
  } else {
    @inverse_step == before.inverse_step and @histogram.counts == judged
  }
}

spec fn Tuner.judged_visits(self, before: Tuner<Bin>, disrupts: Bool) -> [Int] {
  range_list(0, @tallies.size).map(position => {
    earlier = if disrupts { 0 } else { before.histogram.counts.get(position) else 0 }
    earlier + Int(position == @position)
  })
}

proof fn filter_drops_one<T: Exact>(items: [T], at: Int, keeps: fn(T) -> Bool) {
  require 0 <= at < items.size and every other, item in items { keeps(item) == (other != at) }

  claim identical(items.filter(keeps), items.without(at))
}
