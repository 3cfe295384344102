// Shows that every tuner's save passes loading's checks, and that a save holds all that matters.

part of flatwalk

// Every tuner's save is consistent, since each way to make or change a tuner leaves it so.

internal fn starts_consistent<Bin: Key + Copy + Owned>(start: Bin, options: Options) -> Tuner<Bin> {
  claim result.has_consistent_save()

  Tuner.new(start, options)
}

internal fn adding_stays_consistent<Bin: Key + Copy + Owned>(edit tuner: Tuner<Bin>, bin: Bin) {
  claim if (old tuner).has_consistent_save() { tuner.has_consistent_save() }
  claim if (old tuner).tallies.has(bin) {
    identical(tuner, old tuner)
  } else if (old tuner).is_valid() {
    tuner.is_valid()
      and tuner.bins() == (old tuner).bins() + [bin]
      and tuner.to_saved().has_added((old tuner).to_saved())
  }

  before = tuner.to_saved()
  tuner.add_bin(bin)
  after = tuner.to_saved()
  prove if (old tuner).is_valid() and not (old tuner).tallies.has(bin) { after.has_added(before) }
  prove if before.is_consistent() and after.has_added(before) { after.is_consistent() } by {
    adding_keeps_rules(before, after)
  }
}

internal fn dropping_stays_consistent<Bin: Key + Copy + Owned>(
  edit tuner: Tuner<Bin>,
  bin: Bin,
) -> Bool {
  spec earlier = old tuner
  spec at = earlier.tallies.position(bin) else 0

  claim if earlier.has_consistent_save() { tuner.has_consistent_save() }
  claim if earlier.is_valid() {
    result == (earlier.tallies.has(bin) and bin != earlier.current())
  }

  claim if not result {
    identical(tuner, earlier)
  } else if earlier.is_valid() {
    tuner.is_valid()
      and tuner.bins() == earlier.bins().without(at)
      and tuner.to_saved().has_dropped(earlier.to_saved(), at)
  }

  before = tuner.to_saved()
  was_dropped = tuner.drop_bin(bin)
  after = tuner.to_saved()
  prove if earlier.is_valid() and was_dropped { after.has_dropped(before, at) }
  prove if earlier.has_consistent_save() and was_dropped { after.is_consistent() } by {
    dropping_keeps_rules(before, after, at)
  }

  was_dropped
}

internal fn proposing_stays_consistent<Bin: Key + Copy + Owned>(
  edit tuner: Tuner<Bin>,
  to: Bin,
  random: F64,
  log_ratio: F64,
) -> Bool fails InvalidProposal {
  claim if (old tuner).has_consistent_save() { tuner.has_consistent_save() }

  before = tuner.to_saved()
  spec disrupts = tuner.is_disrupted_by(to, log_ratio)
  is_accepted = propose_to(edit tuner, to, random, log_ratio)
  after = tuner.to_saved()
  prove tours.is_possible(tuner.tours.longest, tuner.tours.length, tuner.tours.is_missing)
  prove if (old tuner).has_consistent_save() { after.is_consistent() } by {
    visit_keeps_penalty_rules(before, after, disrupts)
    visit_keeps_test_rules(before, after, disrupts)
    visit_keeps_disruption_rules(before, after, disrupts)
    visit_keeps_tour_rules(before, after, disrupts)
    visit_keeps_oldest_bin_rules(before, after, disrupts)
  }

  is_accepted
}

// Twins are tuners with the same save. They give the same answers, and stay twins after any call.

internal fn twins_propose_alike<Bin: Key + Copy + Owned>(
  edit a: Tuner<Bin>,
  edit b: Tuner<Bin>,
  to: Bin,
  random: F64,
  log_ratio: F64,
) -> Bool fails InvalidProposal {
  claim if (old a).is_twin_of(old b) {
    a.is_twin_of(b) and if succeeds { result }
  }

  (a_before, b_before) = (a.to_saved(), b.to_saved())
  a_accepts = propose_to(edit a, to, random, log_ratio)
  b_accepts = propose_to(edit b, to, random, log_ratio)
  (a_after, b_after) = (a.to_saved(), b.to_saved())
  prove if (old a).is_twin_of(old b) { a_accepts == b_accepts and a.is_twin_of(b) } by {
    twins_move_alike(old a, old b, a, b, to, random, log_ratio, a_accepts, b_accepts)
    only_one_follows(a_before, b_before, a_after, b_after, (old a).is_disrupted_by(to, log_ratio))
  }

  a_accepts == b_accepts
}

internal fn twins_add_alike<Bin: Key + Copy + Owned>(
  edit a: Tuner<Bin>,
  edit b: Tuner<Bin>,
  bin: Bin,
) {
  claim if (old a).is_twin_of(old b) { a.is_twin_of(b) }

  adding_stays_consistent(edit a, bin)
  adding_stays_consistent(edit b, bin)
}

internal fn twins_drop_alike<Bin: Key + Copy + Owned>(
  edit a: Tuner<Bin>,
  edit b: Tuner<Bin>,
  bin: Bin,
) -> Bool {
  claim if (old a).is_twin_of(old b) { a.is_twin_of(b) and result }

  proof twins_have_same_tallies(a, b)
  dropping_stays_consistent(edit a, bin) == dropping_stays_consistent(edit b, bin)
}

internal proof fn twins_answer_alike<Bin: Key + Copy + Owned>(
  a: Tuner<Bin>,
  b: Tuner<Bin>,
  bin: Bin,
) {
  require a.is_twin_of(b)

  claim identical(a.options, b.options)
    and a.proposals == b.proposals
    and a.forced_moves == b.forced_moves
  claim a.current() == b.current() and a.bins() == b.bins() and a.longest_tour() == b.longest_tour()
  claim a.step() == b.step() and a.is_settled() == b.is_settled()
  claim a.visits(bin) == b.visits(bin) and a.test_visits(bin) == b.test_visits(bin)
  claim a.penalty(bin) == b.penalty(bin)
  claim if a.freeze() returns a_weights and b.freeze() returns b_weights {
    a_weights.log_weight(bin) == b_weights.log_weight(bin)
  }

  claim identical(a.estimates().entry_list(), b.estimates().entry_list())

  twins_have_same_tallies(a, b)
}

proof fn twins_have_same_tallies<Bin: Key + Copy + Owned>(a: Tuner<Bin>, b: Tuner<Bin>) {
  claim if a.is_twin_of(b) { identical(a.tallies, b.tallies) }

  maps_go_by_entries()
}

// This says what `propose` does to a save.
fn propose_to<Bin: Key + Copy + Owned>(
  edit tuner: Tuner<Bin>,
  to: Bin,
  random: F64,
  log_ratio: F64,
) -> Bool fails InvalidProposal {
  spec before = old tuner
  spec was_valid = before.is_valid()
  spec disrupts = before.is_disrupted_by(to, log_ratio)

  claim if fails { identical(tuner, before) }
  claim succeeds == acceptance.are_good_numbers(random, log_ratio)
  claim if was_valid and succeeds {
    tuner.is_valid() and tuner.has_decided(before, to, random, log_ratio, result)
  }

  claim if succeeds {
    tuner.forced_moves == before.forced_moves + Int(log_ratio == F64.infinity())
  }

  claim if was_valid and succeeds { tuner.to_saved().has_tallied_visit(before.to_saved()) }
  claim if was_valid and succeeds {
    tuner.to_saved().has_tested_visit(before.to_saved(), disrupts)
  }

  claim if was_valid and succeeds { tuner.to_saved().has_toured_visit(before.to_saved()) }
  claim if was_valid and succeeds { tuner.to_saved().follows(before.to_saved(), disrupts) }

  is_accepted = tuner.propose(to, random, log_ratio)

  proof if was_valid {
    // These two steps keep the search short, since `propose` speaks of bins, and a save of
    // positions.
    prove every at in 0..tuner.tallies.size {
      bin = tuner.tallies.key_at(at)
      identical(tuner.tallies.get(bin), some(tuner.tallies.values()[at]))
        and (bin == tuner.current()) == (at == tuner.position)
    }

    prove every at in 0..tuner.tallies.size {
      identical(before.tallies.get(tuner.tallies.key_at(at)), before.tallies.values().get(at))
    }

    prove every at in 0..tuner.tallies.size {
      (before.tours.under_way + [tuner.position]).has(at)
        == (before.tours.is_missing.get(at) == false or at == tuner.position)
    }

    prove every at in 0..tuner.tallies.size {
      tuner.tours.is_missing[at] == not tuner.tours.under_way.has(at)
    }

    spec is_complete = every at in 0..tuner.tallies.size {
      before.tours.is_missing.get(at) == false or at == tuner.position
    }

    prove tuner.tours.under_way
      == if is_complete { [] } else { before.tours.under_way + [tuner.position] }
    prove every at in 0..tuner.tallies.size {
      tuner.tours.is_missing[at]
        == (is_complete or not (before.tours.is_missing.get(at) == false or at == tuner.position))
    }
  }

  is_accepted
}

internal spec fn Tuner.has_consistent_save(self) -> Bool {
  @is_valid() and @to_saved().is_consistent()
}

internal spec fn Tuner.is_twin_of(self, other: Tuner<Bin>) -> Bool {
  @is_valid()
    and other.is_valid()
    and @bins() == other.bins()
    and identical(@to_saved(), other.to_saved())
}

spec fn Tuner.has_decided(
  self,
  before: Tuner<Bin>,
  to: Bin,
  random: F64,
  log_ratio: F64,
  is_accepted: Bool,
) -> Bool {
  opaque

  is_accepted == before.would_accept(to, random, log_ratio)
    and @has_moved(before, to, log_ratio, is_accepted)
}

spec fn SavedTuner.has_added(self, before: SavedTuner) -> Bool {
  @tallies.size == before.tallies.size + 1
    and @has_matching_sizes()
    and before.has_matching_sizes()
    and identical(self, SavedTuner {
      ..before,
      tallies: @tallies,
      test_visits: @test_visits,
      is_missing_from_tour: @is_missing_from_tour,
      has_passed_since_disruption: false,
    })
    and @is_missing_from_tour == before.is_missing_from_tour + [true]
    and every at in 0..@tallies.size {
      @visits_at(at) == before.visits_at(at)
        and @penalty_at(at) == before.penalty_at(at)
        and @test_visits[at] == 0
    }
}

spec fn SavedTuner.has_dropped(self, before: SavedTuner, at: Int) -> Bool {
  0 <= at < before.tallies.size
    and at != before.position
    and @has_matching_sizes()
    and before.has_matching_sizes()
    and identical(self, SavedTuner {
      ..before,
      tallies: @tallies,
      test_visits: @test_visits,
      longest_tour: 0,
      tour_length: 0,
      is_missing_from_tour: @is_missing_from_tour,
      position: @position,
      has_passed_since_disruption: false,
      dropped_visits: @dropped_visits,
      proposals_at_last_drop: before.proposals,
    })
    and identical(@tallies, before.tallies.without(at))
    and @position == before.position - Int(at < before.position)
    and @dropped_visits == before.dropped_visits + before.visits_at(at)
    and every other in 0..@tallies.size {
      @test_visits[other] == 0 and @is_missing_from_tour[other]
    }
}

// One proposal takes `before` to `self`, if it leaves the walk at `position`, with these bins.
spec fn SavedTuner.follows(self, before: SavedTuner, disrupts: Bool) -> Bool {
  @has_matching_sizes()
    and before.has_matching_sizes()
    and (@tallies.size == before.tallies.size
      or (disrupts and @tallies.size == before.tallies.size + 1))
    and identical(@options, before.options)
    and @proposals == before.proposals + 1
    and @dropped_visits == before.dropped_visits
    and @proposals_at_last_drop == before.proposals_at_last_drop
    and @has_tallied_visit(before)
    and @has_tested_visit(before, disrupts)
    and @has_toured_visit(before)
}

spec fn SavedTuner.has_tallied_visit(self, before: SavedTuner) -> Bool {
  before.inverse_step > 0 and every at in 0..@tallies.size {
    @visits_at(at) == before.visits_at(at) + Int(at == @position)
      and @penalty_at(at)
        == before.penalty_at(at)
          + if at == @position { penalties.one / before.inverse_step } else { 0 }
  }
}

spec fn SavedTuner.has_tested_visit(self, before: SavedTuner, disrupts: Bool) -> Bool {
  judged = @judged_visits(before, disrupts)
  if before.would_pass(judged) {
    @inverse_step == 2 * before.inverse_step
      and @has_passed_since_disruption
      and every count in @test_visits { count == 0 }
  } else {
    @inverse_step == before.inverse_step
      and @test_visits == judged
      and @has_passed_since_disruption == (before.has_passed_since_disruption and not disrupts)
  }
}

spec fn SavedTuner.judged_visits(self, before: SavedTuner, disrupts: Bool) -> [Int] {
  range_list(0, @tallies.size).map(position => {
    earlier = if disrupts { 0 } else { before.test_visits.get(position) else 0 }
    earlier + Int(position == @position)
  })
}

spec fn SavedTuner.has_toured_visit(self, before: SavedTuner) -> Bool {
  is_complete = every at in 0..@tallies.size { before.is_seen(at) or at == @position }
  @longest_tour == max(before.longest_tour, before.tour_length + 1)
    and @tour_length == (if is_complete { 0 } else { before.tour_length + 1 })
    and every at in 0..@tallies.size {
      @is_seen(at) == (not is_complete and (before.is_seen(at) or at == @position))
    }
}

proof fn twins_move_alike<Bin: Key + Copy + Owned>(
  a_before: Tuner<Bin>,
  b_before: Tuner<Bin>,
  a: Tuner<Bin>,
  b: Tuner<Bin>,
  to: Bin,
  random: F64,
  log_ratio: F64,
  a_accepts: Bool,
  b_accepts: Bool,
) {
  require a_before.is_twin_of(b_before) and a.is_valid() and b.is_valid()
  require a.has_decided(a_before, to, random, log_ratio, a_accepts)
  require b.has_decided(b_before, to, random, log_ratio, b_accepts)

  claim a_accepts == b_accepts and a.bins() == b.bins() and a.position == b.position
  claim a_before.is_disrupted_by(to, log_ratio) == b_before.is_disrupted_by(to, log_ratio)

  twins_have_same_tallies(a_before, b_before)

  // These steps keep the search short.
  prove a_accepts == b_accepts and a_before.current() == b_before.current()
  prove a.bins() == b.bins() and a.current() == b.current()
  prove a.tallies.position(a.current()) == a.position
  prove b.tallies.position(b.current()) == b.position
}

proof fn only_one_follows(
  a_before: SavedTuner,
  b_before: SavedTuner,
  a: SavedTuner,
  b: SavedTuner,
  disrupts: Bool,
) {
  require identical(a_before, b_before)
    and a.follows(a_before, disrupts)
    and b.follows(b_before, disrupts)
  require a.tallies.size == b.tallies.size
    and a.position == b.position
    and a.forced_moves == b.forced_moves

  claim identical(a, b)
}

proof fn adding_keeps_rules(before: SavedTuner, after: SavedTuner) {
  require before.is_consistent() and after.has_added(before)

  claim after.keeps_penalty_rules() and after.keeps_test_rules() and after.keeps_disruption_rules()
  claim after.keeps_tour_rules() and after.keeps_position_rules() and after.keeps_oldest_bin_rules()
}

proof fn dropping_keeps_rules(before: SavedTuner, after: SavedTuner, at: Int) {
  require before.is_consistent() and after.has_dropped(before, at)

  claim after.keeps_penalty_rules() and after.keeps_test_rules() and after.keeps_disruption_rules()
  claim after.keeps_tour_rules() and after.keeps_position_rules() and after.keeps_oldest_bin_rules()
}

proof fn visit_keeps_penalty_rules(before: SavedTuner, after: SavedTuner, disrupts: Bool) {
  require before.keeps_penalty_rules() and after.follows(before, disrupts)

  claim after.keeps_penalty_rules()

  prove every at in 0..after.tallies.size {
    penalties.is_from_visits(after.penalty_at(at), after.visits_at(at), after.inverse_step)
  } by {
    prove penalties.is_from_visits(before.penalty_at(at), before.visits_at(at), before.inverse_step)
    penalties.halving_keeps_whole_steps(
      after.penalty_at(at),
      after.visits_at(at),
      before.inverse_step,
    )
  }
}

proof fn visit_keeps_test_rules(before: SavedTuner, after: SavedTuner, disrupts: Bool) {
  require before.keeps_test_rules() and after.follows(before, disrupts)
  require after.inverse_step <= 1 + after.proposals - after.test_visits.sum()

  claim after.keeps_test_rules()
}

proof fn visit_keeps_disruption_rules(before: SavedTuner, after: SavedTuner, disrupts: Bool) {
  require before.keeps_disruption_rules() and after.follows(before, disrupts)
  require after.forced_moves <= if disrupts { after.proposals } else { before.forced_moves }

  claim after.keeps_disruption_rules()

  judged = after.judged_visits(before, disrupts)
  earlier = if disrupts {
    range_list(0, after.tallies.size).map(_ => 0)
  } else {
    before.test_visits.map(count => Int(count))
  }

  prove judged == earlier.with_item_at(after.position, earlier[after.position] + 1)
  prove judged.sum() == 1 + if disrupts { 0 } else { before.test_visits.sum() }
  if before.would_pass(judged) {
    prove judged.sum() >= judged.size * max(before.options.min_visits, before.inverse_step)
  }
}

proof fn visit_keeps_tour_rules(before: SavedTuner, after: SavedTuner, disrupts: Bool) {
  require before.keeps_tour_rules() and after.follows(before, disrupts)
  require before.tour_length <= before.longest_tour
  require tours.is_possible(before.longest_tour, before.tour_length, before.is_missing_from_tour)

  claim after.keeps_tour_rules() and after.keeps_position_rules()

  if every at in 0..after.tallies.size { before.is_seen(at) or at == after.position } {
    only_one_missing(before.is_missing_from_tour, after.position)
  } else {
    seen_visits_grow(before, after, after.tallies.size)
    prove after.tour_length <= after.visits_to_seen_before(after.tallies.size)
  }
}

proof fn visit_keeps_oldest_bin_rules(before: SavedTuner, after: SavedTuner, disrupts: Bool) {
  require before.is_consistent() and after.follows(before, disrupts)

  claim after.keeps_oldest_bin_rules()
}

proof fn only_one_missing(is_missing: [Bool], only: Int) {
  require every at, is_awaited in is_missing { at == only or not is_awaited }

  claim is_missing.count(is_awaited => is_awaited) <= Int(only < is_missing.size)

  if not is_missing.is_empty() { only_one_missing(is_missing[..is_missing.size - 1], only) }
}

proof fn seen_visits_grow(before: SavedTuner, after: SavedTuner, end: Int) {
  require every at in 0..end {
    after.visits_at(at) >= before.visits_at(at) and (after.is_seen(at) or not before.is_seen(at))
  }

  claim {
    at = after.position
    has_new_visit = at < end and after.is_seen(at) and after.visits_at(at) > before.visits_at(at)
    after.visits_to_seen_before(end) >= before.visits_to_seen_before(end) + Int(has_new_visit)
  }

  if end > 0 { seen_visits_grow(before, after, end - 1) }
}
