// Shows that every tuner's save passes loading's checks. A new tuner's does, and each call that
// changes a tuner leaves it so.

part of flatwalk

internal spec fn Tuner.has_consistent_save(self) -> Bool {
  @is_valid() and @to_saved().is_consistent()
}

internal fn starts_consistent<Bin: Key + Copy + Owned>(start: Bin, options: Options) -> Tuner<Bin> {
  claim result.has_consistent_save()

  Tuner.new(start, options)
}

internal fn adding_stays_consistent<Bin: Key + Copy + Owned>(edit tuner: Tuner<Bin>, bin: Bin) {
  claim if (old tuner).has_consistent_save() { tuner.has_consistent_save() }

  before = tuner.to_saved()
  add_to(edit tuner, bin)
  after = tuner.to_saved()
  prove if before.is_consistent() and after.has_added(before) { after.is_consistent() } by {
    adding_keeps_rules(before, after)
  }
}

internal fn dropping_stays_consistent<Bin: Key + Copy + Owned>(edit tuner: Tuner<Bin>, bin: Bin) {
  claim if (old tuner).has_consistent_save() { tuner.has_consistent_save() }

  before = tuner.to_saved()
  spec at = tuner.tallies.position(bin) else 0
  was_dropped = drop_from(edit tuner, bin)
  after = tuner.to_saved()
  prove if (old tuner).has_consistent_save() and was_dropped { after.is_consistent() } by {
    dropping_keeps_rules(before, after, at)
  }
}

internal fn proposing_stays_consistent<Bin: Key + Copy + Owned>(
  edit tuner: Tuner<Bin>,
  to: Bin,
  random: F64,
  log_ratio: F64,
) -> Bool fails InvalidProposal {
  claim if (old tuner).has_consistent_save() { tuner.has_consistent_save() }

  before = tuner.to_saved()
  spec disrupts = tuner.is_disrupted_by(to, log_ratio)
  is_accepted = propose_to(edit tuner, to, random, log_ratio)
  after = tuner.to_saved()
  prove tours.is_possible(tuner.tours.longest, tuner.tours.length, tuner.tours.is_missing)
  prove if (old tuner).has_consistent_save() { after.is_consistent() } by {
    visit_keeps_penalty_rules(before, after, disrupts)
    visit_keeps_test_rules(before, after, disrupts)
    visit_keeps_disruption_rules(before, after, disrupts)
    visit_keeps_tour_rules(before, after, disrupts)
    visit_keeps_oldest_bin_rules(before, after, disrupts)
  }

  is_accepted
}

// The lemmas, which take the rules of save_checks.stet in turn.

proof fn adding_keeps_rules(before: SavedTuner, after: SavedTuner) {
  require before.is_consistent() and after.has_added(before)

  claim after.keeps_penalty_rules() and after.keeps_test_rules() and after.keeps_disruption_rules()
  claim after.keeps_tour_rules() and after.keeps_position_rules() and after.keeps_oldest_bin_rules()
}

proof fn dropping_keeps_rules(before: SavedTuner, after: SavedTuner, at: Int) {
  require before.is_consistent() and after.has_dropped(before, at)

  claim after.keeps_penalty_rules() and after.keeps_test_rules() and after.keeps_disruption_rules()
  claim after.keeps_tour_rules() and after.keeps_position_rules() and after.keeps_oldest_bin_rules()
}

proof fn visit_keeps_penalty_rules(before: SavedTuner, after: SavedTuner, disrupts: Bool) {
  require before.keeps_penalty_rules() and after.follows(before, disrupts)

  claim after.keeps_penalty_rules()

  prove every at in 0..after.tallies.size {
    penalties.is_from_visits(after.penalty_at(at), after.visits_at(at), after.inverse_step)
  } by {
    prove penalties.is_from_visits(before.penalty_at(at), before.visits_at(at), before.inverse_step)
    penalties.halving_keeps_whole_steps(
      after.penalty_at(at),
      after.visits_at(at),
      before.inverse_step,
    )
  }
}

proof fn visit_keeps_test_rules(before: SavedTuner, after: SavedTuner, disrupts: Bool) {
  require before.keeps_test_rules() and after.follows(before, disrupts)
  require after.inverse_step <= 1 + after.proposals - after.test_visits.sum()

  claim after.keeps_test_rules()
}

proof fn visit_keeps_disruption_rules(before: SavedTuner, after: SavedTuner, disrupts: Bool) {
  require before.keeps_disruption_rules() and after.follows(before, disrupts)
  require after.forced_moves <= if disrupts { after.proposals } else { before.forced_moves }

  claim after.keeps_disruption_rules()

  judged = after.judged_visits(before, disrupts)
  earlier = if disrupts {
    range_list(0, after.tallies.size).map(_ => 0)
  } else {
    before.test_visits.map(count => Int(count))
  }

  prove judged == earlier.with_item_at(after.position, earlier[after.position] + 1)
  prove judged.sum() == 1 + if disrupts { 0 } else { before.test_visits.sum() }
  if before.would_pass(judged) {
    prove judged.sum() >= judged.size * max(before.options.min_visits, before.inverse_step)
  }
}

proof fn visit_keeps_tour_rules(before: SavedTuner, after: SavedTuner, disrupts: Bool) {
  require before.keeps_tour_rules() and after.follows(before, disrupts)
  require before.tour_length <= before.longest_tour
  require tours.is_possible(before.longest_tour, before.tour_length, before.is_missing_from_tour)

  claim after.keeps_tour_rules() and after.keeps_position_rules()

  if every at in 0..after.tallies.size { before.is_seen(at) or at == after.position } {
    only_one_missing(before.is_missing_from_tour, after.position)
  } else {
    seen_visits_grow(before, after, after.tallies.size)
    prove after.tour_length <= after.visits_to_seen_before(after.tallies.size)
  }
}

proof fn visit_keeps_oldest_bin_rules(before: SavedTuner, after: SavedTuner, disrupts: Bool) {
  require before.is_consistent() and after.follows(before, disrupts)

  claim after.keeps_oldest_bin_rules()
}

proof fn only_one_missing(is_missing: [Bool], only: Int) {
  require every at, is_awaited in is_missing { at == only or not is_awaited }

  claim is_missing.count(is_awaited => is_awaited) <= Int(only < is_missing.size)

  if not is_missing.is_empty() { only_one_missing(is_missing[..is_missing.size - 1], only) }
}

proof fn seen_visits_grow(before: SavedTuner, after: SavedTuner, end: Int) {
  require every at in 0..end {
    after.visits_at(at) >= before.visits_at(at) and (after.is_seen(at) or not before.is_seen(at))
  }

  claim {
    at = after.position
    has_new_visit = at < end and after.is_seen(at) and after.visits_at(at) > before.visits_at(at)
    after.visits_to_seen_before(end) >= before.visits_to_seen_before(end) + Int(has_new_visit)
  }

  if end > 0 { seen_visits_grow(before, after, end - 1) }
}
