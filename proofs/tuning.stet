// The lemmas that tuner.stet's proofs need.

part of flatwalk

proof fn rules_do_no_harm<Bin: Key + Copy + Owned>(
  before: Tuner<Bin>,
  after: Tuner<Bin>,
  to: Bin,
  log_ratio: F64,
  is_accepted: Bool,
) {
  spec disrupts = before.is_disrupted_by(to, log_ratio)

  require before.is_valid() and after.is_valid()
  require after.has_moved(before, to, log_ratio, is_accepted)
  require after.has_counted_proposal(before, log_ratio)
  require after.has_counted_from_disruption(before, disrupts)
  require after.has_one_more_penalty_than(before)
  require after.has_tested_visit(before, disrupts)
  require after.has_toured_visit(before)

  claim after.has_done_no_harm(before, disrupts)

  prove any position in 0..before.tallies.size {
    before.has_gone_unvisited(position, before.tours.under_way.size)
  }

  prove after.has_lost_no_visit_to_rounding(before)
  prove after.has_longer_tour_only_after_wait(before)
  prove after.shows_visits_since_restart(before, disrupts)
}

proof fn retain_drops_one<Bin: Key + Copy + Owned>(
  before: Map<Bin, Tally>,
  after: Map<Bin, Tally>,
  bin: Bin,
  at: Int,
) {
  require before.position(bin) == at
  require identical(after.entry_list(), before.entry_list().filter(entry => entry.key != bin))

  claim after.keys() == before.keys().without(at)
  claim after.keys() == before.keys().filter(other => other != bin)
  claim identical(after.values(), before.values().without(at))
  claim every other: Bin {
    other == bin or identical(after.get(other), before.get(other))
  }

  claim after.values().sum(tally => tally.visits) + before.values()[at].visits
    == before.values().sum(tally => tally.visits)

  filter_drops_one(before.entry_list(), at, entry => entry.key != bin)
  filter_drops_one(before.keys(), at, other => other != bin)
}

proof fn filter_drops_one<T: Exact>(items: [T], at: Int, keeps: fn(T) -> Bool) {
  require 0 <= at < items.size and every other, item in items { keeps(item) == (other != at) }

  claim identical(items.filter(keeps), items.without(at))
}
