// Shows that a save holds all that matters. Twins are tuners with the same save. They give the same
// answers, and stay twins after any call. proved.stet shows that a save loads as the tuner's twin.

part of flatwalk

internal spec fn Tuner.is_twin_of(self, other: Tuner<Bin>) -> Bool {
  @is_valid()
    and other.is_valid()
    and @bins() == other.bins()
    and identical(@to_saved(), other.to_saved())
}

internal fn twins_propose_alike<Bin: Key + Copy + Owned>(
  edit a: Tuner<Bin>,
  edit b: Tuner<Bin>,
  to: Bin,
  random: F64,
  log_ratio: F64,
) -> Bool fails InvalidProposal {
  claim if (old a).is_twin_of(old b) {
    a.is_twin_of(b) and if succeeds { result }
  }

  (a_before, b_before) = (a.to_saved(), b.to_saved())
  a_accepts = propose_to(edit a, to, random, log_ratio)
  b_accepts = propose_to(edit b, to, random, log_ratio)
  (a_after, b_after) = (a.to_saved(), b.to_saved())
  prove if (old a).is_twin_of(old b) { a_accepts == b_accepts and a.is_twin_of(b) } by {
    twins_move_alike(old a, old b, a, b, to, random, log_ratio, a_accepts, b_accepts)
    only_one_follows(a_before, b_before, a_after, b_after, (old a).is_disrupted_by(to, log_ratio))
  }

  a_accepts == b_accepts
}

internal fn twins_add_alike<Bin: Key + Copy + Owned>(
  edit a: Tuner<Bin>,
  edit b: Tuner<Bin>,
  bin: Bin,
) {
  claim if (old a).is_twin_of(old b) { a.is_twin_of(b) }

  add_to(edit a, bin)
  add_to(edit b, bin)
}

internal fn twins_drop_alike<Bin: Key + Copy + Owned>(
  edit a: Tuner<Bin>,
  edit b: Tuner<Bin>,
  bin: Bin,
) -> Bool {
  claim if (old a).is_twin_of(old b) { a.is_twin_of(b) and result }

  proof twins_have_same_tallies(a, b)
  drop_from(edit a, bin) == drop_from(edit b, bin)
}

internal proof fn twins_answer_alike<Bin: Key + Copy + Owned>(
  a: Tuner<Bin>,
  b: Tuner<Bin>,
  bin: Bin,
) {
  require a.is_twin_of(b)

  claim identical(a.options, b.options)
    and a.proposals == b.proposals
    and a.forced_moves == b.forced_moves
  claim a.current() == b.current() and a.bins() == b.bins() and a.longest_tour() == b.longest_tour()
  claim a.step() == b.step() and a.is_settled() == b.is_settled()
  claim a.visits(bin) == b.visits(bin) and a.test_visits(bin) == b.test_visits(bin)
  claim a.penalty(bin) == b.penalty(bin)
  claim if a.freeze() returns a_weights and b.freeze() returns b_weights {
    a_weights.log_weight(bin) == b_weights.log_weight(bin)
  }

  claim identical(a.estimates().entry_list(), b.estimates().entry_list())

  twins_have_same_tallies(a, b)
}

// The lemmas.

proof fn twins_have_same_tallies<Bin: Key + Copy + Owned>(a: Tuner<Bin>, b: Tuner<Bin>) {
  claim if a.is_twin_of(b) { identical(a.tallies, b.tallies) }

  maps_go_by_entries()
}

proof fn twins_move_alike<Bin: Key + Copy + Owned>(
  a_before: Tuner<Bin>,
  b_before: Tuner<Bin>,
  a: Tuner<Bin>,
  b: Tuner<Bin>,
  to: Bin,
  random: F64,
  log_ratio: F64,
  a_accepts: Bool,
  b_accepts: Bool,
) {
  require a_before.is_twin_of(b_before) and a.is_valid() and b.is_valid()
  require a.has_decided(a_before, to, random, log_ratio, a_accepts)
  require b.has_decided(b_before, to, random, log_ratio, b_accepts)

  claim a_accepts == b_accepts and a.bins() == b.bins() and a.position == b.position
  claim a_before.is_disrupted_by(to, log_ratio) == b_before.is_disrupted_by(to, log_ratio)

  twins_have_same_tallies(a_before, b_before)

  // These steps keep the search short.
  prove a_accepts == b_accepts and a_before.current() == b_before.current()
  prove a.bins() == b.bins() and a.current() == b.current()
  prove a.tallies.position(a.current()) == a.position
  prove b.tallies.position(b.current()) == b.position
}

proof fn only_one_follows(
  a_before: SavedTuner,
  b_before: SavedTuner,
  a: SavedTuner,
  b: SavedTuner,
  disrupts: Bool,
) {
  require identical(a_before, b_before)
    and a.follows(a_before, disrupts)
    and b.follows(b_before, disrupts)
  require a.tallies.size == b.tallies.size
    and a.position == b.position
    and a.forced_moves == b.forced_moves

  claim identical(a, b)
}
