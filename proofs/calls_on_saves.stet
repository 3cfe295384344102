// What each call does to a tuner's save. Both arguments about reloading start from this:
// consistent_saves.stet, that every save loads, and twins.stet, that what loads goes on alike.

part of flatwalk

// Each of these makes one call, and restates its claims in terms of the save.

fn add_to<Bin: Key + Copy + Owned>(edit tuner: Tuner<Bin>, bin: Bin) {
  spec before = old tuner

  claim if before.tallies.has(bin) {
    identical(tuner, before)
  } else if before.is_valid() {
    tuner.is_valid()
      and tuner.bins() == before.bins() + [bin]
      and tuner.to_saved().has_added(before.to_saved())
  }

  tuner.add_bin(bin)
}

fn drop_from<Bin: Key + Copy + Owned>(edit tuner: Tuner<Bin>, bin: Bin) -> Bool {
  spec before = old tuner
  spec at = before.tallies.position(bin) else 0

  claim if before.is_valid() {
    result == (before.tallies.has(bin) and bin != before.current())
  }

  claim if not result {
    identical(tuner, before)
  } else if before.is_valid() {
    tuner.is_valid()
      and tuner.bins() == before.bins().without(at)
      and tuner.to_saved().has_dropped(before.to_saved(), at)
  }

  tuner.drop_bin(bin)
}

fn propose_to<Bin: Key + Copy + Owned>(
  edit tuner: Tuner<Bin>,
  to: Bin,
  random: F64,
  log_ratio: F64,
) -> Bool fails InvalidProposal {
  spec before = old tuner
  spec was_valid = before.is_valid()
  spec disrupts = before.is_disrupted_by(to, log_ratio)

  claim if fails { identical(tuner, before) }
  claim succeeds == acceptance.are_good_numbers(random, log_ratio)
  claim if was_valid and succeeds {
    tuner.is_valid() and tuner.has_decided(before, to, random, log_ratio, result)
  }

  claim if succeeds {
    tuner.forced_moves == before.forced_moves + Int(log_ratio == F64.infinity())
  }

  claim if was_valid and succeeds { tuner.to_saved().has_tallied_visit(before.to_saved()) }
  claim if was_valid and succeeds {
    tuner.to_saved().has_tested_visit(before.to_saved(), disrupts)
  }

  claim if was_valid and succeeds { tuner.to_saved().has_toured_visit(before.to_saved()) }
  claim if was_valid and succeeds { tuner.to_saved().follows(before.to_saved(), disrupts) }

  is_accepted = tuner.propose(to, random, log_ratio)

  proof if was_valid {
    // These two steps keep the search short, since `propose` speaks of bins, and a save of
    // positions.
    prove every at in 0..tuner.tallies.size {
      bin = tuner.tallies.key_at(at)
      identical(tuner.tallies.get(bin), some(tuner.tallies.values()[at]))
        and (bin == tuner.current()) == (at == tuner.position)
    }

    prove every at in 0..tuner.tallies.size {
      identical(before.tallies.get(tuner.tallies.key_at(at)), before.tallies.values().get(at))
    }

    prove every at in 0..tuner.tallies.size {
      (before.tours.under_way + [tuner.position]).has(at)
        == (before.tours.is_missing.get(at) == false or at == tuner.position)
    }

    prove every at in 0..tuner.tallies.size {
      tuner.tours.is_missing[at] == not tuner.tours.under_way.has(at)
    }

    spec is_complete = every at in 0..tuner.tallies.size {
      before.tours.is_missing.get(at) == false or at == tuner.position
    }

    prove tuner.tours.under_way
      == if is_complete { [] } else { before.tours.under_way + [tuner.position] }
    prove every at in 0..tuner.tallies.size {
      tuner.tours.is_missing[at]
        == (is_complete or not (before.tours.is_missing.get(at) == false or at == tuner.position))
    }
  }

  is_accepted
}

// The terms of those claims.

spec fn Tuner.has_decided(
  self,
  before: Tuner<Bin>,
  to: Bin,
  random: F64,
  log_ratio: F64,
  is_accepted: Bool,
) -> Bool {
  opaque

  is_accepted == before.would_accept(to, random, log_ratio)
    and @has_moved(before, to, log_ratio, is_accepted)
}

spec fn SavedTuner.has_added(self, before: SavedTuner) -> Bool {
  @tallies.size == before.tallies.size + 1
    and @has_matching_sizes()
    and before.has_matching_sizes()
    and identical(self, SavedTuner {
      ..before,
      tallies: @tallies,
      test_visits: @test_visits,
      is_missing_from_tour: @is_missing_from_tour,
      has_passed_since_disruption: false,
    })
    and @is_missing_from_tour == before.is_missing_from_tour + [true]
    and every at in 0..@tallies.size {
      @visits_at(at) == before.visits_at(at)
        and @penalty_at(at) == before.penalty_at(at)
        and @test_visits[at] == 0
    }
}

spec fn SavedTuner.has_dropped(self, before: SavedTuner, at: Int) -> Bool {
  0 <= at < before.tallies.size
    and at != before.position
    and @has_matching_sizes()
    and before.has_matching_sizes()
    and identical(self, SavedTuner {
      ..before,
      tallies: @tallies,
      test_visits: @test_visits,
      longest_tour: 0,
      tour_length: 0,
      is_missing_from_tour: @is_missing_from_tour,
      position: @position,
      has_passed_since_disruption: false,
      dropped_visits: @dropped_visits,
      proposals_at_last_drop: before.proposals,
    })
    and identical(@tallies, before.tallies.without(at))
    and @position == before.position - Int(at < before.position)
    and @dropped_visits == before.dropped_visits + before.visits_at(at)
    and every other in 0..@tallies.size {
      @test_visits[other] == 0 and @is_missing_from_tour[other]
    }
}

// One proposal takes `before` to `self`, if it leaves the walk at `position`, with these bins.
spec fn SavedTuner.follows(self, before: SavedTuner, disrupts: Bool) -> Bool {
  @has_matching_sizes()
    and before.has_matching_sizes()
    and (@tallies.size == before.tallies.size
      or (disrupts and @tallies.size == before.tallies.size + 1))
    and identical(@options, before.options)
    and @proposals == before.proposals + 1
    and @dropped_visits == before.dropped_visits
    and @proposals_at_last_drop == before.proposals_at_last_drop
    and @has_tallied_visit(before)
    and @has_tested_visit(before, disrupts)
    and @has_toured_visit(before)
}

spec fn SavedTuner.has_tallied_visit(self, before: SavedTuner) -> Bool {
  before.inverse_step > 0 and every at in 0..@tallies.size {
    @visits_at(at) == before.visits_at(at) + Int(at == @position)
      and @penalty_at(at)
        == before.penalty_at(at)
          + if at == @position { penalties.one / before.inverse_step } else { 0 }
  }
}

spec fn SavedTuner.has_tested_visit(self, before: SavedTuner, disrupts: Bool) -> Bool {
  judged = @judged_visits(before, disrupts)
  if before.would_pass(judged) {
    @inverse_step == 2 * before.inverse_step
      and @has_passed_since_disruption
      and every count in @test_visits { count == 0 }
  } else {
    @inverse_step == before.inverse_step
      and @test_visits == judged
      and @has_passed_since_disruption == (before.has_passed_since_disruption and not disrupts)
  }
}

spec fn SavedTuner.judged_visits(self, before: SavedTuner, disrupts: Bool) -> [Int] {
  range_list(0, @tallies.size).map(position => {
    earlier = if disrupts { 0 } else { before.test_visits.get(position) else 0 }
    earlier + Int(position == @position)
  })
}

spec fn SavedTuner.has_toured_visit(self, before: SavedTuner) -> Bool {
  is_complete = every at in 0..@tallies.size { before.is_seen(at) or at == @position }
  @longest_tour == max(before.longest_tour, before.tour_length + 1)
    and @tour_length == (if is_complete { 0 } else { before.tour_length + 1 })
    and every at in 0..@tallies.size {
      @is_seen(at) == (not is_complete and (before.is_seen(at) or at == @position))
    }
}
