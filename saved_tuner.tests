// Forges saves, whose numbers loading has to check. test/saving.tests has what a user would do.

// The checksum is right, so only the contents can make this fail.
fn load_forged(saved: SavedTuner) -> Tuner<Int> {
  Tuner<Int>.load(packing.pack(:tuner, List.filled_by(saved.tallies.size, bin => bin), saved))
}

test "every tuner that's a few calls old loads as it was saved" {
  options = Options { min_visits: each(0, 1, 2), evenness_percent: each(0, 100) }
  var tuners = Map<List<u8>, Tuner<Int>>()
  tuners[Tuner.new(0, options).save()] = Tuner.new(0, options)
  for _ in 0..6 {
    var next = Map<List<u8>, Tuner<Int>>()
    for save, tuner in tuners {
      expect Tuner<Int>.load(save).save() == save
      for bin in 0..3 {
        var added = copy tuner
        added.add_bin(bin)
        next[added.save()] = added
        var dropped = copy tuner
        if dropped.drop_bin(bin) { next[dropped.save()] = dropped }
        for log_ratio in [-F64.max_value(), F64.max_value(), F64.infinity()] {
          var moved = copy tuner
          _ = moved.propose(bin, 0.5, log_ratio)
          next[moved.save()] = moved
        }
      }
    }

    tuners = next
  }
}

fn with_penalty(take saved: SavedTuner, bin: Int, penalty: Penalty) -> SavedTuner {
  saved.tallies[bin].penalty = penalty
  saved
}

test "a tuner that contradicts itself doesn't load" {
  var tuner = Tuner.new(0, eager)
  for bin in [1, 2] { tuner.add_bin(bin) }
  unused = tuner.to_saved()
  tuner.steer([0, 1, 2, 0, 1, 2, 0, 1, 1])
  saved = tuner.to_saved()
  expect saved.test_visits == [1, 2, 0] and saved.inverse_step == 2 and saved.tour_length == 3
  expect load_forged(saved).to_saved() == saved and load_forged(unused).to_saved() == unused

  forged = each(
    SavedTuner { ..unused, tallies: [], test_visits: [], is_missing_from_tour: [] },
    SavedTuner { ..unused, position: 1 },
    SavedTuner { ..saved, position: 3 },
    SavedTuner { ..saved, proposals: 8 },
    SavedTuner { ..saved, proposals: 10, longest_tour: 4 },
    SavedTuner { ..unused, forced_moves: 1 },
    SavedTuner { ..saved, forced_moves: 2 },
    SavedTuner { ..saved, forced_moves: 10 },
    SavedTuner { ..saved, inverse_step: 0 },
    SavedTuner { ..saved, inverse_step: 3 },
    SavedTuner { ..saved, inverse_step: 8 },
    SavedTuner { ..saved, options: Options { min_visits: 3 } },
    with_penalty(saved, 0, 4 * penalties.one),
    with_penalty(saved, 1, penalties.one),
    with_penalty(saved, 1, 3 * penalties.one + 1),
    with_penalty(saved, 1, 10 * penalties.one),
    SavedTuner { ..saved, test_visits: [1, 2] },
    SavedTuner { ..saved, test_visits: [1, 3, 0] },
    SavedTuner { ..saved, test_visits: [1, 0, 0] },
    SavedTuner { ..saved, test_visits: [1, 5, 0], has_passed_since_disruption: false },
    SavedTuner { ..saved, longest_tour: 2 },
    SavedTuner { ..saved, longest_tour: 10 },
    SavedTuner { ..saved, longest_tour: 9, tour_length: 1 },
    SavedTuner { ..saved, longest_tour: 9, tour_length: 8 },
    SavedTuner { ..saved, is_missing_from_tour: [false, false] },
    SavedTuner { ..saved, is_missing_from_tour: [false, false, false] },
    SavedTuner { ..saved, is_missing_from_tour: [false, true, true] },
  )
  expect load_forged(forged) fails :inconsistent
}

test "a tuner doesn't load if its drops contradict its other numbers" {
  var tuner = Tuner.new(9, eager)
  tuner.steer([9, 9, 9, 0])
  expect tuner.drop_bin(9)
  just_dropped = tuner.to_saved()
  tuner.steer([0, 0, 0])
  saved = tuner.to_saved()
  expect saved.dropped_visits == 3 and saved.proposals_at_last_drop == 4
  expect saved.test_visits == [1] and saved.inverse_step == 4
  for honest in [just_dropped, saved] { expect load_forged(honest).to_saved() == honest }

  forged = each(
    SavedTuner { ..saved, dropped_visits: 2 },
    SavedTuner { ..saved, dropped_visits: 4 },
    SavedTuner { ..saved, proposals_at_last_drop: 0 },
    SavedTuner { ..saved, proposals_at_last_drop: 5 },
    SavedTuner { ..saved, proposals_at_last_drop: 8 },
    SavedTuner { ..saved, proposals: 9, dropped_visits: 5 },
    SavedTuner { ..just_dropped, longest_tour: 1 },
    SavedTuner { ..just_dropped, proposals_at_last_drop: 3 },
    SavedTuner { ..just_dropped, test_visits: [1] },
    SavedTuner { ..just_dropped, has_passed_since_disruption: true },
    SavedTuner { ..just_dropped, options: Options { min_visits: 5 } },
  )
  expect load_forged(forged) fails :inconsistent
}

test "a tuner doesn't load unless each tally has a bin of its own" {
  var tuner = Tuner.new(0)
  tuner.steer([0, 1])
  bins = each<List<Int>>([0], [0, 0], [0, 1, 2])
  expect Tuner<Int>.load(packing.pack(:tuner, bins, tuner.to_saved())) fails :inconsistent
}

test "a tuner doesn't load with a pass that didn't halve its step" {
  var tuner = Tuner.new(0)
  tuner.steer([0, 0])
  saved = SavedTuner { ..tuner.to_saved(), options: eager }
  forged = each(saved, SavedTuner { ..saved, test_visits: [0], has_passed_since_disruption: true })
  expect load_forged(forged) fails :inconsistent
}

test "a tuner that loads from edited contents goes on working" {
  var original = Tuner.new(0, eager)
  original.steer([0, 1, 2, 0, 1, 2, 0, 1, 1])
  var contents = copy envelope.open(:tuner, original.save())
  at = each(0..contents.size)
  for byte in 0..256 {
    contents[at] = u8(byte)
    var tuner = Tuner<Int>.load(envelope.wrap(:tuner, contents)) catch _ { continue }
    for bin in [2, 0, 2, 1, 3] {
      tuner.steer([bin])
      tuner = Tuner<Int>.load(tuner.save())
    }

    expect tuner.proposals == tuner.bins().sum(bin => tuner.visits(bin))
    expect tuner.estimates().values().sum(estimate => estimate.share).is_near(1.0, 1e-12)
  }
}
