const eager = Options { min_visits: 2, final_step: 0.5 }

// Takes the walk to each bin in turn. No penalty outweighs this ratio, yet no move is a forced one.
fn Tuner.steer(edit self, bins: [Bin]) {
  for bin in bins { _ = @propose(bin, 0.5, F64.max_value()) }
}

// README.md gives these defaults.
expect Options {} == Options { evenness_percent: 80, min_visits: 100, final_step: 1e-4 }

test "a refused move counts for the bin that it stayed in" {
  var tuner = Tuner<Text>.new("common")
  expect tuner.propose("common", 0.99)
  expect tuner.propose("rare", 0.99)
  expect tuner.propose("common", 0.99)
  expect tuner.propose("common", 0.99)
  expect tuner.propose("common", 0.99)
  expect tuner.propose("rare", 0.99)
  expect tuner.penalty("common") == 4.0 and tuner.penalty("rare") == 3.0

  // The chance of this move is 1 / e.
  var lucky = copy tuner
  expect lucky.propose("common", 0.36)
  expect not tuner.propose("common", 0.37)
  expect tuner.current() == "rare" and tuner.proposals == 7
  expect tuner.visits("common") == 4 and tuner.visits("rare") == 3
  expect tuner.penalty("common") == 4.0 and tuner.penalty("rare") == 4.0
}

test "the step waits for every known bin" {
  var tuner = Tuner.new(0, eager)
  tuner.add_bin(1)
  tuner.add_bin(2)
  tuner.steer([0, 0, 1, 1, 2])
  expect tuner.step() == 1.0 and not tuner.is_settled()
  tuner.steer([2])
  expect tuner.step() == 0.5 and not tuner.is_settled()
  expect tuner.test_visits(each(0..3)) == 0
}

test "a discovery restarts the test, and keeps the step and the penalties" {
  var tuner = Tuner.new(0, eager)
  tuner.steer([0, 0, 0])
  expect tuner.step() == 0.5 and tuner.test_visits(0) == 1
  tuner.steer([1])
  expect not tuner.is_settled() and tuner.step() == 0.5
  expect tuner.test_visits(0) == 0 and tuner.test_visits(1) == 1
  expect tuner.visits(0) == 3 and tuner.penalty(0) == 2.5 and tuner.penalty(1) == 3.0
}

// Repeats the visits, and returns the step at which that settles.
fn Tuner.settle(edit self, bins: [Bin]) -> F64 {
  while not @is_settled() {
    expect @proposals < 100_000
    @steer(bins)
  }

  @step()
}

test "settling waits for both the final step and the step that the longest tour needs" {
  (final_step, stay, settled_step) = each(
    (1.0, 1, 1.0 / 32.0),
    (1.0 / 64.0, 1, 1.0 / 64.0),
    (0.001, 1, 1.0 / 1024.0),
    (1.0 / 64.0, 39, 1.0 / 512.0),
    (1.0 / 64.0, 40, 1.0 / 1024.0),
  )
  var tuner = Tuner.new(0, Options { final_step })
  tuner.add_bin(1)
  expect tuner.settle(List.filled(stay, 0) + List.filled(stay, 1)) == settled_step
  expect tuner.longest_tour() == stay + 1
}

test "a step that's exactly fine enough is settled, and a longer tour unsettles it at once" {
  bins = List.filled_by(25, bin => bin)
  var tuner = Tuner.new(0, eager)
  for bin in bins { tuner.add_bin(bin) }
  expect tuner.settle(bins) == 1.0 / 32.0
  tuner.steer(List.filled(32, 0))
  expect tuner.longest_tour() == 32 and tuner.is_settled()
  tuner.steer([0])
  expect tuner.longest_tour() == 33 and not tuner.is_settled()
  expect tuner.settle(bins) == 1.0 / 64.0
}

test "a new bin unsettles tuning until the test passes again, however fine the step" {
  var tuner = Tuner.new(0, Options { final_step: 0.001 })
  expect tuner.settle([0]) == 1.0 / 1024.0
  if each(true, false) { tuner.add_bin(1) } else { tuner.steer([1]) }
  expect not tuner.is_settled()
  expect tuner.settle([0, 1]) == 1.0 / 2048.0
}

test "an unlikely move discovers its bin, and an impossible one doesn't" {
  var tuner = Tuner.new(0)
  expect not tuner.propose(1, 0.5, -50.0)
  expect not tuner.propose(2, 0.0, -F64.infinity())
  expect tuner.bins() == [0, 1] and tuner.visits(0) == 2
}

test "a bad number changes nothing" {
  var tuner = Tuner.new(0)
  expect tuner.propose(1, 1.5) fails :random_out_of_range
  expect tuner.propose(1, 0.5, F64.nan()) fails :log_ratio_is_nan
  expect tuner.bins() == [0] and tuner.proposals == 0
}

test "a long stay in one bin doesn't use up the step" {
  var tuner = Tuner.new(0)
  tuner.steer(List.filled(10_000, 0))
  expect tuner.step() == 1.0 / 8192.0
}

test "only a bin that has been visited has an estimate" {
  var tuner = Tuner<Text>.new("here")
  tuner.add_bin("elsewhere")
  expect tuner.estimates().is_empty()
  expect tuner.propose("here", 0.5)
  expect tuner.estimates().keys() == ["here"] and tuner.estimates()["here"].share == 1.0
}

test "frozen weights favor the less penalized bins, and ignore further tuning" {
  var tuner = Tuner.new(0)
  tuner.steer([1, 0, 0, 0])
  weights = tuner.freeze()
  tuner.steer([1, 1, 1, 1, 2])
  expect weights.log_weights == Map.of_pairs([(0, 0.0), (1, 2.0)])
  expect tuner.freeze().log_weights == Map.of_pairs([(0, 3.0), (1, 1.0), (2, 0.0)])
}

test "however large the penalties have grown, tuning goes the same way" (
  grown: u32,
  moves: List<(Bool, u8)>,
) {
  var young = Tuner.new(false, eager), aged = Tuner.new(false, eager)
  aged.proposals = Int(grown) << 23
  aged.tallies[false] = Tally {
    penalty: i128(aged.proposals) * penalties.one,
    visits: aged.proposals,
  }

  young.steer([false])
  aged.steer([false])
  for (to, draw) in moves {
    expect aged.propose(to, F64(draw) / 256.0) == young.propose(to, F64(draw) / 256.0)
  }

  expect aged.estimates() == young.estimates() and aged.freeze() == young.freeze()
}

data Shape { kind: Text, depth: Int }

test "a record can be a bin" {
  shallow = Shape { kind: "tree", depth: 1 }
  deep = Shape { kind: "tree", depth: 2 }
  var tuner = Tuner.new(shallow)
  tuner.steer([deep, shallow, shallow])
  var run = FinalRun.new(tuner.freeze(), deep)
  expect not run.propose(shallow, 0.37)
  expect run.propose(shallow, 0.36)
  expect run.estimates() == tuner.estimates()
}

// This would run out of time if each discovery or each proposal looked at every bin.
test "half a million bins are discovered, and pass the test" {
  bins = List.filled_by(500_000, bin => bin)
  var tuner = Tuner.new(0, Options { min_visits: 2 })
  for _ in 0..3 { tuner.steer(bins) }
  expect tuner.step() == 0.5
  expect tuner.estimates().size == bins.size and tuner.freeze().log_weights.size == bins.size
}

// The checksum is right, so only the contents can make this fail.
fn load_forged(saved: SavedTuner) -> Tuner<Int> {
  Tuner<Int>.load(packing.pack(:tuner, List.filled_by(saved.tallies.size, bin => bin), saved))
}

test "every tuner that's a few calls old loads as it was saved" {
  options = Options { min_visits: each(0, 1, 2), evenness_percent: each(0, 100) }
  var tuners = Map<List<u8>, Tuner<Int>>()
  tuners[Tuner.new(0, options).save()] = Tuner.new(0, options)
  for _ in 0..6 {
    var next = Map<List<u8>, Tuner<Int>>()
    for save, tuner in tuners {
      expect Tuner<Int>.load(save).save() == save
      for bin in 0..3 {
        var added = copy tuner
        added.add_bin(bin)
        next[added.save()] = added
        var dropped = copy tuner
        if dropped.drop_bin(bin) { next[dropped.save()] = dropped }
        for log_ratio in [-F64.max_value(), F64.max_value(), F64.infinity()] {
          var moved = copy tuner
          _ = moved.propose(bin, 0.5, log_ratio)
          next[moved.save()] = moved
        }
      }
    }

    tuners = next
  }
}

fn with_penalty(take saved: SavedTuner, bin: Int, penalty: Penalty) -> SavedTuner {
  saved.tallies[bin].penalty = penalty
  saved
}

test "a tuner that contradicts itself doesn't load" {
  var tuner = Tuner.new(0, eager)
  for bin in [1, 2] { tuner.add_bin(bin) }
  unused = tuner.to_saved()
  tuner.steer([0, 1, 2, 0, 1, 2, 0, 1, 1])
  saved = tuner.to_saved()
  expect saved.test_visits == [1, 2, 0] and saved.inverse_step == 2 and saved.tour_length == 3
  expect load_forged(saved).to_saved() == saved and load_forged(unused).to_saved() == unused

  forged = each(
    SavedTuner { ..unused, tallies: [], test_visits: [], is_missing_from_tour: [] },
    SavedTuner { ..unused, position: 1 },
    SavedTuner { ..saved, position: 3 },
    SavedTuner { ..saved, proposals: 8 },
    SavedTuner { ..saved, proposals: 10, longest_tour: 4 },
    SavedTuner { ..unused, forced_moves: 1 },
    SavedTuner { ..saved, forced_moves: 2 },
    SavedTuner { ..saved, forced_moves: 10 },
    SavedTuner { ..saved, inverse_step: 0 },
    SavedTuner { ..saved, inverse_step: 3 },
    SavedTuner { ..saved, inverse_step: 8 },
    SavedTuner { ..saved, options: Options { min_visits: 3 } },
    with_penalty(saved, 0, 4 * penalties.one),
    with_penalty(saved, 1, penalties.one),
    with_penalty(saved, 1, 3 * penalties.one + 1),
    with_penalty(saved, 1, 10 * penalties.one),
    SavedTuner { ..saved, test_visits: [1, 2] },
    SavedTuner { ..saved, test_visits: [1, 3, 0] },
    SavedTuner { ..saved, test_visits: [1, 0, 0] },
    SavedTuner { ..saved, test_visits: [1, 5, 0], has_passed_since_disruption: false },
    SavedTuner { ..saved, longest_tour: 2 },
    SavedTuner { ..saved, longest_tour: 10 },
    SavedTuner { ..saved, longest_tour: 9, tour_length: 1 },
    SavedTuner { ..saved, longest_tour: 9, tour_length: 8 },
    SavedTuner { ..saved, is_missing_from_tour: [false, false] },
    SavedTuner { ..saved, is_missing_from_tour: [false, false, false] },
    SavedTuner { ..saved, is_missing_from_tour: [false, true, true] },
  )
  expect load_forged(forged) fails :inconsistent
}

test "a tuner doesn't load if its drops contradict its other numbers" {
  var tuner = Tuner.new(9, eager)
  tuner.steer([9, 9, 9, 0])
  expect tuner.drop_bin(9)
  just_dropped = tuner.to_saved()
  tuner.steer([0, 0, 0])
  saved = tuner.to_saved()
  expect saved.dropped_visits == 3 and saved.proposals_at_last_drop == 4
  expect saved.test_visits == [1] and saved.inverse_step == 4
  for honest in [just_dropped, saved] { expect load_forged(honest).to_saved() == honest }

  forged = each(
    SavedTuner { ..saved, dropped_visits: 2 },
    SavedTuner { ..saved, dropped_visits: 4 },
    SavedTuner { ..saved, proposals_at_last_drop: 0 },
    SavedTuner { ..saved, proposals_at_last_drop: 5 },
    SavedTuner { ..saved, proposals_at_last_drop: 8 },
    SavedTuner { ..saved, proposals: 9, dropped_visits: 5 },
    SavedTuner { ..just_dropped, longest_tour: 1 },
    SavedTuner { ..just_dropped, proposals_at_last_drop: 3 },
    SavedTuner { ..just_dropped, test_visits: [1] },
    SavedTuner { ..just_dropped, has_passed_since_disruption: true },
    SavedTuner { ..just_dropped, options: Options { min_visits: 5 } },
  )
  expect load_forged(forged) fails :inconsistent
}

test "a tuner doesn't load unless each tally has a bin of its own" {
  var tuner = Tuner.new(0)
  tuner.steer([0, 1])
  bins = each<List<Int>>([0], [0, 0], [0, 1, 2])
  expect Tuner<Int>.load(packing.pack(:tuner, bins, tuner.to_saved())) fails :inconsistent
}

test "a tuner doesn't load with a pass that didn't halve its step" {
  var tuner = Tuner.new(0)
  tuner.steer([0, 0])
  saved = SavedTuner { ..tuner.to_saved(), options: eager }
  forged = each(saved, SavedTuner { ..saved, test_visits: [0], has_passed_since_disruption: true })
  expect load_forged(forged) fails :inconsistent
}

test "a tuner that loads from edited contents goes on working" {
  var original = Tuner.new(0, eager)
  original.steer([0, 1, 2, 0, 1, 2, 0, 1, 1])
  var contents = copy envelope.open(:tuner, original.save())
  at = each(0..contents.size)
  for byte in 0..256 {
    contents[at] = u8(byte)
    var tuner = Tuner<Int>.load(envelope.wrap(:tuner, contents)) catch _ { continue }
    for bin in [2, 0, 2, 1, 3] {
      tuner.steer([bin])
      tuner = Tuner<Int>.load(tuner.save())
    }

    expect tuner.proposals == tuner.bins().sum(bin => tuner.visits(bin))
    expect tuner.estimates().values().sum(estimate => estimate.share).is_near(1.0, 1e-12)
  }
}
