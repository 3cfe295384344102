test "a refused move counts for the bin that it stayed in" {
  var tuner = Tuner<Text>.new("common")
  expect tuner.propose("common", 0.99)
  expect tuner.propose("rare", 0.99)
  expect tuner.propose("common", 0.99)
  expect tuner.propose("common", 0.99)
  expect tuner.propose("common", 0.99)
  expect tuner.propose("rare", 0.99)
  expect tuner.penalty("common") == 4.0 and tuner.penalty("rare") == 3.0

  // The chance of this move is 1 / e.
  var lucky = copy tuner
  expect lucky.propose("common", 0.36)
  expect not tuner.propose("common", 0.37)
  expect tuner.current() == "rare" and tuner.proposals == 7
  expect tuner.visits("common") == 4 and tuner.visits("rare") == 3
  expect tuner.penalty("common") == 4.0 and tuner.penalty("rare") == 4.0
}

test "the step waits for every known bin" {
  var tuner = Tuner.new(0, eager)
  tuner.add_bin(1)
  tuner.add_bin(2)
  tuner.steer([0, 0, 1, 1, 2])
  expect tuner.step() == 1.0 and not tuner.is_settled()
  tuner.steer([2])
  expect tuner.step() == 0.5 and not tuner.is_settled()
  expect tuner.test_visits(each(0..3)) == 0
}

test "a discovery restarts the test, and keeps the step and the penalties" {
  var tuner = Tuner.new(0, eager)
  tuner.steer([0, 0, 0])
  expect tuner.step() == 0.5 and tuner.test_visits(0) == 1
  tuner.steer([1])
  expect not tuner.is_settled() and tuner.step() == 0.5
  expect tuner.test_visits(0) == 0 and tuner.test_visits(1) == 1
  expect tuner.visits(0) == 3 and tuner.penalty(0) == 2.5 and tuner.penalty(1) == 3.0
}

test "an unlikely move discovers its bin, and an impossible one doesn't" {
  var tuner = Tuner.new(0)
  expect not tuner.propose(1, 0.5, -50.0)
  expect not tuner.propose(2, 0.0, -F64.infinity())
  expect tuner.bins() == [0, 1] and tuner.visits(0) == 2
}

test "a bad number changes nothing" {
  var tuner = Tuner.new(0)
  expect tuner.propose(1, 1.5) fails :random_out_of_range
  expect tuner.propose(1, 0.5, F64.nan()) fails :log_ratio_is_nan
  expect tuner.bins() == [0] and tuner.proposals == 0
}

test "a long stay in one bin doesn't use up the step" {
  var tuner = Tuner.new(0)
  tuner.steer(List.filled(10_000, 0))
  expect tuner.step() == 1.0 / 8192.0
}

test "however large the penalties have grown, tuning goes the same way" (
  grown: u32,
  moves: List<(Bool, u8)>,
) {
  var young = Tuner.new(false, eager), aged = Tuner.new(false, eager)
  aged.proposals = Int(grown) << 23
  aged.tallies[false] = Tally {
    penalty: i128(aged.proposals) * penalties.one,
    visits: aged.proposals,
  }

  young.steer([false])
  aged.steer([false])
  for (to, draw) in moves {
    expect aged.propose(to, F64(draw) / 256.0) == young.propose(to, F64(draw) / 256.0)
  }

  expect aged.estimates() == young.estimates() and aged.freeze() == young.freeze()
}

data Shape { kind: Text, depth: Int }

test "a record can be a bin" {
  shallow = Shape { kind: "tree", depth: 1 }
  deep = Shape { kind: "tree", depth: 2 }
  var tuner = Tuner.new(shallow)
  tuner.steer([deep, shallow, shallow])
  var run = FinalRun.new(tuner.freeze(), deep)
  expect not run.propose(shallow, 0.37)
  expect run.propose(shallow, 0.36)
  expect run.estimates() == tuner.estimates()
}

// This would run out of time if each discovery or each proposal looked at every bin.
test "half a million bins are discovered, and pass the test" {
  bins = List.filled_by(500_000, bin => bin)
  var tuner = Tuner.new(0, Options { min_visits: 2 })
  for _ in 0..3 { tuner.steer(bins) }
  expect tuner.step() == 0.5
  expect tuner.estimates().size == bins.size and tuner.freeze().log_weights.size == bins.size
}
