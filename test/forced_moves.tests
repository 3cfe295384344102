// A forced move is a valid proposal whose log ratio is plus infinity, such as a restart.
import flatwalk { FinalRun, Options, Tuner, Weights }
import ./helpers/samples { almost_even, forced, just_settled }

test "a forced move restarts the test with its own visit, and loses nothing" {
  var tuner = almost_even()
  expect tuner.propose("b", 0.0, forced)
  for bin in ["a", "b"] { expect tuner.visits(bin) == 2 and tuner.penalty(bin) == 2.0 }
  expect tuner.test_visits("a") == 0 and tuner.test_visits("b") == 1
  expect tuner.longest_tour() == 3 and tuner.forced_moves == 1

  for bin in ["b", "a", "a"] {
    expect tuner.step() == 1.0
    expect tuner.propose(bin, 0.0)
  }

  expect tuner.step() == 0.5
}

test "no finite log ratio makes a forced move" {
  var tuner = almost_even()
  expect tuner.propose("b", 0.0, each(1e308, F64.max_value()))
  expect tuner.step() == 0.5 and tuner.forced_moves == 0
}

test "a forced move can discover a bin" {
  var tuner = almost_even()
  expect tuner.propose("b", 0.0, 1e308)
  expect tuner.propose("c", 1.0, forced)
  expect tuner.visits("c") == 1 and tuner.test_visits("c") == 1 and tuner.penalty("c") == 2.5
  expect tuner.step() == 0.5 and tuner.forced_moves == 1
}

test "a proposal that fails isn't a forced move" {
  var tuner = just_settled()
  expect tuner.propose("a", 2.0, forced) fails :random_out_of_range
  expect tuner.is_settled() and tuner.forced_moves == 0
}

test "a forced move unsettles tuning until the test passes again, even if it stays in its bin" {
  var tuner = just_settled()
  expect tuner.propose("a", 0.0, forced)
  expect tuner.step() == 1.0 / 16_384.0 and tuner.test_visits("a") == 1

  for _ in 0..16_383 {
    expect not tuner.is_settled()
    expect tuner.propose("a", 0.0)
  }

  expect tuner.is_settled() and tuner.step() == 1.0 / 32_768.0 and tuner.forced_moves == 1
}

test "a forced move's own visit can pass the new test" {
  var tuner = Tuner<Text>.new("a", Options { min_visits: 1 })
  expect tuner.propose("a", 0.0, forced)
  expect tuner.step() == 0.5 and tuner.test_visits("a") == 0
}

test "a final run counts a forced move, and weighs its visit like any other" {
  var run = FinalRun.new(Weights<Text>.new(Map.of_pairs([("a", 0.0), ("b", F64(3).ln())])), "b")
  expect not run.propose("a", 0.9)
  expect run.propose("a", 2.0, forced) fails :random_out_of_range
  expect run.forced_moves == 0
  expect run.propose("a", 0.9, forced)
  expect run.forced_moves == 1 and run.visits("a") == 1 and run.visits("b") == 1
  expect run.estimates()["a"].share.is_near(0.75, 1e-12)
  expect run.estimates()["b"].share.is_near(0.25, 1e-12)
}
