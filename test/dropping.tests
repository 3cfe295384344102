// Dropping a bin, so that tuning no longer waits for it.
import flatwalk { Options, Tuner }

fn walk(edit tuner: Tuner<Text>, bins: [Str]) {
  for bin in bins { expect tuner.propose(bin, 0.0) }
}

// The walk is in a, and never gets to x unless a test takes it there.
fn with_three_bins(options: Options = Options {}) -> Tuner<Text> {
  var tuner = Tuner<Text>.new("a", options)
  for bin in ["x", "b"] { tuner.add_bin(bin) }
  tuner
}

fn just_dropped() -> Tuner<Text> {
  var tuner = with_three_bins(Options { min_visits: 2 })
  walk(edit tuner, ["a", "b", "a", "b", "a", "b"])
  expect tuner.step() == 1.0 and tuner.longest_tour() == 6
  expect tuner.drop_bin("x")
  tuner
}

test "a drop restarts the test and the tours, and keeps what the other bins have learned" {
  tuner = just_dropped()
  expect tuner.bins() == ["a", "b"] and tuner.penalty("x") is none
  for bin in ["a", "b"] {
    expect tuner.visits(bin) == 3 and tuner.test_visits(bin) == 0 and tuner.penalty(bin) == 3.0
  }

  expect tuner.current() == "b" and tuner.proposals == 6
  expect tuner.step() == 1.0 and tuner.longest_tour() == 0
}

test "neither the test nor a tour waits for a dropped bin" {
  var tuner = just_dropped()
  walk(edit tuner, ["a", "b", "a"])
  expect tuner.step() == 1.0
  walk(edit tuner, ["b"])
  expect tuner.step() == 0.5 and tuner.longest_tour() == 2
  for bin in ["a", "b"] { expect tuner.visits(bin) == 5 and tuner.penalty(bin) == 5.0 }
}

test "dropping a bin that isn't known, or the one that the walk is in, changes nothing" {
  var tuner = just_dropped()
  walk(edit tuner, ["a"])
  save = tuner.save()
  expect not tuner.drop_bin(each("x", "z", "a"))
  expect tuner.test_visits("a") == 1 and tuner.longest_tour() == 1 and tuner.save() == save
}

test "a dropped bin is discovered again like any new one" {
  var tuner = with_three_bins()
  walk(edit tuner, ["a", "a", "b"])
  expect tuner.drop_bin("x")
  walk(edit tuner, ["x"])
  expect tuner.bins() == ["a", "b", "x"]
  expect tuner.bins().map(bin => tuner.visits(bin)) == [2, 1, 1]
  expect tuner.penalty("a") == 2.0 and tuner.penalty("b") == 1.0 and tuner.penalty("x") == 2.0
}

test "only the weights that are frozen after a drop leave the bin out" {
  var tuner = Tuner<Text>.new("a")
  walk(edit tuner, ["b"])
  expect not tuner.propose("x", 0.5, -1000.0)
  earlier = tuner.freeze()
  expect tuner.drop_bin("x")
  expect earlier.log_weights == Map.of_pairs([("a", 2.0), ("b", 0.0), ("x", 1.0)])
  expect tuner.freeze().log_weights == Map.of_pairs([("a", 2.0), ("b", 0.0)])
}

test "the wait for a dropped bin doesn't hold up settling" {
  var tuner = Tuner<Text>.new("a", Options { min_visits: 1, final_step: 1.0 })
  tuner.add_bin("x")
  for _ in 0..100 { walk(edit tuner, ["a"]) }
  expect tuner.drop_bin("x")
  for _ in 0..30 { walk(edit tuner, ["a"]) }
  expect tuner.step() == 1.0 / 16.0 and not tuner.is_settled()
  walk(edit tuner, ["a"])
  expect tuner.step() == 1.0 / 32.0 and tuner.is_settled()
}

test "a drop unsettles tuning until the test passes again" {
  var tuner = with_three_bins(Options { min_visits: 1, final_step: 1.0 })
  for _ in 0..31 { walk(edit tuner, ["x", "b", "a"]) }
  expect tuner.is_settled() and tuner.step() == 1.0 / 32.0
  expect tuner.drop_bin("x")
  for _ in 0..32 {
    expect not tuner.is_settled()
    walk(edit tuner, ["b", "a"])
  }

  expect tuner.is_settled() and tuner.step() == 1.0 / 64.0
}

test "the start can be dropped once the walk has left it, and its visits go with it" {
  var tuner = Tuner<Text>.new("start", Options { min_visits: 2 })
  walk(edit tuner, ["start", "start", "start", "a"])
  expect tuner.propose("b", 0.0, F64.infinity())
  expect tuner.drop_bin("start")
  if each(false, true) { tuner = Tuner<Text>.load(tuner.save()) }
  expect tuner.proposals == 5 and tuner.forced_moves == 1 and tuner.step() == 0.5
  expect tuner.current() == "b" and tuner.penalty("a") == 3.0 and tuner.penalty("b") == 3.5
  expect tuner.visits("start") == 0 and tuner.estimates().keys() == ["a", "b"]

  tuner.add_bin("start")
  expect tuner.bins() == ["a", "b", "start"]
  expect tuner.visits("start") == 0 and tuner.penalty("start") == 3.5
}
