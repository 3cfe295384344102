// Small cases at the edges of the rules, with the exact answers, messages and saved bytes that
// users already have.
import codec
import flatwalk { FinalRun, Options, Pool, Tuner, Weights }

test "a chance that's too small for a float is refused, and so is a tiny loss at the random 1" {
  var tuner = Tuner<Text>.new("a")
  expect not tuner.propose("b", 0.0, -800.0)
  expect tuner.bins() == ["a", "b"] and tuner.visits("a") == 1
  expect tuner.visits("b") == 0 and tuner.penalty("b") == 0.0
  expect tuner.propose("b", 0.0, -700.0)
  expect not tuner.propose("b", 1.0, -1e-300)
  expect tuner.visits("b") == 2
}

test "with the loosest options, each bin still needs 1 / step visits" {
  var tuner = Tuner<Text>.new("a", Options { evenness_percent: 0, min_visits: 0 })
  tuner.add_bin("b")
  for _ in 0..10 { expect tuner.propose("a", 0.0) }
  expect tuner.step() == 1.0
  for (bin, step) in [("b", 0.5), ("b", 0.5), ("a", 0.5), ("a", 0.5), ("b", 0.25)] {
    expect tuner.propose(bin, 0.0)
    expect tuner.step() == step
  }

  expect tuner.longest_tour() == 11
}

fn without_most_penalized_bin() -> Tuner<Text> {
  var tuner = Tuner<Text>.new("a")
  for bin in ["b", "c"] { tuner.add_bin(bin) }
  for bin in ["a", "a", "a", "b", "b"] { expect tuner.propose(bin, 0.0) }
  expect tuner.propose("c", 0.0, F64.infinity())
  expect tuner.drop_bin("a")
  tuner
}

fn run_into_dropped_bin() -> FinalRun<Text> {
  var run = FinalRun.new(without_most_penalized_bin().freeze(), "c")
  expect not run.propose("a", 0.37)
  expect run.propose("a", 0.36)
  run
}

test "once the most penalized bin is dropped, the weights are measured from the next" {
  tuner = without_most_penalized_bin()
  expect tuner.freeze().log_weights == Map.of_pairs([("b", 0.0), ("c", 1.0)])
  expect tuner.estimates().map((bin, estimate) => "{bin} {estimate.share.to_fixed(6)}")
    == ["b 0.731059", "c 0.268941"]
  expect run_into_dropped_bin().estimates().map((bin, own) => "{bin} {own.share.to_fixed(6)}")
    == ["c 0.268941", "a 0.731059"]
}

fn save_after_drop() -> List<u8> {
  text = "ZmxhdHdhbGt0cgAAAAAAAABiQWJBY42PGxgo1lr0Wo2DHpAUnmfAh9tF3bjsiPeF+AYGAwCDc7bTv0DC4i1D"
    + "HOviNho/GFAYZAGiAu4AipECHwAAAAAAAAACAR8AAAAAAAAAAUIAAAEBAEIBAQB4jtnt"
  codec.from_base64(text) else panic("it's base64")
}

test "a save after a forced move and a drop has exactly these bytes" {
  expect without_most_penalized_bin().save() == save_after_drop()
  tuner = Tuner<Text>.load(save_after_drop())
  expect tuner.current() == "c" and tuner.bins() == ["b", "c"]
  expect tuner.proposals == 6 and tuner.forced_moves == 1
}

fn run_without_weights() -> FinalRun<Text> {
  var run = FinalRun.new(Weights<Text>.new(Map()), "a")
  for bin in ["b", "b", "b", "a"] { expect run.propose(bin, 0.0) }
  run
}

test "a run that's listed twice counts twice, and has no error to speak of" {
  pool = Pool.new([run_without_weights(), run_without_weights()])
  expect pool.proposals == 8
  expect pool.estimates().map((bin, estimate) => "{bin} {estimate.share.to_fixed(6)}")
    == ["b 0.750000", "a 0.250000"]
  expect pool.estimates().all((_, own) => own.relative_error is some(error) and error < 1e-12)
}

test "if both numbers are bad, the random one is named, and nothing changes" {
  var tuner = without_most_penalized_bin(), run = run_into_dropped_bin()
  saves = (tuner.save(), run.save())
  message = "the random number must be from 0 to 1"
  expect tuner.propose("z", 2.0, F64.nan()) fails e and "{e}" == message
  expect run.propose("z", 2.0, F64.nan()) fails e and "{e}" == message
  expect run.weights.accepts("a", "z", 2.0, F64.nan()) fails e and "{e}" == message
  expect (tuner.save(), run.save()) == saves
}

test "pooling and loading say why they fail" {
  var run = run_into_dropped_bin()
  expect Pool.new([run, run_without_weights()]) fails e
    and "{e}" == "run 1 doesn't have the same weights as run 0"
  expect run.propose("a", 0.0, F64.infinity())
  expect Pool.new([run]) fails e and "{e}" == "run 0 has had a forced move, which biases it"
  expect FinalRun<Text>.load(save_after_drop()) fails e
    and "{e}" == "a tuner's save only loads as a tuner, and a final run's as a final run"
}
