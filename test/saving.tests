// To reload is to save, load, and go on with the loaded one.
import bytes { Bytes }
import codec
import flatwalk { FinalRun, Tuner, Weights }
import ./helpers/samples { almost_even, forced, just_settled }

fn reload(edit tuner: Tuner<Text>) { tuner = Tuner<Text>.load(tuner.save()) }
fn reload_run(edit run: FinalRun<Text>) { run = FinalRun<Text>.load(run.save()) }

test "a loaded tuner goes on with the test that was under way, and leaves the original alone" {
  original = almost_even()
  var tuner = Tuner<Text>.load(original.save())
  expect tuner.current() == "b" and tuner.step() == 1.0 and tuner.options == original.options
  expect tuner.visits("a") == 2 and tuner.test_visits("a") == 2 and tuner.penalty("a") == 2.0
  expect tuner.visits("b") == 1 and tuner.test_visits("b") == 1 and tuner.penalty("b") == 1.0
  expect tuner.propose("b", 0.0)
  expect tuner.step() == 0.5
  expect original.proposals == 3 and original.step() == 1.0
}

test "a loaded tuner has its bins in order, and goes on with the tour that was under way" {
  var tuner = Tuner<Text>.new("a")
  for bin in ["c", "b"] { tuner.add_bin(bin) }
  for bin in ["a", "b", "b"] { expect tuner.propose(bin, 0.0) }
  reload(edit tuner)
  expect tuner.bins() == ["a", "c", "b"] and not tuner.estimates().has("c")
  expect tuner.longest_tour() == 3
  for _ in 0..2 {
    expect tuner.propose("c", 0.0)
    expect tuner.longest_tour() == 4
  }
}

test "loading neither settles nor unsettles a tuner" {
  var tuner = just_settled()
  reload(edit tuner)
  expect tuner.is_settled() and tuner.step() == 1.0 / 16_384.0

  expect tuner.propose("a", 0.0, forced)
  for _ in 0..10_000 { expect tuner.propose("a", 0.0) }
  reload(edit tuner)
  expect tuner.forced_moves == 1 and tuner.test_visits("a") == 10_001
  for _ in 0..6383 {
    expect not tuner.is_settled()
    expect tuner.propose("a", 0.0)
  }

  expect tuner.is_settled()
}

test "a long tour doesn't make a long save" {
  var tuner = almost_even()
  for _ in 0..200_000 { expect tuner.propose("b", 0.0) }
  expect tuner.longest_tour() == 200_000
  expect tuner.save().size <= almost_even().save().size + 32
}

fn short_run() -> FinalRun<Text> {
  var run = FinalRun.new(Weights<Text>.new(Map.of_pairs([("b", 1.5), ("a", -0.0)])), "a")
  for bin in ["c", "a", "b", "a"] { expect run.propose(bin, 0.0) }
  run
}

test "a final run keeps its counts, the order of its bins and every bit of its weights" {
  var run = short_run()
  expect run.propose("c", 0.0, forced)
  estimates = run.estimates()
  reload_run(edit run)
  expect run.current() == "c" and run.proposals == 5 and run.forced_moves == 1
  expect run.estimates() == estimates and run.estimates().keys() == ["c", "a", "b"]
  expect run.weights.log_weights.keys() == ["b", "a"]
  expect run.weights.least_log_weight.bits() == F64(-0.0).bits()
}

// Another process wrote these. Users keep such saves, so they have to go on loading.
const old_tuner_save = "ZmxhdHdhbGt0awAAAAAAAABiQWFBYosYKPRajYMekBSeZ8CH20XduOyI94X4AwODc7bTv0DC"
  + "4i1DHOviNho/GFACAaIC7gCKkQIfAAAAAAAAAAIBHwAAAAAAAAABQgIBAAEAQgEBAD5T8Qo="

const old_run_save = "ZmxhdHdhbGtyRgAAAAAAAABjYkFiQWFjQWNBYUFiYUFhhBgoaLSH23riBPECAAAAAAAA+D8A"
  + "AAAAAAAAgABDAQIBd/LLdg=="

test "saves from the first version load" {
  tuner = Tuner<Text>.load(codec.from_base64(old_tuner_save) else panic("it's base64"))
  run = FinalRun<Text>.load(codec.from_base64(old_run_save) else panic("it's base64"))
  expect tuner.save() == almost_even().save() and run.save() == short_run().save()
}

// Each shorter prefix, each added byte and each change of one byte.
fn damaged_copies(save: List<u8>) -> List<List<u8>> {
  var copies = List<List<u8>>()
  for size in 0..save.size { copies.push(copy save[..size]) }
  for byte in 0..256 { copies.push(save + [u8(byte)]) }
  for at in 0..save.size {
    for flipped in 1..256 {
      var changed = copy save
      changed[at] ^= u8(flipped)
      copies.push(changed)
    }
  }

  copies
}

test "a final run's save doesn't load if it's damaged, or for another type of bin" {
  save = short_run().save()
  for damaged in damaged_copies(save) { expect FinalRun<Text>.load(damaged) fails _ }
  expect FinalRun<Int>.load(save) fails :unreadable
}

test "a tuner's save doesn't load if it's damaged, or for another type of bin" {
  save = almost_even().save()
  for damaged in damaged_copies(save) { expect Tuner<Text>.load(damaged) fails _ }
  expect Tuner<Int>.load(save) fails :unreadable
}

test "a save doesn't load as the other kind" {
  expect FinalRun<Text>.load(almost_even().save()) fails :wrong_kind
  expect Tuner<Text>.load(short_run().save()) fails :wrong_kind
}

type Nest = core | around(Nest)
Nest is Bytes

fn run_in_nest(depth: Int) -> FinalRun<Nest> {
  var nest = Nest.core
  for _ in 0..depth { nest = :around(nest) }
  var run = FinalRun.new(Weights.new(Map.of_pairs([(nest, 0.0)])), nest)
  expect run.propose(nest, 0.0)
  run
}

test "a bin may contain itself, and saving fails if it's too deep to load" {
  run = run_in_nest(100)
  expect FinalRun<Nest>.load(run.save()).estimates() == run.estimates()
  expect run_in_nest(300).save() fails TooDeep {}
}
