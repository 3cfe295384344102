// To reload is to save, load, and go on with the loaded one.
import bytes { Bytes }
import flatwalk { FinalRun, Weights }

const forced = F64.infinity()

fn reload_run(edit run: FinalRun<Text>) { run = FinalRun<Text>.load(run.save()) }

fn short_run() -> FinalRun<Text> {
  var run = FinalRun.new(Weights<Text>.new(Map.of_pairs([("b", 1.5), ("a", -0.0)])), "a")
  for bin in ["c", "a", "b", "a"] { expect run.propose(bin, 0.0) }
  run
}

test "a final run keeps its counts, the order of its bins and every bit of its weights" {
  var run = short_run()
  expect run.propose("c", 0.0, forced)
  estimates = run.estimates()
  reload_run(edit run)
  expect run.current() == "c" and run.proposals == 5 and run.forced_moves == 1
  expect run.estimates() == estimates and run.estimates().keys() == ["c", "a", "b"]
  expect run.weights.log_weights.keys() == ["b", "a"]
  expect run.weights.least_log_weight.bits() == F64(-0.0).bits()
}

// Each shorter prefix, each added byte and each change of one byte.
fn damaged_copies(save: List<u8>) -> List<List<u8>> {
  var copies = List<List<u8>>()
  for size in 0..save.size { copies.push(copy save[..size]) }
  for byte in 0..256 { copies.push(save + [u8(byte)]) }
  for at in 0..save.size {
    for flipped in 1..256 {
      var changed = copy save
      changed[at] ^= u8(flipped)
      copies.push(changed)
    }
  }

  copies
}

test "a final run's save doesn't load if it's damaged, or for another type of bin" {
  save = short_run().save()
  for damaged in damaged_copies(save) { expect FinalRun<Text>.load(damaged) fails _ }
  expect FinalRun<Int>.load(save) fails :unreadable
}

type Nest = core | around(Nest)
Nest is Bytes

fn run_in_nest(depth: Int) -> FinalRun<Nest> {
  var nest = Nest.core
  for _ in 0..depth { nest = :around(nest) }
  var run = FinalRun.new(Weights.new(Map.of_pairs([(nest, 0.0)])), nest)
  expect run.propose(nest, 0.0)
  run
}

test "a bin may contain itself, and saving fails if it's too deep to load" {
  run = run_in_nest(100)
  expect FinalRun<Nest>.load(run.save()).estimates() == run.estimates()
  expect run_in_nest(300).save() fails TooDeep {}
}
