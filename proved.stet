// A generic function's claims are only proved for the types that it's called with. These calls have
// them proved for a record that holds a text and a variant, as well as for Int.

import bytes { Anywhere, Bytes }
import ./flatwalk { FinalRun, Pool, Tuner }

pub type Shape = leaf | tree(Int)
pub data Case { name: Text, shape: Shape }

pub fn with_int_bins(bin: Int) { call_everything(bin) }
pub fn with_record_bins(bin: Case) { call_everything(bin) }

fn call_everything<Bin: Key + Copy + Owned + Bytes<Anywhere>>(bin: Bin) {
  var tuner = Tuner.new(bin)
  tuner.add_bin(bin)
  _ = tuner.propose(bin, 0.5)
  _ = (tuner.is_settled(), tuner.estimates(), tuner.penalty(bin))

  var run = FinalRun.new(tuner.freeze(), bin)
  _ = run.propose(bin, 0.5)
  _ = (run.estimates(), run.weights.sample_weight(bin))
  _ = (Tuner<Bin>.load(tuner.save()), FinalRun<Bin>.load(run.save()), Pool.new([run]).estimates())
  call_reloading_proofs(bin)
}

fn call_reloading_proofs<Bin: Key + Copy + Owned + Bytes<Anywhere>>(bin: Bin) {
  var tuner = Tuner.new(bin), twin = flatwalk.starts_sound(bin, tuner.options)
  flatwalk.twins_add_alike(edit tuner, edit twin, bin)
  _ = flatwalk.twins_propose_alike(edit tuner, edit twin, bin, 0.5, 0.0)
  _ = flatwalk.proposing_stays_sound(edit tuner, bin, 0.5, 0.0)
  _ = flatwalk.reload_tuner(tuner)
  _ = reload_run(FinalRun.new(tuner.freeze(), bin))

  // No proof needs this step. It has the lemma proved for both types of bin.
  proof flatwalk.twins_answer_alike(tuner, tuner, bin)
}

// Every final run can be saved, and loads as the very same value.
fn reload_run<Bin: Key + Copy + Owned + Bytes<Anywhere>>(run: FinalRun<Bin>) -> FinalRun<Bin> {
  claim succeeds and identical(result, run)

  proof maps_go_by_entries()
  FinalRun<Bin>.load(run.save())
}

// This isn't claimed on `load` itself, since other bins may be read by a user's own code.
pub fn no_bytes_crash_loading(save: [u8]) {
  claim never panics

  _ = Tuner<Int>.load(save) catch _ {}
  _ = Tuner<Case>.load(save) catch _ {}
  _ = FinalRun<Int>.load(save) catch _ {}
  _ = FinalRun<Case>.load(save) catch _ {}
}
