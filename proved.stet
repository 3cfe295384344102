// A generic function's claims are only proved for the types that it's called with. These calls have
// them proved for a record that holds a text and a variant, as well as for Int.

import bytes { Anywhere, Bytes }
import ./final_run
import ./flatwalk { FinalRun, Pool, Tuner }
import ./rules/envelope
import ./rules/packing

pub type Shape = leaf | tree(Int)
pub data Case is Bytes { name: Text, shape: Shape }

pub fn with_int_bins(bin: Int) { call_everything(bin) }
pub fn with_record_bins(bin: Case) { call_everything(bin) }

fn call_everything<Bin: Key + Copy + Owned + Bytes<Anywhere>>(bin: Bin) {
  var tuner = Tuner.new(bin)
  tuner.add_bin(bin)
  _ = tuner.drop_bin(bin)
  _ = tuner.propose(bin, 0.5)
  _ = (tuner.is_settled(), tuner.estimates(), tuner.penalty(bin))

  var run = FinalRun.new(tuner.freeze(), bin)
  _ = run.propose(bin, 0.5)
  _ = (run.estimates(), run.weights.sample_weight(bin))
  _ = Pool.new([run]).estimates()
  call_reloading_proofs(bin)
}

fn call_reloading_proofs<Bin: Key + Copy + Owned + Bytes<Anywhere>>(bin: Bin) {
  var tuner = Tuner.new(bin), twin = flatwalk.starts_consistent(bin, tuner.options)
  flatwalk.twins_add_alike(edit tuner, edit twin, bin)
  _ = flatwalk.twins_drop_alike(edit tuner, edit twin, bin)
  _ = flatwalk.twins_propose_alike(edit tuner, edit twin, bin, 0.5, 0.0)
  flatwalk.adding_stays_consistent(edit tuner, bin)
  flatwalk.dropping_stays_consistent(edit tuner, bin)
  _ = flatwalk.proposing_stays_consistent(edit tuner, bin, 0.5, 0.0)
  _ = (reload_tuner(tuner), load_tuner<Bin>([]), load_run<Bin>([]))
  _ = reload_run(FinalRun.new(tuner.freeze(), bin))

  // No proof needs this step. It has the lemma proved for both types of bin.
  proof flatwalk.twins_answer_alike(tuner, tuner, bin)
}

// A consistent save loads as the tuner's twin. proofs/ has the rest of the argument.
fn reload_tuner<Bin: Key + Copy + Owned + Bytes<Anywhere>>(tuner: Tuner<Bin>) -> Tuner<Bin> {
  claim if tuner.has_consistent_save() {
    (fails TooDeep {}) or (succeeds and result.is_twin_of(tuner))
  }

  save = tuner.save()
  (bins, saved) = packing.unpack<List<Bin>, flatwalk.SavedTuner>(:tuner, save)
  prove bins == tuner.bins() and identical(saved, tuner.to_saved())

  // This step keeps the search short.
  prove bins.all_distinct(bin => bin) and bins.size == saved.tallies.size
  Tuner<Bin>.load(save)
}

fn load_tuner<Bin: Key + Copy + Owned + Bytes<Anywhere>>(save: [u8]) -> Tuner<Bin> {
  claim never panics
  claim if succeeds {
    envelope.is_intact(:tuner, save) and result.has_consistent_save()
  }

  Tuner<Bin>.load(save)
}

fn load_run<Bin: Key + Copy + Owned + Bytes<Anywhere>>(save: [u8]) -> FinalRun<Bin> {
  claim never panics
  claim if succeeds { envelope.is_intact(:final_run, save) and result.is_valid() }

  FinalRun<Bin>.load(save)
}

// Every final run's save loads as the very same value.
fn reload_run<Bin: Key + Copy + Owned + Bytes<Anywhere>>(run: FinalRun<Bin>) -> FinalRun<Bin> {
  claim if run.is_valid() { (fails TooDeep {}) or (succeeds and identical(result, run)) }

  loaded = FinalRun<Bin>.load(run.save())
  proof if run.is_valid() { final_run.copies_are_identical(loaded, run) }
  loaded
}
