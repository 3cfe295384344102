// A generic function's claims are only proved for the types that it's called with. These calls have
// them proved for a record that holds a text and a variant, as well as for Int.

import bytes { Anywhere, Bytes }
import ./flatwalk { FinalRun, Pool, Tuner }

pub type Shape = leaf | tree(Int)
pub data Case { name: Text, shape: Shape }

pub fn with_int_bins(bin: Int) { call_everything(bin) }
pub fn with_record_bins(bin: Case) { call_everything(bin) }

fn call_everything<Bin: Key + Copy + Owned + Bytes<Anywhere>>(bin: Bin) {
  var tuner = Tuner.new(bin)
  tuner.add_bin(bin)
  _ = tuner.propose(bin, 0.5)
  _ = (tuner.is_settled(), tuner.estimates(), tuner.penalty(bin))

  var run = FinalRun.new(tuner.freeze(), bin)
  _ = run.propose(bin, 0.5)
  _ = (run.estimates(), run.weights.sample_weight(bin))
  _ = (Tuner<Bin>.load(tuner.save()), FinalRun<Bin>.load(run.save()), Pool.new([run]).estimates())
}

// This isn't claimed on `load` itself, since other bins may be read by a user's own code.
pub fn no_bytes_crash_loading(save: [u8]) {
  claim never panics

  _ = Tuner<Int>.load(save) catch _ {}
  _ = Tuner<Case>.load(save) catch _ {}
  _ = FinalRun<Int>.load(save) catch _ {}
  _ = FinalRun<Case>.load(save) catch _ {}
}
