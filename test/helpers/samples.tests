// Bins and tuners that several files of tests start from.
import bytes { Bytes }
import flatwalk { Options, Tuner }

// The log ratio of a forced move.
pub const forced = F64.infinity()

// With only four bins, generated steps often name the same one.
pub type Color = red | green | blue | white
pub Color is Bytes

// One more visit to b would pass the evenness test.
pub fn almost_even() -> Tuner<Text> {
  var tuner = Tuner<Text>.new("a", Options { min_visits: 2 })
  tuner.add_bin("b")
  for bin in ["a", "a", "b"] { expect tuner.propose(bin, 0.0) }
  tuner
}

// It has only the bin a.
pub fn just_settled() -> Tuner<Text> {
  var tuner = Tuner<Text>.new("a")
  for _ in 0..16_956 { expect tuner.propose("a", 0.0) }
  expect tuner.is_settled() and tuner.step() == 1.0 / 16_384.0
  tuner
}
