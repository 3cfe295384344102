// A save's contents are its bins, and then a record of its numbers, each in Stet's binary format.
//
// `stet add` checks this package for an unknown type of bin, and tells every user that it isn't
// ready if that fails. It fails if the bins are written inside a record, or if a function that
// writes or reads them has a claim. So the claims on saving and loading are in proved.stet.

must only panic explicitly

import bytes { Anywhere, Bytes }
import ./envelope { InvalidSave, Kind }

pub fn pack<Bins: Owned + Bytes<Anywhere>, Numbers: Owned + Bytes<Anywhere>>(
  kind: Kind,
  bins: Bins,
  numbers: Numbers,
) -> List<u8> fails TooDeep {
  var contents = List<u8>()
  bytes.encode_deep_to(bins, edit contents)
  bytes.encode_deep_to(numbers, edit contents)
  envelope.wrap(kind, contents)
}

pub fn unpack<Bins: Owned + Bytes<Anywhere>, Numbers: Owned + Bytes<Anywhere>>(
  kind: Kind,
  save: [u8],
) -> (Bins, Numbers) fails InvalidSave {
  contents = envelope.open(kind, save)
  var at = 0
  bins = bytes.try_decode_at<Bins>(contents, edit at) else fail :unreadable
  numbers = bytes.try_decode_at<Numbers>(contents, edit at) else fail :unreadable
  if at != contents.size { fail :unreadable }
  (bins, numbers)
}

// Gives each bin its value again. Returns none if they don't pair up, or a bin is listed twice.
pub fn join<Bin: Key + Copy + Owned, Value: Plain>(
  bins: [Bin],
  values: [Value],
) -> Map<Bin, Value>? {
  claim (result is not none) == (bins.size == values.size and bins.all_distinct(bin => bin))
  claim if result is some(joined) { joined.keys() == bins and identical(joined.values(), values) }

  if bins.size != values.size { return none }
  joined = Map.of(List.filled_by(bins.size, at => (bins[at], values[at])), pair => pair)
  if joined.size == bins.size { joined } else { none }
}
