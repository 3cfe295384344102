// Wraps what's saved, so that a damaged save or one of the other kind is never loaded. In order, a
// save has the mark, a byte for its kind, its whole size in 8 bytes, its contents, and a CRC-32 of
// all of those. Numbers are little-endian.

must only panic explicitly

import crc

const mark = "flatwalk"
const kind_at = 8
const size_at = 9
const header_size = 17
const checksum_size = 4

pub table Kind | code: u8 {
  tuner        | 't'
  final_run    | 'r'
}

pub type InvalidSave =
  | too_short
  | too_long
  | not_a_save
  | damaged
  | wrong_kind
  | unreadable
  | inconsistent

pub InvalidSave is Shown {
  fn text(self) -> Text {
    match self {
      :too_short => "the save is shorter than it should be"
      :too_long => "the save is longer than it should be"
      :not_a_save => "these bytes don't begin as a flatwalk save does"
      :damaged => "the save doesn't match its checksum"
      :wrong_kind => "a tuner's save only loads as a tuner, and a final run's as a final run"
      :unreadable => "the save's contents can't be read, and may be for another type of bin"
      :inconsistent => "the save's numbers contradict each other"
    }
  }
}

pub fn wrap(kind: Kind, contents: [u8]) -> List<u8> {
  claim is_intact(kind, result) and contents_of(result) == contents

  var saved = copy mark.bytes
  saved.push(kind.code)
  saved.put_le64(u64(header_size + contents.size + checksum_size))
  saved.extend(contents)
  saved.put_le32(crc.crc32(0, saved))
  saved
}

// Returns the contents that were wrapped.
pub fn open(kind: Kind, saved: [u8]) -> [u8] fails InvalidSave {
  claim never panics
  claim succeeds == is_intact(kind, saved)
  claim if succeeds { result == contents_of(saved) }

  if saved.size < header_size + checksum_size { fail :too_short }
  if not saved.starts_with(mark) { fail :not_a_save }

  size = saved.le64(size_at) else panic("the header is all there")
  if u64(saved.size) < size { fail :too_short }
  if u64(saved.size) > size { fail :too_long }

  end = saved.size - checksum_size
  if saved.le32(end) != crc.crc32(0, saved[..end]) { fail :damaged }
  if saved[kind_at] != kind.code { fail :wrong_kind }
  saved[header_size..end]
}

pub spec fn is_intact(kind: Kind, saved: [u8]) -> Bool {
  end = saved.size - checksum_size
  end >= header_size
    and saved[..kind_at] == mark.bytes
    and saved[kind_at] == kind.code
    and (saved.le64(size_at) is some(size) and size == saved.size)
    and saved.le32(end) == crc.crc32_of(0, saved[..end])
}

pub spec fn contents_of(saved: [u8]) -> [u8] { saved[header_size..saved.size - checksum_size] }

// No save opens if it's cut short, has bytes added or one byte changed, or is of the other kind.
pub proof fn damage_is_caught(kind: Kind, saved: [u8], at: Size, byte: u8, added: [u8]) {
  require is_intact(kind, saved) and at < saved.size

  claim not is_intact(kind, saved[..at])
  claim added.is_empty() or not is_intact(kind, saved + added)
  claim byte == saved[at] or not is_intact(kind, saved.with_item_at(at, byte))
  claim every other: Kind { other == kind or not is_intact(other, saved) }

  end = saved.size - checksum_size
  if at < end { crc.crc32_shows_change(0, saved[..end], at, byte) }
}
