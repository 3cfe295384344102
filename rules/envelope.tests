test "what's wrapped opens as its own kind, and not as the other" (contents: List<u8>) {
  (kind, other) = each((Kind.tuner, Kind.final_run), (Kind.final_run, Kind.tuner))
  saved = wrap(kind, contents)
  expect open(kind, saved) == contents
  expect open(other, saved) fails :wrong_kind
}

test "each kind of damage has its own reason" {
  saved = wrap(:tuner, "abc")
  expect open(:tuner, saved[..each(0..saved.size)]) fails :too_short
  expect open(:tuner, saved + [0]) fails :too_long
  expect open(:tuner, saved + saved) fails :too_long
  expect open(:tuner, saved.replace("abc", "abd")) fails :damaged
  expect open(:tuner, "This file holds something else.") fails :not_a_save
}
