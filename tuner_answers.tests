// Repeats the visits, and returns the step at which that settles.
fn Tuner.settle(edit self, bins: [Bin]) -> F64 {
  while not @is_settled() {
    expect @proposals < 100_000
    @steer(bins)
  }

  @step()
}

test "settling waits for both the final step and the step that the longest tour needs" {
  (final_step, stay, settled_step) = each(
    (1.0, 1, 1.0 / 32.0),
    (1.0 / 64.0, 1, 1.0 / 64.0),
    (0.001, 1, 1.0 / 1024.0),
    (1.0 / 64.0, 39, 1.0 / 512.0),
    (1.0 / 64.0, 40, 1.0 / 1024.0),
  )
  var tuner = Tuner.new(0, Options { final_step })
  tuner.add_bin(1)
  expect tuner.settle(List.filled(stay, 0) + List.filled(stay, 1)) == settled_step
  expect tuner.longest_tour() == stay + 1
}

test "a step that's exactly fine enough is settled, and a longer tour unsettles it at once" {
  bins = List.filled_by(25, bin => bin)
  var tuner = Tuner.new(0, eager)
  for bin in bins { tuner.add_bin(bin) }
  expect tuner.settle(bins) == 1.0 / 32.0
  tuner.steer(List.filled(32, 0))
  expect tuner.longest_tour() == 32 and tuner.is_settled()
  tuner.steer([0])
  expect tuner.longest_tour() == 33 and not tuner.is_settled()
  expect tuner.settle(bins) == 1.0 / 64.0
}

test "a new bin unsettles tuning until the test passes again, however fine the step" {
  var tuner = Tuner.new(0, Options { final_step: 0.001 })
  expect tuner.settle([0]) == 1.0 / 1024.0
  if each(true, false) { tuner.add_bin(1) } else { tuner.steer([1]) }
  expect not tuner.is_settled()
  expect tuner.settle([0, 1]) == 1.0 / 2048.0
}

test "only a bin that has been visited has an estimate" {
  var tuner = Tuner<Text>.new("here")
  tuner.add_bin("elsewhere")
  expect tuner.estimates().is_empty()
  expect tuner.propose("here", 0.5)
  expect tuner.estimates().keys() == ["here"] and tuner.estimates()["here"].share == 1.0
}

test "frozen weights favor the less penalized bins, and ignore further tuning" {
  var tuner = Tuner.new(0)
  tuner.steer([1, 0, 0, 0])
  weights = tuner.freeze()
  tuner.steer([1, 1, 1, 1, 2])
  expect weights.log_weights == Map.of_pairs([(0, 0.0), (1, 2.0)])
  expect tuner.freeze().log_weights == Map.of_pairs([(0, 3.0), (1, 1.0), (2, 0.0)])
}
