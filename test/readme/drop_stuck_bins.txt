import /test/helpers/coins { Walk }

test "just the impossible bins are dropped, and then tuning settles" {
  set_time_limit(120s)
  var walk = Walk.new(30, each(1..=3)), tuner = Tuner.new(0)
  for bin in [31, 32] { tuner.add_bin(bin) }
  for _ in 0..500_000 { walk.propose_to_tuner(edit tuner) }
  drop_stuck_bins(edit tuner)
  expect tuner.bins().sorted() == List.filled_by(31, heads => heads)

  walk.tune(edit tuner, 3_000_000)
  expect tuner.is_settled()
  expect 0.5 <= tuner.estimates()[30].share / 0.93e-9 <= 2.0
}

type Restart = pass | discovery | forced_move | drop

// The walk goes round the bins 0 to 3.
fn go_round(edit tuner: Tuner<Int>, proposals: Int) {
  for _ in 0..proposals { expect tuner.propose((tuner.current() + 1) % 4, 0.0) }
}

test "no bin that the walk reaches is dropped, however soon after the test has restarted" {
  set_time_limit(120s)
  var tuner = Tuner.new(0)
  for bin in [1, 9, 2, 3] { tuner.add_bin(bin) }
  go_round(edit tuner, 200_000)
  match each(Restart.all) {
    :pass => {
      expect tuner.drop_bin(9)
      while tuner.step() == 1.0 { go_round(edit tuner, 1) }
    }
    :discovery => tuner.add_bin(10)
    :forced_move => expect tuner.propose(1, 0.0, F64.infinity())
    :drop => expect tuner.drop_bin(9)
  }

  go_round(edit tuner, each(0, 1, 3, 4, 200_000))
  drop_stuck_bins(edit tuner)
  expect tuner.bins().filter(bin => bin < 4) == [0, 1, 2, 3]
}
