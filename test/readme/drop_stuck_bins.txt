// README.md's 30 coins. A state has one bit for each coin, and its bin is the number of heads.
type Walk { rng: random.Rng, tuner: Tuner<Int>, coins: u32 = 0 }

fn Walk.propose(edit self) {
  next = @coins ^ (1 << @rng.below(30))
  if @tuner.propose(next.count_ones(), @rng.float()) { @coins = next }
}

test "just the impossible bins are dropped, and then tuning settles" {
  set_time_limit(120s)
  var walk = Walk { rng: random.new(each(1..=3)), tuner: Tuner.new(0) }
  for bin in [31, 32] { walk.tuner.add_bin(bin) }
  for _ in 0..500_000 { walk.propose() }
  drop_stuck_bins(edit walk.tuner)
  expect walk.tuner.bins().sorted() == List.filled_by(31, heads => heads)

  while not walk.tuner.is_settled() and walk.tuner.proposals < 3_500_000 { walk.propose() }
  expect walk.tuner.is_settled()
  expect 0.5 <= walk.tuner.estimates()[30].share / 0.93e-9 <= 2.0
}

type Restart = pass | discovery | forced_move | drop

// The walk goes round the bins 0 to 3.
fn go_round(edit tuner: Tuner<Int>, proposals: Int) {
  for _ in 0..proposals { expect tuner.propose((tuner.current() + 1) % 4, 0.0) }
}

test "no bin that the walk reaches is dropped, however soon after the test has restarted" {
  set_time_limit(120s)
  var tuner = Tuner.new(0)
  for bin in [1, 9, 2, 3] { tuner.add_bin(bin) }
  go_round(edit tuner, 200_000)
  match each(Restart.all) {
    :pass => {
      expect tuner.drop_bin(9)
      while tuner.step() == 1.0 { go_round(edit tuner, 1) }
    }
    :discovery => tuner.add_bin(10)
    :forced_move => expect tuner.propose(1, 0.0, F64.infinity())
    :drop => expect tuner.drop_bin(9)
  }

  go_round(edit tuner, each(0, 1, 3, 4, 200_000))
  drop_stuck_bins(edit tuner)
  expect tuner.bins().filter(bin => bin < 4) == [0, 1, 2, 3]
}
