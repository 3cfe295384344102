// README.md's 30 coins. A state has one bit for each coin, and its bin is the number of heads.
type Walk { rng: random.Rng, tuner: Tuner<Int>, coins: u32 = 0 }

fn Walk.propose(edit self) {
  next = @coins ^ (1 << @rng.below(30))
  if @tuner.propose(next.count_ones(), @rng.float()) { @coins = next }
}

test "just the impossible bins are dropped, and then tuning settles" {
  set_time_limit(120s)
  var walk = Walk { rng: random.new(each(1..=3)), tuner: Tuner.new(0) }
  for bin in [31, 32] { walk.tuner.add_bin(bin) }
  for _ in 0..500_000 { walk.propose() }
  drop_stuck_bins(edit walk.tuner)
  expect walk.tuner.bins().sorted() == List.filled_by(31, heads => heads)

  while not walk.tuner.is_settled() and walk.tuner.proposals < 3_500_000 { walk.propose() }
  expect walk.tuner.is_settled()
  expect 0.5 <= walk.tuner.estimates()[30].share / 0.93e-9 <= 2.0
}
