// Drops a bin from a long walk and from a large tuner, which take too long for an ordinary test.
import flatwalk { Options, Tuner }
import ./helpers/coins { Walk }
import ./helpers/report { Report }

const coin_count = 30

fn check_impossible_bin(edit report: Report, seed: Int) {
  var walk = Walk.new(coin_count, seed), tuner = Tuner.new(0)
  for _ in 0..500_000 { walk.propose_to_tuner(edit tuner) }
  tuner.add_bin(31)
  for _ in 0..5_000_000 { walk.propose_to_tuner(edit tuner) }
  report.add(not tuner.is_settled(), "seed {seed}: tuning waits for 31 heads")
  report.add(tuner.drop_bin(31), "seed {seed}: that bin is dropped")

  at_drop = tuner.proposals
  walk.tune(edit tuner, 3_000_000)
  more = tuner.proposals - at_drop
  ratio = (tuner.estimates().get(coin_count)?.share else 0.0) / 0.93e-9
  report.add(
    tuner.is_settled() and 0.5 <= ratio <= 2.0,
    "seed {seed}: tuning took {more.with_commas()} proposals after the drop, "
      + "and all heads has {ratio} times its exact share",
  )
}

fn check_a_million_bins(edit report: Report) {
  var tuner = Tuner.new(0, Options { min_visits: 1 })
  for bin in 0..=1_000_000 { tuner.add_bin(bin) }
  for bin in 0..1_000_000 { _ = tuner.propose(bin, 0.0) }
  was_dropped = tuner.drop_bin(0) and tuner.drop_bin(1_000_000)
  tuner = Tuner<Int>.load(tuner.save())
  for bin in 1..1_000_000 { _ = tuner.propose(bin, 0.0) }
  report.add(
    was_dropped and tuner.step() == 0.5 and tuner.bins() == List.filled_by(999_999, at => at + 1),
    "a million bins: the step is {tuner.step()} after dropping the first and the last",
  )
}

fn main() -> u8 {
  var report = Report.new()
  check_a_million_bins(edit report)
  for seed in 1..=10 { check_impossible_bin(edit report, seed) }
  report.exit_code()
}
