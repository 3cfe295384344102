// Tunes README.md's 30 coins with default options, and now and then tosses them all afresh, as a
// forced move. That takes millions of proposals a seed, which is too many for an ordinary test.
import flatwalk { Tuner }
import ./helpers/coins { Walk }
import ./helpers/report { Report }

const coin_count = 30

fn check_endless_restarts(edit report: Report, seed: Int) {
  var walk = Walk.new(coin_count, seed), tuner = Tuner.new(0)
  for number in 1..=3_000_000 {
    if number % 300 == 0 { walk.restart(edit tuner) } else { walk.propose_to_tuner(edit tuner) }
    if tuner.is_settled() { break }
  }

  report.add(
    not tuner.is_settled() and tuner.forced_moves == 10_000,
    "endless restarts, seed {seed}: unsettled for {tuner.proposals.with_commas()} proposals, "
      + "of which {tuner.forced_moves.with_commas()} were forced",
  )
}

fn check_early_restarts(edit report: Report, seed: Int) {
  var walk = Walk.new(coin_count, seed), tuner = Tuner.new(0)
  for number in 1..=5_000_000 {
    is_restart = number % 100 == 0 and number <= 1_000_000
    if is_restart { walk.restart(edit tuner) } else { walk.propose_to_tuner(edit tuner) }
    if tuner.is_settled() { break }
  }

  ratio = (tuner.estimates().get(coin_count)?.share else 0.0) * F64(1 << coin_count)
  report.add(
    tuner.is_settled() and tuner.proposals > 1_000_000 and 1.0 / 1.5 <= ratio <= 1.5,
    "early restarts, seed {seed}: tuning took {tuner.proposals.with_commas()} proposals, "
      + "and all heads has {ratio} times its exact share",
  )
}

fn main() -> u8 {
  var report = Report.new()
  for seed in 1..=10 {
    check_endless_restarts(edit report, seed)
    check_early_restarts(edit report, seed)
  }

  report.exit_code()
}
