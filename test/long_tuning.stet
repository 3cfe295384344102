// Tunes walks with default options, and checks their estimates at the first moment that they're
// settled. They take tens of millions of proposals each, which is too many for an ordinary test.
import flatwalk { FinalRun, Tuner }
import random
import ./helpers/coins { Walk }
import ./helpers/report { Report }

// A generator that draws each state afresh. The first `widths[0]` numbers are in bin 0, and so on.
data Generator { widths: List<Int> }

const rare = 0

fn Generator.draw(self, edit rng: random.Rng) -> Int {
  var rest = rng.below(@widths.sum())
  for bin, width in @widths {
    if rest < width { return bin }
    rest -= width
  }

  panic("the draw is less than the sum of the widths")
}

fn check_settled(edit report: Report, walk: Str, tuner: Tuner<Int>) {
  report.add(tuner.is_settled(), "{walk}: tuning took {tuner.proposals.with_commas()} proposals")
}

fn check_share(edit report: Report, walk: Str, tuner: Tuner<Int>, bin: Int, exact: F64) {
  ratio = (tuner.estimates().get(bin)?.share else 0.0) / exact
  report.add(0.5 <= ratio <= 2.0, "{walk}: bin {bin} has {ratio} times its exact share")
}

// The walk starts in the last bin, which is the ordinary one.
fn check_tuning(
  edit report: Report,
  walk: Str,
  generator: Generator,
  declared: [Int],
  edit rng: random.Rng,
) -> Tuner<Int> {
  var tuner = Tuner<Int>.new(generator.widths.size - 1)
  for bin in declared { tuner.add_bin(bin) }
  while not tuner.is_settled() and tuner.proposals < 200_000_000 {
    to = generator.draw(edit rng)
    _ = tuner.propose(to, rng.float())
  }

  check_settled(edit report, walk, tuner)
  for bin, width in generator.widths {
    check_share(edit report, walk, tuner, bin, F64(width) / F64(generator.widths.sum()))
  }

  tuner
}

fn check_final_run(
  edit report: Report,
  walk: Str,
  generator: Generator,
  tuner: Tuner<Int>,
  edit rng: random.Rng,
) {
  var run = FinalRun.new(tuner.freeze(), tuner.current())
  for _ in 0..20_000_000 {
    to = generator.draw(edit rng)
    _ = run.propose(to, rng.float())
  }

  part = F64(run.visits(rare)) / F64(run.proposals)
  report.add(0.2 <= part <= 0.8, "{walk}: the final run spent {part} of its visits in the rare bin")
}

fn check_coins(edit report: Report, walk: Str, seed: Int) {
  var sixty_coins = Walk.new(60, seed), tuner = Tuner.new(0)
  sixty_coins.tune(edit tuner, 10_000_000)
  check_settled(edit report, walk, tuner)
  check_share(edit report, walk, tuner, 60, 8.67e-19)
}

fn main() -> u8 {
  one_in_100_000 = Generator { widths: [1, 99_999] }
  one_in_10_000 = Generator { widths: [1, 9_999] }
  four_bins = Generator { widths: [1, 100, 10_000, 89_899] }
  var report = Report.new()

  for seed in 1..=5 {
    var rng = random.new(seed)
    walk = "1 in 100,000, seed {seed}"
    tuner = check_tuning(edit report, walk, one_in_100_000, [rare], edit rng)
    check_final_run(edit report, walk, one_in_100_000, tuner, edit rng)
  }

  for seed in 1..=5 {
    var rng = random.new(seed)
    _ = check_tuning(edit report, "1 in 10,000, seed {seed}", one_in_10_000, [rare], edit rng)
  }

  for seed in 1..=5 {
    var rng = random.new(seed)
    _ = check_tuning(edit report, "four bins, seed {seed}", four_bins, [rare], edit rng)
  }

  for seed in [1, 11, 16] {
    var rng = random.new(seed)
    _ = check_tuning(edit report, "four undeclared bins, seed {seed}", four_bins, [], edit rng)
  }

  for seed in 1..=3 { check_coins(edit report, "60 coins, seed {seed}", seed) }

  report.exit_code()
}
