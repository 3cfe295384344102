// How often do 60 coins show each number of heads? A plain walk stays near 30. A tuned one gets to
// both ends, and measures chances of about one in 10^18.
import flatwalk { FinalRun, Tuner }
import random

const coin_count = 60
const run_length = 2_000_000
const tuning_budget = 10_000_000

// A state has one bit for each coin, and its bin is how many of them are set.
fn flip_one(coins: u64, edit rng: random.Rng) -> u64 { coins ^ (1 << rng.below(coin_count)) }

fn plain_walk_visits(edit rng: random.Rng) -> List<Int> {
  var coins = rng.next() >> (64 - coin_count), visits = List.filled(coin_count + 1, 0)
  for _ in 0..run_length {
    coins = flip_one(coins, edit rng)
    visits[coins.count_ones()] += 1
  }

  visits
}

fn exact_share(heads: Int) -> F64 {
  var share = F64(2).powi(-coin_count)
  for chosen in 0..heads { share *= F64(coin_count - chosen) / F64(chosen + 1) }
  share
}

fn scientific(share: F64?) -> Text {
  value = share else return "unseen"
  exponent = value.log10().floor()
  "{(value / F64(10).pow(exponent)).to_fixed(2)}e{exponent}"
}

fn print_row(cells: [Text]) {
  Console.print(cells.map(cell => cell.pad_start(13)).join(""))
}

fn main() {
  var rng = random.new(1), coins: u64 = 0, tuner = Tuner.new(0)
  while not tuner.is_settled() and tuner.proposals < tuning_budget {
    next = flip_one(coins, edit rng)
    if tuner.propose(next.count_ones(), rng.float()) { coins = next }
  }

  outcome = if tuner.is_settled() { "settled" } else { "was stopped" }
  Console.print("Tuning {outcome} after {tuner.proposals.with_commas()} proposals.")

  var run = FinalRun.new(tuner.freeze(), tuner.current())
  for _ in 0..run_length {
    next = flip_one(coins, edit rng)
    if run.propose(next.count_ones(), rng.float()) { coins = next }
  }

  plain = plain_walk_visits(edit rng)
  estimates = run.estimates()
  print_row(["heads", "plain visits", "tuned visits", "estimate", "exact"])
  for heads in 0..=coin_count by 10 {
    estimate = scientific(estimates.get(heads)?.share)
    exact = scientific(exact_share(heads))
    print_row(["{heads}", "{plain[heads]}", "{run.visits(heads)}", estimate, exact])
  }
}
