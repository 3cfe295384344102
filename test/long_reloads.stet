// Runs README.md's 30 coins twice, side by side. One job never stops, and the other is saved and
// loaded after every 1,000th proposal. They have to agree in every bit.
import bytes { Anywhere, Bytes }
import flatwalk { Estimate, FinalRun, Tuner, Weights }
import ./helpers/coins { Walk }
import ./helpers/report { Report }

type Count = no_heads | heads(Int)
data Label is Bytes { name: Text, count: Count }

fn label_of(heads: Int) -> Label {
  Label { name: "\"pile\"\nou été", count: if heads == 0 { :no_heads } else { :heads(heads) } }
}

fn estimate_bits<Bin: Key + Copy + Owned>(estimates: Map<Bin, Estimate>) -> List<(Bin, u64, u64)> {
  estimates.map((bin, estimate) => (bin, estimate.share.bits(), estimate.log_share.bits()))
}

fn weight_bits<Bin: Key + Copy + Owned>(weights: Weights<Bin>) -> List<(Bin, u64)> {
  weights.log_weights.map((bin, log_weight) => (bin, log_weight.bits()))
}

// Returns the first thing that the two jobs disagree on.
fn find_difference<Bin: Key + Copy + Owned + Bytes<Anywhere>>(bin_of: fn(Int) -> Bin) -> Text? {
  var walk = Walk.new(30, 1)
  var tuner = Tuner.new(bin_of(0)), loaded = Tuner.new(bin_of(0))
  while not tuner.is_settled() {
    if tuner.proposals == 10_000_000 { panic("tuning should have settled by now") }
    move = walk.draw_move()
    (to, draw) = (bin_of(move.heads()), move.random)
    is_accepted = tuner.propose(to, draw)
    if is_accepted { walk.make(move) }
    if loaded.propose(to, draw) != is_accepted { return "tuning's decision {tuner.proposals}" }
    if tuner.proposals % 1000 == 0 { loaded = Tuner<Bin>.load(loaded.save()) }
    if loaded.is_settled() != tuner.is_settled() { return "settling at {tuner.proposals}" }
  }

  if weight_bits(loaded.freeze()) != weight_bits(tuner.freeze()) { return "the weights" }
  if estimate_bits(loaded.estimates()) != estimate_bits(tuner.estimates()) {
    return "tuning's estimates"
  }

  var run = FinalRun.new(tuner.freeze(), tuner.current())
  var loaded_run = FinalRun.new(loaded.freeze(), loaded.current())
  for number in 1..=5_000_000 {
    move = walk.draw_move()
    (to, draw) = (bin_of(move.heads()), move.random)
    is_accepted = run.propose(to, draw)
    if is_accepted { walk.make(move) }
    if loaded_run.propose(to, draw) != is_accepted { return "the final run's decision {number}" }
    if number % 1000 == 0 { loaded_run = FinalRun<Bin>.load(loaded_run.save()) }
  }

  if weight_bits(loaded_run.weights) != weight_bits(run.weights) { return "the run's weights" }
  if estimate_bits(loaded_run.estimates()) != estimate_bits(run.estimates()) {
    return "the final run's estimates"
  }

  none
}

fn add_difference(edit report: Report, bins: Str, difference: Text?) {
  finding = "With {bins} for bins, the jobs disagree on {difference else "nothing"}."
  report.add(difference is none, finding)
}

fn main() -> u8 {
  var report = Report.new()
  add_difference(edit report, "numbers", find_difference(heads => heads))
  add_difference(edit report, "records", find_difference(label_of))
  report.exit_code()
}
