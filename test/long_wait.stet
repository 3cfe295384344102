// A long wait for a very rare bin makes the penalties large, and also calls for a very fine step.
// Each visit still has to count. Getting there takes too many proposals for an ordinary test.
import flatwalk { Options, Tuner }
import ./helpers/report { Report }

const wait = 1 << 27
const visits = 1024

fn main() -> u8 {
  var tuner = Tuner.new(0, Options { evenness_percent: 0 })
  tuner.add_bin(1)
  for _ in 0..wait { _ = tuner.propose(0, 0.5) }
  while tuner.step() > 2.0 / F64(wait) {
    _ = tuner.propose(1 - tuner.current(), 0.5, F64.max_value())
  }

  weight = tuner.freeze().log_weight(1)
  log_share = tuner.estimates()[1].log_share
  for _ in 0..visits { _ = tuner.propose(0, 0.5, F64.max_value()) }

  rise = (tuner.freeze().log_weight(1) - weight) / tuner.step()
  fall = (log_share - tuner.estimates()[1].log_share) / tuner.step()
  var report = Report.new()
  report.add(
    rise == F64(visits) and fall == F64(visits),
    "{visits} visits moved a weight by {rise} steps, and an estimate by {fall}",
  )
  report.exit_code()
}
