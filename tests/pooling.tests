import flatwalk { CannotPool, FinalRun, Pool, Weights }

const ln_3 = F64(3).ln()

fn weights_of(log_weights: List<(Text, F64)>) -> Weights<Text> {
  Weights.new(Map.of_pairs(log_weights))
}

// Each letter of `path` is a visit to the bin of that name.
fn run_along(weights: Weights<Text>, path: Str) -> FinalRun<Text> {
  var run = FinalRun.new(weights, "a")
  for letter in path.chars { expect run.propose("{letter}", 0.0, F64.max_value()) }
  run
}

fn with_forced_move(take run: FinalRun<Text>) -> FinalRun<Text> {
  expect run.propose("a", 0.0, F64.infinity())
  FinalRun<Text>.load(run.save())
}

// The second lists b first, visits an unlisted bin and is reloaded. The third has no proposals.
fn three_runs() -> List<FinalRun<Text>> {
  weights = weights_of([("a", 0.0), ("b", ln_3)])
  second = run_along(weights_of([("b", ln_3), ("a", 0.0)]), "acbbbbbb")
  [run_along(weights, "aaaaabbb"), FinalRun<Text>.load(second.save()), run_along(weights, "")]
}

test "pooling adds up the visits, and a run with no proposals changes nothing" {
  pool = Pool.new(three_runs()[..each(2, 3)])
  expect pool.proposals == 16 and pool.estimates().size == 3 and pool.visits("d") == 0

  (bin, visits, share) = each(("a", 6, 0.6), ("b", 9, 0.3), ("c", 1, 0.1))
  estimate = pool.estimates()[bin]
  expect pool.visits(bin) == visits
  expect estimate.share.is_near(share, 1e-12) and estimate.log_share.is_near(share.ln(), 1e-12)
}

test "one run with proposals gives its own shares" {
  runs = three_runs()
  estimates = Pool.new([runs[0], runs[2]]).estimates()
  expect estimates.keys() == ["a", "b"]
  expect estimates["a"].share.is_near(5.0 / 6.0, 1e-12)
  expect estimates["b"].share.is_near(1.0 / 6.0, 1e-12)
}

test "with no proposals there are no estimates" {
  pool = Pool.new(three_runs()[each(2, 3)..])
  expect pool.proposals == 0 and pool.visits("a") == 0 and pool.estimates().is_empty()
}

test "a run with a forced move is refused, but for its weights if they differ too" {
  runs = three_runs()
  forced = with_forced_move(runs[2])
  shifted = with_forced_move(run_along(weights_of([("a", 1.0), ("b", 1.0 + ln_3)]), ""))
  expect Pool.new(runs + [forced]) fails CannotPool { position: 3, reason: :forced_move }
  expect Pool.new(runs + [shifted]) fails CannotPool { position: 3, reason: :different_weights }
  expect Pool.new([forced, shifted]) fails CannotPool { position: 0, reason: :forced_move }
}

test "even a run with no proposals needs the same bins listed, with equal log weights" {
  other = each(
    weights_of([("a", 0.0), ("b", F64.from_bits(ln_3.bits() + 1))]),
    weights_of([("a", 0.0), ("b", ln_3), ("c", 0.0)]),
    weights_of([("c", 0.0), ("b", ln_3)]),
    weights_of([("a", 0.0)]),
  )
  (used, unused) = (three_runs()[0], run_along(other, ""))
  expect Pool.new([used, unused]) fails CannotPool { position: 1, reason: :different_weights }
  expect Pool.new([unused, used]) fails CannotPool { position: 1, reason: :different_weights }
}

test "a log weight of minus zero equals one of zero" {
  runs = [0.0, -0.0].map(zero => run_along(weights_of([("a", zero)]), "a"))
  expect Pool.new(runs).visits("a") == 2
}
