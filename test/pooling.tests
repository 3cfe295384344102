import flatwalk { CannotPool, FinalRun, Pool, PooledEstimate, Weights }
import ./helpers/samples { Color }

const ln_3 = F64(3).ln()

fn weights_of(log_weights: List<(Text, F64)>) -> Weights<Text> {
  Weights.new(Map.of_pairs(log_weights))
}

// Each letter of `path` is a visit to the bin of that name.
fn run_along(weights: Weights<Text>, path: Str) -> FinalRun<Text> {
  var run = FinalRun.new(weights, "a")
  for letter in path.chars { expect run.propose("{letter}", 0.0, F64.max_value()) }
  run
}

fn with_forced_move(take run: FinalRun<Text>) -> FinalRun<Text> {
  expect run.propose("a", 0.0, F64.infinity())
  FinalRun<Text>.load(run.save())
}

fn has_error(estimate: PooledEstimate, expected: F64) -> Bool {
  estimate.relative_error is some(error) and (error - expected).abs() <= 1e-12
}

// The second lists b first, visits an unlisted bin and is reloaded. The third has no proposals.
fn three_runs() -> List<FinalRun<Text>> {
  weights = weights_of([("a", 0.0), ("b", ln_3)])
  second = run_along(weights_of([("b", ln_3), ("a", 0.0)]), "acbbbbbb")
  [run_along(weights, "aaaaabbb"), FinalRun<Text>.load(second.save()), run_along(weights, "")]
}

test "pooling adds up the visits, and a run with no proposals changes nothing" {
  pool = Pool.new(three_runs()[..each(2, 3)])
  expect pool.proposals == 16 and pool.estimates().size == 3 and pool.visits("d") == 0

  (bin, visits, share, error) =
    each(("a", 6, 0.6, 7.0 / 15.0), ("b", 9, 0.3, 8.0 / 15.0), ("c", 1, 0.1, 1.2))
  estimate = pool.estimates()[bin]
  expect pool.visits(bin) == visits
  expect estimate.share.is_near(share, 1e-12) and estimate.log_share.is_near(share.ln(), 1e-12)
  expect has_error(estimate, error)
}

test "one run with proposals gives its own shares, and no errors" {
  runs = three_runs()
  estimates = Pool.new([runs[0], runs[2]]).estimates()
  expect estimates.keys() == ["a", "b"]
  expect estimates["a"].share.is_near(5.0 / 6.0, 1e-12)
  expect estimates["b"].share.is_near(1.0 / 6.0, 1e-12)
  expect estimates.all((_, estimate) => estimate.relative_error is none)
}

test "a share that's too small for a float still has a log and an error" {
  weights = weights_of([("a", 0.0), ("b", 2000.0)])
  estimates = Pool.new([run_along(weights, "ab"), run_along(weights, "abbb")]).estimates()
  expect estimates["a"].share == 1.0 and estimates["a"].relative_error == 0.0
  expect estimates["b"].share == 0.0 and has_error(estimates["b"], 0.5)
  expect (estimates["b"].log_share - (F64(2).ln() - 2000.0)).abs() <= 1e-12
}

test "the errors are right even if every visit's sample weight is too small for a float" {
  far = each(2000.0, F64.max_value())
  weights = weights_of([("a", far), ("b", far), ("c", -far)])
  estimates = Pool.new([run_along(weights, "aab"), run_along(weights, "b")]).estimates()
  expect has_error(estimates["a"], 0.5) and has_error(estimates["b"], 0.5)
}

test "the errors are finite even if the difference of two log weights isn't" {
  weights = weights_of([("a", -F64.max_value()), ("b", F64.max_value())])
  estimates = Pool.new([run_along(weights, "a"), run_along(weights, "b")]).estimates()
  expect has_error(estimates["a"], 0.0) and has_error(estimates["b"], 2.0)
}

test "a tiny error isn't lost to rounding" {
  weights = weights_of([("a", 0.0), ("b", F64(1e10).ln())])
  estimates = Pool.new([run_along(weights, "a"), run_along(weights, "b")]).estimates()
  expect has_error(estimates["a"], 2e-10)
}

test "with no proposals there are no estimates" {
  pool = Pool.new(three_runs()[each(2, 3)..])
  expect pool.proposals == 0 and pool.visits("a") == 0 and pool.estimates().is_empty()
}

test "a run with a forced move is refused, but for its weights if they differ too" {
  runs = three_runs()
  forced = with_forced_move(runs[2])
  shifted = with_forced_move(run_along(weights_of([("a", 1.0), ("b", 1.0 + ln_3)]), ""))
  expect Pool.new(runs + [forced]) fails CannotPool { position: 3, reason: :forced_move }
  expect Pool.new(runs + [shifted]) fails CannotPool { position: 3, reason: :different_weights }
  expect Pool.new([forced, shifted]) fails CannotPool { position: 0, reason: :forced_move }
}

test "even a run with no proposals needs the same bins listed, with equal log weights" {
  other = each(
    weights_of([("a", 0.0), ("b", F64.from_bits(ln_3.bits() + 1))]),
    weights_of([("a", 0.0), ("b", ln_3), ("c", 0.0)]),
    weights_of([("c", 0.0), ("b", ln_3)]),
    weights_of([("a", 0.0)]),
  )
  (used, unused) = (three_runs()[0], run_along(other, ""))
  expect Pool.new([used, unused]) fails CannotPool { position: 1, reason: :different_weights }
  expect Pool.new([unused, used]) fails CannotPool { position: 1, reason: :different_weights }
}

test "a log weight of minus zero equals one of zero" {
  runs = [0.0, -0.0].map(zero => run_along(weights_of([("a", zero)]), "a"))
  expect Pool.new(runs).visits("a") == 2
}

// This would run out of time if each bin's error looked at every run.
test "50,000 runs are pooled, each with a bin of its own" {
  runs = List.filled_by(50_000, bin => {
    var run = FinalRun.new(Weights<Int>.new(Map()), bin)
    expect run.propose(bin, 0.0)
    run
  })

  estimates = Pool.new(runs).estimates()
  expect estimates.size == runs.size and estimates.all((_, estimate) => has_error(estimate, 1.0))
}

test "a pool agrees with a plain model, in either order" (
  listed: Map<Color, i8>,
  paths: List<List<Color>>,
) {
  weights = Weights.new(Map.of(listed.entry_list(), entry => (entry.key, F64(entry.value) / 8.0)))
  var runs = List<FinalRun<Color>>(), whole = FinalRun.new(weights, Color.red)
  for path in paths {
    var run = FinalRun.new(weights, Color.red)
    for color in path { expect run.propose(color, 0.0) and whole.propose(color, 0.0) }
    runs.push(run)
  }

  pool = Pool.new(if each(false, true) { runs.reversed() } else { runs })
  all_visits = paths.flat_map(path => path)
  expect pool.proposals == all_visits.size
  expect Set.of(pool.estimates().keys()) == Set.of(all_visits)

  k = F64(paths.count(path => not path.is_empty()))
  total_weight = all_visits.sum(visited => weights.sample_weight(visited))
  for color, estimate in pool.estimates() {
    visits = all_visits.count(visited => visited == color)
    expect pool.visits(color) == visits
    expect estimate.share.is_near(whole.estimates()[color].share, 1e-12)
    expect (estimate.log_share - whole.estimates()[color].log_share).abs() <= 1e-12

    squares = paths.sum(path => {
      p = F64(path.count(visited => visited == color)) / F64(visits)
      q = path.sum(visited => weights.sample_weight(visited)) / total_weight
      (p - q).powi(2)
    })

    if k == 1.0 {
      expect estimate.relative_error is none
    } else {
      expect has_error(estimate, (k / (k - 1.0) * squares).sqrt())
    }
  }
}
