import ./pooling { CannotPool, Pool }

test "a final run counts each proposal, and divides the visits by the weights" {
  weights =
    Weights<Text>.new(Map.of_pairs([("common", 0.0), ("rare", F64(8).ln()), ("unseen", 9.0)]))
  var run = FinalRun.new(weights, "common")
  expect run.estimates().is_empty()
  expect run.propose("rare", 0.9)
  expect not run.propose("common", 0.13)
  expect run.propose("common", 2.0) fails :random_out_of_range
  expect run.propose("common", 0.12)
  expect run.proposals == 3 and run.visits("rare") == 2 and run.visits("common") == 1
  expect run.weights.log_weights == weights.log_weights

  estimates = run.estimates()
  expect estimates.size == 2
  expect estimates["rare"].share.is_near(0.2, 1e-12)
    and estimates["common"].share.is_near(0.8, 1e-12)
}

test "a bin that my own weights don't list neither traps the run nor is shut out" {
  listed = each(-30.0, 30.0)
  var run = FinalRun.new(Weights<Text>.new(Map.of_pairs([("common", listed)])), "common")
  expect run.propose("new", 0.5)
  expect run.propose("common", 0.5)
}

test "huge log weights don't round away the visits" {
  var run = FinalRun.new(Weights.new(Map.of_pairs([(0, 1e17), (1, 1e17), (2, 0.0)])), 0)
  for bin in [0, 1, 1, 1] { expect run.propose(bin, 0.5) }
  expect run.estimates()[1].share.is_near(0.75, 1e-12)
}

// The checksum is right, so only the contents can make this fail.
fn load_forged(bins: List<List<Int>>, saved: SavedRun) -> FinalRun<Int> {
  FinalRun<Int>.load(packing.pack(:final_run, bins, saved))
}

test "a run that contradicts itself doesn't load" {
  var run = FinalRun.new(Weights.new(Map.of_pairs([(0, 0.0), (1, 1.0)])), 0)
  for bin in [0, 1, 1] { expect run.propose(bin, 0.0) }
  (bins, saved) = (run.saved_bins(), run.to_saved())
  expect load_forged(bins, saved).save() == run.save()

  many_bins = List.filled_by(256, bin => bin)
  (forged_bins, forged) = each<(List<List<Int>>, SavedRun)>(
    (bins, SavedRun { ..saved, proposals: 2 }),
    (bins, SavedRun { ..saved, proposals: 4 }),
    (bins, SavedRun { ..saved, forced_moves: 4 }),
    (bins, SavedRun { ..saved, counts: [0, 3] }),
    (bins, SavedRun { ..saved, counts: [3] }),
    (bins, SavedRun { ..saved, log_weights: [0.0, F64.nan()] }),
    (bins, SavedRun { ..saved, log_weights: [0.0, F64.infinity()] }),
    ([[0, 1], many_bins, [1]], SavedRun { ..saved, counts: many_bins.map(_ => Size.largest()) }),
    ([[0, 1], [0, 1], [2]], saved),
    ([[0, 0], [0, 1], [1]], saved),
    ([[0, 1], [1, 1], [1]], saved),
    ([[0, 1], [0, 1], []], saved),
  )
  expect load_forged(forged_bins, forged) fails :inconsistent
}

test "runs with more proposals than can be counted aren't pooled" {
  saved = SavedRun { log_weights: [], counts: [1 << 55], proposals: 1 << 55, forced_moves: 0 }
  run = load_forged([[], [0], [0]], saved)
  expect Pool.new([run, run]).visits(0) == 1 << 56
  expect Pool.new([run, run, run]) fails CannotPool { position: 2, reason: :too_many_proposals }
}
