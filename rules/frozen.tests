// These favor the rare bin four times over.
fn sample_weights() -> Weights<Text> {
  Weights.new(Map.of_pairs([("common", 0.0), ("rare", F64(4).ln())]))
}

test "a move is accepted by the ratio of the weights" {
  weights = sample_weights()
  expect weights.accepts("common", "rare", 1.0)
  expect weights.accepts("rare", "common", 0.24) and not weights.accepts("rare", "common", 0.26)
  expect weights.accepts("rare", "common", 0.49, F64(2).ln())
  expect weights.accepts("rare", "common", -0.5) fails :random_out_of_range
  expect weights.sample_weight("rare").is_near(0.25, 1e-15)
}

test "an unknown bin can be entered, and never traps the walk" {
  weights = sample_weights()
  expect weights.accepts("common", "new", 1.0)
  expect weights.accepts("new", each("common", "rare"), 1.0)
  expect weights.sample_weight("new") == 1.0
}

test "with no weights, every bin is level" {
  weights = Weights.new(Map<Int, F64>())
  expect weights.log_weight(7) == 0.0 and weights.accepts(7, 8, 1.0)
}

test "log weights that are far from 0 still give a weighted mean" {
  least = each(-1000.0, 1000.0)
  weights = Weights.new(Map.of_pairs([(0, least), (1, least + F64(4).ln())]))
  rare_part = weights.sample_weight(1) / (weights.sample_weight(0) + weights.sample_weight(1))
  expect rare_part.is_near(0.2, 1e-12)
}

test "saved weights have to be finite" {
  bad = each(F64.nan(), F64.infinity(), -F64.infinity())
  expect Weights.new(Map.of_pairs([(0, 0.0), (1, bad)])) fails WeightNotFinite {}
}

test "an infinite log ratio overrules weights whose difference overflows" {
  weights = Weights.new(Map.of_pairs([(0, F64.max_value()), (1, -F64.max_value())]))
  (from, to) = each((0, 1), (1, 0))
  expect weights.accepts(from, to, 0.5, F64.infinity())
  expect not weights.accepts(from, to, 0.5, -F64.infinity())
}

expect "{WeightNotFinite {}}" == "a log weight must be a finite number"
