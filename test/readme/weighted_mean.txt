fn weights_of(b: F64, c: F64) -> Weights<Text> {
  Weights.new(Map.of_pairs([("a", 0.0), ("b", b), ("c", c)]))
}

const two_visits = [Visit { bin: "b", measured: 1.0 }, Visit { bin: "c", measured: 3.0 }]

test "the mean over two bins is the same, whether they're common or very rare" {
  rarity = each(1.0, 800.0)
  weights = weights_of(rarity, rarity + 1.0)
  expect weighted_mean(weights, two_visits) is some(mean) and mean.to_fixed(6) == "1.537883"
}

test "a sample weight loses digits past 708, and is 0 past 746" {
  smallest_with_all_digits = F64(2).powi(-1022)
  expect weights_of(708.0, 709.0).sample_weight("b") > smallest_with_all_digits
  expect 0.0 < weights_of(708.0, 709.0).sample_weight("c") < smallest_with_all_digits
  expect weights_of(745.0, 746.0).sample_weight("b") > 0.0
  expect weights_of(745.0, 746.0).sample_weight("c") == 0.0
  expect weights_of(800.0, 801.0).sample_weight(each("b", "c")) == 0.0
}

test "the mean depends only on the gap between the bins, however rare they are" (
  rarity: u32,
  gap: i16,
) {
  share_of_c = 1.0 / (1.0 + F64(gap).exp())
  weights = weights_of(F64(rarity), F64(rarity) + F64(gap))
  expect weighted_mean(weights, two_visits) is some(mean) and mean.is_near(1.0 + 2.0 * share_of_c, 1e-12)
}

test "no visits have no mean" { expect weighted_mean(weights_of(1.0, 2.0), []) is none }
