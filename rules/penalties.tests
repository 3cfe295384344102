test "a difference is the exact one, rounded" (penalty: Penalty, other: Penalty) {
  exact = F64(penalty - other) * F64(2).powi(-56)
  expect (difference(penalty, other) - exact).abs() <= F64.epsilon() * exact.abs()
}

test "a step of any size shows, beside a penalty of any size" {
  halvings = each(0..=56)
  penalty = i128(one) * each(0, 1 << 27, one - 1)
  expect difference(penalty + (one >> halvings), penalty) == F64(2).powi(-halvings)
  expect difference(penalty, penalty + (one >> halvings)) == -F64(2).powi(-halvings)
}
