test "a move that isn't disfavored is accepted, whatever the random number" {
  expect accepts(each(0.0, 1e-300, 5.0, 1e300), 0.0, each(0.0, 0.5, 1.0))
}

test "a disfavored move is accepted with a chance of e to the sum of the logs" {
  (log_bias, log_ratio) = each((-1.0, 0.0), (0.0, -1.0), (2.0, -3.0), (-3.0, 2.0))
  expect accepts(log_bias, log_ratio, 0.3678)
  expect not accepts(log_bias, log_ratio, 0.3679)
}

test "an infinite log ratio overrules any bias" {
  log_bias = each(-1e300, 0.0, 1e300)
  random = each(0.0, 1.0)
  expect accepts(log_bias, F64.infinity(), random)
  expect not accepts(log_bias, -F64.infinity(), random)
}

test "a random number is from 0 to 1, and a log ratio is anything but NaN" {
  validate(each(0.0, 1.0), each(-F64.infinity(), 0.0, F64.infinity()))
  expect validate(each(-1e-300, 1.0001, F64.nan(), F64.infinity()), 0.0) fails :random_out_of_range
  expect validate(0.5, F64.nan()) fails :log_ratio_is_nan
}

expect "{InvalidProposal.random_out_of_range}" == "the random number must be from 0 to 1"
expect "{InvalidProposal.log_ratio_is_nan}" == "the log ratio must not be NaN"
