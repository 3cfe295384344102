test "only the differences between the logs matter" {
  offset = each(-5000.0, 0.0, 5000.0)
  estimates = from_logs([(0, offset), (1, offset + F64(3).ln())])
  expect estimates[0].share.is_near(0.25, 1e-12) and estimates[1].share.is_near(0.75, 1e-12)
}

test "a share that's too small for a float keeps its log" {
  estimates = from_logs([(0, 2000.0), (1, 0.0)])
  expect estimates[0] == Estimate { share: 1.0, log_share: 0.0 }
  expect estimates[1] == Estimate { share: 0.0, log_share: -2000.0 }
}
