test "only the differences between the logs matter" {
  offset = each(-5000.0, 0.0, 5000.0)
  estimates = from_logs([(0, offset), (1, offset + F64(3).ln())])
  expect estimates[0].share.is_near(0.25, 1e-12) and estimates[1].share.is_near(0.75, 1e-12)
}

test "a share that's too small for a float keeps its log" {
  estimates = from_logs([(0, 2000.0), (1, 0.0)])
  expect estimates[0] == Estimate { share: 1.0, log_share: 0.0 }
  expect estimates[1] == Estimate { share: 0.0, log_share: -2000.0 }
}

type Finite = F64 where it.is_finite()

// The prover can't follow `exp` and `ln`, so it can't show that the formula has these effects.
test "the shares add up to 1, and keep the logs' order" (first: Finite, rest: List<Finite>) {
  logs = [first] + rest
  estimates = from_logs(List.filled_by(logs.size, bin => (bin, F64(logs[bin]))))
  var total = 0.0
  for bin, estimate in estimates {
    expect 0.0 <= estimate.share <= 1.0 and estimate.log_share <= 0.0
    for other, log in logs {
      if log <= logs[bin] { expect estimates[other].log_share <= estimate.log_share }
    }

    total += estimate.share
  }

  expect total.is_near(1.0, 1e-12)
}
