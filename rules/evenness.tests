fn histogram_of(counts: [Int]) -> Histogram {
  var histogram = Histogram.new()
  for _ in 1..counts.size { histogram.add_bin() }
  for bin, count in counts {
    for _ in 0..count { histogram.add_visit(bin) }
  }

  histogram
}

fn passes(counts: [Int], percent: Percent, min_visits: Int) -> Bool {
  var histogram = histogram_of(counts)
  histogram.passes_test(percent, min_visits)
}

test "exactly the percentage of the mean is enough" {
  expect passes([12, 8, 10], 80, 1)
  expect not passes([12, 8, 11], 80, 1)
  expect passes([5, 5], 100, 1)
  expect not passes([5, 6], 100, 1)
}

test "each bin needs the minimum, however even they are" {
  expect passes([3, 3], 80, 3)
  expect not passes([3, 3], 80, 4)
  expect not passes([50, 0], 0, 1)
}

type Few = Int where 0 <= it <= 3
type Action = visit(u8) | add_bin | drop_bin | restart

test "it agrees with a recount" (actions: List<Action>, percent: Percent, min_visits: Few) {
  var histogram = Histogram.new(), counts: List<Size> = [0]
  for action in actions {
    match action {
      :visit(pick) => {
        bin = Int(pick) % counts.size
        histogram.add_visit(bin)
        counts[bin] += 1
      }
      :add_bin => {
        histogram.add_bin()
        counts.push(0)
      }
      :drop_bin => if counts.size > 1 {
        histogram.drop_bin()
        counts = List.filled(counts.size - 1, 0)
      }
      :restart => {
        histogram.restart()
        counts.fill(0)
      }
    }

    expect histogram.counts == counts
    expect histogram.passes_test(percent, min_visits)
      == counts.all(n => n >= min_visits and n * counts.size * 100 >= counts.sum() * percent)
  }
}
