// The evenness test, and the visits that it judges. Bins are numbered from 0.
//
// The test runs after every proposal and restarts at every discovery, so both take constant time,
// amortized, however many bins there are.

must only panic explicitly

pub type Percent = Int where 0 <= it <= 100

// Every bin has at least `min_visits`, and at least `percent` of the mean.
pub spec fn is_even(counts: [Int], percent: Int, min_visits: Int) -> Bool {
  every count in counts {
    count >= min_visits and count * 100 * counts.size >= percent * counts.sum()
  }
}

// The visits to each bin since the test last restarted.
pub type Histogram {
  pub readonly counts: List<Size>,
  total: Size,
  visited: List<Size>,  // A restart only has to clear these bins.
  laggard: Size,        // The bin that last failed the test, and so is likely to fail it again.
}
  claim @total == @counts.sum()
  claim @laggard < @counts.size
  claim every bin in @visited { bin < @counts.size }
  claim every bin, count in @counts { count == 0 or @visited.has(bin) }

// It starts with one bin, since a walk is always somewhere.
pub fn Histogram.new() -> Histogram {
  claim result.counts == [0]

  Histogram { counts: [0], total: 0, visited: [], laggard: 0 }
}

// Goes on from saved counts, or returns none if there are none or their total can't be counted. Its
// other fields only make the test faster, so they needn't be saved.
pub fn Histogram.resume(take counts: List<Size>) -> Histogram? {
  claim (result is not none) == (old counts.size > 0 and old counts.sum() <= Size.largest())
  claim if result is some(histogram) { histogram.counts == old counts }

  if counts.is_empty() { return none }
  total = try Size.of(counts.sum(count => i128(count)))
  visited = List.filled_by(counts.size, bin => Size(bin)).filter(bin => counts[bin] > 0)
  Histogram { total, counts, visited, laggard: 0 }
}

pub fn Histogram.add_bin(edit self) {
  claim @counts == old @counts + [0]

  @counts.push(0)
}

// Restarts with one bin fewer. Every count is then 0, so it doesn't matter which bin went.
pub fn Histogram.drop_bin(edit self) {
  require @counts.size > 1

  claim @counts.size == old @counts.size - 1
  claim every count in @counts { count == 0 }

  @restart()
  @counts.truncate(@counts.size - 1)
  @laggard = 0
}

pub fn Histogram.add_visit(edit self, bin: Size) {
  require bin < @counts.size

  claim @counts == (old @counts).with_item_at(bin, old @counts[bin] + 1)

  if @counts[bin] == 0 { @visited.push(bin) }
  @counts[bin] += 1
  @total += 1
}

pub fn Histogram.restart(edit self) {
  claim @counts.size == old @counts.size
  claim every count in @counts { count == 0 }

  for bin in @visited { @counts[bin] = 0 }
  @visited.clear()
  @total = 0
}

// The search goes round from the last laggard. Once it has passed a bin, that bin can't fail again
// until the mean has risen, which takes about as many visits as a whole lap takes steps.
pub fn Histogram.passes_test(edit self, percent: Percent, min_visits: Int) -> Bool {
  claim result == is_even(@counts, percent, min_visits)
  claim @counts == old @counts

  needed = max(min_visits, (percent * @total).ceil_div(100 * @counts.size))
  @laggard = find_below(@counts, needed, @laggard) else return true
  false
}

// Finds a count that's less than `needed`, looking from `start` and wrapping around.
fn find_below(counts: [Size], needed: Int, start: Size) -> Size? {
  require start < counts.size

  for bin in start..counts.size {
    if counts[bin] < needed { return bin }
  }

  counts[..start].find_where(count => count < needed)
}
