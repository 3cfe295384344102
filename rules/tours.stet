// Measures how seldom the walk reaches its bins, which are numbered from 0. A tour lasts until
// every known bin has had a visit, and then the next one begins.

must only panic explicitly

pub type Tours {
  // The most visits that any tour has taken, including the one that's under way.
  pub readonly longest: Size,
  pub readonly length: Size,            // The visits in this tour so far.
  pub readonly is_missing: List<Bool>,  // For each bin, whether this tour has yet to visit it.
  missing_count: Size,
  // The bin of each visit in the tour that's under way.
  pub readonly under_way: ProofOnly<List<Size>>,
  // For each bin, the visits to others since it was last visited or added, or since the last drop.
  pub readonly waits: ProofOnly<List<Int>>,
}
  claim @missing_count == @is_missing.count(is_missing => is_missing) and @missing_count > 0
  claim @length == @under_way.size
  claim is_possible(@longest, @length, @is_missing)
  claim every bin, is_missing in @is_missing { is_missing == not @under_way.has(bin) }
  claim every bin in @under_way { bin < @is_missing.size }
  claim any bin in 0..@is_missing.size { not @under_way.has(bin) }
  claim @length <= @longest and @waits.size == @is_missing.size
  claim every bin, wait in @waits {
    0 <= wait <= @length + if @is_missing[bin] { @longest } else { 0 }
  }

// It starts with one bin, since a walk is always somewhere.
pub fn Tours.new() -> Tours {
  claim result.waits == [0] and result.longest == 0 and result.under_way == []

  Tours {
    longest: 0,
    is_missing: [true],
    missing_count: 1,
    length: 0,
    under_way: proof_only([]),
    waits: proof_only([0]),
  }
}

// Goes on from a saved tour, or returns none if its numbers contradict each other.
pub fn Tours.resume(longest: Size, length: Size, is_missing: List<Bool>) -> Tours? {
  claim (result is not none) == is_possible(longest, length, is_missing)
  claim if result is some(tours) {
    tours.longest == longest
      and tours.length == length
      and tours.is_missing == is_missing
      and every bin, wait in tours.waits { tours.under_way.has(bin) or wait == length }
  }

  missing_count = is_missing.count(is_awaited => is_awaited)
  seen_count = is_missing.size - missing_count
  if missing_count == 0 or not (seen_count <= length <= longest) { return none }
  if seen_count == 0 and length > 0 { return none }

  // A save doesn't have the order of the visits, so the proofs go on from one that fits it.
  spec seen = range_list(0, is_missing.size).filter(bin => not is_missing[bin])
  Tours {
    longest,
    length,
    is_missing,
    missing_count,
    under_way: proof_only(seen + range_list(seen_count, length).map(_ => seen[0])),
    waits: proof_only(is_missing.map(is_awaited => if is_awaited { length } else { 0 })),
  }
}

// The tour that's under way has to visit the new bin too.
pub fn Tours.add_bin(edit self) {
  claim @waits == old @waits + [0] and @longest == old @longest and @under_way == old @under_way

  @is_missing.push(true)
  @missing_count += 1
  @waits = proof_only(@waits + [0])
}

// Starts again with one bin fewer. The tours so far are forgotten, since any of them may have been
// waiting for that bin.
pub fn Tours.drop_bin(edit self) {
  require @is_missing.size > 1

  claim @is_missing.size == old @is_missing.size - 1
  claim @longest == 0 and @under_way == [] and every wait in @waits { wait == 0 }

  bin_count = @is_missing.size - 1
  self = Tours {
    longest: 0,
    length: 0,
    is_missing: List.filled(bin_count, true),
    missing_count: bin_count,
    under_way: proof_only([]),
    waits: proof_only(range_list(0, bin_count).map(_ => 0)),
  }
}

// This takes constant time, amortized, since a tour has at least one visit for each bin.
pub fn Tours.add_visit(edit self, bin: Size) {
  require bin < @is_missing.size

  claim @waits == (old @waits).map(wait => wait + 1).with_item_at(bin, 0)
  claim old @longest <= @longest <= old @longest + 1
  claim @has_extended_tour(old self, bin, @waits.size)

  @length += 1
  @under_way = proof_only(@under_way + [bin])
  @longest = max(@longest, @length)
  @waits = proof_only(@waits.map(wait => wait + 1).with_item_at(bin, 0))
  if not @is_missing[bin] { return }

  @is_missing[bin] = false
  @missing_count -= 1
  if @missing_count == 0 {
    @is_missing.fill(true)
    @missing_count = @is_missing.size
    @length = 0
    @under_way = proof_only([])
  }
}

// The visit has joined the tour that was under way, and has ended it if that has now been to every
// bin. The longest tour has changed only if this one is longer.
pub spec fn Tours.has_extended_tour(self, before: Tours, bin: Size, bin_count: Int) -> Bool {
  tour = before.under_way + [bin]
  is_complete = every other in 0..bin_count { tour.has(other) }
  @longest == max(before.longest, tour.size) and @under_way == if is_complete { [] } else { tour }
}

// The tour hasn't ended, and its visits could have gone to just the bins that it has seen.
pub spec fn is_possible(longest: Int, length: Int, is_missing: [Bool]) -> Bool {
  seen_count = is_missing.size - is_missing.count(is_awaited => is_awaited)
  seen_count < is_missing.size
    and seen_count <= length <= longest
    and (seen_count > 0 or length == 0)
}
