// What a tuner can be asked. None of these calls changes it.

part of flatwalk

// While a bin waits for a visit, the others' penalties grow, and so its estimate falls. To settle,
// the longest tour may add no more than 1 / this to the bins' mean penalty. It was chosen by
// simulation: at 25 the worst estimate is typically off by 15%, and at 10 it's sometimes off by a
// factor of 2.
const tours_per_unit_penalty = 25

// The penalty that the next visit adds to its bin.
pub fn Tuner.step(self) -> F64 {
  claim if @is_valid() { 0.0 < result <= 1.0 and result == 1.0 / F64(@inverse_step) }

  1.0 / F64(@inverse_step)
}

// Whether the evenness test has passed since the last discovery, forced move or drop, and the step
// is down to both `final_step` and known bins / (25 * `longest_tour`). Tuning may go on after that,
// and any of those three or a longer tour can unsettle it. A walk never settles if it can't return
// to some known bin, or restarts more often than the test can pass, so give the loop a budget too.
pub fn Tuner.is_settled(self) -> Bool {
  claim result
    == (@has_passed_since_disruption and @step() <= @options.final_step and @is_step_fine_enough())

  // No bin has been waiting for long enough to raise the mean penalty by over 0.08, at this step.
  claim if @is_valid() and result {
    every wait in @tours.waits { 100 * wait <= 8 * @tallies.size * @inverse_step }
  }

  // A walk can't settle on the strength of where its forced moves put it.
  claim if @is_valid() and result { @has_enough_visits_since_disruption() }

  @has_passed_since_disruption
    and @step() <= @options.final_step
    and tours_per_unit_penalty * @tours.longest <= i128(@tallies.size) * @inverse_step
}

// The most proposals that any tour since the last drop has taken, including the one that's under
// way. A tour lasts until every known bin has had a visit, and then the next one begins.
pub fn Tuner.longest_tour(self) -> Size { @tours.longest }

// How common each visited bin naturally is. Until tuning is settled, these can be wrong by any
// factor. A bin with no visits is left out, since its penalty is still a guess.
pub fn Tuner.estimates(self) -> Map<Bin, Estimate> {
  claim every bin: Bin { result.has(bin) == (@visits(bin) > 0) }
  claim shares.are_from_logs(
    result.values(),
    result.keys().map(bin => penalties.difference(@penalty_or_guess(bin), @largest_penalty())),
  )

  largest = @largest_penalty()
  visited = @tallies.filter((_, tally) => tally.visits > 0)
  logs = visited.map((bin, tally) => (bin, penalties.difference(tally.penalty, largest)))

  proof {
    spec bins = logs.map(pair => pair.0)
    prove every bin, tally in visited { identical(@tallies.get(bin), some(tally)) }
    prove bins == visited.keys()
    prove every bin: Bin { bins.has(bin) == (@visits(bin) > 0) }
    prove identical(
      logs.map(pair => pair.1),
      bins.map(bin => penalties.difference(@penalty_or_guess(bin), largest)),
    )
    prove logs.all_distinct(pair => pair.0)
  }

  shares.from_logs(logs)
}

// Returns weights for a final run, which further tuning doesn't affect. The commonest bin has a log
// weight of 0, and rarer ones have more. Until tuning is settled, they can trap a run in one bin.
pub fn Tuner.freeze(self) -> Weights<Bin> {
  claim never panics except [guards.unreachable]
  claim if @is_valid() { guards.unreachable never called }
  claim result.is_valid() and result.log_weights.keys() == @bins()

  // Each log weight is how far the bin's penalty is below the largest.
  claim any _, commonest in @tallies {
    every bin, tally in @tallies {
      tally.penalty <= commonest.penalty
        and result.log_weight(bin) == penalties.difference(commonest.penalty, tally.penalty)
    }
  }

  // No bin is favored over a rarer one.
  claim every bin, tally in @tallies {
    every other, other_tally in @tallies {
      if tally.penalty <= other_tally.penalty { result.log_weight(bin) >= result.log_weight(other) }
    }
  }

  // A bin that tuning never saw can't trap the walk, since it's level with the least favored one.
  claim any bin, _ in @tallies { result.log_weight(bin) == 0.0 }
  claim every bin: Bin {
    if @tallies.has(bin) { result.log_weight(bin) >= 0.0 } else { result.log_weight(bin) == 0.0 }
  }

  largest = @largest_penalty()
  log_weights = Map.of(
    @tallies.entry_list(),
    entry => (entry.key, penalties.difference(largest, entry.value.penalty)),
  )

  proof {
    prove every bin, tally in @tallies {
      identical(log_weights.get(bin), some(penalties.to_float(largest - tally.penalty)))
    }

    prove every bin, tally in @tallies {
      every other, other_tally in @tallies {
        if tally.penalty <= other_tally.penalty { log_weights[bin] >= log_weights[other] }
      }
    } by {
      penalties.to_float_keeps_order(largest - other_tally.penalty, largest - tally.penalty)
    }
  }

  // The first claim rules this panic out, whether or not the tuner is valid.
  Weights.new(log_weights) catch _ { panic("a difference of penalties is finite") }
}

fn Tuner.largest_penalty(self) -> Penalty {
  claim every _, tally in @tallies { tally.penalty <= result }
  claim any _, tally in @tallies { tally.penalty == result }

  @tallies.map((_, tally) => tally.penalty).max() else guards.unreachable()
}

// The bin that the walk is in.
pub fn Tuner.current(self) -> Bin {
  claim if @is_valid() { guards.unreachable never called }

  guards.restate_for_release(@position < @tallies.size)
  @tallies.key_at(@position)
}

// The known bins, in the order of their discovery.
pub fn Tuner.bins(self) -> List<Bin> { @tallies.keys() }

// A bin's visits since it was discovered, or 0 if it isn't known.
pub fn Tuner.visits(self, bin: Bin) -> Size { @tallies.get(bin)?.visits else 0 }

// A bin's visits since the evenness test last restarted. If tuning doesn't settle, these show which
// bins hold it up. A pass, a discovery, a forced move or a drop sets them all to 0, so list the
// stuck bins before you drop any.
pub fn Tuner.test_visits(self, bin: Bin) -> Size {
  claim if @is_valid() { guards.unreachable never called }

  position = @tallies.position(bin) else return 0
  @histogram.counts.get(position) else guards.unreachable()
}

// A bin's penalty, rounded to a float, or none if it isn't known. Only the differences between
// penalties matter, and `freeze` gives those more exactly.
pub fn Tuner.penalty(self, bin: Bin) -> F64? {
  claim (result is not none) == @bins().has(bin)
  claim if result is some(penalty) { penalty == penalties.to_float(@penalty_or_guess(bin)) }

  tally = try @tallies.get(bin)
  penalties.to_float(tally.penalty)
}
