// Frozen weights. Only this module could change them, and nothing in it does.

must only panic explicitly

import ./acceptance

pub type Weights<Bin: Key + Copy + Owned> {
  pub readonly log_weights: Map<Bin, F64>,
  // The commonest bin's, or 0 if none is listed.
  pub readonly least_log_weight: F64,
}

// True of all weights, since only `new` makes them.
pub spec fn Weights.is_valid(self) -> Bool {
  every _, log_weight in @log_weights { log_weight.is_finite() }
    and every _, log_weight in @log_weights { @least_log_weight <= log_weight }
    // Even the sign of a zero is fixed, so a save needn't hold it.
    and identical(@least_log_weight, @log_weights.values().min() else 0.0)
    and if @log_weights.is_empty() {
      @least_log_weight == 0.0
    } else {
      any _, log_weight in @log_weights { identical(log_weight, @least_log_weight) }
    }
}

pub data WeightNotFinite {}

pub WeightNotFinite is Shown {
  fn text(self) -> Text { "a log weight must be a finite number" }
}

// Rebuilds weights from their `log_weights`, such as those that were saved by an earlier run.
pub fn Weights.new(take log_weights: Map<Bin, F64>) -> Weights<Bin> fails WeightNotFinite {
  claim succeeds == every _, log_weight in old log_weights { log_weight.is_finite() }
  claim if succeeds {
    result.is_valid() and identical(result.log_weights, old log_weights)
  }

  if log_weights.any((_, log_weight) => not log_weight.is_finite()) { fail WeightNotFinite {} }
  least_log_weight = log_weights.values().min() else 0.0
  Weights { log_weights, least_log_weight }
}

// The log of how much each state in a bin is favored. An unknown bin is level with the commonest
// one, since a larger guess could trap the walk there.
pub fn Weights.log_weight(self, bin: Bin) -> F64 {
  claim identical(result, if @log_weights.has(bin) { @log_weights[bin] } else { @least_log_weight })
  claim if @is_valid() { result.is_finite() }

  // An unknown bin can't trap the walk, and is as easy to enter as some listed one.
  claim if @is_valid() and not @log_weights.has(bin) and not @log_weights.is_empty() {
    (every _, listed in @log_weights { result <= listed })
      and any _, listed in @log_weights { result >= listed }
  }

  @log_weights.get(bin) else @least_log_weight
}

// What a visit to a bin should count for in a weighted mean, so that the bias cancels out. It's 1
// for the commonest bin, so a sum of them can't overflow. It loses digits if the bin's log weight
// is over about 708 above that one's, and is 0 past about 745, so use `log_weight` for such bins.
pub fn Weights.sample_weight(self, bin: Bin) -> F64 {
  claim identical(result, (@least_log_weight - @log_weight(bin)).exp())

  (@least_log_weight - @log_weight(bin)).exp()
}

// Decides a move as `Tuner.propose` does, but records nothing, so many walks can share the weights.
pub fn Weights.accepts(self, from: Bin, to: Bin, random: F64, log_ratio: F64 = 0.0) -> Bool
    fails acceptance.InvalidProposal {
  claim succeeds == acceptance.are_good_numbers(random, log_ratio)
  claim (fails :random_out_of_range) == not (0.0 <= random <= 1.0)
  claim if succeeds {
    result == acceptance.accepts(@log_weight(to) - @log_weight(from), log_ratio, random)
  }

  acceptance.validate(random, log_ratio)
  acceptance.accepts(@log_weight(to) - @log_weight(from), log_ratio, random)
}
