// The tests of this module's parts, such as tuner.tests, share these helpers.

const eager = Options { min_visits: 2, final_step: 0.5 }

// Takes the walk to each bin in turn. No penalty outweighs this ratio, yet no move is a forced one.
fn Tuner.steer(edit self, bins: [Bin]) {
  for bin in bins { _ = @propose(bin, 0.5, F64.max_value()) }
}

// GUIDE.md gives these defaults.
expect Options {} == Options { evenness_percent: 80, min_visits: 100, final_step: 1e-4 }
