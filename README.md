# flatwalk
A random walk in a simulation or a test generator spends nearly all its time in ordinary cases. This Stet package tunes it by the Wang-Landau method, so that it visits common and rare kinds of state evenly, and tells you how common each kind naturally is.

You keep the states and the random numbers, and sort the states into *bins*. A bin can be a number, a text, a variant or a record, and you needn't list them in advance.

## Using it
Add this folder to your project with `stet add DIR local/flatwalk`. This program measures the chance that 30 coins all show heads, which is 0.93 in a billion:

```stet
import local/flatwalk { FinalRun, Tuner }
import random

fn main() {
  // A state has one bit for each coin, and its bin is the number of heads.
  var rng = random.new(1), coins: u32 = 0, tuner = Tuner.new(0)
  while not tuner.is_settled() and tuner.proposals < 10_000_000 {
    next = coins ^ (1 << rng.below(30))
    if tuner.propose(next.count_ones(), rng.float()) { coins = next }
  }

  var run = FinalRun.new(tuner.freeze(), tuner.current())
  for _ in 0..5_000_000 {
    next = coins ^ (1 << rng.below(30))
    if run.propose(next.count_ones(), rng.float()) { coins = next }
  }

  if run.estimates().get(30) is some(all_heads) {
    Console.print("{(all_heads.share * 1e9).to_fixed(2)} in a billion")
  }
}
```

demo/main.stet sets a tuned walk beside a plain one and the exact answers. Build and run it with `stet build demo/main.stet -o tmp/demo && tmp/demo`.

| Call | What it does |
|-|-|
| `Tuner.new(start, options)` | Starts tuning a walk that's in the bin `start`. You can leave out `options`. |
| `tuner.propose(to, random, log_ratio)` | Returns whether to make a move, and penalizes the bin that the walk ends up in. It fails with `InvalidProposal` if `random` isn't from 0 to 1, or `log_ratio` is NaN. |
| `tuner.add_bin(bin)` | Makes a bin known in advance, so that tuning waits for it. |
| `tuner.is_settled()` | Says whether the step is down to `final_step`, and the evenness test has passed since the last discovery. |
| `tuner.estimates()` | Maps each visited bin to its natural `share`, and its `log_share` for when that's too small for a float. |
| `tuner.freeze()` | Returns `Weights` for a final run. |
| `tuner.step()`, `proposals`, `current()`, `bins()`, `visits(bin)`, `test_visits(bin)`, `penalty(bin)` | Show how tuning is going. |
| `FinalRun.new(weights, start)` | Starts a run under frozen weights. It has `propose`, `estimates`, `proposals`, `current` and `visits` too. |
| `weights.sample_weight(bin)` | Gives each visit's weight in an unbiased mean of anything else that you measure. |
| `weights.accepts(from, to, random, log_ratio)` | Decides a move, and records nothing. |
| `weights.log_weights`, `Weights.new(log_weights)` | Give the weights as a Map that you can save, and rebuild them. |

## Getting right answers
- **Report every proposal,** even one that stays in its bin, each with a fresh random number.
- **Pass a `log_ratio` unless states are equally likely and each move is proposed as often as its reverse.** It's ln(p(new) q(new → old) / (p(old) q(old → new))), where p is a state's natural probability and q is the chance of proposing a move. If you draw each state afresh from your generator, that's 0, so leave it out. Minus infinity refuses a move, and doesn't discover its bin. Plus infinity forces one, as for a restart, which biases the estimates if it's frequent.
- **Give tuning a budget.** It never settles if the walk can't get back to a known bin. `test_visits` shows which bin that is.
- **Settled doesn't mean complete.** The shares add up to 1 over the bins that were visited. Use `add_bin` for those that you know of.

## The step and the evenness test
The step starts at 1, and halves whenever every known bin has had enough visits since the test last restarted. Passing restarts the test, and so does discovering a bin. A bin is discovered when it's first proposed, and starts with the penalty of the bin that the walk is in.

| In `Options` | Default | Meaning |
|-|-|-|
| `evenness_percent` | 80 | Each bin needs this percentage of the mean visits. |
| `min_visits` | 100 | Each bin also needs this many visits, or 1 / step if that's more. |
| `final_step` | 1e-4 | The step at which tuning is settled. |

So settling takes about 1 / `final_step` proposals for each bin, or more, and the textbook's 1e-8 is seldom worth it. For the demo's 60 coins, the tuner's own estimate of all heads is typically off by 20% at 1e-4, and by 2% at 1e-6. A longer final run corrects what's left.

A proposal takes constant time, amortized. We measured about 30 ns with a thousand bins, and 350 ns with a million.

## What's proved
For calls that return, and with Int as the type of bin:
- A proposal fails exactly when one of its numbers is bad, and then changes nothing.
- Every other proposal, in tuning or in a final run, adds exactly one visit: to the proposed bin if it's accepted, and otherwise to the bin that the walk stayed in.
- Tuning adds one step to that bin's penalty, and leaves the others alone.
- A proposal halves the step if all known bins then meet the evenness test, and otherwise leaves it alone. The step is never less than 1 / (proposals + 1).
- Discovering a bin restarts the test, and keeps the step, the penalties and the total visits.
- A final run never changes its weights. The compiler also stops callers from editing a `Weights`, which shares nothing with its tuner.
- A move with a `log_ratio` of minus infinity is never accepted.

These are only tested: the chance of accepting a move, the values that `freeze` gives, the accuracy of the estimates, that a final run is even and unbiased, and other types of bin. The tests use a plain model of the tuner, and problems whose exact answers are known. Overflow of the counters is checked at run time.
