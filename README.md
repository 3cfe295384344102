# flatwalk
A random walk in a simulation or a test generator spends nearly all its time in ordinary cases. This Stet package tunes it by the Wang-Landau method, so that it visits common and rare kinds of state evenly, and tells you how common each kind naturally is.

## How it works
You keep the states and the random numbers, and sort the states into *bins*. A bin can be a whole number, a text, a variant or a record. You needn't list them in advance, since a bin is *discovered* when you first propose a move to it.

The job has two stages:
1. **Tuning.** You propose each move to a `Tuner`, which accepts or refuses it. Either way, the bin that the walk ends up in gets one *visit*, and its *penalty* rises by an amount called the *step*. Moves to more penalized bins are refused more often, which pushes the walk toward rare ones. The *evenness test* passes once every known bin has had enough visits, and not too few compared with the mean. The step then halves, so that the penalties become more exact, and the test restarts.
2. **A final run.** You freeze the penalties into *weights*, which never change, and walk again in a `FinalRun`. The run divides its visits by the weights, which removes their bias, and so estimates each bin's *share* of the time in a walk with no weights.

You can stop tuning once it's *settled*. That takes a finer step if the walk seldom gets to some bin, which the tuner measures in *tours*. A tour lasts until every known bin has had a visit, and then the next one begins.

## Using it
Add this folder to your project with `stet add DIR local/flatwalk`. This program measures the chance that 30 coins all show heads, which is 0.93 in a billion. It prints "0.95 in a billion".

```stet file=coins.stet
import local/flatwalk { FinalRun, Tuner }
import random

fn main() {
  // A state has one bit for each coin, and its bin is the number of heads.
  var rng = random.new(1), coins: u32 = 0, tuner = Tuner.new(0)
  while not tuner.is_settled() and tuner.proposals < 10_000_000 {
    next = coins ^ (1 << rng.below(30))
    if tuner.propose(next.count_ones(), rng.float()) { coins = next }
  }

  if not tuner.is_settled() {
    Console.print("Tuning needs a larger budget.")
    return
  }

  var run = FinalRun.new(tuner.freeze(), tuner.current())
  for _ in 0..5_000_000 {
    next = coins ^ (1 << rng.below(30))
    if run.propose(next.count_ones(), rng.float()) { coins = next }
  }

  if run.estimates().get(30) is some(all_heads) {
    Console.print("{(all_heads.share * 1e9).to_fixed(2)} in a billion")
  }
}
```

demo/main.stet sets a tuned walk beside a plain one and the exact answers. Build and run it with `stet build demo/main.stet -o tmp/demo && tmp/demo`.

## Getting right answers
- **Report every proposal,** even one that stays in its bin, each with a fresh random number.
- **Pass a `log_ratio` unless states are equally likely and each move is proposed as often as its reverse.** It's ln(p(new) q(new → old) / (p(old) q(old → new))), where p is a state's natural probability and q is the chance of proposing a move. If you draw each state afresh from your generator, that's 0, so leave it out. Minus infinity refuses a move, and doesn't discover its bin. Plus infinity makes a *forced move*, as for a restart, which [holds up tuning and biases a final run](GUIDE.md#forced-moves).
- **Give tuning a budget.** It never settles if the walk can't get back to a known bin. Once the evenness test has gone on for long enough, `test_visits` shows which bins those are, and you can [drop them](GUIDE.md#dropping-just-the-stuck-bins). Nor does it settle if the walk restarts too often, which `forced_moves` shows.
- **Check `is_settled()` before you use the estimates or the weights.** Earlier ones can be wrong by any factor, and a final run can't make up for that, since such weights trap it in one bin.
- **Settled doesn't mean complete.** The shares add up to 1 over the known bins that were visited. Use `add_bin` for those that you know of.
- **Declare rare bins at the start,** before the first proposal. One that comes late can [cost thousands of times more](GUIDE.md#a-rare-bin-that-comes-late).
- **Settled estimates are still random.** The worst of them is typically off by about 15%, and some walks [can mislead the tuner](GUIDE.md#where-it-can-still-mislead).

## Doing more
[GUIDE.md](GUIDE.md) has the details, with more examples:
- It lists [all the calls](GUIDE.md#the-calls) and [the options](GUIDE.md#the-step-and-the-evenness-test).
- It shows how to [drop bins](GUIDE.md#dropping-a-bin) that the walk can't reach, and how to take [a mean over very rare ones](GUIDE.md#a-mean-over-very-rare-bins).
- It shows how to [save a job, carry on and pool several final runs](GUIDE.md#a-job-that-stops-carries-on-and-pools), which also gives error bars.
- It says [what tuning and each call cost](GUIDE.md#what-it-costs), and how to [release your program](GUIDE.md#releasing-your-program).

To work on the package itself, start with [AGENTS.md](AGENTS.md).

## What's proved
These are proved for two types of bin: Int, and a record that holds a text and a variant. They don't rule out a panic, except where they say so.

**Each proposal,** in tuning or in a final run:
- It fails exactly when one of its numbers is bad, and then says which, and changes nothing. If both are, it names `random`.
- Otherwise it adds exactly one visit: to the proposed bin if it's accepted, and otherwise to the bin that the walk stayed in.
- A `log_ratio` of minus infinity is always refused, and plus infinity is always accepted.
- Any other move is accepted exactly when x >= 0 or `random` < exp(x). In tuning, x is `log_ratio`, plus the current bin's penalty, minus the proposed bin's. In a final run or `weights.accepts`, it's `log_ratio`, plus the proposed bin's log weight, minus the current bin's.
- `forced_moves` starts at 0, and rises by one exactly when a valid proposal has a `log_ratio` of plus infinity.

**Tuning:**
- A proposal adds exactly one step to the penalty of the bin that the walk ends up in, and leaves the others alone. Penalties are kept exactly, so no step is lost, however fine it is. Decisions, weights and estimates round only their differences.
- A proposal halves the step if all known bins then meet the evenness test, and otherwise leaves it alone. The step is never less than 1 / (proposals + 1).
- `test_visits` counts each bin's visits since the test last restarted.
- Discovering a bin restarts the test, and keeps the step, the penalties and the total visits.
- A forced move restarts the test too, and its own visit is the first of the new test. The other rules for a proposal still hold.
- A tour ends exactly when every known bin has had a visit in it, and `longest_tour()` is the length of the longest since the last drop. It only grows to n after some known bin has gone n - 1 proposals without a visit.
- Tuning is settled exactly when the evenness test has passed since the last discovery, forced move or drop, and the step is at most both the `final_step` that you gave and known bins / (25 × the longest tour).
- No visit from before the last discovery, forced move or drop counts toward passing the test. Once tuning is settled, every known bin has had at least `min_visits` visits since then, and at least 1 / (2 × step). If that restart came from a proposal, its own visit counts as one.
- It's never settled while a known bin has been waiting for a visit for more than 0.08 × known bins / step proposals.

**Dropping a bin:**
- It returns true exactly when the bin is known and the walk isn't in it. Otherwise it changes nothing.
- The bin is then unknown, with no visits and no penalty, and the other bins keep their order. The test, the tours and settling go by the known bins alone, as above, so none of them waits for it.
- It never changes the step, the counts of proposals and forced moves, the walk's bin, or another bin's visits or penalty.
- It leaves tuning unsettled, with no test visits, no tour under way and a longest tour of 0.

**Weights:**
- `freeze` never panics, and lists exactly the known bins. Each log weight is the largest penalty minus the bin's own. So the most penalized bin has 0, and no bin is favored over a less penalized one.
- A bin that isn't listed, such as one that tuning never saw or that you dropped, has the least of the listed log weights, which is the commonest bin's, or 0 if there are none. Every log weight is finite, and `sample_weight` is exp of the least one minus the bin's own.
- A final run never changes its weights. The compiler also stops callers from editing a `Weights`, which shares nothing with its tuner.

**Estimates,** from a tuner or a final run:
- They list exactly the bins that have had a visit. In tuning, a dropped bin's visits no longer count.
- A bin's `share` is in proportion to exp(penalty) in tuning, and to visits / exp(log weight) in a final run. It's divided by the total of those over the listed bins. That's all worked out in logs, which gives `log_share`, and `share` is exp of that.

**Saving and loading:**
- Whatever `save` returns loads. A final run loads as the same value. A tuner loads as one that gives the same answers as the original, and still does after any proposals, added bins and drops.
- Loading fails for a save that's cut short, has bytes added or any one byte changed, or is of the other kind. No bytes make it panic.
- Whatever loads keeps the rules above from then on, and can be saved and loaded again.
- Its numbers agree with each other. Its visits, with any that were dropped, add up to its proposals, and it has no more forced moves than proposals. save_checks.stet has the further checks on a tuner's step, penalties, test and tours.

**Pooling:**
- It succeeds exactly when every run has the first one's weights and no forced move, and the proposals total at most 2^56.
- If it fails with `:different_weights` or `:forced_move`, it names the first run with either fault, and gives the right reason. That's `:different_weights` if the run has both.
- All the runs in a pool give each bin the same log weight, even a bin that isn't listed.
- The pool's proposals, and each bin's visits, are the sums of the runs'.
- Its estimates list exactly the visited bins. Their shares and logs come from the final run's formula above, on the total visits.
- The error is none exactly when just one run has proposals.

## What's only tested
The prover can't follow `exp` and `ln`. It shows that the code works out the formulas above in floats, but not what their values are. Nor does it say anything about chance. These are only tested:
- The chance of accepting a move, and that the shares are from 0 to 1, add up to 1 and are in their logs' order.
- That tuning does settle, and the accuracy of the estimates and weights when it has.
- That a final run is even and unbiased.
- The value of a pooled error, that it's finite, and that it covers the exact answer about as often as it should.
- That pooling reports different weights or a forced move as such, and not as `:too_many_proposals`, and which run it names when there are too many.
- That reordering the runs changes the shares and errors only by rounding.
- That saves from earlier versions load.
- Which reason a load fails with, that `save` fails only for a bin that's too deep, and that a save doesn't grow with the proposals.
- Other types of bin.
- The examples here and in GUIDE.md, all of which test/readme.sh runs.
- That a program which uses the package can be released, and then gives an ordinary build's answers. slow/releases.sh tries that in new projects, with each call and 26 types of bin, and with and without claims of the program's own. It takes up to a quarter of an hour, so run it by hand after a change. test/generic_guards.sh and test/reproved_claims.sh quickly find any guard or claim of the package's that could stop such a release.

The tests use a plain model of the tuner, its weights, the final run, both estimates and pooling, and problems whose exact answers are known. The longest walks are test/long_*.stet, which `stet test --scripts` runs. Overflow of the counters is checked at run time.
