# A guide to flatwalk
[README.md](README.md) explains the terms, shows the main job, and says what's proved. This page has the rest.

## The calls
| Call | What it does |
|-|-|
| `Tuner.new(start, options)` | Starts tuning a walk that's in the bin `start`. You can leave out `options`. |
| `tuner.propose(to, random, log_ratio)` | Returns whether to make a move, and penalizes the bin that the walk ends up in. It fails with `InvalidProposal` if `random` isn't from 0 to 1, or `log_ratio` is NaN. |
| `tuner.add_bin(bin)` | Makes a bin known in advance, so that tuning waits for it. |
| `tuner.drop_bin(bin)` | [Forgets a bin](#dropping-a-bin), so that tuning no longer waits for it. It returns false and changes nothing if the bin isn't known, or the walk is in it. |
| `tuner.is_settled()` | Says whether you can stop tuning, by [the rule below](#when-tuning-is-settled). |
| `tuner.estimates()` | Maps each known bin that has had a visit to its natural `share`, and its `log_share` for when that's too small for a float. |
| `tuner.freeze()` | Returns `Weights` for a final run. |
| `tuner.step()`, `longest_tour()`, `proposals`, `forced_moves`, `current()`, `bins()`, `visits(bin)`, `test_visits(bin)`, `penalty(bin)` | Show how tuning is going. |
| `FinalRun.new(weights, start)` | Starts a run under frozen weights. It has `propose`, `estimates`, `proposals`, `forced_moves`, `current` and `visits` too. |
| `weights.sample_weight(bin)` | Gives each visit's weight in an unbiased mean of anything else that you measure. It's [0 for a very rare bin](#a-mean-over-very-rare-bins). |
| `weights.log_weight(bin)` | Gives the log of how much a bin is favored, which is always finite. A final run may enter a bin that isn't listed, which has the commonest one's. |
| `weights.accepts(from, to, random, log_ratio)` | Decides a move, and records nothing. |
| `weights.log_weights`, `Weights.new(log_weights)` | Give the weights as a Map that you can save, and rebuild them. You can give it any finite numbers of your own, and only their differences matter. |
| `tuner.save()`, `run.save()` | Return bytes for you to store, and change nothing. |
| `Tuner<Bin>.load(save)`, `FinalRun<Bin>.load(save)` | Return one that [goes on as the original would](#saving-and-loading), or fail with `InvalidSave`. |
| `Pool.new(runs)` | [Pools a list of final runs](#pooling-final-runs), or fails with `CannotPool`. |
| `pool.proposals`, `visits(bin)`, `estimates()` | Give the runs' totals, and each visited bin's `share`, `log_share` and `relative_error`. |

## Tuning

### The step and the evenness test
The step starts at 1, and halves whenever every known bin has had enough visits since the test last restarted. Passing restarts the test, and so does discovering a bin, forcing a move or dropping a bin. A bin is discovered when it's first proposed, and starts with the penalty of the bin that the walk is in.

| In `Options` | Default | Meaning |
|-|-|-|
| `evenness_percent` | 80 | Each bin needs this percentage of the mean visits. 100 needs an exact tie, which a walk may never reach. |
| `min_visits` | 100 | Each bin also needs this many visits, or 1 / step if that's more. |
| `final_step` | 1e-4 | Tuning is never settled above this step. |

### When tuning is settled
A *tour* lasts until every known bin has had a visit, and then the next one begins. `longest_tour()` is the most proposals that any tour since the last drop has taken, including the one that's under way.

**Tuning is settled when the evenness test has passed since the last discovery, forced move or drop, and**

    step <= min(final_step, known bins / (25 * longest tour))

While a bin waits for a visit, the others' penalties grow and its estimate falls. The second limit means that even the longest tour would add only 0.04 to the mean penalty. If you go on tuning, a discovery, a forced move, a drop or a longer tour can unsettle it again.

### Where it can still mislead
- **It can't wait for a bin that was never proposed or declared.** A walk that knows only one bin settles after about 17,000 proposals, probably before it has met a 1 in 100,000 case.
- **It sees only bins.** If a bin has a part that the walk hasn't got to yet, or seldom leaves, the tours can be short while the estimates are wrong.
- **It judges by the walk so far.** If you change your generator, start a new tuner. And one long stall is only forgotten at a drop, so it makes settling slower than the rest of the walk needs.
- **A late bin's estimate can lag.** If a very common bin becomes known when the step is already fine, the others can be about 1.6 times too large when tuning first settles again.
- **The estimates are still random.** The worst of them is typically off by about 15%, and an unlucky run can be off by a factor of 2. For more accuracy, use a longer final run or a smaller `final_step`. At 1e-6, the estimate of 60 heads is typically off by 2%.

### Forced moves
A *forced move* is a valid proposal whose `log_ratio` is plus infinity, even if it stays in its bin or would have been accepted anyway. A tuner and a final run each count theirs in `forced_moves`, starting from 0.

In tuning, a forced move restarts the evenness test, and its own visit is the first of the new test. Like any other proposal, it adds one visit and one step of penalty, and counts in tours. Nothing that was learned is lost.

That rule doesn't get right estimates from a walk that keeps restarting:
- **A walk that restarts more often than the test can pass never settles.** With default options, the last pass needs a gap between restarts of at least 8,192 proposals for each bin. For README.md's 30 coins, that's about 254,000.
- **Early restarts can make settling much slower, even once they stop.** The 30 coins settle in about 0.8 million proposals. With a restart at every 100th of the first million, they took about 1.8 million, and at every 10th, 36 to 75 million.
- **Forced moves bias a final run, so check that its `forced_moves` is 0.** With good weights and a restart at every 100th proposal, the share of 30 heads was about 40 times too small. `weights.accepts` keeps no count.
- **No finite `log_ratio` makes a forced move,** however large it is. If you report restarts with 1e308, tuning can settle with wrong estimates, and the count stays at 0.

## Dropping a bin
If you declared a bin that the walk can't reach, or it can't get back to one, `tuner.drop_bin(bin)` lets tuning go on with what it has learned:
- The bin is no longer known. Its visits and its penalty are gone, and it isn't in `bins()`, the estimates or any weights that you freeze afterwards.
- The other bins keep their order, their visits and their penalties. The step, `proposals` and `forced_moves` stay as they are, so `proposals` still counts any visits that the dropped bin had.
- The evenness test restarts, and tuning isn't settled until it has passed again. A new tour begins, and `longest_tour()` starts again from 0.
- The bin isn't banned. If you add it or propose it, even in a move that's refused, it's discovered like any new bin, and comes last. To refuse a move without that, give it a `log_ratio` of minus infinity.

**Drop only bins that the walk can't reach.** It will find any other again, which makes that [a late bin](#a-rare-bin-that-comes-late). And **if you freeze just after dropping a reachable bin, a final run can be cut off there.** The weights give that bin the commonest one's weight, so the run may never get through it to the bins beyond. With 27 heads dropped from the 30 coins, five of eight runs of 5 million proposals never got past 27. `is_settled()` is false after a drop, so check it before you freeze.

You can't drop the bin that the walk is in, since a refused move has to count for it.

### Dropping just the stuck bins
**A drop sets every bin's test visits to 0, and so does a pass, a discovery or a forced move.** Just after any of those, every bin looks stuck. So if you go through the bins and drop each that has no test visits, you'll lose nearly all of them, with what they had learned. Wait until the test has had many visits, list the stuck bins, and only then drop them.

This program declares two bins that 30 coins can't reach. It prints "31 bins are left, and 30 heads is 1.03 in a billion".

```stet file=drop_stuck_bins.stet
import local/flatwalk { Tuner }
import random

fn drop_stuck_bins(edit tuner: Tuner<Int>) {
  // Allow many times as long as your walk needs to get to its rarest bin.
  test_length = tuner.bins().sum(bin => tuner.test_visits(bin))
  if test_length < 100_000 { return }

  // List them all first, since the first drop sets every bin's test visits to 0.
  stuck = tuner.bins().filter(bin => tuner.test_visits(bin) == 0)
  for bin in stuck { _ = tuner.drop_bin(bin) }
}

fn main() {
  var rng = random.new(1), coins: u32 = 0, tuner = Tuner.new(0)
  for bin in [31, 32] { tuner.add_bin(bin) }
  while not tuner.is_settled() and tuner.proposals < 10_000_000 {
    next = coins ^ (1 << rng.below(30))
    if tuner.propose(next.count_ones(), rng.float()) { coins = next }
    if tuner.proposals % 500_000 == 0 { drop_stuck_bins(edit tuner) }
  }

  if tuner.is_settled() and tuner.estimates().get(30) is some(all_heads) {
    billionths = (all_heads.share * 1e9).to_fixed(2)
    Console.print("{tuner.bins().size} bins are left, and 30 heads is {billionths} in a billion")
  }
}
```

A bin with no test visits may only be rare, so make sure that the walk can't reach it before you drop it.

## A mean over very rare bins
A bin's `sample_weight` is e^-d, where d is how far its log weight is above the commonest bin's. **That's too small for a float to keep all its digits once d is over about 708, and it's 0 once d is over about 745.** So a weighted mean over just such bins is inexact, or 0 / 0, which is NaN.

Only the ratios of the weights matter to a mean. So take each visit's `log_weight`, and measure from the least of those that are in your mean. Both sample weights in this program are 0, and it prints "1.537883", which is (1 + 3/e) / (1 + 1/e).

```stet file=weighted_mean.stet
import local/flatwalk { Weights }

data Visit { bin: Text, measured: F64 }

// Returns none if there are no visits.
fn weighted_mean(weights: Weights<Text>, visits: [Visit]) -> F64? {
  least = try visits.map(visit => weights.log_weight(visit.bin)).min()
  var total = 0.0, total_weight = 0.0
  for visit in visits {
    weight = (least - weights.log_weight(visit.bin)).exp()
    total += weight * visit.measured
    total_weight += weight
  }

  total / total_weight
}

fn main() {
  weights = Weights<Text>.new(Map.of_pairs([("a", 0.0), ("b", 800.0), ("c", 801.0)]))
  visits = [Visit { bin: "b", measured: 1.0 }, Visit { bin: "c", measured: 3.0 }]
  if weighted_mean(weights, visits) is some(mean) { Console.print("{mean.to_fixed(6)}") }
}
```

## A job that stops, carries on and pools
This program measures README.md's 30 coins in installments. Each time that you run it, it makes 500,000 more proposals, and keeps the job in a file. The first two times, it tunes. After that, it adds a final run and pools all that it has. The twelfth time, it prints "0.95 ± 0.03 in a billion".

```stet file=job.stet
import bytes { Bytes }
import io
import random
import local/flatwalk { FinalRun, Pool, Tuner }

data Job is Bytes { rng: random.Rng, coins: u32, tuner: List<u8>, runs: List<List<u8>> }

fn main() {
  var job = read_job()
  var tuner = Tuner<Int>.load(job.tuner)
  if tuner.is_settled() {
    // Each run starts where tuning ended, and takes new random numbers.
    var run = FinalRun.new(tuner.freeze(), tuner.current()), coins = job.coins
    for _ in 0..500_000 {
      next = coins ^ (1 << job.rng.below(30))
      if run.propose(next.count_ones(), job.rng.float()) { coins = next }
    }

    job.runs.push(run.save())
  } else {
    for _ in 0..500_000 {
      next = job.coins ^ (1 << job.rng.below(30))
      if tuner.propose(next.count_ones(), job.rng.float()) { job.coins = next }
    }

    job.tuner = tuner.save()
  }

  io.save("job.bin", bytes.encode(job))

  pool = Pool.new(job.runs.map(save => FinalRun<Int>.load(save)))
  if pool.estimates().get(30) is some(all_heads) and all_heads.relative_error is some(error) {
    billionths = all_heads.share * 1e9
    Console.print("{billionths.to_fixed(2)} ± {(billionths * error).to_fixed(2)} in a billion")
  }
}

fn read_job() -> Job {
  saved = io.read("job.bin") catch e {
    if e.reason is not :missing { fail e }
    return Job { rng: random.new(1), coins: 0, tuner: Tuner.new(0).save(), runs: [] }
  }

  bytes.try_decode<Job>(saved) else panic("job.bin is damaged")
}
```

To use several machines, give each the same settled tuner and state, and its own random numbers, such as `random.stream(seed, machine)` with machines numbered from 1. Then pool the runs that they send back.

### Saving and loading
A loaded tuner or final run gives exactly the answers that the original would have, now and after any further calls. Loading is no visit, discovery or forced move. A save doesn't hold your walk's state or its random numbers, so store those with it.

Saves from before the package had `drop_bin` still load. But that older package can't read a tuner that this one saved, so update all of a job's machines together.

Whole numbers and texts can be saved as they are. If your bin is a variant or a record, add `import bytes { Bytes }` and a line such as `Shape is Bytes`. A program that never saves needs neither. If a bin's type contains itself, `save` fails with `TooDeep` past the 256 levels that Stet's format can read.

| `InvalidSave` | Meaning |
|-|-|
| `:too_short`, `:too_long` | It isn't the size that it says it is, as when it's cut short or has bytes added. |
| `:not_a_save` | It doesn't begin as a save does. |
| `:damaged` | It doesn't match its checksum. |
| `:wrong_kind` | It's a tuner's save and you loaded it as a final run, or the reverse. |
| `:unreadable` | Its contents can't be read, probably since they're for another type of bin. |
| `:inconsistent` | Its numbers contradict each other, as when the visits, with any that were dropped, don't add up to the proposals. |

The checksum catches accidents, and isn't a signature. Someone who edits a save, and keeps its checksum right and its numbers consistent, can load a state that no walk reached. Nor does a save name its type of bin, so it loads as any other type that can read those bins.

### Pooling final runs
A pool's shares are those of one run with all the visits. It lists exactly the visited bins, including any that tuning never saw. The runs aren't changed, and their order affects no number, but for rounding. A run with no proposals is checked and then ignored, and an empty list gives no proposals and no estimates.

`CannotPool` has the `position` of the first run that's at fault, from 0, and a `reason`:

| `reason` | Meaning |
|-|-|
| `:different_weights` | It doesn't list the first run's bins with equal log weights, in any order. Even adding the same to each makes them different. |
| `:forced_move` | Its weights are right, but it has had a forced move, and an error bar would hide that bias. |
| `:too_many_proposals` | No run has either fault, but this one takes the total past 2^56, which is the most that a run can count. |

`relative_error` is the share's standard error as a fraction of the share, which is also about the error of `log_share`. For each of the k runs with proposals, let p be its fraction of the bin's visits, and q its fraction of all visits when each counts for its sample weight:

    relative_error = sqrt(k / (k - 1) * sum of (p - q)^2)

It's none if k is 1. Otherwise it's finite, even if the share is too small for a float. It only measures how much the runs disagree, so it has limits that pooling can't check for you:
- **Each run needs its own random numbers.** Runs that load the same saved generator repeat each other.
- **Listing a run twice makes the error too small.** So does listing both an earlier and a later save of one run.
- **Few or short runs make it unreliable.** From two or three runs, it can be several times too small by luck, so use ten or more. Each should be many times as long as tuning's `longest_tour()`, since short runs from one state share a bias that the error doesn't show.

## What it costs

### Settling
Settling takes at least about 1 / `final_step` proposals for each bin, so the textbook's 1e-8 is seldom worth it. It takes about 25 to 100 times the longest tour, if that's more. For a bin that comes up once in N fresh draws, that's about 100 N to 1,000 N.

| Walk, with default options | Proposals that we measured |
|-|-|
| The demo's 60 coins | about 3 million |
| Two bins, one of them 1 in 10,000 | 6 to 11 million |
| Two bins, one of them 1 in 100,000 | 47 to 105 million |
| Four bins, one of them 1 in 100,000 | 13 to 44 million |

### A rare bin that comes late
A new bin starts with the penalty of the bin that the walk is in, and the step never grows again. If that's already fine, a rare bin waits a long time for its first visit, and the long tour then calls for a much finer step. That goes for a bin that you add late, one that the walk finds late, and one that comes back after a drop.

| Two bins, with default options | Proposals with both from the start | If the rare one comes late |
|-|-|-|
| One is e^100 times rarer, by its `log_ratio` | 34,000 | 75 million, if it's added after 20,000 |
| One is e^1000 times rarer | 39,000 | Not settled after 400 million, if it's added after 20,000 |
| One is 1 in 100,000 | 47 million | 976 million more, if it's then dropped and added back. Another seed took over 1.9 billion more. |

So declare rare bins at the start, and drop only bins that the walk can't reach. If a rare bin does come late, **a new tuner can be much quicker** than going on. Start one in `tuner.current()`, and add each of `tuner.bins()` to it before its first proposal.

### Each call
- A proposal takes constant time, amortized. We measured about 40 ns with a thousand bins, and 250 ns with a million.
- A drop takes time in proportion to the known bins, and we measured about 60 ms for a million.
- A save's size and time grow with the bins, and not with the proposals. For a million whole-number bins, we measured about 20 MB, 50 ms to save and 100 ms to load.
- Pooling's time grows with the total of the runs' bins. Ten runs of a million bins each took about 2 s.

## Releasing your program
Run `stet release` in your project, and ship out/main, with licenses.txt if it writes one. The package needs no grants or options. A program that saves has up to two steps before that, and the job above needs both:
1. If it uses files, run `stet needs src/main.stet --fix`, which allows them in your package.stet.
2. If a type of yours `is Bytes`, such as a bin or `Job`, run `stet accept`, and commit saved/. Do that again whenever you change the type.

A release gives the same answers as an ordinary build, and each loads the other's saves. It takes any type of bin that an ordinary build does, since it needs none of the package's claims to be proved for that type.

That changes only if a proof of your own relies on one of those claims. Your release then proves it again for your type of bin, which can be slow or fail. Some of them are only about a tuner, a final run or weights for which `is_valid()` holds. That's true of every one, but your proof has to carry the fact from where it was made.

`must only panic explicitly` works in your program. `must not panic` asks more than the package promises, since its counters are checked at run time.
