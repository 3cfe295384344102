# Reviews

## 2027-01-08, of commit 3b52901
I found one bug, which stops a release. I found no lost data, no panic, and no wrong answer beyond the gaps that README.md and NOTES.md name.

### Bug: a program that pools runs can't be released if its bins are whole numbers from 0 to 30
**Input.** Make a project with `stet new DIR tool empty`, add this package as local/flatwalk, and run `stet release` on this src/main.stet:

```stet
import local/flatwalk { FinalRun, Pool, Weights }

type Heads = Int where 0 <= it <= 30

fn main() {
  var run = FinalRun<Heads>.new(Weights.new(Map()), 1)
  _ = run.propose(1, 0.5)
  Console.print("{Pool.new([run]).visits(1)}")
}
```

**The right answer** is a release that prints 1, as an ordinary build does. Rule 17 in NOTES.md says that the package never stops a correct program with whole numbers for bins from being released. This is the natural type for README.md's own 30 coins.

**What it did.** It built no release, and did the same on a second try and in two more new projects:

    deps/local.flatwalk/pooling.stet:117: not proved: no proof was found. The search got stuck where the function ends at line 122.
      This is for `add_counts<Heads>`.
    release: FAILED: the claim at deps/local.flatwalk/pooling.stet:117 isn't proved.

`Int where it >= 0` fails in the same way. A user can't tell which types will: the same program is released with `Int`, `Size`, `u8`, and the ranges 1 to 6, 0 to 100 and 0 to 1,000. A program with bins from 0 to 30 that tunes, drops, saves, loads and makes a final run, but doesn't pool, is released too.

### For the owner to decide
These follow the written rules, but could hurt a user. Should any be refused, or reported?
1. **A final run can be cut off at a dropped bin that the walk can still reach.** I settled the 30 coins, dropped 27, froze at once, and made eight runs of 5 million proposals. Five never got past 27, and so had no estimate for 28 to 30. The other three gave 30 heads 0.3, 3.4 and 3.4 times its share. The only warning is that `is_settled()` was false when I froze.
2. **Dropping a rare bin that the walk can still reach costs far more than starting again.** Two bins, one of them 1 in 100,000, settled in about 50 million proposals. After I dropped the rare one, the walk found it again, and settling took about 970 million more, on both seeds. README.md doesn't give that cost.
3. **Tuning can settle without a rare bin.** With that bin undeclared, 17 of 20 seeds settled within 20,000 proposals, knowing only the common one.
4. **Restarts with a huge finite `log_ratio` settle with wrong estimates.** With a restart to 0 heads at every 1,000th proposal, reported as 1e308, the 30 coins settled with that bin's share 11 times too large.
5. **Forced moves bias a final run, and `estimates()` still answers.** With a restart to 15 heads at every 100th proposal, the share of 30 heads was about 60 times too small.
6. **A pool's error can be far too small.** A thousand runs of 300 proposals from one state gave 30 heads a share 14 times too small, with an error of 25%. One run listed twice gave an error of 0.
7. **A part of a bin that the walk seldom reaches is missed.** A bin whose share is 1/3 settled at 0.50.
8. **A late common bin lags.** Added to 30 or 300 settled bins, it was off by up to a factor of 1.6 when tuning settled again.
9. **A save can load as another type of bin.** A tuner in the Int bin 1 loaded as one in the Bool bin `true`.

### What else I tried
- **Releases:** README.md's saved job, and programs that tune, drop, save, load and pool with i128, 1 to 6, a variant and a record that holds a list. Those four matched their ordinary builds. The program above is also released with Bool, a text with a `where`, and five more variants and records.
- **Saves:** 180,000 random proposals, forced moves, added bins and drops for each of nine types of bin, against a twin that was reloaded after every call. They never differed. Bins nested 255 deep load, and 256 deep fail to save. A bin's record can be upgraded to a new version, if its line says `is_saved = true`.
- **Known answers:** the 30 coins on 20 seeds, after dropping a reachable bin at five places, and an impossible one added at five times. Once settled, every estimate was within a factor of 1.7. With the loosest options, 30 and 100 coins were within 1.4.
- **Sizes and extremes:** a million bins, also as multiples of 2^32, a pool of 200,000 runs, and log weights of ±1e308. None was slow or gave a NaN.

### What README.md calls proved
One sentence said more than its claim: that pooling names the first run with different weights or a forced move. In a copy, I made `Pool.new` report both faults as `:too_many_proposals` at position 0, and `stet prove` still passed. The committed code is right, and tests cover it.
