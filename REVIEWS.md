# Reviews

## 2027-01-08, a second review, of commit 9b4c055
The code is as the review below saw it, so I looked where that one didn't. I found one more bug that stops a release, and that the first one reaches further. I found no panic, and no lost data or wrong answer beyond what the written rules allow.

### Bug: a program that pools runs can't be released if its bin is a record that holds an array
**Input.** Make a project with `stet new DIR tool empty`, add this package as local/flatwalk, and run `stet release` on this src/main.stet:

```stet
import local/flatwalk { FinalRun, Pool, Weights }

data Mix { counts: [Int; 3] }

fn main() {
  bin = Mix { counts: [0, 1, 2] }
  var run = FinalRun<Mix>.new(Weights.new(Map()), bin)
  _ = run.propose(bin, 0.5)
  Console.print("{Pool.new([run]).visits(bin)}")
}
```

**The right answer** is a release that prints 1, as an ordinary build does. Rule 17 in NOTES.md says that the package never stops a correct program with records for bins from being released. README.md only warns of an Int with a range.

**What it did.** It built no release, and did the same on a second try and in another new project. The claim and the message aren't those of the bug below, so check a cure against both:

    deps/local.flatwalk/pooling.stet:137: not proved: it needs a `proved require` to give an answer here, and that leads to `counts_of`, which is ordinary code that may panic or never return
    release: FAILED: the claim at deps/local.flatwalk/pooling.stet:137 isn't proved.

A field of `[u8; 4]` fails in the same way, and that record is released if the program doesn't pool. The program above is released with a field of `List<u8>`, with a bare `[Int; 2]` for a bin, and with a variant that holds an array.

### The bug below isn't only for ranges
The same program fails at pooling.stet:117, as that one does, if its bin is a record with a field of `[Bool; 8]`, which rule 17 covers, or a `Char`. Both are released if the program doesn't pool.

### For the owner to decide
These follow the written rules, but could hurt a user. Should any be changed, or get a warning in README.md?
1. **The obvious loop for dropping stuck bins drops nearly all of them.** I tuned the 30 coins for 500,000 proposals with the bin 31 declared, and only that bin had no test visits. Then `for bin in tuner.bins() { if tuner.test_visits(bin) == 0 { _ = tuner.drop_bin(bin) } }` left 2 of the 32 bins, since the first drop sets every bin's test visits to 0. What they had learned was lost. README.md points to those two calls together, and doesn't say to list the bins first.
2. **A rare bin that comes late can cost thousands of times more.** Two bins, one of them e^100 times rarer by its `log_ratio`, settled in 34,000 proposals. When the rare one was added after 20,000 proposals in the other, they took 75 million. At e^1000 it was 39,000, against not settling in 400 million. README.md only warns of a late common bin.
3. **A very rare bin's sample weight is 0.** With settled weights, a bin that's e^800 times rarer than the commonest had a `sample_weight` of 0. So a weighted mean over just such bins is 0 / 0, though their `log_share` is still good.
4. **Dropping many bins is slow.** Dropping half of 100,000 bins took 25 s, and that grows with the square of the bins. The ticket allows it, since it expects drops to be rare.

### What else I tried
- **Releases:** programs that tune, drop, save, load and pool, with 20 more types of bin. They include tuples, optionals, lists, tables, distinct and recursive types, and records that are empty, nested, generic or have a `where`. Three more had `must only panic explicitly`. All matched their ordinary builds.
- **Older saves:** 20,000 random tuners and final runs from each of the commits 655028a and d0b8bd0 loaded, and gave the same answers as they did there. README.md's job went on across an update of the package. Its release then needed `stet accept` again, which the error says.
- **Edited saves:** 3 million with random changes and a right checksum. About 380,000 loaded, and none panicked or gave a share outside 0 to 1 as it went on.
- **Known answers:** the two extreme energies of Ising models up to 16 by 16, 300 fair coins, coins with a chance of 1 in a million, and 1,000 uneven bins drawn afresh. Once settled, every estimate that I checked was within a factor of 1.35. In 20 pools of ten runs made in tasks, 93% of the shares were within two errors of the exact ones.
- **Times:** 300,000 bins as long texts, lists, pairs, high bits of an i128 and the bits of floats, visited in order, in reverse and by forced moves. None was slow.

## 2027-01-08, of commit 3b52901
I found one bug, which stops a release. I found no lost data, no panic, and no wrong answer beyond the gaps that README.md and NOTES.md name.

### Bug: a program that pools runs can't be released if its bins are whole numbers from 0 to 30
**Input.** Make a project with `stet new DIR tool empty`, add this package as local/flatwalk, and run `stet release` on this src/main.stet:

```stet
import local/flatwalk { FinalRun, Pool, Weights }

type Heads = Int where 0 <= it <= 30

fn main() {
  var run = FinalRun<Heads>.new(Weights.new(Map()), 1)
  _ = run.propose(1, 0.5)
  Console.print("{Pool.new([run]).visits(1)}")
}
```

**The right answer** is a release that prints 1, as an ordinary build does. Rule 17 in NOTES.md says that the package never stops a correct program with whole numbers for bins from being released. This is the natural type for README.md's own 30 coins.

**What it did.** It built no release, and did the same on a second try and in two more new projects:

    deps/local.flatwalk/pooling.stet:117: not proved: no proof was found. The search got stuck where the function ends at line 122.
      This is for `add_counts<Heads>`.
    release: FAILED: the claim at deps/local.flatwalk/pooling.stet:117 isn't proved.

`Int where it >= 0` fails in the same way. A user can't tell which types will: the same program is released with `Int`, `Size`, `u8`, and the ranges 1 to 6, 0 to 100 and 0 to 1,000. A program with bins from 0 to 30 that tunes, drops, saves, loads and makes a final run, but doesn't pool, is released too.

### For the owner to decide
These follow the written rules, but could hurt a user. Should any be refused, or reported?
1. **A final run can be cut off at a dropped bin that the walk can still reach.** I settled the 30 coins, dropped 27, froze at once, and made eight runs of 5 million proposals. Five never got past 27, and so had no estimate for 28 to 30. The other three gave 30 heads 0.3, 3.4 and 3.4 times its share. The only warning is that `is_settled()` was false when I froze.
2. **Dropping a rare bin that the walk can still reach costs far more than starting again.** Two bins, one of them 1 in 100,000, settled in about 50 million proposals. After I dropped the rare one, the walk found it again, and settling took about 970 million more, on both seeds. README.md doesn't give that cost.
3. **Tuning can settle without a rare bin.** With that bin undeclared, 17 of 20 seeds settled within 20,000 proposals, knowing only the common one.
4. **Restarts with a huge finite `log_ratio` settle with wrong estimates.** With a restart to 0 heads at every 1,000th proposal, reported as 1e308, the 30 coins settled with that bin's share 11 times too large.
5. **Forced moves bias a final run, and `estimates()` still answers.** With a restart to 15 heads at every 100th proposal, the share of 30 heads was about 60 times too small.
6. **A pool's error can be far too small.** A thousand runs of 300 proposals from one state gave 30 heads a share 14 times too small, with an error of 25%. One run listed twice gave an error of 0.
7. **A part of a bin that the walk seldom reaches is missed.** A bin whose share is 1/3 settled at 0.50.
8. **A late common bin lags.** Added to 30 or 300 settled bins, it was off by up to a factor of 1.6 when tuning settled again.
9. **A save can load as another type of bin.** A tuner in the Int bin 1 loaded as one in the Bool bin `true`.

### What else I tried
- **Releases:** README.md's saved job, and programs that tune, drop, save, load and pool with i128, 1 to 6, a variant and a record that holds a list. Those four matched their ordinary builds. The program above is also released with Bool, a text with a `where`, and five more variants and records.
- **Saves:** 180,000 random proposals, forced moves, added bins and drops for each of nine types of bin, against a twin that was reloaded after every call. They never differed. Bins nested 255 deep load, and 256 deep fail to save. A bin's record can be upgraded to a new version, if its line says `is_saved = true`.
- **Known answers:** the 30 coins on 20 seeds, after dropping a reachable bin at five places, and an impossible one added at five times. Once settled, every estimate was within a factor of 1.7. With the loosest options, 30 and 100 coins were within 1.4.
- **Sizes and extremes:** a million bins, also as multiples of 2^32, a pool of 200,000 runs, and log weights of ±1e308. None was slow or gave a NaN.

### What README.md calls proved
One sentence said more than its claim: that pooling names the first run with different weights or a forced move. In a copy, I made `Pool.new` report both faults as `:too_many_proposals` at position 0, and `stet prove` still passed. The committed code is right, and tests cover it.
