# Notes

## Open questions
None.

## Rules that must always hold
1. Every proposal, even a forced move, adds exactly one visit and one step of penalty, both to the bin that I end up in. For a refused move, that's the bin that I stayed in.
2. A proposal with a bad number is reported, and changes nothing.
3. The step shrinks when all known bins meet the evenness test, and only then.
4. A discovery, a forced move or a drop restarts that test, so no earlier visit counts toward a pass. The step and the bins' visits and penalties are kept, except for a dropped bin's own.
5. Tuning is never settled before the test has passed since the last of those three, above the final step that I asked for, or while the step is too coarse for how seldom my walk reaches some known bin. README.md gives the formula.
6. After a drop, tuning never waits for that bin, unless I make it known again.
7. The count of forced moves is exact, in tuning and in a final run.
8. My frozen weights never change.
9. The estimates say how common each bin naturally is, and not how often the biased walk went there.
10. However often I save and load, every later answer is exactly what it would have been without stopping.
11. Whatever loads keeps all of these rules. Loading fails with a reason for a save that's cut short, has bytes added or any one byte changed, or is of the other kind, and no bytes crash it.
12. Pooling counts each visit of each listed run exactly once, and never mixes different weights or takes a run with a forced move.
13. A correct program of mine can be released, whichever calls it uses, with any type of bin that an ordinary build accepts. The release gives that build's answers, and reports bad numbers and damaged saves without crashing.
