# Notes

## Open questions
None.

## Rules that must always hold
1. Every proposal adds exactly one visit, and a refused move counts for the bin that I stayed in.
2. Only the bin that I end up in is penalized, by one step.
3. The step shrinks when all known bins meet the evenness test, and only then.
4. Discovering a new bin restarts that test, and loses nothing that was learned.
5. My frozen weights never change.
6. A proposal with a bad number is reported, and changes nothing.
7. The estimates say how common each bin naturally is, and not how often the biased walk went there.
8. Tuning isn't settled while its step is still too coarse for how seldom my walk reaches some known bin. README.md gives the rule.
9. It's never settled above the final step that I asked for, or before the evenness test has passed since the last discovery or drop.
10. It's never settled unless that test has passed since my last forced move, and no visit from before that move counts toward the pass.
11. A forced move adds exactly one visit and one step of penalty, and loses nothing that was learned.
12. The count of forced moves is exact, in tuning and in a final run.
13. However often I save and load, every later answer is exactly what it would have been without stopping.
14. Whatever loads keeps every rule that a tuner or a final run always keeps.
15. Loading fails with a reason for a save that's cut short, has bytes added or any one byte changed, or is of the other kind. No bytes crash it.
16. Pooling counts each visit of each listed run exactly once, and never mixes different weights or takes a run with a forced move.
17. The package never stops a correct program of mine from being released, whichever calls it uses, with any type of bin that an ordinary build accepts.
18. A release gives the same answers as an ordinary build, and reports bad numbers and damaged saves without crashing.
19. After a drop, tuning never waits for that bin, unless I make it known again.
20. A drop never changes the step, or another bin's visits or penalty.

## Other rules
- In a final run, I may enter a bin that tuning never saw or that I dropped, and it has the commonest bin's weight.
