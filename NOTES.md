# Notes

## Open questions
- **Should a forced move hold up settling?** It counts like any other, so a walk with restarts can be settled with estimates that are wrong by any factor. README.md has an example. A forced move could restart the evenness test, and then such a walk would never settle.
- **Should `freeze` and `estimates` refuse until tuning is settled?** They answer at any time, and `freeze` even gives a weight to a bin with no visits. They could fail, with other calls for an early look.
- **Should a late discovery need two passes of the evenness test?** It needs one, which can leave the estimates off by a factor of 1.6. A second would make settling again take about three times as long.
- **Should an `evenness_percent` of 100 be refused?** It's accepted, though 30 coins then didn't pass the test once in 100 million proposals. At 99 they settle in about 10 million.

## Rules that must always hold
1. Every proposal adds exactly one visit, and a refused move counts for the bin that I stayed in.
2. Only the bin that I end up in is penalized, by one step.
3. The step shrinks when all known bins meet the evenness test, and only then.
4. Discovering a new bin restarts that test, and loses nothing that was learned.
5. My frozen weights never change.
6. A proposal with a bad number is reported, and changes nothing.
7. The estimates say how common each bin naturally is, and not how often the biased walk went there.
8. Tuning isn't settled while its step is still too coarse for how seldom my walk reaches some known bin. README.md gives the rule.
9. It's never settled above the final step that I asked for, or before the evenness test has passed since the last discovery.

## Other rules
- In a final run, I may enter a bin that tuning never saw, and it has the commonest bin's weight.
