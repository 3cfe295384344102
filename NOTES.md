# Notes

## Open questions
- **What is "even enough"?** SPEC.md doesn't say. Here each known bin needs 80% of the mean visits since the test began, and at least 100 visits. Both are options. It also needs 1 / step visits, which the textbook test doesn't ask for. Without that, a walk that idles in ordinary bins passes again and again, and has no step left when it finds a rare one.
- **Should a new bin also bring back a larger step?** SPEC.md restarts only the test, so the step stays as it is. A bin that's found late is therefore slow to tune.
- **What does the final run do with a bin that tuning never saw?** It may enter it, with the weight of the commonest bin. A larger guess could trap the walk there, and refusing the move would bias the run.

## Rules that must always hold
1. Every proposal adds exactly one visit, and a refused move counts for the bin that I stayed in.
2. Only the bin that I end up in is penalized, by one step.
3. The step shrinks when all known bins meet the evenness test, and only then.
4. Discovering a new bin restarts that test, and loses nothing that was learned.
5. My frozen weights never change.
6. A proposal with a bad number is reported, and changes nothing.
7. The estimates say how common each bin naturally is, and not how often the biased walk went there.
