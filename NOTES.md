# Notes

## Open questions about the spec
None.

## Rules that must always hold
1. If any schedule fits, neither the best schedule nor a trigger rule with any hints overflows the heap.
2. No schedule that fits, using the same points, costs less than the best one.
3. `replay` reads every listing that `schedule` or `simulate` prints, and gives exactly its total, whatever my locations are called.
4. I'm told that nothing fits only when nothing does, and the stretch that's named is the first that can't.
5. The live bytes at a point are those of the objects that my program could still reach there.
6. An explicit collection at a location that `report` recommends saves exactly what I was told.
7. Giving `simulate` the hints that `advise` printed, down to any one of them, with the same trace, rule, heap and costs, gives exactly the total printed under that hint, whatever my locations are called. Each of those totals is strictly lower than the one before.
8. A hint that `advise` printed never acts as a pattern, on any trace.
9. A hints file with patterns gives exactly the collections and total that I'd get by writing out each location's hint myself.
10. The output, and the mistake that's reported, don't depend on the number of cores or on where the trace is cut into pieces.
11. A million points take seconds at most, whatever the heap size or the number of locations. That includes `advise` at its default `--top`, but not matching over 10,000 patterns, or patterns made only of common pieces.

## Other rules
### Collecting and reporting
- A heap may be exactly full. Nothing is collected or charged at the end of the run.
- Of the cheapest schedules with the fewest collections, the best one has the latest, counting from the last.
- The default `bytes` rule fires every half a heap, and the default `points` rule about as often.
- Locations that tie are listed in the order of their first visit.
- "Over best" is `n/a` if the best schedule is free and the other isn't.
- `report --hints` adds its rows even if the file has no hints.
- A location's control characters, tabs included, are printed as U+FFFD, except by `advise` where that would name another location.

### Options
- The last use of an option counts, apart from `--hints` and `report`'s `--rule`. A second `--hints` is refused before any file is read, even if it names the same one.
- A cost with a nonzero digit past the sixth place is told about its places, even if it's also too large. So is one whose exponent has over three digits, unless it's too far from zero. Any other that's below zero is told that it can't be negative, however far below.
- Costs are too large to add up if collecting at every point, and at the start and the end, would total 2^127 millionths or more.

### Reading files
- White space is just spaces, tabs, form feeds and CRs. Any of it separates the words of a schedule's line, but only spaces and tabs separate those of a trace or a hint.
- A trace that allocates 2^63 bytes or more is refused.
- Fewer than 2^32 distinct ids, and fewer than 2^32 objects whose deaths aren't yet settled, can be tracked. Either would take over 100 GB of memory.
- A trace from a pipe is read 256 KB at a time, so if the writer pauses, a bad line may not be reported until it has written another piece or finished.
- On a schedule's line, a whole number is decimal digits of any length, with no sign. So `10 -18` and `10 1.5` are read as point 10.
- A hint's percent is decimal digits, with no sign and no `%`. The word `exact` is in lower case.
- A hint is for the location that the trace spells the same way. If there's none, it's for each location that's printed that way, so a name can be copied from a table. It can only be a pattern if there's none of those either.
- A second hint for a location is refused even if the trace never visits it, and so is a repeated pattern that matches nothing. Patterns are the same only if they're written the same, so `a*` and `a**` just overlap.
- Mistakes in the trace and the costs are reported before those in the hints. Warnings come only once the whole hints file has been accepted, in the order of its lines, and even if nothing fits.
