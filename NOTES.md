# Notes

## Open questions about the spec
- **What does a trace hold?** The spec gives no format. Here it's text that records allocations, roots, pointer writes and the points where the program could collect. Deaths are worked out from those.
- **What if a trace uses an object that nothing held or pointed to?** The program must have kept it somewhere that wasn't recorded, so it counts as live until that use, and the trace isn't refused.
- **What does a trigger rule do if the heap would overflow before it fires?** It's forced to collect at the last point before that. So rules and the best schedule use the same points, and differ only in cost.
- **When is a location "worth" an explicit collection?** When collecting on every visit to it, on top of a trigger rule, makes the whole run cheaper than that rule alone.
- **Should a trace that was cut short be refused?** Nothing marks a trace's end, and its last line needs no line feed. So one that's cut off, or still being written, is read as a shorter run, even if `alloc 2 1200` has become `alloc 2 12`. Requiring the line feed would catch most cuts, and refuse some handwritten traces.
- **Should `replay` check a listing's `# total` line?** It reads only the point numbers, so that a listing can be edited or priced at other costs. So a listing that's cut short or empty, or is for another trace, is priced with no warning if it fits. So is the empty one that's left when `-` and /dev/stdin name the same pipe.

## Rules that must always hold
1. The best schedule never overflows the heap.
2. No schedule that fits, using the same points, costs less than the best one.
3. Replaying the best schedule gives exactly the printed total.
4. I'm told that nothing fits only when nothing does, and the stretch that's named is the first that can't.
5. The live bytes at a point are those of the objects that my program could still reach there.
6. An explicit collection at a location that's recommended saves exactly what I was told.
7. A million points take seconds at most, whatever the heap size or the number of locations.
8. The output, and the mistake that's reported, don't depend on the number of cores or on where the trace is cut into pieces.

## Other rules
- A heap may be exactly full. Nothing is collected or charged at the end of the run.
- A trace that allocates 2^63 bytes or more is refused. So are costs at which collecting at every point, and at the start and the end, would total 2^127 millionths or more.
- Fewer than 2^32 distinct ids, and fewer than 2^32 objects whose deaths aren't yet settled, can be tracked. Either would take over 100 GB of memory.
- A trace from a pipe is read 256 KB at a time, so if the writer pauses, a bad line may not be reported until it has written another piece or finished.
- The default `bytes` rule fires every half a heap, and the default `points` rule about as often.
- Of the schedules that cost the least, the best one has the fewest collections, and then the latest, counting from the last.
- Locations that tie are listed in the order of their first visit.
- "Over best" is `n/a` if the best schedule is free and the other isn't.
- A location's control characters, tabs included, are printed as U+FFFD.
