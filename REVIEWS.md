# Reviews

## 2027-01-08, at 5ac3446
**No bug was found.** There are five things below for the owner to decide.

### What was tried
- All six commands against a model written from README.md and NOTES.md, on 8,000 small random traces. They had reused ids, cycles, huge objects, ties, heaps that just fit or just don't, every kind of rule, patterns with exceptions, and names with stars, tabs and control characters. Advice was piped into `simulate`, and schedules into `replay`.
- `live` against a model on 80 long traces of up to millions of lines, from a file and a pipe, on one to four cores. 10,200 traces with a byte or two changed were each read rightly, or refused at the right line.
- 2,000 files of up to 400 patterns, on long and non-ASCII names, against another matcher.
- Extreme options, an empty trace, links, slow named pipes, a trace that's shortened or replaced as it's read, a full disk, 200,000 warnings, and listings given as the wrong kind of file.
- A million points, at 1 to a million locations. `report` and `advise` took under 2 seconds.

### For the owner to decide
1. **Advice for a location with a `*` can mean something else on another run, with no warning.** This is the open question in NOTES.md, and it affects step 3 of README.md's "Hints". In examples/indexer.trace, rename `parse.c:88` to `operator*=`, and `progress.c:12` to `operator*`. `advise --heap 56K` prints `60 operator*`, which lowers 35,000 to 14,000. Now simulate that on a trace with only the first renaming. It never visits `operator*`, so the real program would pay 35,000. `simulate` prints 162,300, since the line has become a pattern that matches `operator*=`. Should a `*` have an escape?
2. **Hints can be lost or changed with no warning.** Should any of these be refused? Each is on examples/indexer.trace with `--heap 56K`, where `60 progress.c:12` gives 14,000.
   - With `--hints a --hints b`, only b is read. If a has that hint and b has `100 parse.c:88`, the total is 35,000, and with both in one file it's 14,000. NOTES.md only says that the last one counts for `--rule` and `--heap`.
   - A file that's cut short inside a pattern may match more. `60 p*.c:12` gives 14,000, and cut to `60 p*` it gives 155,100.
   - `cat TRACE | moments simulate - --hints /dev/stdin` reads no hints, and gives 35,000. The owner has accepted the like for `replay`.
3. **An exception can't turn a pattern off.** With the hints `0 *` and `100 hot`, the trace `alloc 1 64` and then `point hot` three times collects at all three with `--heap 64`, for 192, though it needs none. README.md says so, and it takes a heap that's exactly full. Should there be a way to say "never here"?
4. **Very many patterns take longer than rule 7's "seconds at most".** These aren't counted as bugs, since a user is unlikely to have so many. Both are on a million points at a million locations. Should the rule have a limit?
   - Visit `src/serviceA/api/handlerB.c:C` for A, B and C below 100. The 100,000 patterns `80 src/serviceA/*/handlerB.*:C`, with C below 10, take 40 s. The same hints written out give the same listing in 0.4 s.
   - Visit `src/NAME.c:30`, where each NAME is 16 random letters, digits and underscores. A million patterns `80 */NAME.c:*` take 11 s and 4 GB. With 1.4 million, it was stopped after 3 minutes, having given no warning. README.md's "only tried where a piece of its text occurs" doesn't hold at that size. On 100 points, that file gave the right listing.
5. **A cost above 9,223,372,036,854.775807 is refused for the wrong reason.** `--fixed-cost 10000000000000` gets "has to be a number with at most 6 decimal places". Few would choose so small a unit. Should the message give the limit?
