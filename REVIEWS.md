# Reviews

The owner has settled every question in the two reviews of 2027-01-08. README.md and NOTES.md say what holds now.

## 2027-01-08, at 5ac3446
**No bug was found.** There are five things below for the owner to decide.

### What was tried
- All six commands against a model written from README.md and NOTES.md, on 8,000 small random traces. They had reused ids, cycles, huge objects, ties, heaps that just fit or just don't, every kind of rule, patterns with exceptions, and names with stars, tabs and control characters. Advice was piped into `simulate`, and schedules into `replay`.
- `live` against a model on 80 long traces of up to millions of lines, from a file and a pipe, on one to four cores. 10,200 traces with a byte or two changed were each read rightly, or refused at the right line.
- 2,000 files of up to 400 patterns, on long and non-ASCII names, against another matcher.
- Extreme options, an empty trace, links, slow named pipes, a trace that's shortened or replaced as it's read, a full disk, 200,000 warnings, and listings given as the wrong kind of file.
- A million points, at 1 to a million locations. `report` and `advise` took under 2 seconds.

### For the owner to decide
1. **Advice for a location with a `*` can mean something else on another run, with no warning.** This is the open question in NOTES.md, and it affects step 3 of README.md's "Hints". In examples/indexer.trace, rename `parse.c:88` to `operator*=`, and `progress.c:12` to `operator*`. `advise --heap 56K` prints `60 operator*`, which lowers 35,000 to 14,000. Now simulate that on a trace with only the first renaming. It never visits `operator*`, so the real program would pay 35,000. `simulate` prints 162,300, since the line has become a pattern that matches `operator*=`. Should a `*` have an escape?
2. **Hints can be lost or changed with no warning.** Should any of these be refused? Each is on examples/indexer.trace with `--heap 56K`, where `60 progress.c:12` gives 14,000.
   - With `--hints a --hints b`, only b is read. If a has that hint and b has `100 parse.c:88`, the total is 35,000, and with both in one file it's 14,000. NOTES.md only says that the last one counts for `--rule` and `--heap`.
   - A file that's cut short inside a pattern may match more. `60 p*.c:12` gives 14,000, and cut to `60 p*` it gives 155,100.
   - `cat TRACE | moments simulate - --hints /dev/stdin` reads no hints, and gives 35,000. The owner has accepted the like for `replay`.
3. **An exception can't turn a pattern off.** With the hints `0 *` and `100 hot`, the trace `alloc 1 64` and then `point hot` three times collects at all three with `--heap 64`, for 192, though it needs none. README.md says so, and it takes a heap that's exactly full. Should there be a way to say "never here"?
4. **Very many patterns take longer than rule 7's "seconds at most".** These aren't counted as bugs, since a user is unlikely to have so many. Both are on a million points at a million locations. Should the rule have a limit?
   - Visit `src/serviceA/api/handlerB.c:C` for A, B and C below 100. The 100,000 patterns `80 src/serviceA/*/handlerB.*:C`, with C below 10, take 40 s. The same hints written out give the same listing in 0.4 s.
   - Visit `src/NAME.c:30`, where each NAME is 16 random letters, digits and underscores. A million patterns `80 */NAME.c:*` take 11 s and 4 GB. With 1.4 million, it was stopped after 3 minutes, having given no warning. README.md's "only tried where a piece of its text occurs" doesn't hold at that size. On 100 points, that file gave the right listing.
5. **A cost above 9,223,372,036,854.775807 is refused for the wrong reason.** `--fixed-cost 10000000000000` gets "has to be a number with at most 6 decimal places". Few would choose so small a unit. Should the message give the limit?

## 2027-01-08, at 1908b30
**No bug was found.** This review looked where the one above didn't. That one's five questions still stand, and there are two small ones to add.

### What was tried
- `schedule`, `replay`, `simulate`, `report`'s location tables and `advise`'s totals against a model, on 600 runs of 2,047 to 140,000 points. Those cross the sizes at which the work is packed and shared among cores.
- `live` against marking the heap at about 60 points of each of 300 traces, of up to 5 million lines. They had overwritten and cleared pointers, fields up to 2^64 - 1, huge objects, and ids that were used again or used after their last drop.
- 400 long traces that misuse an id or allocate too much, late in the run. Each was refused at the right line, from a file and from a pipe.
- Locations with each Unicode character, copied from `report`'s table into a hints file. Odd names, and names of up to 70 MB, from `advise` into `simulate`. Files of 1,000 to 200,000 patterns against another matcher, with their warnings.
- Byte-order marks, CR LF, UTF-16, odd file names, and many spellings of sizes and costs. A terminal, a socket, non-blocking pipes, partly read or closed standard streams, and signals. 480 runs, eight at a time, all printed the same report.
- An object with over 2^32 holds, in as many lines. A million points in long queues, scrambled rings and tight heaps, under every kind of rule, took under 3 seconds. README.md's times and memory for the 1 GB trace were about right.

### For the owner to decide
1. **A file whose lines end in a bare CR is read as one comment, if it starts with one.** `tr '\r' '\n'` mends it, and few tools write such files. `tr '\n' '\r' < examples/indexer.trace | moments report - --heap 1K` reports 0 points and exits with 0. `advise`'s hints for that trace at `--heap 56K`, changed in the same way, give 35,000 in place of 14,000, with no warning. Should a CR inside a comment be refused?
2. **`replay` ignores all but the first number on a line, with no warning.** `echo 10 18 27 | moments replay examples/indexer.trace - --heap 1M` prints `total 2600 for 1 collection`. On three lines, they give 9,600. README.md says so, and the count gives it away, but an unquoted `echo $points` is an easy slip. Should a line that isn't a listing's row have just one number?
