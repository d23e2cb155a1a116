# moments

`moments` is a command for people who tune a garbage collector, or a program that runs on one. You give it a recording of one run of the program. It finds the cheapest moments at which to collect, shows how far ordinary trigger rules fall short of that, and tells you where in the source an explicit collection would pay.

## A first run
You need to know four words.
- A *trace* is the recording. It's a text file that says what the program allocated, and what it let go.
- A *point* is a moment in the trace at which the program could collect. Each is at a *location* in the source, such as `parse.c:88`.
- A *schedule* is a list of the points at which to collect. It *fits* if the heap never overflows.
- The *cost* of a collection is a price for each byte that survives it, plus a fixed price. So it's cheap to collect just after a big structure dies.

Build the command from the top of this project, and ask for a report on the example trace. Here the heap has 56K, and a collection costs 500, plus 1 for each surviving byte.

    $ stet build -o tmp/moments
    $ tmp/moments report examples/indexer.trace --heap 56K --fixed-cost 500
    Run:   36 points at 4 locations, 187,000 bytes allocated
    Heap:  57,344 bytes (the run needs at least 35,800)
    Costs: 1 per surviving byte, 500 per collection

    When to collect            Collections  Forced     Cost  Over best
    best schedule                        3           11,100
    when the heap is full                3       3   36,500    +228.8%
    when it's 75% full                   6       0  120,000    +981.1%
    when it has grown by 100%            9       2  184,200  +1,559.5%
    every 28,672 bytes                   6       2  113,200    +919.8%
    every 6 points                       6       0   92,200    +730.6%

    The best schedule collects at  Visits  Collections
    progress.c:12                       4            3

    Worth an explicit collection  Visits   Saves    Cost  Over best
    progress.c:12                      4  20,500  16,000     +44.1%
    main.c:27                          8   5,700  30,800    +177.5%
    Each row is for every visit to that one location, on top of collecting when the heap is full.

The first table compares the best schedule, which is the cheapest one that fits, with common *trigger rules*, which a runtime uses to decide when to collect. Here, waiting until the heap is full costs 36,500, and the best schedule costs 11,100. The second table says where the best schedule collects. The last says what to change: a collection at every visit to progress.c:12 would save 20,500.

There are six commands, and `tmp/moments COMMAND --help` lists the options of each.

| Command | What it does |
|-|-|
| `report` | It compares trigger rules with the best schedule, and names locations to collect at. |
| `schedule` | It lists the best schedule. |
| `replay` | It checks that a schedule fits, and adds up its cost. |
| `live` | It lists the bytes that are live at each point. |
| `advise` | It chooses where to collect explicitly, and on what condition. |
| `simulate` | It lists the collections that a trigger rule and those choices make. |

The exit code is 1 if the heap overflows, 2 for bad input, and 3 if output was lost.

## Writing a trace
To study your own program, have it or its runtime write a trace, with one event on each line. Blank lines, and those that start with `#`, are skipped. Numbers are decimal, or hex after `0x`.

| Line | Meaning |
|-|-|
| `alloc ID BYTES` | A new object, with one hold on it. ID is any 64-bit number, such as an address, and can be used again once its object has no holds. |
| `hold ID` | One more root, such as a variable, refers to the object. |
| `drop ID` | One root fewer does. |
| `link ID FIELD TARGET` | The object's numbered field now points to TARGET, or to nothing if that's `-`. |
| `point LOCATION` | The program could collect here. The rest of the line names the source location. Points are numbered from 1. |

An object is *live* at a point if it can be reached from one that's held, or that the trace goes on to use. A log of `malloc` and `free` needs only `alloc`, `drop` and `point`. In this trace, 100 bytes die between the two points.

    $ printf '%s\n' 'alloc 1 100' 'alloc 2 20' 'point a.c:5' 'drop 1' 'point a.c:9' > tmp/tiny
    $ tmp/moments live tmp/tiny
    # point	line	allocated	live	location
    1	3	120	120	a.c:5
    2	5	120	20	a.c:9

## The heap, the costs and the rules
The heap holds what survived the last collection and all that was allocated since, up to `--heap` bytes (K, M and G are powers of 1,024). A collection frees everything that's dead. It costs `--fixed-cost` (0 by default), plus `--byte-cost` (1 by default) for each surviving byte. Costs are in any unit, with up to six decimal places, and totals aren't rounded. Each of the two can be up to 9223372036854.775807.

`report` compares one trigger rule of each kind, or those that you name with `--rule`.

| `--rule` | Collects |
|-|-|
| `full` | only when forced to |
| `occupancy:75` | once the heap is 75% full |
| `growth:100` | once it has grown by 100% of what last survived, and is at least a sixteenth full |
| `bytes:4M` | once 4M has been allocated since the last collection |
| `points:1000` | 1,000 points after the last collection, like a timer |

Every rule is *forced* to collect at a point if the run would overflow before the next one.

A location is worth an explicit collection if collecting at every visit there, on top of the first rule, makes the whole run cheaper than that rule alone. So put your runtime's rule first. `--top` sets how many locations the report lists.

## Schedules
`schedule` lists the best schedule, with each point's number, its line in the trace, its live bytes and its cost. `replay` checks and prices that listing, or any file with a rising point number at the start of each line.

    $ tmp/moments schedule examples/indexer.trace --heap 56K | tee tmp/best
    # point	line	live	cost	location
    10	41	2600	2600	progress.c:12
    18	70	3200	3200	progress.c:12
    27	103	3800	3800	progress.c:12
    # total 9600 for 3 collections
    $ tmp/moments replay examples/indexer.trace tmp/best --heap 56K
    total 9600 for 3 collections

If no schedule fits, you're told the first stretch between two points that can't, and how large a heap would do.

    $ tmp/moments schedule examples/indexer.trace --heap 32K
    moments: no schedule fits: the stretch from point 6 (parse.c:88, trace line 30) to point 7 (parse.c:88, trace line 34) needs 35,500 bytes, and the heap has 32,768. The whole run needs --heap 35800

## Hints
Collecting at every visit to a location is often too much. A *hint* is a location and a whole percent from 0 to 100. At each visit there, it collects if the heap is at least that full. Hints work together, on top of one trigger rule and its forced collections. A point has one collection at most, and the rule counts from the last collection, whatever caused it.

**1. Ask for advice.** Name your runtime's trigger with `--rule`, which is `full` by default. `advise` prints a hints file, with the total so far under each hint.

    $ tmp/moments advise examples/indexer.trace --heap 56K --fixed-cost 500 | tee tmp/hints
    # best schedule: total 11100 for 3 collections
    # without hints: total 36500 for 3 collections
    60 progress.c:12
    # total 16000 for 4 collections

**2. See what they do,** or edit the file to price your own choices. The cause is `hint` if a hint asks, or else `rule` if the rule asks, or else `forced`. `replay` reads this listing too.

    $ tmp/moments simulate examples/indexer.trace --heap 56K --fixed-cost 500 --hints tmp/hints
    # point	line	live	cost	cause	location
    10	41	2600	3100	hint	progress.c:12
    18	70	3200	3700	hint	progress.c:12
    27	103	3800	4300	hint	progress.c:12
    36	136	4400	4900	hint	progress.c:12
    # total 16000 for 4 collections

**3. Try them on another run,** since they were fitted to the first. Use `simulate` again, or `report`, which adds a row under each rule's. Its other tables ignore the hints. In this run, every object is 300 bytes larger.

    $ awk '$1 == "alloc" { $3 += 300 } { print }' examples/indexer.trace > tmp/other
    $ tmp/moments report tmp/other --heap 56K --fixed-cost 500 --rule full --hints tmp/hints | sed -n 5,8p
    When to collect                    Collections  Forced    Cost  Over best
    best schedule                                5          25,400
    when the heap is full                        5       5  74,600    +193.7%
    when the heap is full, with hints            5       2  57,900    +128.0%

**4. Put them in your program:** at progress.c:12, collect if the heap is at least 60% full.

### How `advise` chooses
The candidates for a hint are the first 30 locations of the report's "The best schedule collects at". Each round tries every candidate that has no hint yet, at 0, 10, … 90 percent, and keeps the one that lowers the total most. Ties go to the earlier candidate, and then the higher percent. `advise` stops when nothing lowers the total, or at `--top` hints (5 by default). Since they're chosen one at a time, another set may be cheaper.

### Hints files
A hints file has `PERCENT LOCATION` or `exact PERCENT LOCATION` on each line. Blanks, comments and the location are read as in a trace. A malformed line is bad input, and so is a second for the same location, with or without `exact`. A location that the trace never visits gets a warning on standard error, and changes nothing else. A command takes one hints file, so a second `--hints` is bad input.

### Patterns
Unless its line starts with `exact`, a `*` in a hint's location makes it a pattern, which gives its percent to each location that it matches. Each `*` stands for any text, even none, including slashes and blanks. Every other character stands for itself, and case matters. It has to match the whole location, as the trace spells it or as it's printed.

This pattern matches parse.c:88 and progress.c:12. The second line makes an exception of parse.c:88, which then only asks if the heap is exactly full.

    $ printf '%s\n' '60 p*.c:*' '100 parse.c:88' > tmp/patterns
    $ tmp/moments simulate examples/indexer.trace --heap 56K --fixed-cost 500 --hints tmp/patterns
    # point	line	live	cost	cause	location
    10	41	2600	3100	hint	progress.c:12
    18	70	3200	3700	hint	progress.c:12
    27	103	3800	4300	hint	progress.c:12
    36	136	4400	4900	hint	progress.c:12
    # total 16000 for 4 collections

A location gets one hint at most. A line that names it outright beats every pattern, wherever it is in the file. Otherwise the first pattern that matches counts. Such overlaps get no warning, but a pattern that matches nothing does, and the same pattern twice is bad input. Nothing marks a hints file's end, so one that's cut short inside a pattern may match more, with no warning: `60 p*.c:12` could become `60 p*`.

`exact 80 operator*` is never a pattern. It names that location outright, or gets the warning if the trace doesn't visit it. `advise` writes `exact` on just the hints whose location has a `*`, so its advice means the same on any trace.

Even without the word, a location's own name isn't a pattern. If the trace visits `operator*`, then `80 operator*` is for that location alone, and `80 operator**` is the pattern. On a trace that doesn't, both are patterns.

## Limits on reading files
- One of a command's files may be `-` for standard input. Reading it twice is only caught if both are written `-`.
- Nothing marks a trace's end. So one that's cut short, or is still being written, may be read as a shorter run, even if the cut is inside a number.
- `replay` reads only the first number on each line, and doesn't check a listing's total. So a listing that's cut short, or is for another trace, is priced with no warning if it fits. A line such as `10 18 27`, which has no tab and is nothing but two or more whole numbers, is bad input.
- In traces, hints and schedules, lines end in LF or CR LF. A bare carriage return (CR) doesn't end a line, and a location may contain one. A comment is bad input if a CR after its `#` is followed by anything but white space. So a file whose lines end in a bare CR is refused if it starts with a comment, but may otherwise be misread as one line. `tr '\r' '\n'` mends it.

## Speed
`awk -v objects=10000000 -f test/busy_server.awk` prints the trace of a busy server: 5 million points in 1 GB. On four cores, `advise` takes about 1.5 seconds and 300 MB for it, and each of the other commands 0.3 to 0.5 seconds and about 100 MB. On one core, `report` takes 1.2 to 2 seconds. `STET_CORES` limits how many are used.

A file is read faster than a pipe, and the quickest lines have lowercase hex ids and one space between words. Memory grows with the points, the distinct ids, and the objects and pointers that those ids reach, so it helps if ids are used again.

A million points take seconds at most. That promise doesn't cover matching over 10,000 patterns, or patterns made only of common pieces of text. On a million locations, ten thousand patterns such as `*/file123.c:*` take about a second, but a thousand such as `*1*2*3*` take about 7 seconds.

## What's proved
Stet's prover has checked the following for every run, every heap size, and all costs that aren't refused as too large. The proofs start from the live bytes, the locations, the options and the hints as they were read, and stop before the results are printed. Reading and printing are mostly only tested.
- **The best schedule** never overflows the heap, and no schedule that fits costs less. Of those that cost the same, it has the fewest collections (src/thinning.stet).
- **Replaying it** gives exactly its total. `replay` accepts just the schedules that fit, and charges the stated costs. For any other, it says where the heap first overflows.
- **You're told that nothing fits** only if nothing does. The stretch that's named is the first that can't, and the heap that the run is said to need is what its tightest stretch does.
- **A trigger rule** collects just where asking it at every point would, and its count of forced collections and its total are right. It doesn't overflow if any schedule fits, and once it asks for a collection it keeps asking until there is one (src/triggers.stet).
- **A location's saving** is exactly what running the rule again gives, with a collection at every visit (src/savings.stet).
- **Hints** collect just where asking them and the rule at every point would, and each cause, the count of forced collections and the total are right. If any schedule fits, they don't overflow the heap, and replaying their collections gives exactly their total (src/hints.stet).
- **A pattern** matches just the texts that its stars and other characters stand for (src/patterns.stet). It never changes a hint that names a location outright, or gives a location a second hint.
- **The first pattern that matches** gives each other location its percent, and a location that none matches gets no hint (src/pattern_hints.stet). To save time, each location is only tried against the patterns that seem likely to match. The proof assumes that no match is missed that way, which is only tested.
- **Each advised total** is exactly what simulating the hints down to that one gives, and is lower than the one before. No candidate without a hint would have given a lower one at 0, 10, … 90 percent, and the advice only stops short of `--top` if none helps (src/advice.stet).
- **No schedule's total is too large to add up,** and once the input has been read, finding the best schedule, replaying and simulating never end in an internal error. Each cost option can be up to about 9.2 trillion. Within that, costs are refused as too large only if the total for collecting at every point, and at the start and the end, would be.
- **The shortcuts for long runs,** which store a run compactly and skip the points that can't matter, change no answer (src/timeline.stet, src/agreement.stet).
- **A schedule's line** that has no tab and is only numbers never loses one, since it's refused if it has several. A schedule's comment is refused just when it goes on after a CR (src/schedules.stet).
- **Each line of `live`** has the numbers that were measured at its point (src/listings.stet).

Of reading a trace, only these steps are proved.
- Dividing a file or a pipe among the cores loses, repeats and splits no line, if the file doesn't change meanwhile (src/input.stet).
- However the cores take turns, what they've read is handed on in the trace's order, and its allocated bytes and line numbers are added to those that came before (src/pipeline.stet, src/traces.stet).
- Given the pointers and last uses that were found, no object dies before one that points to it (src/settling.stet, src/marking.stet). Where it takes a search of the heap to tell when objects die, that keeps none alive for longer than it has to, and the bytes of each one that it doesn't reach are counted as dead once (src/lifetimes.stet).
- The short form in which ids are kept never mistakes one id for another, and the quick way of reading decimal numbers is exact (src/keys.stet, src/quick_lines.stet).

## What's checked on every run
Where these aren't proved, the command checks them as it goes. A failed check is a bug, and ends the command with an internal error, which Stet calls a panic.
- The count of allocated bytes never goes down as the trace is read.
- Every object dies within the run, if at all, and no more bytes have died than were allocated.
- No sum wraps around, and nothing is read from outside a list.

## What's only tested
- **The live bytes** are compared with marking the whole heap at every point, with and without ids that are used again. It isn't proved that the holds, pointers and last uses are found rightly in the text, that they're kept as dead objects are forgotten, or that short-lived objects' bytes are counted rightly.
- **Each point's location** is only tested to be the one that its line names. The savings are proved for the locations that were found.
- **The number of cores** is only tested to make no difference to the output, or to the mistake that's reported, wherever the trace is divided among them. Simulated cores are compared with a plain version that reads a line at a time and keeps every object, and test/cores_and_cuts.sh tries the built command.
- **Traces and hints files** are only tested to refuse a comment that goes on after a CR, though the check that they use is proved (src/lines.stet).
- **Reading a hints file** is only tested. So is that the names that `advise` prints are read back as the same locations, and never as patterns on another trace. The totals are proved for the hints themselves.
- **Which lines are patterns,** which get a warning, and that no matching pattern is missed, are tested against a plain version that writes out each location's hint.
- **Which locations `advise` considers,** that it advises no other location or percent and no location twice, and how it breaks ties, are only tested. Its choices are compared with a plain version that runs the program again for every trial.
- **Each trigger rule** is only tested to be the one that the table above describes.
- **Opening the files, reading the options, choosing the default rules, and ordering and printing the results** are only tested. That includes the "Over best" percentages, matching each "with hints" row to its rule, counting the best schedule's collections at each location, and reading a printed schedule back.
- **That no input causes an internal error** while reading, applying patterns, working out savings or advice, or printing, is only tested.
- **Speed and memory** are only tested. test/large.sh runs each command on a million points, and test/busy_server.sh on a tenth of the busy server's trace. Heaps of many shapes are generated, to limit the work of searching them and the memory that they take once they're dead.

`stet prove` checks the proofs, and `stet test --scripts` runs the tests. Those of whole commands are in src/end_to_end/, with a file for each subject.
