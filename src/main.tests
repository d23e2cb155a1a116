// These tests run the real main on a simulated machine.
import server/scenarios { CommandResult, run_command, start_command, write_file }
import ./plain_patterns { ShortName, spelled }

// A structure of 50 bytes dies just before the second point.
pub const small_trace = """
  alloc 1 20
  alloc 2 30
  link 1 0 2
  drop 2
  point parse
  alloc 3 5
  drop 1
  point done
  alloc 4 40
  point emit
  alloc 5 20
  """

// Runs the scene on a machine that has the tool, and the trace, if there's one, in run.trace.
pub fn with_tool(recorded: [u8]? = none, scene: fn()) {
  files: List<(Str, [u8])> = if recorded is some(text) { [("run.trace", text)] } else { [] }
  scenarios.run(main, autostart: false, files: files, scene)
}

pub fn refusal(exit_code: u8, message: Str) -> CommandResult {
  CommandResult { exit_code, stderr: "moments: {message}\n" }
}

const live_heading = "# point\tline\tallocated\tlive\tlocation\n"

test "live lists each point" with scenarios {
  with_tool(small_trace, () => {
    stdout = "{live_heading}1\t5\t50\t50\tparse\n2\t8\t55\t5\tdone\n3\t10\t95\t45\temit\n"
    expect run_command("live run.trace") == CommandResult { stdout }
    expect run_command("live -", input: small_trace.replace("\n", "\r\n"))
      == CommandResult { stdout }
  })
}

test "a location can't break the columns or control the terminal" with scenarios {
  with_tool(() => {
    expect run_command("live -", input: "point a\tb\u{1b}").stdout
      == "{live_heading}1\t1\t0\t0\ta\u{fffd}b\u{fffd}\n"
  })
}

test "a trace that's missing or wrong is refused" with scenarios {
  with_tool(() => {
    expect run_command("live x") == refusal(2, "\"x\": no such file or folder")
    expect run_command("live -", input: "\ndrop 1")
      == refusal(2, "-:2: object 1 was never allocated")
  })
}

test "a reader that goes away ends the tool with 141" with scenarios {
  with_tool(small_trace, () => {
    process = start_command("live run.trace")
    process.close_output()
    expect process.wait_for_exit(1m) == 141
  })
}

const schedule_heading = "# point\tline\tlive\tcost\tlocation\n"

test "schedule lists the cheapest collections, and their exact total" with scenarios {
  with_tool(small_trace, () => {
    expect run_command("schedule run.trace --heap 100 --byte-cost 0.25 --fixed-cost 3")
      == CommandResult {
        stdout: "{schedule_heading}2\t8\t5\t4.25\tdone\n# total 4.25 for 1 collection\n",
      }

    expect run_command("schedule run.trace --heap 1K")
      == CommandResult { stdout: "{schedule_heading}# total 0 for 0 collections\n" }
  })
}

test "if no schedule fits, it names the first stretch that can't" with scenarios {
  with_tool(small_trace, () => {
    (heap, needed, stretch) = each(
      (49, 50, "the start to point 1 (parse, trace line 5)"),
      (54, 55, "point 1 (parse, trace line 5) to point 2 (done, trace line 8)"),
      (64, 65, "point 3 (emit, trace line 10) to the end"),
    )
    expect run_command("schedule run.trace --heap {heap}") == refusal(
      1,
      "no schedule fits: the stretch from {stretch} needs {needed} bytes, "
        + "and the heap has {heap}. The whole run needs --heap 65",
    )
    expect run_command("schedule run.trace --heap 65").exit_code == 0
  })
}

test "report compares the rules, and names the location after the death" with scenarios {
  with_tool(small_trace, () => {
    stdout = """
      Run:   3 points at 3 locations, 115 bytes allocated
      Heap:  100 bytes (the run needs at least 65)
      Costs: 1 per surviving byte, 0 per collection

      When to collect            Collections  Forced  Cost  Over best
      best schedule                        1             5
      when the heap is full                1       1    45    +800.0%
      when it's 75% full                   1       0    45    +800.0%
      when it has grown by 100%            2       1    95  +1,800.0%
      every 50 bytes                       2       1    95  +1,800.0%
      every 2 points                       1       0     5         0%

      The best schedule collects at  Visits  Collections
      done                                1            1

      Worth an explicit collection  Visits  Saves  Cost  Over best
      done                               1     40     5         0%
      Each row is for every visit to that one location, on top of collecting when the heap is full.

      """
    expect run_command("report run.trace --heap 100") == CommandResult { stdout }
    expect run_command("report run.trace --heap 64") == run_command("schedule run.trace --heap 64")
  })
}

test "the advice is for the first rule that's named" with scenarios {
  with_tool(small_trace, () => {
    report = run_command("report run.trace --heap 100 --rule points:2 --rule full").stdout
    expect not report.contains("75%")
    expect report.ends_with(
      "No location is worth an explicit collection, on top of collecting every 2 points.\n"
    )
  })
}

// With one space between columns.
fn report_lines(options: Str, input: Str) -> List<Text> {
  run_command("report - {options}", input: input).stdout
    .lines()
    .map(line => line.words().list().join(" "))
}

test "the location with the most collections comes first, and ties go by first visit"
    with scenarios {
  with_tool(() => {
    input = ["z", "m", "m", "a", "end"].map(name => "alloc 1 9\ndrop 1\npoint {name}\n").join("")
    expect report_lines("--heap 9", input).last_items(5)[..3] == ["m 2 2", "z 1 1", "a 1 1"]
  })
}

test "locations that save the same are in the order of their first visit" with scenarios {
  with_tool(() => {
    input = "alloc 1 50\ndrop 1\npoint z\npoint a\nalloc 2 40\npoint late\nalloc 3 20"
    expect report_lines("--heap 100", input).last_items(3)[..2] == ["z 1 40 0 0%", "a 1 40 0 0%"]
  })
}

test "the largest saving comes first, and --top says how many are left out" with scenarios {
  with_tool(() => {
    input = "alloc 1 40\nalloc 2 10\ndrop 1\npoint good\ndrop 2\npoint better\nalloc 3 40\npoint late\nalloc 4 20"
    lines = report_lines("--heap 100 --top 1", input)
    expect lines.last_items(3)[..2] == ["better 1 40 0 0%", "and 1 more"]
  })
}

test "an empty trace needs no heap and no collection" with scenarios {
  with_tool(() => {
    expect run_command("report - --heap 0").stdout.contains("The run fits without any collection.")
  })
}

// Ten bytes stay live, and each request's 35 die just before it ends at one of these locations.
fn requests(ends: [Str]) -> Text {
  "alloc 1 10\n"
    + ends
      .map(end => "alloc 2 15\npoint work.c:5\nalloc 3 20\ndrop 2\ndrop 3\npoint {end}\n")
      .join("")
}

pub fn server_trace(get: Str = "get.c:9", put: Str = "put.c:7") -> Text {
  requests([get, get, put, put, get, put, get])
}

pub const server_options = "run.trace --heap 100 --fixed-cost 2"

fn simulation_listing(rows: [Str], total: Str) -> Text {
  "# point\tline\tlive\tcost\tcause\tlocation\n{rows.join("\n").replace(" ", "\t")}\n# total {total}\n"
}

const server_advice = """
  # best schedule: total 36 for 3 collections
  # without hints: total 81 for 3 collections
  80 put.c:7
  # total 51 for 3 collections
  80 get.c:9
  # total 36 for 3 collections

  """

test "simulate with no options lists the forced collections" with scenarios {
  with_tool(server_trace(), () => {
    rows = [
      "5 15 25 27 forced work.c:5",
      "9 27 25 27 forced work.c:5",
      "13 39 25 27 forced work.c:5",
    ]
    expect run_command("simulate {server_options}")
      == CommandResult { stdout: simulation_listing(rows, "81 for 3 collections") }
  })
}

test "hints work together" with scenarios {
  with_tool(server_trace(), () => {
    rows = ["4 13 10 12 hint get.c:9", "8 25 10 12 hint put.c:7", "12 37 10 12 hint put.c:7"]
    expect run_command("simulate {server_options} --hints -", input: server_advice)
      == CommandResult { stdout: simulation_listing(rows, "36 for 3 collections") }
  })
}

test "hints work on top of a rule, and one that's never visited only gets a warning"
    with scenarios {
  with_tool(server_trace(), () => {
    write_file("mine", "# my own\n\n45\tput.c:7 \n0 gone.c:1\n")
    rows = [
      "3 9 25 27 rule work.c:5",
      "6 19 10 12 hint put.c:7",
      "8 25 10 12 hint put.c:7",
      "11 33 25 27 rule work.c:5",
      "12 37 10 12 hint put.c:7",
    ]
    expect run_command("simulate {server_options} --rule points:3 --hints mine") == CommandResult {
      stdout: simulation_listing(rows, "90 for 5 collections"),
      stderr: "moments: mine:4: warning: the trace never visits gone.c:1\n",
    }
  })
}

test "bad hints are refused even if nothing fits" with scenarios {
  with_tool(server_trace(), () => {
    command = each("simulate", "report")
    write_file("mine", "80 put.c:7\n80 get.c:9\n50 put.c:7\n")
    expect run_command("{command} run.trace --heap 40 --hints mine")
      == refusal(2, "mine:3: put.c:7 already has a hint, on line 1")
    expect run_command("{command} run.trace --heap 40 --hints x")
      == refusal(2, "\"x\": no such file or folder")
    expect run_command("{command} - --heap 40 --hints -")
      == refusal(2, "the trace and the hints can't both be standard input")
    expect run_command("{command} run.trace --heap 40 --hints -", input: server_advice)
      == run_command("schedule run.trace --heap 40")
  })
}

test "report adds a row with hints under each rule's" with scenarios {
  with_tool(server_trace(), () => {
    write_file("mine", "45 put.c:7\n")
    stdout = """
      Run:   14 points at 3 locations, 255 bytes allocated
      Heap:  100 bytes (the run needs at least 45)
      Costs: 1 per surviving byte, 2 per collection

      When to collect                    Collections  Forced  Cost  Over best
      best schedule                                3            36
      when the heap is full                        3       3    81    +125.0%
      when the heap is full, with hints            4       1    63     +75.0%
      every 3 points                               4       0    78    +116.7%
      every 3 points, with hints                   5       0    90    +150.0%

      The best schedule collects at  Visits  Collections
      put.c:7                             3            2
      get.c:9                             4            1

      Worth an explicit collection  Visits  Saves  Cost  Over best
      put.c:7                            3     18    63     +75.0%
      get.c:9                            4      6    75    +108.3%
      Each row is for every visit to that one location, on top of collecting when the heap is full.

      """
    expect run_command("report {server_options} --rule full --rule points:3 --hints mine")
      == CommandResult { stdout }

    write_file("mine", "")
    expect report_lines("--heap 100 --hints mine", server_trace())
      .has("when the heap is full, with hints 3 3 75 +150.0%")
  })
}

test "advise prints hints until none helps, or it has enough" with scenarios {
  with_tool(server_trace(), () => {
    expect run_command("advise {server_options}") == CommandResult { stdout: server_advice }
    expect run_command("advise {server_options} --top 1")
      == CommandResult { stdout: "{server_advice.lines()[..4].join("\n")}\n" }
    expect run_command("advise {server_options} --rule points:3") == CommandResult {
      stdout: "# best schedule: total 36 for 3 collections\n"
        + "# without hints: total 78 for 4 collections\n",
    }
  })
}

test "advise fails as schedule does, and needs a --top of at least 1" with scenarios {
  with_tool(server_trace(), () => {
    expect run_command("advise run.trace --heap 40") == run_command("schedule run.trace --heap 40")
    expect run_command("advise {server_options} --top 0").exit_code == 2
  })
}

// The two locations have to differ from each other, and from work.c:5.
fn expect_advice_reads_back(get: Str, put: Str) {
  write_file("run.trace", server_trace(get, put))
  lines = run_command("advise {server_options}").stdout.lines().map(line => "{line}\n")
  expect lines.size == 6
  for (count, total) in [(4, 51), (6, 36)] {
    expect lines[count - 1] == "# total {total} for 3 collections\n"
    answer = run_command("simulate {server_options} --hints -", input: lines[..count].join(""))
    expect answer.stderr == "" and answer.stdout.ends_with(lines[count - 1])
  }
}

test "advice reads back, even if the locations are printed alike" with scenarios {
  with_tool(() => {
    (get, put) = each(
      ("a\tb", "a\u{1b}b"),
      ("a\rb", "a\u{fffd}b"),
      ("\ra", "\u{c}a"),
      ("a\u{b}", "a\u{0}"),
      ("a\u{2028}", "a\u{85}"),
      ("# total 1", "80 # total 1"),
      ("\u{feff}a", "a"),
    )
    expect_advice_reads_back(get, put)
  })
}

test "advice reads back, even if one location's name would match the other as a pattern"
    with scenarios {
  with_tool(() => {
    (get, put) = each(
      ("get.c:9", "*"),
      ("operator*=", "operator*"),
      ("*", "**"),
      ("ab\tc", "a*\tc"),
      ("a*\tc", "a*\u{fffd}c"),
      ("a*\u{1}", "a*\u{2}"),
    )
    expect_advice_reads_back(get, put)
  })
}

test "advice reads back, whatever the locations are called" (get: Text, put: Text) with scenarios {
  with_tool(() => {
    expect_advice_reads_back(
      "{get}\u{1}{put}".replace("\n", ""),
      "{get}\u{2}{put}".replace("\n", ""),
    )
    expect_advice_reads_back("g{get}".replace("\n", ""), "p{put}".replace("\n", ""))
  })
}

test "advice and its simulation hide the control characters that they can" with scenarios {
  with_tool(server_trace(put: "put\u{1b}.c:7"), () => {
    advice = run_command("advise {server_options}").stdout
    expect advice == server_advice.replace("put", "put\u{fffd}")
    expect run_command("simulate {server_options} --hints -", input: advice).stdout
      .contains("\thint\tput\u{fffd}.c:7\n")
  })
}

fn handlers_trace() -> Text {
  server_trace("src/api/get.c:9", "src/api/put.c:7 in put").replace("work", "src/work")
}

fn handlers_listing(rows: [Str], total: Str) -> Text {
  simulation_listing(rows, total)
    .replace("get", "src/api/get.c:9")
    .replace("put", "src/api/put.c:7 in put")
    .replace("work", "src/work.c:5")
}

fn run_with_hints(command: Str, text: Str) -> CommandResult {
  write_file("mine", text)
  run_command("{command} {server_options} --hints mine")
}

test "one pattern covers every handler" with scenarios {
  with_tool(handlers_trace(), () => {
    rows = ["4 13 10 12 hint get", "8 25 10 12 hint put", "12 37 10 12 hint put"]
    expect run_with_hints("simulate", "80 src/api/*\n")
      == CommandResult { stdout: handlers_listing(rows, "36 for 3 collections") }
  })
}

test "a pattern's stars match slashes, blanks and nothing" with scenarios {
  with_tool(handlers_trace(), () => {
    rows = [
      "5 15 25 27 forced work",
      "6 19 10 12 hint put",
      "8 25 10 12 hint put",
      "12 37 10 12 hint put",
    ]
    expect run_with_hints("simulate", "45 s*p*.c:7*put*\n")
      == CommandResult { stdout: handlers_listing(rows, "63 for 4 collections") }
  })
}

test "a later line makes an exception to a pattern" with scenarios {
  with_tool(handlers_trace(), () => {
    rows = [
      "3 9 25 27 rule work",
      "6 19 10 12 hint put",
      "8 25 10 12 hint put",
      "11 33 25 27 rule work",
      "12 37 10 12 hint put",
    ]
    expect run_with_hints("simulate --rule points:3", "0 src/api/*\n100 src/api/get.c:9\n")
      == CommandResult { stdout: handlers_listing(rows, "90 for 5 collections") }
  })
}

test "the first pattern that matches counts, and overlaps get no warning" with scenarios {
  with_tool(handlers_trace(), () => {
    rows = [
      "4 13 10 12 hint get",
      "6 19 10 12 hint put",
      "8 25 10 12 hint put",
      "12 37 10 12 hint put",
    ]
    expect run_with_hints("simulate", "80 *get*\n0 src/api/*\n100 *put\n")
      == CommandResult { stdout: handlers_listing(rows, "48 for 4 collections") }
  })
}

test "each pattern that matches nothing gets one warning, and changes nothing else" with scenarios {
  with_tool(handlers_trace(), () => {
    var text = "", stderr = ""
    for index, pattern in ["api/*", "*.c", "SRC/*", "src/api/?et*", "src/api/[gp]*"] {
      text.add("0 {pattern}\n")
      stderr.add("moments: mine:{index + 1}: warning: the trace never visits {pattern}\n")
    }

    rows = ["5 15 25 27 forced work", "9 27 25 27 forced work", "13 39 25 27 forced work"]
    expect run_with_hints("simulate", text)
      == CommandResult { stdout: handlers_listing(rows, "81 for 3 collections"), stderr }
  })
}

test "report tries a pattern with an exception" with scenarios {
  with_tool(handlers_trace(), () => {
    stdout = """
      Run:   14 points at 3 locations, 255 bytes allocated
      Heap:  100 bytes (the run needs at least 45)
      Costs: 1 per surviving byte, 2 per collection

      When to collect                    Collections  Forced  Cost  Over best
      best schedule                                3            36
      when the heap is full                        3       3    81    +125.0%
      when the heap is full, with hints            3       0    36         0%

      The best schedule collects at  Visits  Collections
      src/api/put.c:7 in put              3            2
      src/api/get.c:9                     4            1

      Worth an explicit collection  Visits  Saves  Cost  Over best
      src/api/put.c:7 in put             3     18    63     +75.0%
      src/api/get.c:9                    4      6    75    +108.3%
      Each row is for every visit to that one location, on top of collecting when the heap is full.

      """
    expect run_with_hints("report --rule full", "80 *\n100 src/work.c:5\n")
      == CommandResult { stdout }
  })
}

test "the same pattern twice is bad input" with scenarios {
  with_tool(handlers_trace(), () => {
    expect run_with_hints(each("simulate", "report"), "80 src/api/*\n70 src/*\n50 src/api/*\n")
      == refusal(2, "mine:3: src/api/* already has a hint, on line 1")
  })
}

pub const indexer_trace: [u8] = embed "../examples/indexer.trace"

test "advice for operator* only gets a warning on a run that never visits it" with scenarios {
  other = indexer_trace.replace("parse.c:88", "operator*=")
  with_tool(other.replace("progress.c:12", "operator*"), () => {
    write_file("other", other)
    write_file("mine", run_command("advise run.trace --heap 56K").stdout)
    answer = run_command("simulate other --heap 56K --hints mine")
    expect answer.stdout.lines().last() == "# total 35000 for 3 collections"
    expect answer.stderr == "moments: mine:3: warning: the trace never visits operator*\n"
  })
}

// Takes the advice for one trace, and simulates it on another.
fn advice_moved(first: Str, second: Str) -> CommandResult {
  write_file("run.trace", first)
  advice = run_command("advise {server_options}").stdout
  write_file("run.trace", second)
  run_with_hints("simulate", advice)
}

test "on any trace, advice treats a star in a location as it would a letter" (
  get: ShortName,
  put: ShortName,
  other_get: ShortName,
  other_put: ShortName,
) with scenarios {
  with_tool(() => {
    first = server_trace(spelled(get), spelled(put))
    second = server_trace(spelled(other_get), spelled(each(put, other_put)))
    starred = advice_moved(first, second)
    expect advice_moved(first.replace("*", "X"), second.replace("*", "X")) == CommandResult {
      ..starred,
      stdout: starred.stdout.replace("*", "X"),
      stderr: starred.stderr.replace("*", "X"),
    }
  })
}

// The requests do their work at `operator*=`.
fn operator_trace(put: Str) -> Text { server_trace(put: put).replace("work.c:5", "operator*=") }

test "advise writes exact on just the hints whose location has a star" with scenarios {
  with_tool(operator_trace("operator*"), () => {
    expect run_command("advise {server_options}")
      == CommandResult { stdout: server_advice.replace("80 put.c:7", "exact 80 operator*") }
  })
}

test "an exact hint that's never visited gets a warning, and changes nothing" with scenarios {
  with_tool(operator_trace("put.c:7"), () => {
    rows = [
      "5 15 25 27 forced operator*=",
      "9 27 25 27 forced operator*=",
      "13 39 25 27 forced operator*=",
    ]
    expect run_with_hints("simulate", "exact 0 operator*\n") == CommandResult {
      stdout: simulation_listing(rows, "81 for 3 collections"),
      stderr: "moments: mine:1: warning: the trace never visits operator*\n",
    }
  })
}

test "exact hints are exceptions to a pattern" with scenarios {
  with_tool(operator_trace("operator*"), () => {
    rows = [
      "4 13 10 12 hint get.c:9",
      "6 19 10 12 hint operator*",
      "8 25 10 12 hint operator*",
      "12 37 10 12 hint operator*",
    ]
    expect run_with_hints("simulate", "80 *\nexact 100 operator*=\nexact 45 operator*\n")
      == CommandResult { stdout: simulation_listing(rows, "48 for 4 collections") }
  })
}

test "a second hints file is bad input" with scenarios {
  with_tool(indexer_trace, () => {
    write_file("a", "60 progress.c:12\n")
    write_file("b", "100 parse.c:88\n")
    expect run_command("{each("simulate", "report")} run.trace --heap 56K --hints a --hints b")
      == second_hints_refusal()
  })
}

test "a file that's called --hints isn't a second use of the option" with scenarios {
  with_tool(server_trace(), () => {
    write_file("--hints", server_trace())
    write_file("--hints=", server_advice)
    answer = run_command("simulate --heap 100 --fixed-cost 2 --hints=./--hints= -- --hints")
    expect answer.exit_code == 0 and answer == run_with_hints("simulate", server_advice)
  })
}

fn second_hints_refusal() -> CommandResult {
  refusal(2, "--hints can only be given once, so put all the hints in one file")
}

table Option | flag: Str      | values: [Str; 2] {
  hints      | "--hints"      | ["a", "-"]
  heap       | "--heap"       | ["90", "120"]
  byte_cost  | "--byte-cost"  | ["2", "3"]
  fixed_cost | "--fixed-cost" | ["5", "7"]
  rule       | "--rule"       | ["full", "points:3"]
}

data OptionUse { option: Option, is_first_value: Bool, is_joined: Bool }
type OptionUses = List<OptionUse> where it.size <= 8

fn run_with_options(command: Str, given: [OptionUse]) -> CommandResult {
  words = given.map(typed => {
    value = typed.option.values[if typed.is_first_value { 0 } else { 1 }]
    " {typed.option.flag}{if typed.is_joined { "=" } else { " " }}{value}"
  })

  run_command("{command} --heap 100{words.join("")} run.trace", input: "45 put.c:7\n")
}

test "no hints file is ever left unread, and other options can be repeated" (given: OptionUses)
    with scenarios {
  with_tool(server_trace(), () => {
    write_file("a", "80 get.c:9\n")
    command = each("simulate", "report")
    answer = run_with_options(command, given)
    if given.count(typed => typed.option is :hints) > 1 {
      expect answer == second_hints_refusal()
      return
    }

    // The last use of each option counts, though report compares every rule.
    var counted = List<OptionUse>()
    for index, typed in given {
      is_last = given[index + 1..].all(later => later.option != typed.option)
      if is_last or (command == "report" and typed.option is :rule) { counted.push(typed) }
    }

    expect answer.exit_code == 0 and answer == run_with_options(command, counted)
  })
}

fn hidden_line_refusal(place: Str) -> CommandResult {
  refusal(2, "{place}: the comment goes on after a CR, but a line has to end in LF or CR LF")
}

test "a trace whose lines end in a bare CR isn't read as empty" with scenarios {
  with_tool(indexer_trace.replace("\n", "\r"), () => {
    expect run_command("report run.trace --heap 1K") == hidden_line_refusal("run.trace:1")
    write_file("run.trace", "# a short run\ralloc 1 10\rpoint a.c:1\r")
    expect run_command("live run.trace") == hidden_line_refusal("run.trace:1")
  })
}

test "advice or a listing whose lines end in a bare CR isn't read as empty" with scenarios {
  with_tool(indexer_trace, () => {
    (writer, reader) =
      each(("advise", "simulate run.trace --hints"), ("schedule", "replay run.trace"))
    write_file("mine", run_command("{writer} run.trace --heap 56K").stdout.replace("\n", "\r"))
    expect run_command("{reader} mine --heap 1M") == hidden_line_refusal("mine:1")
  })
}

test "a location may have a CR, even after a #" with scenarios {
  with_tool(server_trace("# a\rb", "# a\u{1}b").replace("\n", "\r\n"), () => {
    answer = run_with_hints("simulate", "# mine\r\n80 # a\rb\r\nexact 80 # a\u{1}b\r\n")
    expect answer.stderr == "" and answer.stdout.ends_with("# total 36 for 3 collections\n")
  })
}

table CommentChar | spelling: Str | is_white: Bool {
  carriage_return | "\r"          | true
  space           | " "           | true
  tab             | "\t"          | true
  form_feed       | "\u{c}"       | true
  mark            | "#"           | false
  digit           | "5"           | false
  accent          | "é"           | false
}

type CommentChars = List<CommentChar> where it.size <= 6

test "in any file, a comment is refused if it could hide a line, and else changes nothing" (
  indent: CommentChars,
  comment: CommentChars,
  is_last: Bool,
) with scenarios {
  with_tool(server_trace(), () => {
    (command, text) = each(
      ("schedule - --heap 100", server_trace()),
      ("simulate {server_options} --hints -", server_advice),
      ("report {server_options} --hints -", server_advice),
      ("replay {server_options} -", "4\n8\n12\n"),
    )
    chars = indent.filter(char => char.is_white) + [CommentChar.mark] + comment
    line = chars.map(char => char.spelling).join("")
    (before, after) = if is_last { (text, "") } else { ("", "\n{text}") }
    answer = run_command(command, input: "{before}{line}{after}")

    after_return = comment[comment.find(:carriage_return) else comment.size..]
    if after_return.all(char => char.is_white) {
      expect answer.exit_code == 0 and answer == run_command(command, input: "{before}{after}")
    } else {
      expect answer == hidden_line_refusal("-:{before.count("\n") + 1}")
    }
  })
}
