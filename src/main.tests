// These tests run the real main on a simulated machine.
import server/scenarios { CommandResult, run_command, write_file }

// A structure of 50 bytes dies just before the second point.
pub const small_trace = """
  alloc 1 20
  alloc 2 30
  link 1 0 2
  drop 2
  point parse
  alloc 3 5
  drop 1
  point done
  alloc 4 40
  point emit
  alloc 5 20
  """

// Runs the scene on a machine that has the tool, and the trace, if there's one, in run.trace.
pub fn with_tool(recorded: [u8]? = none, scene: fn()) {
  files: List<(Str, [u8])> = if recorded is some(text) { [("run.trace", text)] } else { [] }
  scenarios.run(main, autostart: false, files: files, scene)
}

pub fn refusal(exit_code: u8, message: Str) -> CommandResult {
  CommandResult { exit_code, stderr: "moments: {message}\n" }
}

test "a trace that's missing or wrong is refused" with scenarios {
  with_tool(() => {
    expect run_command("live x") == refusal(2, "\"x\": no such file or folder")
    expect run_command("live -", input: "\ndrop 1")
      == refusal(2, "-:2: object 1 was never allocated")
  })
}

// Ten bytes stay live, and each request's 35 die just before it ends at one of these locations.
fn requests(ends: [Str]) -> Text {
  "alloc 1 10\n"
    + ends
      .map(end => "alloc 2 15\npoint work.c:5\nalloc 3 20\ndrop 2\ndrop 3\npoint {end}\n")
      .join("")
}

pub fn server_trace(get: Str = "get.c:9", put: Str = "put.c:7") -> Text {
  requests([get, get, put, put, get, put, get])
}

pub const server_options = "run.trace --heap 100 --fixed-cost 2"

fn simulation_listing(rows: [Str], total: Str) -> Text {
  "# point\tline\tlive\tcost\tcause\tlocation\n{rows.join("\n").replace(" ", "\t")}\n# total {total}\n"
}

pub const server_advice = """
  # best schedule: total 36 for 3 collections
  # without hints: total 81 for 3 collections
  80 put.c:7
  # total 51 for 3 collections
  80 get.c:9
  # total 36 for 3 collections

  """

test "simulate with no options lists the forced collections" with scenarios {
  with_tool(server_trace(), () => {
    rows = [
      "5 15 25 27 forced work.c:5",
      "9 27 25 27 forced work.c:5",
      "13 39 25 27 forced work.c:5",
    ]
    expect run_command("simulate {server_options}")
      == CommandResult { stdout: simulation_listing(rows, "81 for 3 collections") }
  })
}

test "hints work together" with scenarios {
  with_tool(server_trace(), () => {
    rows = ["4 13 10 12 hint get.c:9", "8 25 10 12 hint put.c:7", "12 37 10 12 hint put.c:7"]
    expect run_command("simulate {server_options} --hints -", input: server_advice)
      == CommandResult { stdout: simulation_listing(rows, "36 for 3 collections") }
  })
}

test "hints work on top of a rule, and one that's never visited only gets a warning"
    with scenarios {
  with_tool(server_trace(), () => {
    write_file("mine", "# my own\n\n45\tput.c:7 \n0 gone.c:1\n")
    rows = [
      "3 9 25 27 rule work.c:5",
      "6 19 10 12 hint put.c:7",
      "8 25 10 12 hint put.c:7",
      "11 33 25 27 rule work.c:5",
      "12 37 10 12 hint put.c:7",
    ]
    expect run_command("simulate {server_options} --rule points:3 --hints mine") == CommandResult {
      stdout: simulation_listing(rows, "90 for 5 collections"),
      stderr: "moments: mine:4: warning: the trace never visits gone.c:1\n",
    }
  })
}

test "bad hints are refused even if nothing fits" with scenarios {
  with_tool(server_trace(), () => {
    command = each("simulate", "report")
    write_file("mine", "80 put.c:7\n80 get.c:9\n50 put.c:7\n")
    expect run_command("{command} run.trace --heap 40 --hints mine")
      == refusal(2, "mine:3: put.c:7 already has a hint, on line 1")
    expect run_command("{command} run.trace --heap 40 --hints x")
      == refusal(2, "\"x\": no such file or folder")
    expect run_command("{command} - --heap 40 --hints -")
      == refusal(2, "the trace and the hints can't both be standard input")
    expect run_command("{command} run.trace --heap 40 --hints -", input: server_advice)
      == run_command("schedule run.trace --heap 40")
  })
}

fn handlers_trace() -> Text {
  server_trace("src/api/get.c:9", "src/api/put.c:7 in put").replace("work", "src/work")
}

fn handlers_listing(rows: [Str], total: Str) -> Text {
  simulation_listing(rows, total)
    .replace("get", "src/api/get.c:9")
    .replace("put", "src/api/put.c:7 in put")
    .replace("work", "src/work.c:5")
}

pub fn run_with_hints(command: Str, text: Str) -> CommandResult {
  write_file("mine", text)
  run_command("{command} {server_options} --hints mine")
}

test "one pattern covers every handler" with scenarios {
  with_tool(handlers_trace(), () => {
    rows = ["4 13 10 12 hint get", "8 25 10 12 hint put", "12 37 10 12 hint put"]
    expect run_with_hints("simulate", "80 src/api/*\n")
      == CommandResult { stdout: handlers_listing(rows, "36 for 3 collections") }
  })
}

test "a pattern's stars match slashes, blanks and nothing" with scenarios {
  with_tool(handlers_trace(), () => {
    rows = [
      "5 15 25 27 forced work",
      "6 19 10 12 hint put",
      "8 25 10 12 hint put",
      "12 37 10 12 hint put",
    ]
    expect run_with_hints("simulate", "45 s*p*.c:7*put*\n")
      == CommandResult { stdout: handlers_listing(rows, "63 for 4 collections") }
  })
}

test "a later line makes an exception to a pattern" with scenarios {
  with_tool(handlers_trace(), () => {
    rows = [
      "3 9 25 27 rule work",
      "6 19 10 12 hint put",
      "8 25 10 12 hint put",
      "11 33 25 27 rule work",
      "12 37 10 12 hint put",
    ]
    expect run_with_hints("simulate --rule points:3", "0 src/api/*\n100 src/api/get.c:9\n")
      == CommandResult { stdout: handlers_listing(rows, "90 for 5 collections") }
  })
}

test "the first pattern that matches counts, and overlaps get no warning" with scenarios {
  with_tool(handlers_trace(), () => {
    rows = [
      "4 13 10 12 hint get",
      "6 19 10 12 hint put",
      "8 25 10 12 hint put",
      "12 37 10 12 hint put",
    ]
    expect run_with_hints("simulate", "80 *get*\n0 src/api/*\n100 *put\n")
      == CommandResult { stdout: handlers_listing(rows, "48 for 4 collections") }
  })
}

test "each pattern that matches nothing gets one warning, and changes nothing else" with scenarios {
  with_tool(handlers_trace(), () => {
    var text = "", stderr = ""
    for index, pattern in ["api/*", "*.c", "SRC/*", "src/api/?et*", "src/api/[gp]*"] {
      text.add("0 {pattern}\n")
      stderr.add("moments: mine:{index + 1}: warning: the trace never visits {pattern}\n")
    }

    rows = ["5 15 25 27 forced work", "9 27 25 27 forced work", "13 39 25 27 forced work"]
    expect run_with_hints("simulate", text)
      == CommandResult { stdout: handlers_listing(rows, "81 for 3 collections"), stderr }
  })
}

test "report tries a pattern with an exception" with scenarios {
  with_tool(handlers_trace(), () => {
    stdout = """
      Run:   14 points at 3 locations, 255 bytes allocated
      Heap:  100 bytes (the run needs at least 45)
      Costs: 1 per surviving byte, 2 per collection

      When to collect                    Collections  Forced  Cost  Over best
      best schedule                                3            36
      when the heap is full                        3       3    81    +125.0%
      when the heap is full, with hints            3       0    36         0%

      The best schedule collects at  Visits  Collections
      src/api/put.c:7 in put              3            2
      src/api/get.c:9                     4            1

      Worth an explicit collection  Visits  Saves  Cost  Over best
      src/api/put.c:7 in put             3     18    63     +75.0%
      src/api/get.c:9                    4      6    75    +108.3%
      Each row is for every visit to that one location, on top of collecting when the heap is full.

      """
    expect run_with_hints("report --rule full", "80 *\n100 src/work.c:5\n")
      == CommandResult { stdout }
  })
}

test "the same pattern twice is bad input" with scenarios {
  with_tool(handlers_trace(), () => {
    expect run_with_hints(each("simulate", "report"), "80 src/api/*\n70 src/*\n50 src/api/*\n")
      == refusal(2, "mine:3: src/api/* already has a hint, on line 1")
  })
}

pub const indexer_trace: [u8] = embed "../examples/indexer.trace"

// The requests do their work at `operator*=`.
pub fn operator_trace(put: Str) -> Text { server_trace(put: put).replace("work.c:5", "operator*=") }

test "an exact hint that's never visited gets a warning, and changes nothing" with scenarios {
  with_tool(operator_trace("put.c:7"), () => {
    rows = [
      "5 15 25 27 forced operator*=",
      "9 27 25 27 forced operator*=",
      "13 39 25 27 forced operator*=",
    ]
    expect run_with_hints("simulate", "exact 0 operator*\n") == CommandResult {
      stdout: simulation_listing(rows, "81 for 3 collections"),
      stderr: "moments: mine:1: warning: the trace never visits operator*\n",
    }
  })
}

test "exact hints are exceptions to a pattern" with scenarios {
  with_tool(operator_trace("operator*"), () => {
    rows = [
      "4 13 10 12 hint get.c:9",
      "6 19 10 12 hint operator*",
      "8 25 10 12 hint operator*",
      "12 37 10 12 hint operator*",
    ]
    expect run_with_hints("simulate", "80 *\nexact 100 operator*=\nexact 45 operator*\n")
      == CommandResult { stdout: simulation_listing(rows, "48 for 4 collections") }
  })
}

test "a second hints file is bad input" with scenarios {
  with_tool(indexer_trace, () => {
    write_file("a", "60 progress.c:12\n")
    write_file("b", "100 parse.c:88\n")
    expect run_command("{each("simulate", "report")} run.trace --heap 56K --hints a --hints b")
      == second_hints_refusal()
  })
}

test "a file that's called --hints isn't a second use of the option" with scenarios {
  with_tool(server_trace(), () => {
    write_file("--hints", server_trace())
    write_file("--hints=", server_advice)
    answer = run_command("simulate --heap 100 --fixed-cost 2 --hints=./--hints= -- --hints")
    expect answer.exit_code == 0 and answer == run_with_hints("simulate", server_advice)
  })
}

fn second_hints_refusal() -> CommandResult {
  refusal(2, "--hints can only be given once, so put all the hints in one file")
}

table Option | flag: Str      | values: [Str; 2] {
  hints      | "--hints"      | ["a", "-"]
  heap       | "--heap"       | ["90", "120"]
  byte_cost  | "--byte-cost"  | ["2", "3"]
  fixed_cost | "--fixed-cost" | ["5", "7"]
  rule       | "--rule"       | ["full", "points:3"]
}

data OptionUse { option: Option, is_first_value: Bool, is_joined: Bool }
type OptionUses = List<OptionUse> where it.size <= 8

fn run_with_options(command: Str, given: [OptionUse]) -> CommandResult {
  words = given.map(typed => {
    value = typed.option.values[if typed.is_first_value { 0 } else { 1 }]
    " {typed.option.flag}{if typed.is_joined { "=" } else { " " }}{value}"
  })

  run_command("{command} --heap 100{words.join("")} run.trace", input: "45 put.c:7\n")
}

test "no hints file is ever left unread, and other options can be repeated" (given: OptionUses)
    with scenarios {
  with_tool(server_trace(), () => {
    write_file("a", "80 get.c:9\n")
    command = each("simulate", "report")
    answer = run_with_options(command, given)
    if given.count(typed => typed.option is :hints) > 1 {
      expect answer == second_hints_refusal()
      return
    }

    // The last use of each option counts, though report compares every rule.
    var counted = List<OptionUse>()
    for index, typed in given {
      is_last = given[index + 1..].all(later => later.option != typed.option)
      if is_last or (command == "report" and typed.option is :rule) { counted.push(typed) }
    }

    expect answer.exit_code == 0 and answer == run_with_options(command, counted)
  })
}

fn hidden_line_refusal(place: Str) -> CommandResult {
  refusal(2, "{place}: the comment goes on after a CR, but a line has to end in LF or CR LF")
}

test "a trace whose lines end in a bare CR isn't read as empty" with scenarios {
  with_tool(indexer_trace.replace("\n", "\r"), () => {
    expect run_command("report run.trace --heap 1K") == hidden_line_refusal("run.trace:1")
    write_file("run.trace", "# a short run\ralloc 1 10\rpoint a.c:1\r")
    expect run_command("live run.trace") == hidden_line_refusal("run.trace:1")
  })
}

test "advice or a listing whose lines end in a bare CR isn't read as empty" with scenarios {
  with_tool(indexer_trace, () => {
    (writer, reader) =
      each(("advise", "simulate run.trace --hints"), ("schedule", "replay run.trace"))
    write_file("mine", run_command("{writer} run.trace --heap 56K").stdout.replace("\n", "\r"))
    expect run_command("{reader} mine --heap 1M") == hidden_line_refusal("mine:1")
  })
}

test "a location may have a CR, even after a #" with scenarios {
  with_tool(server_trace("# a\rb", "# a\u{1}b").replace("\n", "\r\n"), () => {
    answer = run_with_hints("simulate", "# mine\r\n80 # a\rb\r\nexact 80 # a\u{1}b\r\n")
    expect answer.stderr == "" and answer.stdout.ends_with("# total 36 for 3 collections\n")
  })
}

table CommentChar | spelling: Str | is_white: Bool {
  carriage_return | "\r"          | true
  space           | " "           | true
  tab             | "\t"          | true
  form_feed       | "\u{c}"       | true
  mark            | "#"           | false
  digit           | "5"           | false
  accent          | "é"           | false
}

type CommentChars = List<CommentChar> where it.size <= 6

test "in any file, a comment is refused if it could hide a line, and else changes nothing" (
  indent: CommentChars,
  comment: CommentChars,
  is_last: Bool,
) with scenarios {
  with_tool(server_trace(), () => {
    (command, text) = each(
      ("schedule - --heap 100", server_trace()),
      ("simulate {server_options} --hints -", server_advice),
      ("report {server_options} --hints -", server_advice),
      ("replay {server_options} -", "4\n8\n12\n"),
    )
    chars = indent.filter(char => char.is_white) + [CommentChar.mark] + comment
    line = chars.map(char => char.spelling).join("")
    (before, after) = if is_last { (text, "") } else { ("", "\n{text}") }
    answer = run_command(command, input: "{before}{line}{after}")

    after_return = comment[comment.find(:carriage_return) else comment.size..]
    if after_return.all(char => char.is_white) {
      expect answer.exit_code == 0 and answer == run_command(command, input: "{before}{after}")
    } else {
      expect answer == hidden_line_refusal("-:{before.count("\n") + 1}")
    }
  })
}
