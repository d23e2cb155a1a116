// Files that can't be read, and the white space, line endings and comments of each kind of file.
import server/scenarios { CommandResult, run_command, write_file }
import ../main {
  indexer_trace, refusal, run_with_hints, server_advice, server_options, server_trace, with_tool,
}

fn hidden_line_refusal(place: Str) -> CommandResult {
  refusal(2, "{place}: the comment goes on after a CR, but a line has to end in LF or CR LF")
}

test "a trace that's missing or wrong is refused" with scenarios {
  with_tool(() => {
    expect run_command("live x") == refusal(2, "\"x\": no such file or folder")
    expect run_command("live -", input: "\ndrop 1")
      == refusal(2, "-:2: object 1 was never allocated")
  })
}

test "a form feed ends a word in a schedule, but not in a hint" with scenarios {
  with_tool(server_trace(), () => {
    write_file("plan", "4\u{c}early\n8\n")
    expect run_command("replay run.trace plan --heap 100") == refusal(
      1,
      "the schedule overflows: the stretch from point 8 (put.c:7, trace line 25) "
        + "to point 14 (get.c:9, trace line 43) needs 115 bytes, and the heap has 100",
    )

    write_file("mine", "# mine\n\n80\u{c}put.c:7\n")
    expect run_command("simulate run.trace --heap 100 --hints mine")
      == refusal(2, "mine:3: expected PERCENT LOCATION, with a whole percent from 0 to 100")
  })
}

test "a trace whose lines end in a bare CR isn't read as empty" with scenarios {
  with_tool(indexer_trace.replace("\n", "\r"), () => {
    expect run_command("report run.trace --heap 1K") == hidden_line_refusal("run.trace:1")
    write_file("run.trace", "# a short run\ralloc 1 10\rpoint a.c:1\r")
    expect run_command("live run.trace") == hidden_line_refusal("run.trace:1")
  })
}

test "advice or a listing whose lines end in a bare CR isn't read as empty" with scenarios {
  with_tool(indexer_trace, () => {
    (writer, reader) =
      each(("advise", "simulate run.trace --hints"), ("schedule", "replay run.trace"))
    write_file("mine", run_command("{writer} run.trace --heap 56K").stdout.replace("\n", "\r"))
    expect run_command("{reader} mine --heap 1M") == hidden_line_refusal("mine:1")
  })
}

test "a location may have a CR, even after a #" with scenarios {
  with_tool(server_trace("# a\rb", "# a\u{1}b").replace("\n", "\r\n"), () => {
    answer = run_with_hints("simulate", "# mine\r\n80 # a\rb\r\nexact 80 # a\u{1}b\r\n")
    expect answer.stderr == "" and answer.stdout.ends_with("# total 36 for 3 collections\n")
  })
}

table CommentChar | spelling: Str | is_white: Bool {
  carriage_return | "\r"          | true
  space           | " "           | true
  tab             | "\t"          | true
  form_feed       | "\u{c}"       | true
  mark            | "#"           | false
  digit           | "5"           | false
  accent          | "é"           | false
}

type CommentChars = List<CommentChar> where it.size <= 6

test "in any file, a comment is refused if it could hide a line, and else changes nothing" (
  indent: CommentChars,
  comment: CommentChars,
  is_last: Bool,
) with scenarios {
  with_tool(server_trace(), () => {
    (command, text) = each(
      ("schedule - --heap 100", server_trace()),
      ("simulate {server_options} --hints -", server_advice),
      ("report {server_options} --hints -", server_advice),
      ("replay {server_options} -", "4\n8\n12\n"),
    )
    chars = indent.filter(char => char.is_white) + [CommentChar.mark] + comment
    line = chars.map(char => char.spelling).join("")
    (before, after) = if is_last { (text, "") } else { ("", "\n{text}") }
    answer = run_command(command, input: "{before}{line}{after}")

    after_return = comment[comment.find(:carriage_return) else comment.size..]
    if after_return.all(char => char.is_white) {
      expect answer.exit_code == 0 and answer == run_command(command, input: "{before}{after}")
    } else {
      expect answer == hidden_line_refusal("-:{before.count("\n") + 1}")
    }
  })
}
