// The `advise` command, and giving what it prints to `simulate`.
import server/scenarios { CommandResult, run_command, write_file }
import ../main {
  indexer_trace, operator_trace, run_with_hints, server_advice, server_options, server_trace,
  with_tool,
}
import ../plain_patterns { ShortName, spelled }

test "advise prints hints until none helps, or it has enough" with scenarios {
  with_tool(server_trace(), () => {
    expect run_command("advise {server_options}") == CommandResult { stdout: server_advice }
    expect run_command("advise {server_options} --top 1")
      == CommandResult { stdout: "{server_advice.lines()[..4].join("\n")}\n" }
    expect run_command("advise {server_options} --rule points:3") == CommandResult {
      stdout: "# best schedule: total 36 for 3 collections\n"
        + "# without hints: total 78 for 4 collections\n",
    }
  })
}

test "advise fails as schedule does, and needs a --top of at least 1" with scenarios {
  with_tool(server_trace(), () => {
    expect run_command("advise run.trace --heap 40") == run_command("schedule run.trace --heap 40")
    expect run_command("advise {server_options} --top 0").exit_code == 2
  })
}

test "advise writes exact on just the hints whose location has a star" with scenarios {
  with_tool(operator_trace("operator*"), () => {
    expect run_command("advise {server_options}")
      == CommandResult { stdout: server_advice.replace("80 put.c:7", "exact 80 operator*") }
  })
}

test "advice and its simulation hide the control characters that they can" with scenarios {
  with_tool(server_trace(put: "put\u{1b}.c:7"), () => {
    advice = run_command("advise {server_options}").stdout
    expect advice == server_advice.replace("put", "put\u{fffd}")
    expect run_command("simulate {server_options} --hints -", input: advice).stdout
      .contains("\thint\tput\u{fffd}.c:7\n")
  })
}

// The two locations have to differ from each other, and from work.c:5.
fn expect_advice_reads_back(get: Str, put: Str) {
  write_file("run.trace", server_trace(get, put))
  lines = run_command("advise {server_options}").stdout.lines().map(line => "{line}\n")
  expect lines.size == 6
  for (count, total) in [(4, 51), (6, 36)] {
    expect lines[count - 1] == "# total {total} for 3 collections\n"
    answer = run_command("simulate {server_options} --hints -", input: lines[..count].join(""))
    expect answer.stderr == "" and answer.stdout.ends_with(lines[count - 1])
  }
}

test "advice reads back, even if the locations are printed alike" with scenarios {
  with_tool(() => {
    (get, put) = each(
      ("a\tb", "a\u{1b}b"),
      ("a\rb", "a\u{fffd}b"),
      ("\ra", "\u{c}a"),
      ("a\u{b}", "a\u{0}"),
      ("a\u{2028}", "a\u{85}"),
      ("# total 1", "80 # total 1"),
      ("\u{feff}a", "a"),
    )
    expect_advice_reads_back(get, put)
  })
}

test "advice reads back, even if one location's name would match the other as a pattern"
    with scenarios {
  with_tool(() => {
    (get, put) = each(
      ("get.c:9", "*"),
      ("operator*=", "operator*"),
      ("*", "**"),
      ("ab\tc", "a*\tc"),
      ("a*\tc", "a*\u{fffd}c"),
      ("a*\u{1}", "a*\u{2}"),
    )
    expect_advice_reads_back(get, put)
  })
}

test "advice reads back, whatever the locations are called" (get: Text, put: Text) with scenarios {
  with_tool(() => {
    expect_advice_reads_back(
      "{get}\u{1}{put}".replace("\n", ""),
      "{get}\u{2}{put}".replace("\n", ""),
    )
    expect_advice_reads_back("g{get}".replace("\n", ""), "p{put}".replace("\n", ""))
  })
}

test "advice for operator* only gets a warning on a run that never visits it" with scenarios {
  other = indexer_trace.replace("parse.c:88", "operator*=")
  with_tool(other.replace("progress.c:12", "operator*"), () => {
    write_file("other", other)
    write_file("mine", run_command("advise run.trace --heap 56K").stdout)
    answer = run_command("simulate other --heap 56K --hints mine")
    expect answer.stdout.lines().last() == "# total 35000 for 3 collections"
    expect answer.stderr == "moments: mine:3: warning: the trace never visits operator*\n"
  })
}

// Takes the advice for one trace, and simulates it on another.
fn advice_moved(first: Str, second: Str) -> CommandResult {
  write_file("run.trace", first)
  advice = run_command("advise {server_options}").stdout
  write_file("run.trace", second)
  run_with_hints("simulate", advice)
}

test "on any trace, advice treats a star in a location as it would a letter" (
  get: ShortName,
  put: ShortName,
  other_get: ShortName,
  other_put: ShortName,
) with scenarios {
  with_tool(() => {
    first = server_trace(spelled(get), spelled(put))
    second = server_trace(spelled(other_get), spelled(each(put, other_put)))
    starred = advice_moved(first, second)
    expect advice_moved(first.replace("*", "X"), second.replace("*", "X")) == CommandResult {
      ..starred,
      stdout: starred.stdout.replace("*", "X"),
      stderr: starred.stderr.replace("*", "X"),
    }
  })
}
