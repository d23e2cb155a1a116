// The `live` command.
import server/scenarios { CommandResult, run_command, start_command }
import ../main { ring_trace, small_trace, with_tool }

const live_heading = "# point\tline\tallocated\tlive\tlocation\n"

test "live lists each point" with scenarios {
  with_tool(small_trace, () => {
    stdout = "{live_heading}1\t5\t50\t50\tparse\n2\t8\t55\t5\tdone\n3\t10\t95\t45\temit\n"
    expect run_command("live run.trace") == CommandResult { stdout }
    expect run_command("live -", input: small_trace.replace("\n", "\r\n"))
      == CommandResult { stdout }
  })
}

test "a ring dies once nothing leads to it, and an object lives until its last use" with scenarios {
  with_tool(ring_trace, () => {
    expect run_command("live run.trace") == CommandResult {
      stdout: "{live_heading}1\t10\t135\t135\tload.c:4 in load\n2\t14\t143\t108\tswap.c:9\n"
        + "3\t18\t145\t102\tclear.c:2\n4\t22\t145\t0\tend.c:1\n",
    }
  })
}

test "a location can't break the columns or control the terminal" with scenarios {
  with_tool(() => {
    expect run_command("live -", input: "point a\tb\u{1b}").stdout
      == "{live_heading}1\t1\t0\t0\ta\u{fffd}b\u{fffd}\n"
  })
}

test "a reader that goes away ends the tool with 141" with scenarios {
  with_tool(small_trace, () => {
    process = start_command("live run.trace")
    process.close_output()
    expect process.wait_for_exit(1m) == 141
  })
}
