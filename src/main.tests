// These tests run the real main on a simulated machine.
import server/scenarios { CommandResult, run_command, start_command }

// A structure of 50 bytes dies just before the second point.
const small_trace = """
  alloc 1 20
  alloc 2 30
  link 1 0 2
  drop 2
  point parse
  alloc 3 5
  drop 1
  point done
  alloc 4 40
  point emit
  alloc 5 20
  """

fn with_tool(scene: fn()) {
  scenarios.run(main, autostart: false, files: [("in", small_trace)], scene)
}

fn refusal(exit_code: u8, message: Str) -> CommandResult {
  CommandResult { exit_code, stderr: "moments: {message}\n" }
}

const live_heading = "# point\tline\tallocated\tlive\tlocation\n"

test "live lists each point" with scenarios {
  with_tool(() => {
    stdout = "{live_heading}1\t5\t50\t50\tparse\n2\t8\t55\t5\tdone\n3\t10\t95\t45\temit\n"
    expect run_command("live in") == CommandResult { stdout }
    expect run_command("live -", input: small_trace.replace("\n", "\r\n"))
      == CommandResult { stdout }
  })
}

test "a location can't break the columns or control the terminal" with scenarios {
  with_tool(() => {
    expect run_command("live -", input: "point a\tb\u{1b}").stdout
      == "{live_heading}1\t1\t0\t0\ta\u{fffd}b\u{fffd}\n"
  })
}

test "a trace that's missing or wrong is refused" with scenarios {
  with_tool(() => {
    expect run_command("live x") == refusal(2, "\"x\": no such file or folder")
    expect run_command("live -", input: "\ndrop 1")
      == refusal(2, "-:2: object 1 was never allocated")
  })
}

test "a reader that goes away ends the tool with 141" with scenarios {
  with_tool(() => {
    process = start_command("live in")
    process.close_output()
    expect process.wait_for_exit(1m) == 141
  })
}
