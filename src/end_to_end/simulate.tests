// The `simulate` command, and hints that name their locations.
import server/scenarios { CommandResult, run_command, write_file }
import ../main {
  refusal, server_advice, server_options, server_trace, simulation_listing, with_tool,
}

test "simulate with no options lists the forced collections" with scenarios {
  with_tool(server_trace(), () => {
    rows = [
      "5 15 25 27 forced work.c:5",
      "9 27 25 27 forced work.c:5",
      "13 39 25 27 forced work.c:5",
    ]
    expect run_command("simulate {server_options}")
      == CommandResult { stdout: simulation_listing(rows, "81 for 3 collections") }
  })
}

test "simulate lists the collections that a rule asks for" with scenarios {
  with_tool(server_trace(), () => {
    rows = [
      "1 3 25 27 rule work.c:5",
      "4 13 10 12 rule get.c:9",
      "6 19 10 12 rule put.c:7",
      "8 25 10 12 rule put.c:7",
      "10 31 10 12 rule get.c:9",
      "12 37 10 12 rule put.c:7",
      "14 43 10 12 rule get.c:9",
    ]
    expect run_command("simulate {server_options} --rule growth:200")
      == CommandResult { stdout: simulation_listing(rows, "99 for 7 collections") }
  })
}

test "hints work together" with scenarios {
  with_tool(server_trace(), () => {
    rows = ["4 13 10 12 hint get.c:9", "8 25 10 12 hint put.c:7", "12 37 10 12 hint put.c:7"]
    expect run_command("simulate {server_options} --hints -", input: server_advice)
      == CommandResult { stdout: simulation_listing(rows, "36 for 3 collections") }
  })
}

test "hints work on top of a rule, and one that's never visited only gets a warning"
    with scenarios {
  with_tool(server_trace(), () => {
    write_file("mine", "# my own\n\n45\tput.c:7 \n0 gone.c:1\n")
    rows = [
      "3 9 25 27 rule work.c:5",
      "6 19 10 12 hint put.c:7",
      "8 25 10 12 hint put.c:7",
      "11 33 25 27 rule work.c:5",
      "12 37 10 12 hint put.c:7",
    ]
    expect run_command("simulate {server_options} --rule points:3 --hints mine") == CommandResult {
      stdout: simulation_listing(rows, "90 for 5 collections"),
      stderr: "moments: mine:4: warning: the trace never visits gone.c:1\n",
    }
  })
}

test "bad hints are refused even if nothing fits" with scenarios {
  with_tool(server_trace(), () => {
    command = each("simulate", "report")
    write_file("mine", "80 put.c:7\n80 get.c:9\n50 put.c:7\n")
    expect run_command("{command} run.trace --heap 40 --hints mine")
      == refusal(2, "mine:3: put.c:7 already has a hint, on line 1")
    expect run_command("{command} run.trace --heap 40 --hints x")
      == refusal(2, "\"x\": no such file or folder")
    expect run_command("{command} - --heap 40 --hints -")
      == refusal(2, "the trace and the hints can't both be standard input")
    expect run_command("{command} run.trace --heap 40 --hints -", input: server_advice)
      == run_command("schedule run.trace --heap 40")
  })
}

test "a mistake in the trace is reported before one in the hints" with scenarios {
  with_tool("alloc 1 10\npoint a.c:1\ndrop 1\ndrop 1\n", () => {
    write_file("mine", "101 a.c:1\n")
    expect run_command("{each("simulate", "report")} run.trace --heap 100 --hints mine")
      == refusal(2, "run.trace:4: object 1 has no hold left to drop")
  })
}
