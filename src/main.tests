// What the tests in end_to_end/ share. They run the real main on a simulated machine.
import server/scenarios { CommandResult, run_command, write_file }

// Runs the scene on a machine that has the tool, and the trace, if there's one, in run.trace.
pub fn with_tool(recorded: [u8]? = none, scene: fn()) {
  files: List<(Str, [u8])> = if recorded is some(text) { [("run.trace", text)] } else { [] }
  scenarios.run(main, autostart: false, files: files, scene)
}

pub fn run_with_hints(command: Str, text: Str) -> CommandResult {
  write_file("mine", text)
  run_command("{command} {server_options} --hints mine")
}

pub fn refusal(exit_code: u8, message: Str) -> CommandResult {
  CommandResult { exit_code, stderr: "moments: {message}\n" }
}

pub fn simulation_listing(rows: [Str], total: Str) -> Text {
  "# point\tline\tlive\tcost\tcause\tlocation\n{rows.join("\n").replace(" ", "\t")}\n# total {total}\n"
}

// A structure of 50 bytes dies just before the second point.
pub const small_trace = """
  alloc 1 20
  alloc 2 30
  link 1 0 2
  drop 2
  point parse
  alloc 3 5
  drop 1
  point done
  alloc 4 40
  point emit
  alloc 5 20
  """

// A table holds a ring of two objects, and then lets it go. Some ids are written in both bases.
pub const ring_trace = """
  # a table, and a ring of two
  alloc 0x10 100
  alloc 0x20 30
  alloc 0x30 5
  link 0x10 0 0x20
  link 0x20 0 0x30
  link 0x30 0 0x20
  drop 0x20
  drop 48
  point load.c:4 in load
  alloc 7 8
  link 16 0 7
  drop 7
  point swap.c:9
  alloc 0x20 2
  drop 0x20
  link 16 0 -
  point clear.c:2
  hold 32
  drop 32
  drop 16
  point end.c:1
  """

pub const indexer_trace: [u8] = embed "../examples/indexer.trace"

// Ten bytes stay live, and each request's 35 die just before it ends at one of these locations.
fn requests(ends: [Str]) -> Text {
  "alloc 1 10\n"
    + ends
      .map(end => "alloc 2 15\npoint work.c:5\nalloc 3 20\ndrop 2\ndrop 3\npoint {end}\n")
      .join("")
}

pub fn server_trace(get: Str = "get.c:9", put: Str = "put.c:7") -> Text {
  requests([get, get, put, put, get, put, get])
}

// The requests do their work at `operator*=`.
pub fn operator_trace(put: Str) -> Text { server_trace(put: put).replace("work.c:5", "operator*=") }

pub const server_options = "run.trace --heap 100 --fixed-cost 2"

pub const server_advice = """
  # best schedule: total 36 for 3 collections
  # without hints: total 81 for 3 collections
  80 put.c:7
  # total 51 for 3 collections
  80 get.c:9
  # total 36 for 3 collections

  """
