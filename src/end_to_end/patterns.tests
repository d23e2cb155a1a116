// Patterns in a hints file, and the `exact` lines that are never patterns.
import server/scenarios { CommandResult }
import ../main {
  operator_trace, refusal, run_with_hints, server_trace, simulation_listing, with_tool,
}

fn handlers_trace() -> Text {
  server_trace("src/api/get.c:9", "src/api/put.c:7 in put").replace("work", "src/work")
}

fn handlers_listing(rows: [Str], total: Str) -> Text {
  simulation_listing(rows, total)
    .replace("get", "src/api/get.c:9")
    .replace("put", "src/api/put.c:7 in put")
    .replace("work", "src/work.c:5")
}

test "one pattern covers every handler" with scenarios {
  with_tool(handlers_trace(), () => {
    rows = ["4 13 10 12 hint get", "8 25 10 12 hint put", "12 37 10 12 hint put"]
    expect run_with_hints("simulate", "80 src/api/*\n")
      == CommandResult { stdout: handlers_listing(rows, "36 for 3 collections") }
  })
}

test "a pattern's stars match slashes, blanks and nothing" with scenarios {
  with_tool(handlers_trace(), () => {
    rows = [
      "5 15 25 27 forced work",
      "6 19 10 12 hint put",
      "8 25 10 12 hint put",
      "12 37 10 12 hint put",
    ]
    expect run_with_hints("simulate", "45 s*p*.c:7*put*\n")
      == CommandResult { stdout: handlers_listing(rows, "63 for 4 collections") }
  })
}

test "a later line makes an exception to a pattern" with scenarios {
  with_tool(handlers_trace(), () => {
    rows = [
      "3 9 25 27 rule work",
      "6 19 10 12 hint put",
      "8 25 10 12 hint put",
      "11 33 25 27 rule work",
      "12 37 10 12 hint put",
    ]
    expect run_with_hints("simulate --rule points:3", "0 src/api/*\n100 src/api/get.c:9\n")
      == CommandResult { stdout: handlers_listing(rows, "90 for 5 collections") }
  })
}

test "the first pattern that matches counts, and overlaps get no warning" with scenarios {
  with_tool(handlers_trace(), () => {
    rows = [
      "4 13 10 12 hint get",
      "6 19 10 12 hint put",
      "8 25 10 12 hint put",
      "12 37 10 12 hint put",
    ]
    expect run_with_hints("simulate", "80 *get*\n0 src/api/*\n100 *put\n")
      == CommandResult { stdout: handlers_listing(rows, "48 for 4 collections") }
  })
}

test "each pattern that matches nothing gets one warning, and changes nothing else" with scenarios {
  with_tool(handlers_trace(), () => {
    var text = "", stderr = ""
    for index, pattern in ["api/*", "*.c", "SRC/*", "src/api/?et*", "src/api/[gp]*"] {
      text.add("0 {pattern}\n")
      stderr.add("moments: mine:{index + 1}: warning: the trace never visits {pattern}\n")
    }

    rows = ["5 15 25 27 forced work", "9 27 25 27 forced work", "13 39 25 27 forced work"]
    expect run_with_hints("simulate", text)
      == CommandResult { stdout: handlers_listing(rows, "81 for 3 collections"), stderr }
  })
}

test "report tries a pattern with an exception" with scenarios {
  with_tool(handlers_trace(), () => {
    stdout = """
      Run:   14 points at 3 locations, 255 bytes allocated
      Heap:  100 bytes (the run needs at least 45)
      Costs: 1 per surviving byte, 2 per collection

      When to collect                    Collections  Forced  Cost  Over best
      best schedule                                3            36
      when the heap is full                        3       3    81    +125.0%
      when the heap is full, with hints            3       0    36         0%

      The best schedule collects at  Visits  Collections
      src/api/put.c:7 in put              3            2
      src/api/get.c:9                     4            1

      Worth an explicit collection  Visits  Saves  Cost  Over best
      src/api/put.c:7 in put             3     18    63     +75.0%
      src/api/get.c:9                    4      6    75    +108.3%
      Each row is for every visit to that one location, on top of collecting when the heap is full.

      """
    expect run_with_hints("report --rule full", "80 *\n100 src/work.c:5\n")
      == CommandResult { stdout }
  })
}

test "the same pattern twice is bad input" with scenarios {
  with_tool(handlers_trace(), () => {
    expect run_with_hints(each("simulate", "report"), "80 src/api/*\n70 src/*\n50 src/api/*\n")
      == refusal(2, "mine:3: src/api/* already has a hint, on line 1")
  })
}

test "an exact hint that's never visited gets a warning, and changes nothing" with scenarios {
  with_tool(operator_trace("put.c:7"), () => {
    rows = [
      "5 15 25 27 forced operator*=",
      "9 27 25 27 forced operator*=",
      "13 39 25 27 forced operator*=",
    ]
    expect run_with_hints("simulate", "exact 0 operator*\n") == CommandResult {
      stdout: simulation_listing(rows, "81 for 3 collections"),
      stderr: "moments: mine:1: warning: the trace never visits operator*\n",
    }
  })
}

test "exact hints are exceptions to a pattern" with scenarios {
  with_tool(operator_trace("operator*"), () => {
    rows = [
      "4 13 10 12 hint get.c:9",
      "6 19 10 12 hint operator*",
      "8 25 10 12 hint operator*",
      "12 37 10 12 hint operator*",
    ]
    expect run_with_hints("simulate", "80 *\nexact 100 operator*=\nexact 45 operator*\n")
      == CommandResult { stdout: simulation_listing(rows, "48 for 4 collections") }
  })
}
