// These tests run the real main on a simulated machine.
import server/scenarios { CommandResult, run_command, start_command }

// A structure of 50 bytes dies just before the second point.
const small_trace = """
  alloc 1 20
  alloc 2 30
  link 1 0 2
  drop 2
  point parse
  alloc 3 5
  drop 1
  point done
  alloc 4 40
  point emit
  alloc 5 20
  """

fn with_tool(scene: fn()) {
  scenarios.run(main, autostart: false, files: [("in", small_trace)], scene)
}

fn refusal(exit_code: u8, message: Str) -> CommandResult {
  CommandResult { exit_code, stderr: "moments: {message}\n" }
}

const live_heading = "# point\tline\tallocated\tlive\tlocation\n"

test "live lists each point" with scenarios {
  with_tool(() => {
    stdout = "{live_heading}1\t5\t50\t50\tparse\n2\t8\t55\t5\tdone\n3\t10\t95\t45\temit\n"
    expect run_command("live in") == CommandResult { stdout }
    expect run_command("live -", input: small_trace.replace("\n", "\r\n"))
      == CommandResult { stdout }
  })
}

test "a location can't break the columns or control the terminal" with scenarios {
  with_tool(() => {
    expect run_command("live -", input: "point a\tb\u{1b}").stdout
      == "{live_heading}1\t1\t0\t0\ta\u{fffd}b\u{fffd}\n"
  })
}

test "a trace that's missing or wrong is refused" with scenarios {
  with_tool(() => {
    expect run_command("live x") == refusal(2, "\"x\": no such file or folder")
    expect run_command("live -", input: "\ndrop 1")
      == refusal(2, "-:2: object 1 was never allocated")
  })
}

test "a reader that goes away ends the tool with 141" with scenarios {
  with_tool(() => {
    process = start_command("live in")
    process.close_output()
    expect process.wait_for_exit(1m) == 141
  })
}

const schedule_heading = "# point\tline\tlive\tcost\tlocation\n"

test "schedule lists the cheapest collections, and their exact total" with scenarios {
  with_tool(() => {
    expect run_command("schedule in --heap 100 --byte-cost 0.25 --fixed-cost 3") == CommandResult {
      stdout: "{schedule_heading}2\t8\t5\t4.25\tdone\n# total 4.25 for 1 collection\n",
    }

    expect run_command("schedule in --heap 1K")
      == CommandResult { stdout: "{schedule_heading}# total 0 for 0 collections\n" }
  })
}

test "if no schedule fits, it names the first stretch that can't" with scenarios {
  with_tool(() => {
    (heap, needed, stretch) = each(
      (49, 50, "the start to point 1 (parse, trace line 5)"),
      (54, 55, "point 1 (parse, trace line 5) to point 2 (done, trace line 8)"),
      (64, 65, "point 3 (emit, trace line 10) to the end"),
    )
    expect run_command("schedule in --heap {heap}") == refusal(
      1,
      "no schedule fits: the stretch from {stretch} needs {needed} bytes, "
        + "and the heap has {heap}. The whole run needs --heap 65",
    )
    expect run_command("schedule in --heap 65").exit_code == 0
  })
}

test "a bad size or cost is refused" with scenarios {
  with_tool(() => {
    options = each(
      "",
      "--heap big",
      "--heap=-1",
      "--heap 1K --byte-cost=-1",
      "--heap 1K --fixed-cost 0.0000001",
    )
    answer = run_command("schedule in {options}")
    expect answer.exit_code == 2 and answer.stdout == ""
  })
}

test "costs too large to add up are refused" with scenarios {
  with_tool(() => {
    input = "alloc 1 9000000000000000000\npoint a\npoint a\npoint a"
    expect run_command("schedule - --heap 1K --byte-cost 9000000000000", input: input)
      == refusal(2, "the costs are too large to add up exactly, so give them in a larger unit")
  })
}

test "replaying the printed schedule gives the printed total" (extra: u8, price: TypedPrice)
    with scenarios {
  with_tool(() => {
    options = "--heap {65 + Int(extra)} --byte-cost {price} --fixed-cost 0.5"
    listing = run_command("schedule in {options}").stdout
    replayed = run_command("replay in - {options}", input: listing)
    expect replayed.exit_code == 0 and listing.ends_with("\n# {replayed.stdout}")
  })
}

test "replay prices any schedule, or says where it overflows" with scenarios {
  with_tool(() => {
    expect run_command("replay in - --heap 100", input: "1\n\n 3 late\n")
      == CommandResult { stdout: "total 95 for 2 collections\n" }
    expect run_command("replay in - --heap 100", input: "1") == refusal(
      1,
      "the schedule overflows: the stretch from point 1 (parse, trace line 5) to the end "
        + "needs 115 bytes, and the heap has 100",
    )
  })
}

test "a schedule that makes no sense is refused" with scenarios {
  with_tool(() => {
    (input, message) = each(
      ("x", "-:1: expected a point's number"),
      ("0", "-:1: the trace has no point 0"),
      ("4", "-:1: the trace has no point 4"),
      ("2\n2", "-:2: point 2 isn't after point 2"),
    )
    expect run_command("replay in - --heap 100", input: input) == refusal(2, message)
    expect run_command("replay - - --heap 100")
      == refusal(2, "the trace and the schedule can't both be standard input")
  })
}

test "report compares the rules, and names the location after the death" with scenarios {
  with_tool(() => {
    stdout = """
      Run:   3 points at 3 locations, 115 bytes allocated
      Heap:  100 bytes (the run needs at least 65)
      Costs: 1 per surviving byte, 0 per collection

      When to collect            Collections  Forced  Cost  Over best
      best schedule                        1             5
      when the heap is full                1       1    45    +800.0%
      when it's 75% full                   1       0    45    +800.0%
      when it has grown by 100%            2       1    95  +1,800.0%
      every 50 bytes                       2       1    95  +1,800.0%
      every 2 points                       1       0     5         0%

      The best schedule collects at  Visits  Collections
      done                                1            1

      Worth an explicit collection  Visits  Saves  Cost  Over best
      done                               1     40     5         0%
      Each row is for every visit to that one location, on top of collecting when the heap is full.

      """
    expect run_command("report in --heap 100") == CommandResult { stdout }
    expect run_command("report in --heap 64") == run_command("schedule in --heap 64")
  })
}

test "the advice is for the first rule that's named" with scenarios {
  with_tool(() => {
    report = run_command("report in --heap 100 --rule points:2 --rule full").stdout
    expect not report.contains("75%")
    expect report.ends_with(
      "No location is worth an explicit collection, on top of collecting every 2 points.\n"
    )
  })
}

// With one space between columns.
fn report_lines(options: Str, input: Str) -> List<Text> {
  run_command("report - {options}", input: input).stdout
    .lines()
    .map(line => line.words().list().join(" "))
}

test "the location with the most collections comes first, and ties go by first visit"
    with scenarios {
  with_tool(() => {
    input = ["z", "m", "m", "a", "end"].map(name => "alloc 1 9\ndrop 1\npoint {name}\n").join("")
    expect report_lines("--heap 9", input).last_items(5)[..3] == ["m 2 2", "z 1 1", "a 1 1"]
  })
}

test "locations that save the same are in the order of their first visit" with scenarios {
  with_tool(() => {
    input = "alloc 1 50\ndrop 1\npoint z\npoint a\nalloc 2 40\npoint late\nalloc 3 20"
    expect report_lines("--heap 100", input).last_items(3)[..2] == ["z 1 40 0 0%", "a 1 40 0 0%"]
  })
}

test "the largest saving comes first, and --top says how many are left out" with scenarios {
  with_tool(() => {
    input = "alloc 1 40\nalloc 2 10\ndrop 1\npoint good\ndrop 2\npoint better\nalloc 3 40\npoint late\nalloc 4 20"
    lines = report_lines("--heap 100 --top 1", input)
    expect lines.last_items(3)[..2] == ["better 1 40 0 0%", "and 1 more"]
  })
}

test "an empty trace needs no heap and no collection" with scenarios {
  with_tool(() => {
    expect run_command("report - --heap 0").stdout.contains("The run fits without any collection.")
  })
}
