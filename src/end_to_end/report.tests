// The `report` command.
import server/scenarios { CommandResult, run_command, write_file }
import ../main { server_options, server_trace, small_trace, with_tool }

// With one space between columns.
fn report_lines(options: Str, input: Str) -> List<Text> {
  run_command("report - {options}", input: input).stdout
    .lines()
    .map(line => line.words().list().join(" "))
}

test "report compares the rules, and names the location after the death" with scenarios {
  with_tool(small_trace, () => {
    stdout = """
      Run:   3 points at 3 locations, 115 bytes allocated
      Heap:  100 bytes (the run needs at least 65)
      Costs: 1 per surviving byte, 0 per collection

      When to collect            Collections  Forced  Cost  Over best
      best schedule                        1             5
      when the heap is full                1       1    45    +800.0%
      when it's 75% full                   1       0    45    +800.0%
      when it has grown by 100%            2       1    95  +1,800.0%
      every 50 bytes                       2       1    95  +1,800.0%
      every 2 points                       1       0     5         0%

      The best schedule collects at  Visits  Collections
      done                                1            1

      Worth an explicit collection  Visits  Saves  Cost  Over best
      done                               1     40     5         0%
      Each row is for every visit to that one location, on top of collecting when the heap is full.

      """
    expect run_command("report run.trace --heap 100") == CommandResult { stdout }
    expect run_command("report run.trace --heap 64") == run_command("schedule run.trace --heap 64")
  })
}

test "the advice is for the first rule that's named" with scenarios {
  with_tool(small_trace, () => {
    report = run_command("report run.trace --heap 100 --rule points:2 --rule full").stdout
    expect not report.contains("75%")
    expect report.ends_with(
      "No location is worth an explicit collection, on top of collecting every 2 points.\n"
    )
  })
}

test "the location with the most collections comes first, and ties go by first visit"
    with scenarios {
  with_tool(() => {
    input = ["z", "m", "m", "a", "end"].map(name => "alloc 1 9\ndrop 1\npoint {name}\n").join("")
    expect report_lines("--heap 9", input).last_items(5)[..3] == ["m 2 2", "z 1 1", "a 1 1"]
  })
}

test "locations that save the same are in the order of their first visit" with scenarios {
  with_tool(() => {
    input = "alloc 1 50\ndrop 1\npoint z\npoint a\nalloc 2 40\npoint late\nalloc 3 20"
    expect report_lines("--heap 100", input).last_items(3)[..2] == ["z 1 40 0 0%", "a 1 40 0 0%"]
  })
}

test "the largest saving comes first, and --top says how many are left out" with scenarios {
  with_tool(() => {
    input = "alloc 1 40\nalloc 2 10\ndrop 1\npoint good\ndrop 2\npoint better\nalloc 3 40\npoint late\nalloc 4 20"
    lines = report_lines("--heap 100 --top 1", input)
    expect lines.last_items(3)[..2] == ["better 1 40 0 0%", "and 1 more"]
  })
}

test "--top limits both tables of locations" with scenarios {
  with_tool(server_trace(), () => {
    stdout = """
      Run:   14 points at 3 locations, 255 bytes allocated
      Heap:  100 bytes (the run needs at least 45)
      Costs: 1 per surviving byte, 2 per collection

      When to collect            Collections  Forced  Cost  Over best
      best schedule                        3            36
      when the heap is full                3       3    81    +125.0%
      when it's 75% full                   3       0    36         0%
      when it has grown by 100%            7       0   189    +425.0%
      every 50 bytes                       4       0    78    +116.7%
      every 3 points                       4       0    78    +116.7%

      The best schedule collects at  Visits  Collections
      put.c:7                             3            2
      and 1 more

      Worth an explicit collection  Visits  Saves  Cost  Over best
      put.c:7                            3     18    63     +75.0%
      and 1 more
      Each row is for every visit to that one location, on top of collecting when the heap is full.

      """
    expect run_command("report {server_options} --top 1") == CommandResult { stdout }
  })
}

test "an empty trace needs no heap and no collection" with scenarios {
  with_tool(() => {
    expect run_command("report - --heap 0").stdout.contains("The run fits without any collection.")
  })
}

test "report adds a row with hints under each rule's" with scenarios {
  with_tool(server_trace(), () => {
    write_file("mine", "45 put.c:7\n")
    stdout = """
      Run:   14 points at 3 locations, 255 bytes allocated
      Heap:  100 bytes (the run needs at least 45)
      Costs: 1 per surviving byte, 2 per collection

      When to collect                    Collections  Forced  Cost  Over best
      best schedule                                3            36
      when the heap is full                        3       3    81    +125.0%
      when the heap is full, with hints            4       1    63     +75.0%
      every 3 points                               4       0    78    +116.7%
      every 3 points, with hints                   5       0    90    +150.0%

      The best schedule collects at  Visits  Collections
      put.c:7                             3            2
      get.c:9                             4            1

      Worth an explicit collection  Visits  Saves  Cost  Over best
      put.c:7                            3     18    63     +75.0%
      get.c:9                            4      6    75    +108.3%
      Each row is for every visit to that one location, on top of collecting when the heap is full.

      """
    expect run_command("report {server_options} --rule full --rule points:3 --hints mine")
      == CommandResult { stdout }

    write_file("mine", "")
    expect report_lines("--heap 100 --hints mine", server_trace())
      .has("when the heap is full, with hints 3 3 75 +150.0%")
  })
}
