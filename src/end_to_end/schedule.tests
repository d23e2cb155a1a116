// The `schedule` command.
import server/scenarios { CommandResult, run_command }
import ../main { refusal, ring_trace, server_trace, small_trace, with_tool }

const schedule_heading = "# point\tline\tlive\tcost\tlocation\n"

test "schedule lists the cheapest collections, and their exact total" with scenarios {
  with_tool(small_trace, () => {
    expect run_command("schedule run.trace --heap 100 --byte-cost 0.25 --fixed-cost 3")
      == CommandResult {
        stdout: "{schedule_heading}2\t8\t5\t4.25\tdone\n# total 4.25 for 1 collection\n",
      }

    expect run_command("schedule run.trace --heap 1K")
      == CommandResult { stdout: "{schedule_heading}# total 0 for 0 collections\n" }
  })
}

test "a size may have a fraction, and a cost an exponent" with scenarios {
  with_tool(() => {
    options = "--heap 0.125K --byte-cost 0.25 --fixed-cost 15e-1"
    expect run_command("schedule - {options}", input: server_trace()) == CommandResult {
      stdout: "{schedule_heading}6\t19\t10\t4\tput.c:7\n12\t37\t10\t4\tput.c:7\n"
        + "# total 8 for 2 collections\n",
    }
  })
}

test "if no schedule fits, it names the first stretch that can't" with scenarios {
  with_tool(small_trace, () => {
    (heap, needed, stretch) = each(
      (49, 50, "the start to point 1 (parse, trace line 5)"),
      (54, 55, "point 1 (parse, trace line 5) to point 2 (done, trace line 8)"),
      (64, 65, "point 3 (emit, trace line 10) to the end"),
    )
    expect run_command("schedule run.trace --heap {heap}") == refusal(
      1,
      "no schedule fits: the stretch from {stretch} needs {needed} bytes, "
        + "and the heap has {heap}. The whole run needs --heap 65",
    )
    expect run_command("schedule run.trace --heap 65").exit_code == 0
  })
}

test "a stretch needs room for what only dies during it" with scenarios {
  with_tool(ring_trace, () => {
    expect run_command("schedule run.trace --heap 140") == refusal(
      1,
      "no schedule fits: the stretch from point 1 (load.c:4 in load, trace line 10) "
        + "to point 2 (swap.c:9, trace line 14) needs 143 bytes, and the heap has 140. "
        + "The whole run needs --heap 143",
    )
  })
}
