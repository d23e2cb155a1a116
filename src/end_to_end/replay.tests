// The `replay` command, and reading a schedule.
import server/scenarios { CommandResult, run_command, write_file }
import ../amounts
import ../collector
import ../hints
import ../main { indexer_trace, refusal, server_options, server_trace, small_trace, with_tool }
import ../triggers { Rule }

fn several_numbers_refusal(place: Str) -> CommandResult {
  refusal(2, "{place}: expected one point's number, so put each on its own line")
}

// Checks that `replay` gives the total that ends the command's listing. Both get the `options`.
fn expect_listing_replays(command: Str, options: Str) {
  listing = run_command("{command} {options}").stdout
  replayed = run_command("replay {options} -", input: listing)
  expect replayed.exit_code == 0 and listing.ends_with("\n# {replayed.stdout}")
}

fn priced_options(heap: Int, byte_price: collector.Price) -> Text {
  "run.trace --heap {heap} --byte-cost {amounts.cost_text(byte_price)} --fixed-cost 0.5"
}

test "replay prices any schedule, or says where it overflows" with scenarios {
  with_tool(small_trace, () => {
    expect run_command("replay run.trace - --heap 100", input: "1\n\n 3 late\n")
      == CommandResult { stdout: "total 95 for 2 collections\n" }
    expect run_command("replay run.trace - --heap 100", input: "1") == refusal(
      1,
      "the schedule overflows: the stretch from point 1 (parse, trace line 5) to the end "
        + "needs 115 bytes, and the heap has 100",
    )
  })
}

test "replaying the printed schedule gives the printed total" (extra: u8, price: collector.Price)
    with scenarios {
  with_tool(small_trace, () => {
    expect_listing_replays("schedule", priced_options(65 + Int(extra), price))
  })
}

test "replaying simulate's listing gives its total" (
  rule: Rule,
  percent: hints.Fullness,
  extra: u8,
  price: collector.Price,
) with scenarios {
  with_tool(server_trace(), () => {
    write_file("mine", "{percent} put.c:7")
    options = priced_options(45 + Int(extra), price)
    expect_listing_replays("simulate --rule {rule} --hints mine", options)
  })
}

// Each name has to be more than white space.
fn expect_replays_with_locations(get: Str, put: Str) {
  with_tool(server_trace(get, put), () => {
    for command in ["schedule", "simulate --rule points:2"] {
      expect_listing_replays(command, server_options)
    }
  })
}

test "replay reads listings whose locations look like numbers or comments" with scenarios {
  expect_replays_with_locations(each("9", "9 10", "9\r10", "# a\rb"), each("7", "#"))
}

test "replay reads listings, whatever the locations are called" (get: Text, put: Text)
    with scenarios {
  expect_replays_with_locations("{get}9".replace("\n", ""), "7{put}".replace("\n", ""))
}

test "a schedule that makes no sense is refused" with scenarios {
  with_tool(small_trace, () => {
    (input, message) = each(
      ("x", "-:1: expected a point's number"),
      ("0", "-:1: the trace has no point 0"),
      ("4", "-:1: the trace has no point 4"),
      ("2\n2", "-:2: point 2 isn't after point 2"),
    )
    expect run_command("replay run.trace - --heap 100", input: input) == refusal(2, message)
    expect run_command("replay - - --heap 100")
      == refusal(2, "the trace and the schedule can't both be standard input")
  })
}

test "replay refuses several points on one line" with scenarios {
  with_tool(indexer_trace, () => {
    expect run_command("replay run.trace - --heap 1M", input: "10 18 27\n")
      == several_numbers_refusal("-:1")
    expect run_command("replay run.trace - --heap 1M", input: "10\n18\n27\n")
      == CommandResult { stdout: "total 9600 for 3 collections\n" }
  })
}

test "a line that's only numbers is refused, however they're written" with scenarios {
  with_tool(server_trace(), () => {
    line = each("8 12", " 8   12 \r", "8\r12", "08 8 0", "8 99999999999999999999")
    write_file("plan", "4\n{line}\n")
    expect run_command("replay run.trace plan --heap 1000") == several_numbers_refusal("plan:2")
  })
}

test "a line with a tab or a word gives its first number" with scenarios {
  with_tool(server_trace("9", "7").replace("work.c:5", "5"), () => {
    row = each("12   37   10   12   put.c:7", "12\t13", "12 13\t", "12 -13", "12 1.5", "12 \r")
    write_file("plan", "# mine\r\n4\t13\t10\t12\t9\r\n8 late\r\n{row}\r\n")
    expect run_command("replay run.trace plan --heap 100 --fixed-cost 2")
      == CommandResult { stdout: "total 36 for 3 collections\n" }
  })
}
