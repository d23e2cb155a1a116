// Options that are given more than once.
import server/scenarios { CommandResult, run_command, write_file }
import ../main { indexer_trace, refusal, run_with_hints, server_advice, server_trace, with_tool }

fn second_hints_refusal() -> CommandResult {
  refusal(2, "--hints can only be given once, so put all the hints in one file")
}

test "a second hints file is bad input" with scenarios {
  with_tool(indexer_trace, () => {
    write_file("a", "60 progress.c:12\n")
    write_file("b", "100 parse.c:88\n")
    expect run_command("{each("simulate", "report")} run.trace --heap 56K --hints a --hints b")
      == second_hints_refusal()
  })
}

test "a file that's called --hints isn't a second use of the option" with scenarios {
  with_tool(server_trace(), () => {
    write_file("--hints", server_trace())
    write_file("--hints=", server_advice)
    answer = run_command("simulate --heap 100 --fixed-cost 2 --hints=./--hints= -- --hints")
    expect answer.exit_code == 0 and answer == run_with_hints("simulate", server_advice)
  })
}

table Option | flag: Str      | values: [Str; 2] {
  hints      | "--hints"      | ["a", "-"]
  heap       | "--heap"       | ["90", "120"]
  byte_cost  | "--byte-cost"  | ["2", "3"]
  fixed_cost | "--fixed-cost" | ["5", "7"]
  rule       | "--rule"       | ["full", "points:3"]
}

data OptionUse { option: Option, is_first_value: Bool, is_joined: Bool }
type OptionUses = List<OptionUse> where it.size <= 8

fn run_with_options(command: Str, given: [OptionUse]) -> CommandResult {
  words = given.map(typed => {
    value = typed.option.values[if typed.is_first_value { 0 } else { 1 }]
    " {typed.option.flag}{if typed.is_joined { "=" } else { " " }}{value}"
  })

  run_command("{command} --heap 100{words.join("")} run.trace", input: "45 put.c:7\n")
}

test "no hints file is ever left unread, and other options can be repeated" (given: OptionUses)
    with scenarios {
  with_tool(server_trace(), () => {
    write_file("a", "80 get.c:9\n")
    command = each("simulate", "report")
    answer = run_with_options(command, given)
    if given.count(typed => typed.option is :hints) > 1 {
      expect answer == second_hints_refusal()
      return
    }

    // The last use of each option counts, though report compares every rule.
    var counted = List<OptionUse>()
    for index, typed in given {
      is_last = given[index + 1..].all(later => later.option != typed.option)
      if is_last or (command == "report" and typed.option is :rule) { counted.push(typed) }
    }

    expect answer.exit_code == 0 and answer == run_with_options(command, counted)
  })
}
