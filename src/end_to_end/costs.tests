// The options that give the heap's size and the costs.
import server/scenarios { CommandResult, run_command }
import ../amounts
import ../main { refusal, small_trace, with_tool }

fn malformed_cost_refusal(flag: Str) -> CommandResult {
  refusal(2, "{flag} has to be a number with at most 6 decimal places (see --help)")
}

fn too_large_refusal(flag: Str) -> CommandResult {
  refusal(2, "{flag}: can't be more than 9223372036854.775807 (see --help)")
}

test "a bad size or cost is refused" with scenarios {
  with_tool(small_trace, () => {
    options = each(
      "",
      "--heap big",
      "--heap=-1",
      "--heap 1K --byte-cost=-1",
      "--heap 1K --fixed-cost 0.0000001",
    )
    answer = run_command("schedule run.trace {options}")
    expect answer.exit_code == 2 and answer.stdout == ""
  })
}

test "a malformed cost is told its form, however large it is" with scenarios {
  with_tool(small_trace, () => {
    cost = each("x", ".", "1,000", "1e0001", "0.0000001", "10000000000000.0000001")
    expect run_command("schedule run.trace --heap 100 --fixed-cost {cost}")
      == malformed_cost_refusal("--fixed-cost")
  })
}

test "a cost that's too large is told the limit" with scenarios {
  with_tool(small_trace, () => {
    flag = each("--fixed-cost", "--byte-cost")
    cost = each("10000000000000", "9223372036854.775808", "+1e13", "9".repeat(60), "1e99999999999")
    expect run_command("schedule run.trace --heap 100 {flag} {cost}") == too_large_refusal(flag)
    expect run_command("schedule run.trace --heap 100 {flag} 9223372036854.775807").exit_code == 0
  })
}

test "the limit that a cost is told is the largest price" with scenarios {
  with_tool(small_trace, () => {
    limit = amounts.cost_text(Int.max_value())
    expect run_command("schedule run.trace --heap 100 --fixed-cost 1e13").stderr
      .contains(" {limit} ")
  })
}

type TypedPlaces = Int where 0 <= it <= 12
type TypedExponent = Int where -12 <= it <= 12

test "a cost is read exactly, or refused for a reason that's true of it" (
  digits: u64,
  places: TypedPlaces,
  exponent: TypedExponent?,
  is_negative: Bool,
) with scenarios {
  with_tool(small_trace, () => {
    var typed = "{digits}".pad_start(places, '0')
    if places > 0 { typed.insert(typed.size - places, ".") }
    if is_negative { typed.insert(0, "-") }
    if exponent is some(power) { typed.add("e{power}") }

    // The cost is `scaled / divisor` millionths.
    shift = 6 - places + (exponent else 0)
    (scaled, divisor) = (i128(digits) * 10.pow(max(shift, 0)), 10.pow(max(-shift, 0)))
    flag = each("--fixed-cost", "--byte-cost")
    answer = run_command("report run.trace --heap 100 {flag}={typed}")
    if scaled % divisor != 0 {
      expect answer == malformed_cost_refusal(flag)
    } else if is_negative and digits > 0 {
      expect answer == refusal(2, "{flag}: can't be negative (see --help)")
    } else if scaled / divisor > Int.max_value() {
      expect answer == too_large_refusal(flag)
    } else {
      unit = if flag == "--fixed-cost" { "collection" } else { "surviving byte" }
      expect answer.stdout.contains(" {amounts.cost_text(scaled / divisor)} per {unit}")
    }
  })
}

test "costs too large to add up are refused" with scenarios {
  with_tool(() => {
    input = "alloc 1 9000000000000000000\npoint a\npoint a\npoint a"
    expect run_command("schedule - --heap 1K --byte-cost 9000000000000", input: input)
      == refusal(2, "the costs are too large to add up exactly, so give them in a larger unit")
  })
}
