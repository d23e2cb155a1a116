// What's printed for people to read.
import parallel
import unicode
import ./advice { UsedLocation }
import ./amounts { cost_text }
import ./collector { Collector, Cost, Overflow }
import ./hints { Hint, Policy }
import ./planner { Plan }
import ./savings { Effect }
import ./study { Study }
import ./thinning
import ./traces { Trace }
import ./triggers { Outcome, Rule }

// With no `chosen` rules, it compares the common ones. `top` limits each table of locations.
pub fn report(
  recorded: Trace,
  collector: Collector,
  plan: Plan,
  chosen: [Rule],
  given_hints: List<Hint>?,
  top: Int,
) -> Text {
  proved require collector.totals_fit(recorded.run.whole)
  proved require plan.is_best(collector, recorded.run.whole)

  // The table of savings is given the right saving for each name, and the rule that it's for.
  claim before recommendations(listed, rule, base, best, _) {
    whole = recorded.run.whole
    best == plan.total
      and base
        == collector.stated_total(whole, rule.schedule_until(collector.heap, whole, whole.end()))
      and listed.size == recorded.locations.size
      and every index, location in listed {
        schedule = savings.schedule_with(Study.of(recorded, collector, rule), index, whole.end())
        location.name == recorded.locations[index]
          and location.saving == base - collector.stated_total(whole, schedule)
      }
  }

  run = recorded.run
  rules = if chosen.is_empty() { triggers.common_rules(collector.heap, run) } else { copy chosen }
  outcomes = parallel.map(rules, rule => rule.simulate(collector, run))
  hinted: List<Outcome> = if given_hints is some(hints) {
    parallel.map(rules, rule => Policy { rule, hints }.simulate(collector, recorded).outcome)
  } else {
    []
  }

  alone = outcomes[0].total
  locations = named_locations(recorded, savings.effects(recorded, collector, rules[0], alone))
  [
    summary(recorded, collector),
    comparison(plan, rules, outcomes, hinted),
    where_it_collects(locations, advice.used_locations(recorded, plan), top),
    recommendations(locations, rules[0], alone, plan.total, top),
  ].join("\n")
}

fn summary(recorded: Trace, collector: Collector) -> Text {
  run = recorded.run
  points = run.point_count().with_noun("point")
  locations = recorded.locations.size.with_noun("location")
  allocated = run.total_allocated().with_noun("byte")
  smallest = thinning.smallest_heap(run).with_commas()
  per_byte = cost_text(collector.byte_price)
  "Run:   {points} at {locations}, {allocated} allocated\n"
    + "Heap:  {collector.heap.with_noun("byte")} (the run needs at least {smallest})\n"
    + "Costs: {per_byte} per surviving byte, {cost_text(collector.fixed_price)} per collection\n"
}

// `hinted` has each rule's outcome with hints, or is empty if there's no hints file.
fn comparison(plan: Plan, rules: [Rule], outcomes: [Outcome], hinted: [Outcome]) -> Text {
  var rows: List<List<Text>> = [
    ["When to collect", "Collections", "Forced", "Cost", "Over best"],
    ["best schedule", plan.schedule.size.with_commas(), "", cost_cell(plan.total)],
  ]
  for index, outcome in outcomes {
    name = rules[index].description()
    rows.push(outcome_row(name, outcome, plan.total))
    if hinted.get(index) is some(with_hints) {
      rows.push(outcome_row("{name}, with hints", with_hints, plan.total))
    }
  }

  table_text(rows)
}

fn outcome_row(name: Str, outcome: Outcome, best: Cost) -> List<Text> {
  [
    name,
    outcome.schedule.size.with_commas(),
    outcome.forced.with_commas(),
    cost_cell(outcome.total),
    excess_cell(outcome.total, best),
  ]
}

data Location { name: Str, saving: Cost, visits: Int }

fn named_locations(recorded: Trace, effects: [Effect]) -> List<Location> {
  claim result.size == effects.size and every index, location in result {
    recorded.locations.get(index) == location.name and location.saving == effects[index].saving
  }

  var locations = List<Location>()
  for index, effect in effects {
    locations.push(Location {
      name: recorded.locations[index],
      saving: effect.saving,
      visits: effect.visits,
    })
  }

  locations
}

fn where_it_collects(locations: [Location], used: [UsedLocation], top: Int) -> Text {
  if used.is_empty() { return "The run fits without any collection.\n" }

  var rows: List<List<Text>> = [["The best schedule collects at", "Visits", "Collections"]]
  for entry in used.first_items(top) {
    location = locations[entry.location]
    rows.push([location.name, location.visits.with_commas(), entry.collections.with_commas()])
  }

  table_text(rows) + left_out(used.size - top)
}

// `alone` is the rule's cost with no explicit collections.
fn recommendations(locations: [Location], rule: Rule, alone: Cost, best: Cost, top: Int) -> Text {
  baseline = "on top of collecting {rule.description()}"
  var useful = locations.filter(location => location.saving > 0)
  if useful.is_empty() {
    return "No location is worth an explicit collection, {baseline}.\n"
  }

  useful.sort_with((first, second) => first.saving > second.saving)
  var rows: List<List<Text>> = [
    ["Worth an explicit collection", "Visits", "Saves", "Cost", "Over best"],
  ]
  for location in useful.first_items(top) {
    rows.push([
      location.name,
      location.visits.with_commas(),
      cost_cell(location.saving),
      cost_cell(alone - location.saving),
      excess_cell(alone - location.saving, best),
    ])
  }

  table_text(rows)
    + left_out(useful.size - top)
    + "Each row is for every visit to that one location, {baseline}.\n"
}

fn table_text(rows: [List<Text>]) -> Text {
  unicode.format_table(rows, [:left, :right, :right, :right, :right])
}

fn left_out(count: Int) -> Text {
  if count > 0 { "and {count.with_commas()} more\n" } else { "" }
}

fn cost_cell(cost: Cost) -> Text { cost_text(cost).with_commas() }

// There's no percentage to give if the best schedule is free.
fn excess_cell(cost: Cost, best: Cost) -> Text {
  if cost == best { return "0%" }
  if best == 0 { return "n/a" }
  percent = 100.0 * F64(cost - best) / F64(best)
  if percent < 0.1 { "<0.1%" } else { "+{percent.to_fixed(1).with_commas()}%" }
}

expect excess_cell(0, 0) == "0%"
expect excess_cell(5, 0) == "n/a"
expect excess_cell(10_001, 10_000) == "<0.1%"
expect excess_cell(100, 3) == "+3,233.3%"

pub fn overflowed(recorded: Trace, collector: Collector, overflow: Overflow) -> Text {
  "the schedule overflows: {overflow_text(recorded, collector, overflow)}"
}

pub fn nothing_fits(recorded: Trace, collector: Collector, stretch: Overflow) -> Text {
  proved require collector.is_first_misfit(recorded.run.whole, stretch)

  "no schedule fits: {overflow_text(recorded, collector, stretch)}. "
    + "The whole run needs --heap {thinning.smallest_heap(recorded.run)}"
}

fn overflow_text(recorded: Trace, collector: Collector, overflow: Overflow) -> Text {
  "the stretch from {position_text(recorded, overflow.last)} to {position_text(recorded, overflow.at)} "
    + "needs {overflow.needed.with_noun("byte")}, and the heap has {collector.heap.with_commas()}"
}

fn position_text(recorded: Trace, at: Int) -> Text {
  if at == 0 { return "the start" }
  if at == recorded.run.end() { return "the end" }
  "point {at} ({recorded.location_of(at)}, trace line {recorded.point(at).line})"
}
