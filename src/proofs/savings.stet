// Why a location's visits and gaps add up to the cost of running the program again.
part of savings

spec fn is_study_on(study: Study, collector: Collector, rule: Rule, run: Timeline) -> Bool {
  study.collector == collector and study.rule == rule and study.run == run.whole
}

spec fn is_study_of(study: Study, recorded: Trace, heap: Int, rule: Rule) -> Bool {
  study.collector.heap == heap
    and study.rule == rule
    and study.run == recorded.run.whole
    and study.visited == recorded.visited.numbers
}

// The cost of the collections before `end`, with an explicit one at the location.
spec fn spent(study: Study, location: Int, end: Int) -> Int {
  opaque

  study.collector.stated_total(study.run, schedule_with(study, location, end))
}

spec fn visits_before(study: Study, location: Int, end: Int) -> Int {
  opaque

  study.visited[..min(max(end - 1, 0), study.visited.size)].count_of(location)
}

// The location's last visit before `end`, or the start.
spec fn last_visit(study: Study, location: Int, end: Int) -> Int {
  claim 0 <= result < max(end, 1)
  decreases end

  if end <= 1 { return 0 }
  if study.visited.get(end - 2) == location {
    end - 1
  } else {
    last_visit(study, location, end - 1)
  }
}

// The cost of the rule's own collections in `from..end`, if the last one was at `last`.
spec fn rule_cost(study: Study, last: Int, from: Int, end: Int) -> Int {
  decreases end - from

  if from >= end { return 0 }
  if not study.rule.is_due(study.collector.heap, study.run, last, from) {
    return rule_cost(study, last, from + 1, end)
  }

  study.collector.stated_cost(study.run, from) + rule_cost(study, from, from + 1, end)
}

// The cost of the rule's own collections between the one at `last` and position `end`.
spec fn between(study: Study, last: Int, end: Int) -> Int {
  opaque

  rule_cost(study, last, last + 1, end)
}

spec fn is_gap(study: Study, gap: Gap) -> Bool { 0 <= gap.last < gap.visit <= study.run.end() }

spec fn are_gaps(study: Study, gaps: [Gap]) -> Bool {
  every gap in gaps { is_gap(study, gap) }
}

// The cost of those gaps that are the location's.
spec fn cost_of_gaps(study: Study, gaps: [Gap], location: Int) -> Int {
  gaps.sum(gap => if gap.location == location { between(study, gap.last, gap.visit) } else { 0 })
}

spec fn gaps_cost_in(study: Study, parts: [Part], location: Int) -> Int {
  parts.sum(part => cost_of_gaps(study, part.gaps, location))
}

spec fn differ_only_for(study: Study, gaps: [Gap], before: [Gap], location: Int) -> Bool {
  every other: Int {
    other == location or cost_of_gaps(study, gaps, other) == cost_of_gaps(study, before, other)
  }
}

spec fn are_charged(study: Study, effects: [Effect], before: [Effect], gaps: [Gap]) -> Bool {
  effects.size == before.size and every location, effect in effects {
    effect.visits == before[location].visits
      and effect.saving == before[location].saving - cost_of_gaps(study, gaps, location)
  }
}

spec fn has_quiet_bytes(study: Study, tally: Tally) -> Bool {
  study.run.totals.get(tally.last) is some(totals)
    and tally.quiet_bytes
      == study.rule.quiet_bytes(study.collector.heap, totals.allocated, totals.dead)
}

// Whether the part's tally is right for the location's visits before `end`.
spec fn sums_up(study: Study, part: Part, location: Int, end: Int) -> Bool {
  opaque

  tally = part.tallies.get(location) else return false
  first_visit = part.first_visits.get(location) else return false
  (first, gaps_cost) = (part.first, cost_of_gaps(study, part.gaps, location))
  if tally.visits != visits_before(study, location, end) - visits_before(study, location, first) {
    return false
  }

  if tally.visits <= 0 {
    return tally == Tally {}
      and gaps_cost == 0
      and last_visit(study, location, end) == last_visit(study, location, first)
  }

  visits_cost =
    tally.survivors * study.collector.byte_price + tally.visits * study.collector.fixed_price
  0 < first_visit < study.run.end()
    and last_visit(study, location, first_visit) == last_visit(study, location, first)
    and tally.last == last_visit(study, location, end)
    and has_quiet_bytes(study, tally)
    and spent(study, location, tally.last + 1)
      == spent(study, location, first_visit) + visits_cost + gaps_cost
}

// Whether the part has all of its points before `end`.
spec fn has_surveyed(study: Study, part: Part, end: Int) -> Bool {
  are_gaps(study, part.gaps)
    and part.first_visits.size == part.tallies.size
    and every location in 0..part.tallies.size { sums_up(study, part, location, end) }
}

// Whether the parts follow one another, and cover every point.
spec fn are_parts(study: Study, parts: [Part]) -> Bool {
  parts.size > 0 and parts[parts.size - 1].end == study.run.end() and every index, part in parts {
    part.first == (if index == 0 { 1 } else { parts[index - 1].end })
      and has_surveyed(study, part, part.end)
  }
}

proof fn joined_gaps_add_up(study: Study, parts: [Part], location: Int) {
  claim cost_of_gaps(study, parts.flat_map(part => part.gaps), location)
    == gaps_cost_in(study, parts, location)
  decreases parts.size

  if parts.size > 0 { joined_gaps_add_up(study, parts[..parts.size - 1], location) }
}

proof fn passes_point(study: Study, location: Int, at: Int) {
  require at >= 1

  spec is_visit = study.visited.get(at - 1) == location
  claim visits_before(study, location, at + 1)
    == visits_before(study, location, at) + if is_visit { 1 } else { 0 }
  claim last_visit(study, location, at + 1)
    == if is_visit { at } else { last_visit(study, location, at) }
  claim if is_visit {
    spent(study, location, at + 1)
      == spent(study, location, at) + study.collector.stated_cost(study.run, at)
  }
}

proof fn quiet_is_free(study: Study, last: Int, next: Int, end: Int) {
  require last < next, study.rule.is_quiet(study.collector.heap, study.run, last, next)
  claim between(study, last, end) == rule_cost(study, last, next, end)
  decreases next - last

  if next > last + 1 { quiet_is_free(study, last, next - 1, end) }
}

proof fn last_visit_is_last(study: Study, location: Int, end: Int) {
  spec last = last_visit(study, location, end)
  claim last == 0 or study.visited.get(last - 1) == location
  claim every at in last + 1..end { study.visited.get(at - 1) != location }

  decreases end

  if end > 1 { last_visit_is_last(study, location, end - 1) }
}

// Between visits, only the rule collects.
proof fn rule_acts_alone(study: Study, location: Int, from: Int, end: Int) {
  require 1 <= from <= end, every at in from..end { study.visited.get(at - 1) != location }

  spec before = schedule_with(study, location, from)
  claim spent(study, location, end)
    == spent(study, location, from) + rule_cost(study, last_after(before, before.size), from, end)

  decreases end - from

  if from < end { rule_acts_alone(study, location, from + 1, end) }
}

proof fn crosses_gap(study: Study, location: Int, tally: Tally, end: Size) {
  require 1 <= end <= study.run.end(),
    tally.last == last_visit(study, location, end),
    has_quiet_bytes(study, tally)
  claim spent(study, location, end)
    == spent(study, location, tally.last + 1) + between(study, tally.last, end)
  claim if tally.is_quiet_until(end, study.run.totals[end].allocated, study.rule.period()) {
    between(study, tally.last, end) == 0
  }

  last_visit_is_last(study, location, end)
  rule_acts_alone(study, location, tally.last + 1, end)
  if tally.is_quiet_until(end, study.run.totals[end].allocated, study.rule.period()) {
    quiet_is_free(study, tally.last, end, end)
  }
}

proof fn one_more_visit(study: Study, before: Part, after: Part, location: Int, visit: Size) {
  require 1 <= visit < study.run.end(), study.visited.get(visit - 1) == location
  require has_surveyed(study, before, visit), 0 <= location < before.tallies.size
  require after.first == before.first,
    after.tallies.size == before.tallies.size,
    after.first_visits.size == before.tallies.size
  require are_gaps(study, after.gaps), differ_only_for(study, after.gaps, before.gaps, location)
  require every other in 0..after.tallies.size {
    other == location
      or (after.tallies[other] == before.tallies[other]
        and after.first_visits[other] == before.first_visits[other])
  }

  spec was = before.tallies[location]
  spec now = after.tallies[location]
  spec has_gap = was.visits != 0
    and not was.is_quiet_until(visit, study.run.totals[visit].allocated, study.rule.period())

  require now.visits == was.visits + 1, now.survivors == was.survivors + study.run.live(visit)
  require now.last == visit, has_quiet_bytes(study, now)
  require after.first_visits[location]
    == if was.visits == 0 { visit } else { before.first_visits[location] }
  require cost_of_gaps(study, after.gaps, location)
    == cost_of_gaps(study, before.gaps, location)
      + if has_gap { between(study, was.last, visit) } else { 0 }

  claim has_surveyed(study, after, visit + 1)

  prove sums_up(study, after, location, visit + 1) by {
    prove sums_up(study, before, location, visit)
    passes_point(study, location, visit)
    if was.visits != 0 { crosses_gap(study, location, was, visit) }
  }

  prove every other in 0..after.tallies.size { sums_up(study, after, other, visit + 1) } by {
    if other != location {
      prove sums_up(study, before, other, visit)
      unfold sums_up(study, before, other, visit)
      unfold sums_up(study, after, other, visit + 1)
    }
  }
}

// The cost of a collection at `at` and of those that follow from it, before position `end`.
spec fn chain_cost(study: Study, at: Int, end: Int) -> Int {
  if at < end {
    study.collector.stated_cost(study.run, at) + between(study, at, end)
  } else {
    0
  }
}

// Whether a gap that ends at `horizon` or later can skip from one collection to the other.
spec fn leads(study: Study, from: Int, to: Int, cost: Int, horizon: Int) -> Bool {
  opaque

  claim if result { from < to }

  from < to and every end in max(horizon, from + 1)..study.run.totals.size {
    chain_cost(study, from, end) == cost + chain_cost(study, to, end)
  }
}

spec fn is_jump(study: Study, from: Int, jump: Jump, horizon: Int) -> Bool {
  leads(study, from, jump.to, jump.cost, horizon)
}

spec fn are_sound(study: Study, all: [Jump], few: Map<Int, Jump>, horizon: Int) -> Bool {
  (every from, jump in all { is_jump(study, from, jump, horizon) })
    and every from, jump in few { is_jump(study, from, jump, horizon) }
}

proof fn next_is_jump(study: Study, from: Int, jump: Jump) {
  require study.rule.is_next(study.collector.heap, study.run, from, jump.to)
  require jump.cost == study.collector.stated_cost(study.run, from)
  claim is_jump(study, from, jump, 0)

  prove every end in from + 1..study.run.totals.size {
    between(study, from, end) == chain_cost(study, jump.to, end)
  } by {
    quiet_is_free(study, from, jump.to, end)
  }
}

proof fn jumps_stay_sound(
  study: Study,
  all: [Jump],
  few: Map<Int, Jump>,
  horizon: Int,
  later: Int,
) {
  require horizon <= later, are_sound(study, all, few, horizon)
  claim are_sound(study, all, few, later)
}

proof fn jump_covers_gap(study: Study, gap: Gap, to: Int, cost: Int) {
  require is_gap(study, gap), to >= gap.visit, leads(study, gap.last, to, cost, gap.visit)
  claim cost == chain_cost(study, gap.last, gap.visit)
}
