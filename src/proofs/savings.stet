// Why a location's visits and gaps add up to the cost of running the program again.
part of savings

spec fn Study.is_on(self, collector: Collector, rule: Rule, run: Timeline) -> Bool {
  @collector == collector and @rule == rule and @run == run.whole
}

spec fn Study.is_of(self, recorded: Trace, heap: Int, rule: Rule) -> Bool {
  @collector.heap == heap
    and @rule == rule
    and @run == recorded.run.whole
    and @visited == recorded.visited.numbers
}

// The cost of the collections before `end`, with an explicit one at the location.
spec fn Study.spent(self, location: Int, end: Int) -> Int {
  opaque

  @collector.stated_total(@run, @schedule_with(location, end))
}

spec fn Study.visits_before(self, location: Int, end: Int) -> Int {
  opaque

  @visited[..min(max(end - 1, 0), @visited.size)].count_of(location)
}

// The location's last visit before `end`, or the start.
spec fn Study.last_visit(self, location: Int, end: Int) -> Int {
  claim 0 <= result < max(end, 1)
  decreases end

  if end <= 1 { return 0 }
  if @visited.get(end - 2) == location { end - 1 } else { @last_visit(location, end - 1) }
}

// The cost of the rule's own collections in `from..end`, if the last one was at `last`.
spec fn Study.rule_cost(self, last: Int, from: Int, end: Int) -> Int {
  decreases end - from

  if from >= end { return 0 }
  if not @rule.is_due(@collector.heap, @run, last, from) { return @rule_cost(last, from + 1, end) }
  @collector.stated_cost(@run, from) + @rule_cost(from, from + 1, end)
}

// The cost of the rule's own collections between the one at `last` and position `end`.
spec fn Study.between(self, last: Int, end: Int) -> Int {
  opaque

  @rule_cost(last, last + 1, end)
}

spec fn Study.is_gap(self, gap: Gap) -> Bool { 0 <= gap.last < gap.visit <= @run.end() }

spec fn Study.are_gaps(self, gaps: [Gap]) -> Bool {
  every gap in gaps { @is_gap(gap) }
}

// The cost of those gaps that are the location's.
spec fn Study.cost_of(self, gaps: [Gap], location: Int) -> Int {
  gaps.sum(gap => if gap.location == location { @between(gap.last, gap.visit) } else { 0 })
}

spec fn Study.gaps_cost_in(self, parts: [Part], location: Int) -> Int {
  parts.sum(part => @cost_of(part.gaps, location))
}

spec fn Study.differ_only_for(self, gaps: [Gap], before: [Gap], location: Int) -> Bool {
  every other: Int {
    other == location or @cost_of(gaps, other) == @cost_of(before, other)
  }
}

spec fn Study.are_charged(self, effects: [Effect], before: [Effect], gaps: [Gap]) -> Bool {
  effects.size == before.size and every location, effect in effects {
    effect.visits == before[location].visits
      and effect.saving == before[location].saving - @cost_of(gaps, location)
  }
}

spec fn Study.has_quiet_bytes(self, tally: Tally) -> Bool {
  @run.totals.get(tally.last) is some(totals)
    and tally.quiet_bytes == @rule.quiet_bytes(@collector.heap, totals.allocated, totals.dead)
}

// Whether the part's tally is right for the location's visits before `end`.
spec fn Study.sums_up(self, part: Part, location: Int, end: Int) -> Bool {
  opaque

  tally = part.tallies.get(location) else return false
  first_visit = part.first_visits.get(location) else return false
  (first, gaps_cost) = (part.first, @cost_of(part.gaps, location))
  if tally.visits != @visits_before(location, end) - @visits_before(location, first) {
    return false
  }

  if tally.visits <= 0 {
    return tally == Tally {}
      and gaps_cost == 0
      and @last_visit(location, end) == @last_visit(location, first)
  }

  visits_cost = tally.survivors * @collector.byte_price + tally.visits * @collector.fixed_price
  0 < first_visit < @run.end()
    and @last_visit(location, first_visit) == @last_visit(location, first)
    and tally.last == @last_visit(location, end)
    and @has_quiet_bytes(tally)
    and @spent(location, tally.last + 1) == @spent(location, first_visit) + visits_cost + gaps_cost
}

// Whether the part has all of its points before `end`.
spec fn Study.has_surveyed(self, part: Part, end: Int) -> Bool {
  @are_gaps(part.gaps)
    and part.first_visits.size == part.tallies.size
    and every location in 0..part.tallies.size { @sums_up(part, location, end) }
}

// Whether the parts follow one another, and cover every point.
spec fn Study.are_parts(self, parts: [Part]) -> Bool {
  parts.size > 0 and parts[parts.size - 1].end == @run.end() and every index, part in parts {
    part.first == (if index == 0 { 1 } else { parts[index - 1].end })
      and @has_surveyed(part, part.end)
  }
}

proof fn joined_gaps_add_up(study: Study, parts: [Part], location: Int) {
  claim study.cost_of(parts.flat_map(part => part.gaps), location)
    == study.gaps_cost_in(parts, location)
  decreases parts.size

  if parts.size > 0 { joined_gaps_add_up(study, parts[..parts.size - 1], location) }
}

proof fn nothing_at_first(study: Study, location: Int) {
  claim study.spent(location, 1) == 0 and study.visits_before(location, 1) == 0
}

proof fn passes_point(study: Study, location: Int, at: Int) {
  require at >= 1

  spec is_visit = study.visited.get(at - 1) == location
  claim study.visits_before(location, at + 1)
    == study.visits_before(location, at) + if is_visit { 1 } else { 0 }
  claim study.last_visit(location, at + 1)
    == if is_visit { at } else { study.last_visit(location, at) }
  claim if is_visit {
    study.spent(location, at + 1)
      == study.spent(location, at) + study.collector.stated_cost(study.run, at)
  }
}

proof fn quiet_is_free(study: Study, last: Int, next: Int, end: Int) {
  require last < next, study.rule.is_quiet(study.collector.heap, study.run, last, next)
  claim study.between(last, end) == study.rule_cost(last, next, end)
  decreases next - last

  if next > last + 1 { quiet_is_free(study, last, next - 1, end) }
}

proof fn last_visit_is_last(study: Study, location: Int, end: Int) {
  spec last = study.last_visit(location, end)
  claim last == 0 or study.visited.get(last - 1) == location
  claim every at in last + 1..end { study.visited.get(at - 1) != location }

  decreases end

  if end > 1 { last_visit_is_last(study, location, end - 1) }
}

// Between visits, only the rule collects.
proof fn rule_acts_alone(study: Study, location: Int, from: Int, end: Int) {
  require 1 <= from <= end, every at in from..end { study.visited.get(at - 1) != location }

  spec before = study.schedule_with(location, from)
  claim study.spent(location, end)
    == study.spent(location, from) + study.rule_cost(last_after(before, before.size), from, end)

  decreases end - from

  if from < end { rule_acts_alone(study, location, from + 1, end) }
}

proof fn crosses_gap(study: Study, location: Int, tally: Tally, end: Size) {
  require 1 <= end <= study.run.end(),
    tally.last == study.last_visit(location, end),
    study.has_quiet_bytes(tally)
  claim study.spent(location, end)
    == study.spent(location, tally.last + 1) + study.between(tally.last, end)
  claim if tally.is_quiet_until(end, study.run.totals[end].allocated, study.rule.period()) {
    study.between(tally.last, end) == 0
  }

  last_visit_is_last(study, location, end)
  rule_acts_alone(study, location, tally.last + 1, end)
  if tally.is_quiet_until(end, study.run.totals[end].allocated, study.rule.period()) {
    quiet_is_free(study, tally.last, end, end)
  }
}

proof fn one_more_visit(study: Study, before: Part, after: Part, location: Int, visit: Size) {
  require 1 <= visit < study.run.end(), study.visited.get(visit - 1) == location
  require study.has_surveyed(before, visit), 0 <= location < before.tallies.size
  require after.first == before.first,
    after.tallies.size == before.tallies.size,
    after.first_visits.size == before.tallies.size
  require study.are_gaps(after.gaps), study.differ_only_for(after.gaps, before.gaps, location)
  require every other in 0..after.tallies.size {
    other == location
      or (after.tallies[other] == before.tallies[other]
        and after.first_visits[other] == before.first_visits[other])
  }

  spec was = before.tallies[location]
  spec now = after.tallies[location]
  spec has_gap = was.visits != 0
    and not was.is_quiet_until(visit, study.run.totals[visit].allocated, study.rule.period())

  require now.visits == was.visits + 1, now.survivors == was.survivors + study.run.live(visit)
  require now.last == visit, study.has_quiet_bytes(now)
  require after.first_visits[location]
    == if was.visits == 0 { visit } else { before.first_visits[location] }
  require study.cost_of(after.gaps, location)
    == study.cost_of(before.gaps, location)
      + if has_gap { study.between(was.last, visit) } else { 0 }

  claim study.has_surveyed(after, visit + 1)

  prove study.sums_up(after, location, visit + 1) by {
    prove study.sums_up(before, location, visit)
    unfold study.sums_up(before, location, visit)
    unfold study.sums_up(after, location, visit + 1)
    passes_point(study, location, visit)
    if was.visits != 0 { crosses_gap(study, location, was, visit) }
  }

  prove every other in 0..after.tallies.size { study.sums_up(after, other, visit + 1) } by {
    if other != location {
      prove study.sums_up(before, other, visit)
      unfold study.sums_up(before, other, visit)
      unfold study.sums_up(after, other, visit + 1)
      passes_point(study, other, visit)
    }
  }
}

// The cost of a collection at `at` and of those that follow from it, before position `end`.
spec fn Study.chain_cost(self, at: Int, end: Int) -> Int {
  if at < end { @collector.stated_cost(@run, at) + @between(at, end) } else { 0 }
}

// Whether a gap that ends at `horizon` or later can skip from one collection to the other.
spec fn Study.leads(self, from: Int, to: Int, cost: Int, horizon: Int) -> Bool {
  opaque

  claim if result { from < to }

  from < to and every end in max(horizon, from + 1)..@run.totals.size {
    @chain_cost(from, end) == cost + @chain_cost(to, end)
  }
}

spec fn Study.is_jump(self, from: Int, jump: Jump, horizon: Int) -> Bool {
  @leads(from, jump.to, jump.cost, horizon)
}

spec fn Study.are_sound(self, all: [Jump], few: Map<Int, Jump>, horizon: Int) -> Bool {
  (every from, jump in all { @is_jump(from, jump, horizon) })
    and every from, jump in few { @is_jump(from, jump, horizon) }
}

proof fn next_is_jump(study: Study, from: Int, jump: Jump) {
  require study.rule.is_next(study.collector.heap, study.run, from, jump.to)
  require jump.cost == study.collector.stated_cost(study.run, from)
  claim study.is_jump(from, jump, 0)

  prove every end in from + 1..study.run.totals.size {
    study.between(from, end) == study.chain_cost(jump.to, end)
  } by {
    quiet_is_free(study, from, jump.to, end)
  }
}

proof fn jumps_stay_sound(
  study: Study,
  all: [Jump],
  few: Map<Int, Jump>,
  horizon: Int,
  later: Int,
) {
  require horizon <= later, study.are_sound(all, few, horizon)
  claim study.are_sound(all, few, later)
}

proof fn jump_covers_gap(study: Study, gap: Gap, to: Int, cost: Int) {
  require study.is_gap(gap), to >= gap.visit, study.leads(gap.last, to, cost, gap.visit)
  claim cost == study.chain_cost(gap.last, gap.visit)
}
