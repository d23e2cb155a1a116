// Works out, for every location at once, what an explicit collection there would save.
//
// Simulating the run again for each location would take points × locations steps. But what a rule
// does after a collection depends only on where that was. So a location costs its own collections,
// plus those that the rule makes between one visit and the next. Most visits are too close together
// for any, and one pass over the points finds the *gaps*, where there may be some.
import parallel
import ./collector { Collector, Cost, last_after }
import ./profile { ByteCount }
import ./study { Study }
import ./timeline { Timeline }
import ./traces { Trace }
import ./triggers { Rule }

part proofs/savings

// `saving` is how much less the run costs if it also collects on every visit to the location.
// That's negative if it costs more.
pub data Effect { visits: Int, saving: Cost }

// Runs the program again with an explicit collection at the location, and returns all of the
// collections before position `end`.
pub spec fn schedule_with(study: Study, location: Int, end: Int) -> [Int] {
  decreases end

  if end <= 1 { return [] }
  (before, at) = (schedule_with(study, location, end - 1), end - 1)
  is_due = study.rule.is_due(study.collector.heap, study.run, last_after(before, before.size), at)
  if study.visited.get(at - 1) == location or is_due { before + [at] } else { before }
}

// Returns the effect for each of the trace's locations. `alone` is the run's cost under `rule`.
pub fn effects(recorded: Trace, collector: Collector, rule: Rule, alone: Cost) -> List<Effect> {
  spec whole = recorded.run.whole
  proved require alone
    == collector.stated_total(whole, rule.schedule_until(collector.heap, whole, whole.end()))
  claim result.size == recorded.locations.size
  claim every location, effect in result {
    schedule = schedule_with(Study.of(recorded, collector, rule), location, whole.end())
    effect.saving == alone - collector.stated_total(whole, schedule)
  }

  claim every location, effect in result {
    effect.visits == recorded.visited.numbers.count_of(location)
  }

  study: ProofOnly<Study> = proof_only(Study.of(recorded, collector, rule))
  run = recorded.run
  parts = survey_in_parts(recorded, collector.heap, rule, study)
  var effects = List<Effect>(), gaps = parts.flat_map(part => copy part.gaps)
  prove every location: Int {
    cost_of_gaps(study, gaps, location) == gaps_cost_in(study, parts, location)
  } by {
    joined_gaps_add_up(study, parts, location)
  }

  for location in 0..recorded.locations.size {
    invariant effects.size == location and are_gaps(study, gaps)
    invariant every done, effect in effects {
      effect.visits == visits_before(study, done, whole.end())
        and effect.saving - cost_of_gaps(study, gaps, done)
          == alone - spent(study, done, whole.end())
    }

    invariant every later in location..recorded.locations.size {
      cost_of_gaps(study, gaps, later) == gaps_cost_in(study, parts, later)
    }

    (visits, cost) = join_parts(parts, location, collector, rule, run, edit gaps, study)
    effects.push(Effect { visits, saving: alone - cost })
  }

  charge_for_gaps(edit effects, gaps, collector, rule, run, study)
  prove every location in 0..effects.size {
    effects[location].saving
        == alone - collector.stated_total(whole, schedule_with(study, location, whole.end()))
      and effects[location].visits == recorded.visited.numbers.count_of(location)
  } by {
    unfold spent(study, location, whole.end())
    unfold visits_before(study, location, whole.end())
  }

  effects
}

fn survey_in_parts(
  recorded: Trace,
  heap: ByteCount,
  rule: Rule,
  study: ProofOnly<Study>,
) -> List<Part> {
  proved require is_study_of(study, recorded, heap, rule)
  claim are_parts(study, result)

  // Each part has a tally for every location, so it needs many more points than that.
  point_count = recorded.run.point_count()
  part_count = (point_count / (16 * recorded.locations.size + 1)).clamp(1, 8)
  part_size = point_count.ceil_div(part_count)
  bounds = List.filled_by(part_count + 1, part => 1 + min(part * part_size, point_count))
  prove bounds[0] == 1 and bounds[part_count] == study.run.end()
  prove every part in 0..part_count { 1 <= bounds[part] <= bounds[part + 1] <= study.run.end() }
  parallel.filled_by(
    part_count,
    part => survey(recorded, heap, rule, bounds[part], bounds[part + 1], study),
  )
}

// Returns a location's visits, and the cost of collecting at them. Adds its gaps that aren't within
// one part.
inline fn join_parts(
  parts: [Part],
  location: Size,
  collector: Collector,
  rule: Rule,
  run: Timeline,
  edit gaps: List<Gap>,
  study: ProofOnly<Study>,
) -> (Int, Cost) {
  proved require is_study_on(study, collector, rule, run)
    and are_parts(study, parts)
    and are_gaps(study, gaps)
  claim result.0 == visits_before(study, location, study.run.end())
  claim result.1 + gaps_cost_in(study, parts, location) + cost_of_gaps(study, gaps, location)
    == spent(study, location, study.run.end()) + cost_of_gaps(study, old gaps, location)
  claim are_gaps(study, gaps) and differ_only_for(study, gaps, old gaps, location)

  var visits = 0
  var cost: Cost = 0
  var latest = Tally { quiet_bytes: rule.quiet_bytes(collector.heap, 0, 0) }
  for index, part in parts {
    spec reached = if index == 0 { 1 } else { parts[index - 1].end }

    // The gaps that are added here change no other location's cost.
    invariant are_gaps(study, gaps) and differ_only_for(study, gaps, old gaps, location)
    invariant visits == visits_before(study, location, reached)
    invariant latest.last == last_visit(study, location, reached) and has_quiet_bytes(study, latest)
    invariant cost
        + gaps_cost_in(study, parts[..index], location)
        + cost_of_gaps(study, gaps, location)
      == spent(study, location, latest.last + 1) + cost_of_gaps(study, old gaps, location)

    tally = part.tallies[location]
    first = part.first_visits[location]
    prove sums_up(study, part, location, part.end)
    if tally.visits == 0 { continue }
    proof crosses_gap(study, location, latest, first)
    if not latest.is_quiet_until(first, run.allocated.at(first), rule.period()) {
      add_gap(edit gaps, Gap { location, last: latest.last, visit: first }, study)
    }

    visits += tally.visits
    cost += tally.survivors * collector.byte_price + i128(tally.visits) * collector.fixed_price
    latest = tally
  }

  proof crosses_gap(study, location, latest, study.run.end())
  if not latest.is_quiet_until(run.end(), run.total_allocated(), rule.period()) {
    add_gap(edit gaps, Gap { location, last: latest.last, visit: run.end() }, study)
  }

  (visits, cost)
}

inline fn add_gap(edit gaps: List<Gap>, gap: Gap, study: ProofOnly<Study>) {
  proved require are_gaps(study, gaps) and is_gap(study, gap)
  claim are_gaps(study, gaps) and differ_only_for(study, gaps, old gaps, gap.location)
  claim cost_of_gaps(study, gaps, gap.location)
    == cost_of_gaps(study, old gaps, gap.location) + between(study, gap.last, gap.visit)

  gaps.push(gap)
}

// Takes the cost of the rule's collections in each gap off its location's saving.
fn charge_for_gaps(
  edit effects: [Effect],
  take gaps: List<Gap>,
  collector: Collector,
  rule: Rule,
  run: Timeline,
  study: ProofOnly<Study>,
) {
  proved require is_study_on(study, collector, rule, run) and are_gaps(study, gaps)
  claim are_charged(study, effects, old effects, gaps)

  var sorted = gaps
  sorted.sort_by_int(gap => gap.visit)
  var chains = Chains {}
  if sorted.size > run.end() / 32 {
    chains.all = parallel.filled_by(run.end(), at => first_jump(at, collector, rule, run, study))
  }

  for index, gap in sorted {
    invariant are_charged(study, effects, old effects, sorted[..index])

    spec horizon = if index == 0 { 0 } else { sorted[index - 1].visit }
    proof jumps_stay_sound(study, chains.all, chains.few, horizon, gap.visit)
    effects[gap.location].saving -= chains.cost_in(gap, collector, rule, run, study)
  }
}

// From one visit to a location, or the start, until the next visit or the end.
data Gap { location: Int, last: Int, visit: Int }

// A location's visits in one part of the run. `quiet_bytes` is the rule's, after the last of them.
data Tally { survivors: i128 = 0, visits: Int = 0, last: Size = 0, quiet_bytes: Int = -1 }

// Whether the rule is sure not to collect between the last visit and position `at`.
inline fn Tally.is_quiet_until(self, at: Size, allocated: Int, period: Int) -> Bool {
  allocated <= @quiet_bytes and at - @last <= period
}

// The points in `first..end`. The lists of tallies and first visits are by location.
data Part {
  first: Int,
  end: Int,
  tallies: List<Tally>,
  first_visits: List<Int>,
  gaps: List<Gap> = [],
}

const batch_size = 1024

fn survey(
  recorded: Trace,
  heap: ByteCount,
  rule: Rule,
  first: Int,
  end: Int,
  study: ProofOnly<Study>,
) -> Part {
  proved require is_study_of(study, recorded, heap, rule) and 1 <= first <= end <= study.run.end()
  claim result.first == first and result.end == end and has_surveyed(study, result, end)

  (run, location_count) = (recorded.run, recorded.locations.size)
  var part = Part {
    first,
    end,
    tallies: List.filled(location_count, Tally {}),
    first_visits: List.filled(location_count, 0),
  }

  var totals = [0; batch_size], locations = [0; batch_size], era = run.era_at(first)
  var start = first
  while start < end {
    invariant 0 <= era < run.eras.size and run.eras[era].first <= start <= run.era_end(era)

    count = min(batch_size, end - start)
    run.allocated.read(start, edit totals[..count])
    recorded.visited.read(start - 1, edit locations[..count])

    var done = 0
    while done < count {
      invariant 0 <= era < run.eras.size and run.eras[era].first <= start + done <= run.era_end(era)

      if run.era_end(era) <= start + done { era += 1 }
      next = min(run.era_end(era) - start, count)
      dead = run.eras[era].dead

      part.add_visits(
        start + done,
        totals[done..next],
        locations[done..next],
        dead,
        heap,
        rule,
        study,
      )
      done = next
    }

    start += count
  }

  part
}

// The visits are to the points from `first` on, which are all in one era.
fn Part.add_visits(
  edit self,
  first: Size,
  totals: [Int],
  locations: [Int],
  dead: ByteCount,
  heap: ByteCount,
  rule: Rule,
  study: ProofOnly<Study>,
) {
  require locations.size == totals.size
  proved require heap == study.collector.heap and rule == study.rule
  proved require 1 <= first
    and first + totals.size <= study.run.end()
    and has_surveyed(study, self, first)
  proved require every index in 0..totals.size {
    study.run.totals[first + index].allocated == totals[index]
      and study.run.totals[first + index].dead == dead
      and study.visited.get(first + index - 1) == locations[index]
  }

  claim @first == old @first and @end == old @end and has_surveyed(study, self, first + totals.size)

  period = rule.period()
  for index, allocated in totals {
    invariant @first == old @first and @end == old @end and has_surveyed(study, self, first + index)

    spec before = self
    (visit, location) = (Size(first + index), locations[index])
    edit tally = @tallies[location]
    prove sums_up(study, before, location, visit)
    if not tally.is_quiet_until(visit, allocated, period) {
      if tally.visits == 0 {
        @first_visits[location] = visit
      } else {
        add_gap(edit @gaps, Gap { location, last: tally.last, visit }, study)
      }
    }

    tally.survivors += allocated - dead
    tally.visits += 1
    tally.last = visit
    tally.quiet_bytes = rule.quiet_bytes(heap, allocated, dead)
    proof one_more_visit(study, before, self, location, visit)
  }
}

// Each collection leads to a fixed chain of later ones, and chains soon merge. This remembers the
// parts that have been followed, so that no gap has to follow them again. The jumps are by
// position, in `all` if there are enough gaps to need most of them, and otherwise in `few`.
type Chains { all: List<Jump> = [], few: Map<Int, Jump> = Map(), path: List<(Int, Cost)> = [] }

// Leads from one collection to a later one. `cost` includes the first, and not the later one.
data Jump { to: Int, cost: Cost }

fn first_jump(
  at: Int,
  collector: Collector,
  rule: Rule,
  run: Timeline,
  study: ProofOnly<Study>,
) -> Jump {
  proved require is_study_on(study, collector, rule, run)
  claim is_jump(study, at, result, 0)

  jump = Jump {
    to: rule.next_collection(collector.heap, run, at).at,
    cost: collector.cost_of(run.live(at)),
  }

  proof next_is_jump(study, at, jump)
  jump
}

// Returns the cost of the rule's collections in a gap. The jumps that it takes are pointed straight
// past the gap, which is sound as long as gaps are given in the order in which they end.
fn Chains.cost_in(
  edit self,
  gap: Gap,
  collector: Collector,
  rule: Rule,
  run: Timeline,
  study: ProofOnly<Study>,
) -> Cost {
  proved require is_study_on(study, collector, rule, run) and is_gap(study, gap)
  proved require are_sound(study, @all, @few, gap.visit)
  claim are_sound(study, @all, @few, gap.visit)
  claim result == between(study, gap.last, gap.visit)

  var at = gap.last
  var total: Cost = 0
  @path.clear()
  while at < gap.visit {
    invariant gap.last <= at
      and (if @path.is_empty() { at == gap.last and total == 0 } else { @path[0] == (gap.last, 0) })
    invariant every step in @path { leads(study, step.0, at, total - step.1, gap.visit) }

    jump = @all.get(at) else @few.get(at) else first_jump(at, collector, rule, run, study)

    @path.push((at, total))
    total += jump.cost
    at = jump.to
  }

  proof jump_covers_gap(study, gap, at, total)
  for (from, before) in @path {
    jump = Jump { to: at, cost: total - before }
    if @all.is_empty() { @few[from] = jump } else { @all[from] = jump }
  }

  total - collector.cost_of(run.live(gap.last))
}
