// Explicit collections that have a condition, and what they do on top of a trigger rule.
import ./collector {
  Collector, Cost, crosses_each_stretch, is_schedule, last_after, none_costs_more,
}
import ./study { Study }
import ./thinning
import ./traces { Trace }
import ./triggers { Outcome, Rule }

part proofs/hints

pub type Fullness = Int where 0 <= it <= 100

// Collects at a visit to `location`, which is an index of the trace's `locations`, if the heap is
// at least `percent` full.
pub data Hint { location: Int, percent: Fullness }

pub type Cause = hint | rule | forced

// Whether the hint asks for a collection at `at`, if the last one was at `last`.
pub spec fn Hint.asks(self, study: Study, last: Int, at: Int) -> Bool {
  0 <= last < at < study.run.end()
    and study.visited.get(at - 1) == @location
    and study.run.occupied(last, at) * 100 >= study.collector.heap * @percent
}

// Why there's a collection at `at`, if there's one, and the last was at `last`.
pub spec fn cause_at(study: Study, hints: [Hint], last: Int, at: Int) -> Cause? {
  opaque

  if any hint in hints { hint.asks(study, last, at) } { return :hint }
  if not study.rule.is_due(study.collector.heap, study.run, last, at) { return none }
  if study.rule.fires(study.collector.heap, study.run, last, at) { :rule } else { :forced }
}

// The collections before position `end`, if the hints and the rule are asked at every point.
pub spec fn hinted_schedule(study: Study, hints: [Hint], end: Int) -> [Int] {
  decreases end

  if end <= 1 { return [] }
  before = hinted_schedule(study, hints, end - 1)
  cause = cause_at(study, hints, last_after(before, before.size), end - 1)
  if cause is none { before } else { before + [end - 1] }
}

// The cost of the whole run.
pub spec fn hinted_total(study: Study, hints: [Hint]) -> Int {
  study.collector.stated_total(study.run, hinted_schedule(study, hints, study.run.end()))
}

spec fn are_causes(study: Study, hints: [Hint], schedule: [Int], causes: [Cause]) -> Bool {
  causes.size == schedule.size and every index, at in schedule {
    cause_at(study, hints, last_after(schedule, index), at) == causes[index]
  }
}

// All that decides when a run collects.
pub data Policy { rule: Rule, hints: List<Hint> = [] }

// There's a cause for each collection.
pub data Simulation { outcome: Outcome, causes: List<Cause> }

pub fn Policy.simulate(self, collector: Collector, recorded: Trace) -> Simulation {
  spec whole = recorded.run.whole
  spec study = Study.of(recorded, collector, @rule)
  proved require collector.totals_fit(whole)
  claim never panics
  claim result.outcome.schedule == hinted_schedule(study, @hints, whole.end())
  claim result.outcome.total == hinted_total(study, @hints)
  claim are_causes(study, @hints, result.outcome.schedule, result.causes)
  claim result.outcome.forced == result.causes.count(cause => cause is :forced)

  (run, heap) = (recorded.run, collector.heap)
  percents = lowest_percents(@hints)
  var schedule = List<Int>(), causes = List<Cause>()
  var total: Cost = 0
  var dead = 0, due = @rule.next_collection(heap, run, 0)
  for at in 1..run.end() {
    spec last = last_after(schedule, schedule.size)

    invariant 0 <= last < at <= due.at and dead == whole.totals[last].dead
    invariant @rule.is_next(heap, whole, last, due.at)
    invariant if due.at < whole.end() { due.is_forced != @rule.fires(heap, whole, last, due.at) }
    invariant schedule == hinted_schedule(study, @hints, at)
    invariant total == collector.stated_total(whole, schedule)
    invariant are_causes(study, @hints, schedule, causes)

    is_hinted = percents.get(recorded.visited.at(at - 1)) is some(percent)
      and is_as_full(run.allocated.at(at) - dead, heap, percent)
    prove is_hinted == any hint in @hints { hint.asks(study, last, at) }
    proof unfold cause_at(study, @hints, last, at)
    if not is_hinted and at < due.at { continue }

    schedule.push(at)
    causes.push(if is_hinted { :hint } else if due.is_forced { :forced } else { :rule })
    proof schedule_fits(study, @hints, at + 1)
    proof none_costs_more(collector, whole, schedule, whole.totals.size)
    total += collector.cost_of(run.live(at))
    dead = run.dead(at)
    due = @rule.next_collection(heap, run, at)
  }

  forced = causes.count(cause => cause is :forced)
  Simulation { outcome: Outcome { schedule, forced, total }, causes }
}

// If any schedule fits, no hints overflow the heap, and `replay` works out just their total.
pub proof fn replays_exactly(policy: Policy, collector: Collector, recorded: Trace, other: [Int]) {
  spec whole = recorded.run.whole

  require collector.totals_fit(whole), collector.fits(whole, other, whole.end())

  spec outcome = policy.simulate(collector, recorded).outcome
  claim collector.fits(whole, outcome.schedule, whole.end())
  claim thinning.replay(collector, recorded.run, outcome.schedule) == outcome.total

  crosses_each_stretch(collector, whole, other, whole.end())
  schedule_fits(Study.of(recorded, collector, policy.rule), policy.hints, whole.end())
}

pub inline fn is_as_full(occupied: Int, heap: Int, percent: Fullness) -> Bool {
  i128(occupied) * 100 >= i128(heap) * percent
}

// For each location that has a hint, how full the heap has to be.
fn lowest_percents(hints: [Hint]) -> Map<Int, Fullness> {
  claim are_lowest(result, hints)

  var percents = Map<Int, Fullness>()
  for hint in hints {
    percents[hint.location] = min(hint.percent, percents.get(hint.location) else hint.percent)
  }

  percents
}
