// Explicit collections that have a condition, and what they do on top of a trigger rule.
import ./collector { Collector, Cost, is_schedule, last_after }
import ./profile { ByteCount }
import ./traces { Trace }
import ./triggers { Outcome, Rule }

pub type Fullness = Int where 0 <= it <= 100

// Collects at a visit to `location`, which is an index of the trace's `locations`, if the heap is
// at least `percent` full.
pub data Hint { location: Int, percent: Fullness }

pub type Cause = hint | rule | forced

// Whether the hint asks for a collection at `at`, if the last one was at `last`.
pub spec fn Hint.asks(self, heap: Int, recorded: Trace, last: Int, at: Int) -> Bool {
  0 <= last < at < recorded.run.whole.end()
    and recorded.visited.numbers[at - 1] == @location
    and recorded.run.whole.occupied(last, at) * 100 >= heap * @percent
}

// All that decides when a run collects.
pub data Policy { rule: Rule, hints: List<Hint> = [] }

// Why there's a collection at `at`, if there's one, and the last was at `last`.
pub spec fn Policy.cause(self, heap: ByteCount, recorded: Trace, last: Int, at: Int) -> Cause? {
  if any hint in @hints { hint.asks(heap, recorded, last, at) } { return :hint }
  if not @rule.is_due(heap, recorded.run.whole, last, at) { return none }
  if @rule.fires(heap, recorded.run.whole, last, at) { :rule } else { :forced }
}

// The collections before position `end`, if the hints and the rule are asked at every point.
pub spec fn Policy.schedule_until(self, heap: ByteCount, recorded: Trace, end: Int) -> [Int] {
  decreases end

  if end <= 1 { return [] }
  before = @schedule_until(heap, recorded, end - 1)
  cause = @cause(heap, recorded, last_after(before, before.size), end - 1)
  if cause is none { before } else { before + [end - 1] }
}

// There's a cause for each collection.
pub data Simulation { outcome: Outcome, causes: List<Cause> }

pub fn Policy.simulate(self, collector: Collector, recorded: Trace) -> Simulation {
  spec whole = recorded.run.whole
  proved require collector.totals_fit(whole)
  claim result.outcome.schedule == @schedule_until(collector.heap, recorded, whole.end())
  claim result.outcome.total == collector.stated_total(whole, result.outcome.schedule)

  (run, heap) = (recorded.run, collector.heap)
  percents = lowest_percents(@hints)
  var schedule = List<Int>(), causes = List<Cause>()
  var total: Cost = 0
  var dead = 0, due = @rule.next_collection(heap, run, 0)
  for at in 1..run.end() {
    is_hinted = percents.get(recorded.visited.at(at - 1)) is some(percent)
      and is_as_full(run.allocated.at(at) - dead, heap, percent)
    if not is_hinted and at < due.at { continue }

    schedule.push(at)
    causes.push(if is_hinted { :hint } else if due.is_forced { :forced } else { :rule })
    total += collector.cost_of(run.live(at))
    dead = run.dead(at)
    due = @rule.next_collection(heap, run, at)
  }

  forced = causes.count(cause => cause is :forced)
  Simulation { outcome: Outcome { schedule, forced, total }, causes }
}

pub inline fn is_as_full(occupied: Int, heap: Int, percent: Fullness) -> Bool {
  i128(occupied) * 100 >= i128(heap) * percent
}

// For each location that has a hint, how full the heap has to be.
fn lowest_percents(hints: [Hint]) -> Map<Int, Fullness> {
  var percents = Map<Int, Fullness>()
  for hint in hints {
    percents[hint.location] = min(hint.percent, percents.get(hint.location) else hint.percent)
  }

  percents
}
