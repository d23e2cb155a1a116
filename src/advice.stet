// Works out, for every location at once, what an explicit collection there would save.
//
// Simulating the run again for each location would take points × locations steps. But what a rule
// does after a collection depends only on where that was. So a location costs its own collections,
// plus those that the rule makes between one visit and the next. Most visits are too close together
// for any, and one pass over the points finds the *gaps*, where there may be some.
import parallel
import ./collector { Collector, Cost }
import ./profile { ByteCount }
import ./timeline { Timeline }
import ./traces { Trace }
import ./triggers { Rule }

// `saving` is how much less the run costs if it also collects on every visit to the location.
// That's negative if it costs more.
pub data Effect { visits: Int, saving: Cost }

// Returns the effect for each of the trace's locations. `alone` is the run's cost under `rule`.
pub fn effects(recorded: Trace, collector: Collector, rule: Rule, alone: Cost) -> List<Effect> {
  run = recorded.run
  location_count = recorded.locations.size

  // Each part has a tally for every location, so it needs many more points than that.
  part_count = (run.point_count() / (16 * location_count + 1)).clamp(1, 8)
  part_size = run.point_count().ceil_div(part_count)
  parts = parallel.filled_by(part_count, part => {
    first = 1 + part * part_size
    survey(recorded, collector.heap, rule, first, min(first + part_size, run.end()))
  })

  var effects = List<Effect>(), gaps = parts.flat_map(part => copy part.gaps)
  for location in 0..location_count {
    var effect = Effect { visits: 0, saving: alone }
    var latest = Tally { quiet_bytes: rule.quiet_bytes(collector.heap, 0, 0) }
    for part in parts {
      tally = part.tallies[location]
      if tally.visits == 0 { continue }
      first = part.first_visits[location]
      if not latest.is_quiet_until(first, run.allocated.at(first), rule.period()) {
        gaps.push(Gap { location, last: latest.last, visit: first })
      }

      effect.visits += tally.visits
      effect.saving -= tally.survivors * collector.byte_price
      effect.saving -= i128(tally.visits) * collector.fixed_price
      latest = tally
    }

    if not latest.is_quiet_until(run.end(), run.total_allocated(), rule.period()) {
      gaps.push(Gap { location, last: latest.last, visit: run.end() })
    }

    effects.push(effect)
  }

  gaps.sort_by_int(gap => gap.visit)
  var chains = Chains {}
  if gaps.size > run.end() / 32 {
    chains.all = parallel.filled_by(run.end(), at => first_jump(at, collector, rule, run))
  }

  for gap in gaps {
    effects[gap.location].saving -= chains.cost_in(gap, collector, rule, run)
  }

  effects
}

// From one visit to a location, or the start, until the next visit or the end.
data Gap { location: Int, last: Int, visit: Int }

// A location's visits in one part of the run. `quiet_bytes` is the rule's, after the last of them.
data Tally { survivors: i128 = 0, visits: Int = 0, last: Size = 0, quiet_bytes: Int = -1 }

// Whether the rule is sure not to collect between the last visit and position `at`.
inline fn Tally.is_quiet_until(self, at: Size, allocated: Int, period: Int) -> Bool {
  allocated <= @quiet_bytes and at - @last <= period
}

// The lists of tallies and first visits are by location.
data Part { tallies: List<Tally>, first_visits: List<Int>, gaps: List<Gap> = [] }

const batch_size = 1024

fn survey(recorded: Trace, heap: Int, rule: Rule, first: Int, end: Int) -> Part {
  (run, location_count) = (recorded.run, recorded.locations.size)
  var part = Part {
    tallies: List.filled(location_count, Tally {}),
    first_visits: List.filled(location_count, 0),
  }

  var totals = [0; batch_size], locations = [0; batch_size], era = run.era_at(min(first, end))
  for start in first..end by batch_size {
    count = min(batch_size, end - start)
    run.allocated.read(start, edit totals[..count])
    recorded.visited.read(start - 1, edit locations[..count])

    var done = 0
    while done < count {
      if run.era_end(era) <= start + done { era += 1 }
      next = min(run.era_end(era) - start, count)
      dead = run.eras[era].dead
      part.add_visits(start + done, totals[done..next], locations[done..next], dead, heap, rule)
      done = next
    }
  }

  part
}

// The visits are to the points from `first` on, which are all in one era.
fn Part.add_visits(
  edit self,
  first: Size,
  totals: [Int],
  locations: [Int],
  dead: ByteCount,
  heap: Int,
  rule: Rule,
) {
  require locations.size == totals.size

  period = rule.period()
  for index, allocated in totals {
    (visit, location) = (Size(first + index), locations[index])
    edit tally = @tallies[location]
    if not tally.is_quiet_until(visit, allocated, period) {
      if tally.visits == 0 {
        @first_visits[location] = visit
      } else {
        @gaps.push(Gap { location, last: tally.last, visit })
      }
    }

    tally.survivors += allocated - dead
    tally.visits += 1
    tally.last = visit
    tally.quiet_bytes = rule.quiet_bytes(heap, allocated, dead)
  }
}

// Each collection leads to a fixed chain of later ones, and chains soon merge. This remembers the
// parts that have been followed, so that no gap has to follow them again. The jumps are by
// position, in `all` if there are enough gaps to need most of them, and otherwise in `few`.
type Chains { all: List<Jump> = [], few: Map<Int, Jump> = Map(), path: List<(Int, Cost)> = [] }

// Leads from one collection to a later one. `cost` includes the first, and not the later one.
data Jump { to: Int, cost: Cost }

fn first_jump(at: Int, collector: Collector, rule: Rule, run: Timeline) -> Jump {
  Jump {
    to: rule.next_collection(collector.heap, run, at).at,
    cost: collector.cost_of(run.live(at)),
  }
}

// Returns the cost of the rule's collections in a gap. The jumps that it takes are pointed straight
// past the gap, which is sound as long as gaps are given in the order in which they end.
fn Chains.cost_in(edit self, gap: Gap, collector: Collector, rule: Rule, run: Timeline) -> Cost {
  var at = gap.last
  var total: Cost = 0
  @path.clear()
  while at < gap.visit {
    jump = @all.get(at) else @few.get(at) else first_jump(at, collector, rule, run)
    @path.push((at, total))
    total += jump.cost
    at = jump.to
  }

  for (from, before) in @path {
    jump = Jump { to: at, cost: total - before }
    if @all.is_empty() { @few[from] = jump } else { @all[from] = jump }
  }

  total - collector.cost_of(run.live(gap.last))
}
