// Works out, for every location at once, what an explicit collection there would save.
//
// Simulating the run again for each location would take points × locations steps. But what a rule
// does after a collection depends only on where that was. So a location costs its own collections,
// plus those that the rule makes between one visit and the next. Most visits are too close together
// for any, and one pass over the points finds the *gaps*, where there may be some.
import parallel
import ./collector { Collector, Cost }
import ./timeline { Timeline }
import ./traces { Trace }
import ./triggers { Rule }

// `saving` is how much less the run costs if it also collects on every visit to the location.
// That's negative if it costs more.
pub data Effect { visits: Int, saving: Cost }

// Returns the effect for each of the trace's locations. `alone` is the run's cost under `rule`.
pub fn effects(recorded: Trace, collector: Collector, rule: Rule, alone: Cost) -> List<Effect> {
  run = recorded.run
  location_count = recorded.locations.size

  // Each part has a tally for every location, so it needs many more points than that.
  part_count = (run.point_count() / (16 * location_count + 1)).clamp(1, 8)
  part_size = run.point_count().ceil_div(part_count)
  parts = parallel.filled_by(part_count, part => {
    first = 1 + part * part_size
    survey(recorded, collector.heap, rule, first, min(first + part_size, run.end()))
  })

  var effects = List<Effect>(), gaps = parts.flat_map(part => copy part.gaps)
  for location in 0..location_count {
    var effect = Effect { visits: 0, saving: alone }, last = 0
    for part in parts {
      tally = part.tallies[location]
      if tally.visits == 0 { continue }
      gaps.push(Gap { location, last, visit: tally.first })
      effect.visits += tally.visits
      effect.saving -= tally.survivors * collector.byte_price
      effect.saving -= i128(tally.visits) * collector.fixed_price
      last = tally.last
    }

    gaps.push(Gap { location, last, visit: run.end() })
    effects.push(effect)
  }

  gaps.sort_by_int(gap => gap.visit)
  var chains = Chains {}
  for gap in gaps {
    effects[gap.location].saving -= chains.cost_in(gap, collector, rule, run)
  }

  effects
}

// From one visit to a location, or the start, until the next visit or the end.
data Gap { location: Int, last: Int, visit: Int }

// A location's visits in one part of the run. If the next comes by the time that `quiet_bytes` have
// been allocated, and by position `quiet_until`, the rule doesn't collect before it.
data Tally {
  survivors: i128 = 0,
  visits: Int = 0,
  first: Int = 0,
  last: Int = 0,
  quiet_bytes: Int = -1,
  quiet_until: Int = 0,
}

data Part { tallies: List<Tally>, gaps: List<Gap> }

const batch_size = 1024

fn survey(recorded: Trace, heap: Int, rule: Rule, first: Int, end: Int) -> Part {
  run = recorded.run
  var tallies = List.filled(recorded.locations.size, Tally {}), gaps = List<Gap>()
  var totals = [0; batch_size], locations = [0; batch_size]
  var era = 0, dead = 0, era_end = 0
  for start in first..end by batch_size {
    count = min(batch_size, end - start)
    run.allocated.read(start, edit totals[..count])
    recorded.visited.read(start - 1, edit locations[..count])
    for index in 0..count {
      (visit, allocated, location) = (start + index, totals[index], locations[index])
      if visit >= era_end {
        era = run.era_at(visit)
        (dead, era_end) = (run.eras[era].dead, run.era_end(era))
      }

      edit tally = tallies[location]
      if allocated > tally.quiet_bytes or visit > tally.quiet_until {
        if tally.visits == 0 {
          tally.first = visit
        } else {
          gaps.push(Gap { location, last: tally.last, visit })
        }
      }

      tally.survivors += allocated - dead
      tally.visits += 1
      tally.last = visit
      tally.quiet_bytes = rule.quiet_bytes(heap, allocated, dead)
      tally.quiet_until = rule.quiet_until(visit)
    }
  }

  Part { tallies, gaps }
}

// Each collection leads to a fixed chain of later ones, and chains soon merge. This remembers the
// parts that have been followed, so that no gap has to follow them again.
type Chains { jumps: Map<Int, Jump> = Map(), path: List<(Int, Cost)> = [] }

// Leads from one collection to a later one. `cost` includes the first, and not the later one.
data Jump { to: Int, cost: Cost }

// Returns the cost of the rule's collections in a gap. The jumps that it takes are pointed straight
// past the gap, which is sound as long as gaps are given in the order in which they end.
fn Chains.cost_in(edit self, gap: Gap, collector: Collector, rule: Rule, run: Timeline) -> Cost {
  var at = rule.next_collection(collector.heap, run, gap.last).at
  var total: Cost = 0
  @path.clear()
  while at < gap.visit {
    jump = @jumps.get(at) else Jump {
      to: rule.next_collection(collector.heap, run, at).at,
      cost: collector.cost_of(run.live(at)),
    }

    @path.push((at, total))
    total += jump.cost
    at = jump.to
  }

  for (from, before) in @path { @jumps[from] = Jump { to: at, cost: total - before } }

  total
}
