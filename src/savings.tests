import random
import ./planner
import ./samples { Small, random_trace, trace_of }
import ./triggers

fn savings(recorded: Trace, collector: Collector, rule: Rule) -> List<Cost> {
  alone = rule.simulate(collector, recorded.run).total
  effects(recorded, collector, rule, alone).map(effect => effect.saving)
}

test "collecting after a death saves, and collecting before it wastes" {
  recorded =
    trace_of("alloc 1 50\npoint before\ndrop 1\npoint after\nalloc 2 40\npoint late\nalloc 3 20")
  expect savings(recorded, Collector { heap: 100, byte_price: 1 }, :full) == [-50, 40, 0]
}

// Runs the program again with the explicit collection in it.
fn total_with(recorded: Trace, collector: Collector, rule: Rule, location: Int) -> Cost {
  run = recorded.run.profile()
  var schedule = List<Int>()
  for point in 1..recorded.run.end() {
    is_explicit = recorded.point(point).location == location
    if is_explicit or rule.collects(collector.heap, run, schedule.last() else 0, point) {
      schedule.push(point)
    }
  }

  collector.replay(run, schedule)
}

test "each saving is what running it again gives" (
  any_rule: Rule,
  seed: u64,
  spare: u8,
  fixed_price: Small,
) {
  // With few locations, the run is surveyed in several parts.
  (point_count, most_locations) = each((120, 12), (300, 3))
  recorded = random_trace(seed, point_count, most_locations)
  heap = planner.smallest_heap(recorded.run.profile()) + spare
  collector = Collector { heap, byte_price: 3, fixed_price }
  for rule in triggers.common_rules(heap, recorded.run) + [any_rule] {
    alone = rule.plain_simulate(collector, recorded.run.profile()).total
    for location, saving in savings(recorded, collector, rule) {
      expect saving == alone - total_with(recorded, collector, rule, location)
    }
  }
}

test "every visit is counted" {
  recorded = trace_of("point a\npoint b\npoint a\n".repeat(1000))
  counted = effects(recorded, Collector { heap: 0, byte_price: 1, fixed_price: 1 }, :full, 0)
  expect counted == [Effect { visits: 2000, saving: -2000 }, Effect { visits: 1000, saving: -1000 }]
}

test "a location that's seldom visited gets the right saving too" (seed: u64) {
  var rng = random.new(seed), text = "alloc 0 5\n"
  for _ in 0..1000 {
    place = if rng.below(200) == 0 { "rare" } else { "common" }
    text.add("alloc 1 {rng.below(10)}\n{"point {place}\n".repeat(rng.below(2))}drop 1\n")
  }

  recorded = trace_of(text)
  collector = Collector { heap: 300, byte_price: 3, fixed_price: 1 }
  alone = Rule.full.plain_simulate(collector, recorded.run.profile()).total
  for location, saving in savings(recorded, collector, :full) {
    expect saving == alone - total_with(recorded, collector, :full, location)
  }
}
