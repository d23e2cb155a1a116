import ./planner
import ./samples { Small, random_run, run_of }

test "each rule collects where it should" {
  // Each stretch allocates 20 bytes, and the first 40 stay live.
  var stretches: List<(Int, Int)> = [(20, 0), (20, 0)]
  stretches.grow_by(8, (20, 20))
  collector = Collector { heap: 120, byte_price: 1 }
  cases: List<(Rule, Outcome)> = [
    (:full, Outcome { schedule: [6], forced: 1, total: 40 }),
    (:occupancy(75), Outcome { schedule: [5, 8], total: 80 }),
    (:occupancy(100), Outcome { schedule: [6], total: 40 }),
    (:growth(100), Outcome { schedule: [1, 2, 4, 6, 8], total: 180 }),
    (:bytes(60), Outcome { schedule: [3, 6, 9], total: 120 }),
    (:points(5), Outcome { schedule: [5, 9], forced: 1, total: 80 }),
  ]
  for (rule, outcome) in cases {
    expect rule.simulate(collector, Timeline.of(run_of(stretches))) == outcome
  }
}

test "the growth rule waits for a sixteenth of the heap" {
  run = Timeline.of(run_of(List.filled(7, (10, 10))))
  expect Rule.growth(100).simulate(Collector { heap: 480, byte_price: 1 }, run).schedule == [3, 6]
}

test "just under a sixteenth isn't enough for the growth rule" {
  run = Timeline.of(run_of([(6, 0), (1, 0), (0, 0)]))
  expect Rule.growth(100).simulate(Collector { heap: 100, byte_price: 1 }, run).schedule == [2]
}

test "the common rules suit the heap and the run, even an empty one" {
  expect "{common_rules(2048, Timeline.of(run_of(List.filled(100, (128, 0)))))}"
    == "[full, occupancy:75, growth:100, bytes:1K, points:8]"
  expect common_rules(0, Timeline.of(run_of([(0, 0)]))).size == 5
}

test "no rule overflows or beats the best schedule" (
  rule: Rule,
  seed: u64,
  spare: u8,
  fixed_price: Small,
) {
  run = random_run(seed, 100)
  collector = Collector { heap: planner.smallest_heap(run) + spare, byte_price: 2, fixed_price }
  outcome = rule.simulate(collector, Timeline.of(run))
  expect collector.replay(run, outcome.schedule) == outcome.total
  expect outcome.total >= planner.cheapest(collector, run).total
}

test "going from one collection to the next gives what asking at every point does" (
  any_rule: Rule,
  seed: u64,
  heap: u8,
) {
  run = random_run(seed, 100)
  collector = Collector { heap, byte_price: 2, fixed_price: 1 }
  for rule in common_rules(heap, Timeline.of(run)) + [any_rule] {
    expect rule.simulate(collector, Timeline.of(run)) == rule.plain_simulate(collector, run)
  }
}

test "a printed rule reads back" (rule: Rule) { expect Rule.read("{rule}") == rule }

test "a rule that makes no sense is refused" {
  expect Rule.read(each("", "full:1", "growth", "occupancy:101", "bytes:0", "points:-1")) is none
}
