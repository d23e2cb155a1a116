import ./plain_hints
import ./samples { Small, random_trace, trace_of }
import ./thinning

fn collects_with(occupied: Int, heap: Int, percent: Fullness) -> Bool {
  policy = Policy { rule: :full, hints: [Hint { location: 0, percent }] }
  recorded = trace_of("alloc 1 {occupied}\npoint a")
  policy.simulate(Collector { heap, byte_price: 1 }, recorded).causes == [:hint]
}

test "a hint's percent is compared exactly" {
  expect collects_with(80, 100, 80) and not collects_with(79, 100, 80)
  expect collects_with(81, 101, 80) and not collects_with(80, 101, 80)
  expect collects_with(0, 100, 0) and collects_with(0, 0, 100)

  most = Int.max_value()
  expect collects_with(most, most, 100) and not collects_with(most - 1, most, 100)
  expect collects_with(most / 2 + 1, most, 50) and not collects_with(most / 2, most, 50)
}

test "a hint outranks the rule as a cause, and the rule counts from its collection" {
  recorded = trace_of("point a\npoint b\npoint b\npoint a\npoint a\npoint a")
  policy = Policy { rule: :points(2), hints: [Hint { location: 1, percent: 0 }] }
  expect policy.simulate(Collector { heap: 9, byte_price: 1, fixed_price: 1 }, recorded)
    == Simulation {
      outcome: Outcome { schedule: [2, 3, 5], total: 3 },
      causes: [:hint, :hint, :rule],
    }
}

test "any hints collect as the plain version does, and never overflow" (
  any_rule: Rule,
  drawn: List<(Small, Fullness)>,
  seed: u64,
  spare: u8,
  fixed_price: Small,
) {
  recorded = random_trace(seed, 120, 8)
  collector = Collector {
    heap: thinning.smallest_heap(recorded.run) + spare,
    byte_price: 3,
    fixed_price,
  }

  hints = drawn.map(((location, percent)) => Hint { location, percent })
  for rule in triggers.common_rules(collector.heap, recorded.run) + [any_rule] {
    expect Policy { rule, hints }.simulate(collector, recorded)
      == plain_hints.simulate(recorded, collector, rule, hints)
    expect Policy { rule }.simulate(collector, recorded).outcome
      == rule.simulate(collector, recorded.run)
  }
}
