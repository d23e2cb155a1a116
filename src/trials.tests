import ./hints { Fullness, Hint }
import ./plain_hints
import ./samples { Small, random_trace }
import ./thinning

test "each trial gives what running it again does" (
  any_rule: Rule,
  drawn: [(Small, Fullness); 4],
  seed: u64,
  spare: u8,
  fixed_price: Small,
) {
  recorded = random_trace(seed, 120, 8)
  heap = thinning.smallest_heap(recorded.run) + spare
  collector = Collector { heap, byte_price: 3, fixed_price }
  for rule in triggers.common_rules(heap, recorded.run) + [any_rule] {
    var baseline = Baseline(recorded, collector, rule), added = List<Hint>()
    for (location, percent) in drawn {
      hint = Hint { location, percent }
      added.push(hint)
      expected = plain_hints.simulate(recorded, collector, rule, added).outcome
      visits = visits_to(recorded, location)
      expect baseline.score_with(hint, visits)
        == Score { total: expected.total, collections: expected.schedule.size }
      baseline.add(hint, visits)
    }
  }
}
