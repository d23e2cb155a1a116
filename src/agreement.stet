// The commands work on a Timeline, and the plain versions look at every point of a Profile.
// Whatever the run, packing it into a timeline and taking the quick way changes no answer.
import ./collector { Collector, Cost, Overflow, is_schedule }
import ./planner { Plan }
import ./profile { Profile }
import ./thinning
import ./timeline { Timeline }
import ./triggers { Outcome, Rule }

pub fn cheapest(collector: Collector, run: Profile) -> Plan fails Overflow {
  proved require collector.totals_fit(run)
  claim same as planner.cheapest

  plan = thinning.cheapest(collector, Timeline.of(run))
  proof if planner.cheapest(collector, run) returns plain {
    planner.preference_has_no_ties(plan.schedule, plain.schedule)
  }

  plan
}

pub fn replay(collector: Collector, run: Profile, schedule: [Int]) -> Cost fails Overflow {
  proved require is_schedule(schedule, run.end()) and collector.totals_fit(run)
  claim same as Collector.replay

  thinning.replay(collector, Timeline.of(run), schedule)
}

pub fn smallest_heap(run: Profile) -> Int {
  claim same as planner.smallest_heap

  thinning.smallest_heap(Timeline.of(run))
}

pub fn can_total(collector: Collector, run: Profile) -> Bool {
  claim same as Collector.can_total

  thinning.can_total(collector, Timeline.of(run))
}

pub fn simulate(rule: Rule, collector: Collector, run: Profile) -> Outcome {
  proved require collector.totals_fit(run)
  claim same as Rule.plain_simulate

  rule.simulate(collector, Timeline.of(run))
}
