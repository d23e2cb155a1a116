// The plain version of hints, which steps through the run with a counter of the bytes in the heap.
import ./collector { Collector }
import ./hints { Cause, Hint, Simulation }
import ./traces { Trace }
import ./triggers { Outcome, Rule }

// Fails if the heap overflows.
pub fn simulate(recorded: Trace, collector: Collector, rule: Rule, given: [Hint]) -> Simulation {
  run = recorded.run.profile()
  var outcome = Outcome {}, causes = List<Cause>(), used = 0
  for at in 1..run.end() {
    used += run.totals[at].allocated - run.totals[at - 1].allocated
    coming = run.totals[at + 1].allocated - run.totals[at].allocated
    here = given.filter(hint => hint.location == recorded.visited.at(at - 1))
    if here.any(hint => 100 * used >= hint.percent * collector.heap) {
      causes.push(:hint)
    } else if rule.fires(collector.heap, run, outcome.schedule.last() else 0, at) {
      causes.push(:rule)
    } else if used + coming > collector.heap {
      causes.push(:forced)
      outcome.forced += 1
    } else {
      continue
    }

    outcome.schedule.push(at)
    used = run.live(at)
  }

  outcome.total = collector.replay(run, outcome.schedule)
  Simulation { outcome, causes }
}
