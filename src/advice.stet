// Works out, for every location at once, what an explicit collection there would save.
//
// Simulating the run again for each location would take points × locations steps. But what a rule
// does after a collection depends only on where that was, so each position has a fixed chain of
// later collections, whose cost is worked out once. An explicit collection leaves the chain that
// the run was on and starts its own, and saves the difference between the two.
import ./collector { Collector, Cost }
import ./profile { Profile }
import ./traces { Trace }
import ./triggers { Rule }

// Returns, for each of the trace's locations, how much less the run costs under `rule` if it also
// collects on every visit there. That's negative if it costs more.
pub fn savings(recorded: Trace, collector: Collector, rule: Rule) -> List<Cost> {
  run = recorded.run.profile()
  var next = List.filled_by(run.end(), last => next_collection(rule, collector.heap, run, last))

  // The cost of collecting at a point, and of all the rule's collections after that.
  var chain_costs = List.filled(run.end() + 1, Cost(0))
  for point in reverse 1..run.end() {
    chain_costs[point] = collector.cost_at(run, point) + chain_costs[next[point]]
  }

  var saved = List.filled(recorded.locations.size, Cost(0))
  var last_visits = List.filled(recorded.locations.size, 0)
  for point in 1..run.end() {
    location = recorded.point(point).location
    abandoned = follow_chain(edit next, last_visits[location], point)
    saved[location] += chain_costs[abandoned] - chain_costs[point]
    last_visits[location] = point
  }

  saved
}

// Returns the end of the run if the rule doesn't collect again.
fn next_collection(rule: Rule, heap: Int, run: Profile, last: Int) -> Int {
  first = last + 1
  first
    + (run.end() - first).partition_point(step => not rule.collects(heap, run, last, first + step))
}

// Returns the first position in the chain from `start` that isn't before `goal`. The links that it
// passes are pointed straight there, which is sound as long as goals never go down.
fn follow_chain(edit next: [Int], start: Int, goal: Int) -> Int {
  var found = start
  while found < goal { found = next[found] }

  var at = start
  while at < goal { at = replace(edit next[at], found) }

  found
}
