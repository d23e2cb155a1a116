// Prices a run with one more hint, without going through all of its points.
//
// What a policy does after a collection depends only on where that was, so it's worked out once for
// each position. A trial then takes a step for each collection, and one for each visit to the new
// hint's location.
import parallel
import ./collector { Collector, Cost }
import ./hints { Fullness, is_as_full }
import ./profile { Profile }
import ./traces { Trace }
import ./triggers { Rule }

pub data Score { total: Cost = 0, collections: Int = 0 }

// The points that are at the location, in order.
pub fn visits_to(recorded: Trace, location: Int) -> List<Int> {
  var visits = List<Int>()
  for point in 1..recorded.run.end() {
    if recorded.visited.at(point - 1) == location { visits.push(point) }
  }

  visits
}

// A rule and the hints that have been added to it. After a collection at `last`, they next collect
// at `next[last]`, which is the end of the run if they never do.
pub type Baseline { collector: Collector, run: Profile, next: List<Int> }

pub fn Baseline.new(recorded: Trace, collector: Collector, rule: Rule) -> Baseline {
  run = recorded.run
  next = parallel.filled_by(run.end(), last => rule.next_collection(collector.heap, run, last).at)
  Baseline { collector, run: run.profile(), next }
}

// What the run would cost with another hint, whose location has these visits.
pub fn Baseline.score_with(self, visits: [Int], percent: Fullness) -> Score {
  var score = Score {}, last = 0, passed = 0
  loop {
    last = min(@next[last], @first_asked(last, visits, percent, edit passed))
    if last == @run.end() { return score }
    score.total += @collector.cost_at(@run, last)
    score.collections += 1
  }
}

pub fn Baseline.add(edit self, visits: [Int], percent: Fullness) {
  var passed = 0
  for last in 0..@next.size {
    @next[last] = min(@next[last], @first_asked(last, visits, percent, edit passed))
  }
}

// Returns the first visit after `last` at which the heap is that full, or else the end of the run.
// `passed` counts the visits before it. A later collection only leaves the heap emptier, so a call
// for one can go on from there.
inline fn Baseline.first_asked(
  self,
  last: Int,
  visits: [Int],
  percent: Fullness,
  edit passed: Int,
) -> Int {
  while passed < visits.size {
    visit = visits[passed]
    if visit > last and is_as_full(@run.occupied(last, visit), @collector.heap, percent) {
      return visit
    }

    passed += 1
  }

  @run.end()
}
