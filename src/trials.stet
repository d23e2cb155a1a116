// Prices a run with one more hint, without going through all of its points.
//
// What a policy does after a collection depends only on where that was, so it's worked out once for
// each position. A trial then takes a step for each collection, and one for each visit to the new
// hint's location.
import parallel
import ./collector { Collector, Cost, is_schedule, last_after }
import ./hints { Hint, cause_at, hinted_schedule, hinted_total, is_as_full }
import ./profile { Profile }
import ./study { Study }
import ./traces { Trace }
import ./triggers { Rule }

part proofs/trials

pub data Score { total: Cost = 0, collections: Int = 0 }

// Whether this is what the run comes to with these hints.
pub spec fn Score.is_for(self, study: Study, hints: [Hint]) -> Bool {
  @total == hinted_total(study, hints)
    and @collections == hinted_schedule(study, hints, study.run.end()).size
}

// Whether these are all the points that are at the location, in order.
pub spec fn are_visits(visits: [Int], visited: [Int], location: Int) -> Bool {
  opaque

  is_schedule(visits, visited.size + 1)
    and every point in 1..=visited.size { visits.has(point) == (visited[point - 1] == location) }
}

pub fn visits_to(recorded: Trace, location: Int) -> List<Int> {
  claim are_visits(result, recorded.visited.numbers, location)

  var visits = List<Int>()
  for point in 1..recorded.run.end() {
    if recorded.visited.at(point - 1) == location { visits.push(point) }
  }

  visits
}

// A rule and the hints that have been added to it. After a collection at `last`, they next collect
// at `next[last]`, which is the end of the run if they never do.
pub type Baseline {
  collector: Collector,
  run: Profile,
  next: List<Int>,
  pub readonly hints: List<Hint> = [],
  pub readonly study: ProofOnly<Study>,
}
  claim @study.collector == @collector and @study.run == @run
  claim @study.visited.size == @run.point_count()
  claim @next.size == @run.end() and every last, at in @next { is_next(@study, @hints, last, at) }

pub fn Baseline.new(recorded: Trace, collector: Collector, rule: Rule) -> Baseline {
  claim result.study == Study.of(recorded, collector, rule) and result.hints.is_empty()

  study: ProofOnly<Study> = proof_only(Study.of(recorded, collector, rule))
  run = recorded.run
  next = parallel.filled_by(run.end(), last => rule.next_collection(collector.heap, run, last).at)
  prove every last in 0..next.size { is_next(study, [], last, next[last]) }

  Baseline { collector, run: run.profile(), next, study }
}

// What the run would come to with another hint, whose location has these visits.
pub fn Baseline.score_with(self, hint: Hint, visits: [Int]) -> Score {
  proved require are_visits(visits, @study.visited, hint.location)
  claim result.is_for(@study, @hints + [hint])

  var score = Score {}, last = 0, passed = 0
  loop {
    spec schedule = hinted_schedule(@study, @hints + [hint], last + 1)

    invariant score.total == @collector.stated_total(@run, schedule)
    invariant score.collections == schedule.size

    at = min(
      @next[last],
      first_asked(hint, visits, @collector.heap, @run, last, edit passed, @study),
    )
    proof next_follows(@study, @hints + [hint], last, at)
    if at == @run.end() { return score }

    score.total += @collector.cost_at(@run, at)
    score.collections += 1
    last = at
  }
}

pub fn Baseline.add(edit self, hint: Hint, visits: [Int]) {
  proved require are_visits(visits, @study.visited, hint.location)
  claim @hints == old @hints + [hint] and @study == old @study

  var passed = 0
  for last in 0..@next.size {
    // A visit that has been passed never asks again, so one pass over them is enough.
    invariant can_pass(@study, hint, visits, passed, last)

    at = min(
      @next[last],
      first_asked(hint, visits, @collector.heap, @run, last, edit passed, @study),
    )
    proof earlier_one_is_next(@study, @hints, hint, last, @next[last], at)
    @next[last] = at
  }

  @hints.push(hint)
}

// Returns where the hint first asks after a collection at `last`, or else the end of the run.
// `passed` counts the visits before that. A later collection only leaves the heap emptier, so a
// call for one can go on from there.
inline fn first_asked(
  hint: Hint,
  visits: [Int],
  heap: Int,
  run: Profile,
  last: Int,
  edit passed: Int,
  study: ProofOnly<Study>,
) -> Int {
  proved require study.collector.heap == heap and study.run == run and 0 <= last < run.end()
  proved require study.visited.size == run.point_count()
  proved require are_visits(visits, study.visited, hint.location)
  proved require can_pass(study, hint, visits, passed, last)
  claim can_pass(study, hint, visits, passed, last)
  claim result == run.end() or hint.asks(study, last, result)
  claim every at in last + 1..result { not hint.asks(study, last, at) }

  while passed < visits.size {
    visit = visits[passed]
    if visit > last and is_as_full(run.occupied(last, visit), heap, hint.percent) { return visit }
    passed += 1
  }

  run.end()
}
