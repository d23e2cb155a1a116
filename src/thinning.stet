// Plans and prices a long run by looking at only the points that can matter. agreement.stet
// claims that this changes no answer.
import parallel
import ./collector { Collector, Cost, Overflow, is_schedule }
import ./planner { Plan }
import ./timeline { Timeline }

pub fn cheapest(collector: Collector, run: Timeline) -> Plan fails Overflow {
  points = candidates(collector, run)
  plan = planner.cheapest(collector, run.profile_at(points)) catch thinned {
    // Nothing dies on the way there, so the stretch that ends there is too much by itself.
    overflow = overflow_after(collector, run, position_of(points, thinned.last))
    fail Overflow { ..overflow, last: overflow.at - 1 }
  }

  Plan { schedule: plan.schedule.map(number => position_of(points, number)), total: plan.total }
}

// Collecting anywhere in an era frees the same bytes, so it's best done before any more are
// allocated. Of the points that tie, the planner takes the last, so that's the one to keep.
fn candidates(collector: Collector, run: Timeline) -> List<Int> {
  claim is_schedule(result, run.whole.end())

  if collector.byte_price == 0 { return run.every_point() }  // All of an era's points tie.

  // The first era begins with the start, which is free, and the last may only have the end.
  parallel.filled_by(run.era_at(run.end() - 1), index => best_point_in(run, index + 1))
}

inline fn best_point_in(run: Timeline, era: Int) -> Int {
  proved require 0 <= era < run.eras.size and run.eras[era].first < run.whole.end()
  claim run.eras[era].first <= result < run.era_end(era)
  claim run.whole.totals[result].allocated == run.whole.totals[run.eras[era].first].allocated

  var point = run.eras[era].first
  (allocated, era_end) = (run.allocated.at(point), run.era_end(era))
  while point + 1 < era_end and run.allocated.at(point + 1) == allocated { point += 1 }
  point
}

pub fn replay(collector: Collector, run: Timeline, schedule: [Int]) -> Cost fails Overflow {
  proved require is_schedule(schedule, run.whole.end())

  thinned_run = run.profile_at(schedule)
  every_point = List.filled_by(thinned_run.point_count(), index => index + 1)
  collector.replay(thinned_run, every_point) catch thinned {
    fail overflow_after(collector, run, position_of(schedule, thinned.last))
  }
}

// The position in the whole run of one in the run that has only these points.
fn position_of(points: [Int], thinned: Int) -> Int {
  if thinned == 0 { 0 } else { points[thinned - 1] }
}

// Where the heap overflows if there's no collection after the one at `last`.
fn overflow_after(collector: Collector, run: Timeline, last: Int) -> Overflow {
  dead = run.dead(last)
  at = run.first_reaching(last, i128(dead) + collector.heap + 1)
  Overflow { last, at, needed: run.allocated.at(at) - dead }
}

// An era's last stretch needs the most.
pub fn smallest_heap(run: Timeline) -> Int {
  parallel.fold(
    run.eras.size,
    8,
    0,
    (edit most, era) => {
      most = max(most, run.allocated.at(run.era_end(era)) - run.eras[era].dead)
    },
    (edit most, take other) => { most = max(most, other) },
  )
}

// Costs are rarely so large that they have to be added up to tell.
pub fn can_total(collector: Collector, run: Timeline) -> Bool {
  collector.cost_of(run.total_allocated()) <= Cost.max_value() / (run.end() + 1)
    or collector.can_total(run.profile())
}
