// Plans and prices a long run by looking at only the points that can matter. The claims are
// about the whole run, with all of its points.
import parallel
import ./collector { Collector, Cost, Overflow, is_schedule, last_after, total_grows }
import ./columns { never_falls }
import ./planner { Plan, is_preferred }
import ./profile { Profile }
import ./timeline { Timeline, era_of, is_in_era }

part proofs/thinning

pub fn cheapest(collector: Collector, run: Timeline) -> Plan fails Overflow {
  proved require collector.totals_fit(run.whole)
  claim never panics
  claim terminates

  // The schedule never overflows the heap, and its total is the sum of the stated costs.
  claim if succeeds {
    is_schedule(result.schedule, run.whole.end())
      and collector.fits(run.whole, result.schedule, run.whole.end())
      and result.total == collector.stated_total(run.whole, result.schedule)
  }

  // If any schedule fits, there's an answer, and it costs no more.
  claim every other: List<Int> {
    if collector.fits(run.whole, other, run.whole.end()) {
      succeeds and result.total <= collector.stated_total(run.whole, other)
    }
  }

  // Of those that cost the same, it has the fewest collections.
  claim every other: List<Int> {
    if succeeds
        and collector.fits(run.whole, other, run.whole.end())
        and collector.stated_total(run.whole, other) == result.total {
      is_preferred(result.schedule, other)
    }
  }

  claim if fails stretch { collector.is_first_misfit(run.whole, stretch) }

  points = candidates(collector, run)
  thinned = run.profile_at(points)
  proof fewer_points_cost_less(collector, run.whole, points, thinned, thinned.end())
  spec stand_ins = stand_ins_of(collector, run)

  // Any schedule can be moved to the candidates, where it still fits and costs no more.
  proof candidates_stand_in(collector, run, points, thinned)
  prove every other: List<Int> {
    if collector.fits(run.whole, other, run.whole.end()) {
      has_match(collector, thinned, collector.stated_total(run.whole, other))
    }
  } by {
    moving_loses_nothing(collector, run.whole, thinned, stand_ins, other)
  }

  plan = planner.cheapest(collector, thinned) catch misfit {
    // Nothing dies on the way there, so the stretch that ends there is too much by itself.
    overflow = overflow_after(collector, run, position_of(points, misfit.last))
    stretch = Overflow { ..overflow, last: overflow.at - 1 }
    proof misfit_is_first(collector, run.whole, points, thinned, stand_ins, misfit, stretch)
    fail stretch
  }

  schedule = plan.schedule.map(number => position_of(points, number))
  proof alike_in_both(collector, run.whole, points, thinned, plan.schedule, schedule)
  proof candidates_end_ties(collector, run, points, thinned)
  prove every other: List<Int> {
    if collector.fits(run.whole, other, run.whole.end())
        and collector.stated_total(run.whole, other) == plan.total {
      is_preferred(schedule, other)
    }
  } by {
    wins_in_both(collector, run.whole, points, thinned, stand_ins, plan, schedule, other)
  }

  Plan { schedule, total: plan.total }
}

// What the `replay` command works out for the best schedule is just the plan's total.
pub proof fn replays_exactly(collector: Collector, run: Timeline) {
  require collector.totals_fit(run.whole)
  claim if cheapest(collector, run) returns plan {
    replay(collector, run, plan.schedule) == plan.total
  }
}

// Collecting anywhere in an era frees the same bytes, so it's best done before any more are
// allocated. Of the points that tie, the planner takes the last, so that's the one to keep.
fn candidates(collector: Collector, run: Timeline) -> List<Int> {
  claim is_schedule(result, run.whole.end())
  claim are_candidates(collector, run, result)

  if collector.byte_price == 0 { return run.every_point() }  // All of an era's points tie.

  // The first era begins with the start, which is free, and the last may only have the end.
  parallel.filled_by(run.era_at(run.end() - 1), index => best_point_in(run, index + 1))
}

inline fn best_point_in(run: Timeline, era: Int) -> Int {
  proved require 0 <= era < run.eras.size and run.eras[era].first < run.whole.end()
  claim run.eras[era].first <= result < run.era_end(era)
  claim result + 1 == run.era_end(era)
    or run.whole.totals[result + 1].allocated > run.whole.totals[result].allocated
  claim run.whole.totals[result].allocated == run.whole.totals[run.eras[era].first].allocated

  var point = run.eras[era].first
  (allocated, era_end) = (run.allocated.at(point), run.era_end(era))
  while point + 1 < era_end and run.allocated.at(point + 1) == allocated { point += 1 }
  point
}

pub fn replay(collector: Collector, run: Timeline, schedule: [Int]) -> Cost fails Overflow {
  proved require is_schedule(schedule, run.whole.end()) and collector.totals_fit(run.whole)
  claim never panics
  claim terminates
  claim succeeds == collector.fits(run.whole, schedule, run.whole.end())
  claim if succeeds { result == collector.stated_total(run.whole, schedule) }
  claim if fails overflow {
    any made in 0..=schedule.size {
      collector.first_overflows(run.whole, schedule, made, overflow)
    }
  }

  thinned = run.profile_at(schedule)
  proof fewer_points_cost_less(collector, run.whole, schedule, thinned, thinned.end())
  every_point = List.filled_by(thinned.point_count(), index => index + 1)
  proof alike_in_both(collector, run.whole, schedule, thinned, every_point, schedule)
  collector.replay(thinned, every_point) catch misfit {
    fail overflow_after(collector, run, position_of(schedule, misfit.last))
  }
}

// The position in the whole run of one in the run that has only these points.
fn position_of(points: [Int], thinned: Int) -> Int {
  if thinned == 0 { 0 } else { points[thinned - 1] }
}

// Where the heap overflows if there's no collection after the one at `last`.
fn overflow_after(collector: Collector, run: Timeline, last: Int) -> Overflow {
  proved require 0 <= last < run.whole.end()
    and not collector.reaches(run.whole, last, run.whole.end())
  claim result.last == last and last < result.at <= run.whole.end()
  claim result.needed == run.whole.occupied(last, result.at) and result.needed > collector.heap
  claim result.at == last + 1 or collector.reaches(run.whole, last, result.at - 1)

  dead = run.dead(last)
  at = run.first_reaching(last, i128(dead) + collector.heap + 1)
  Overflow { last, at, needed: run.allocated.at(at) - dead }
}

const part_count = 8

// Returns what the tightest stretch needs, which is the smallest heap in which some schedule fits.
pub fn smallest_heap(run: Timeline) -> Int {
  claim never panics
  claim every last in 0..run.whole.end() { run.whole.occupied(last, last + 1) <= result }
  claim any last in 0..run.whole.end() { run.whole.occupied(last, last + 1) == result }

  era_count = run.era_at(run.end() - 1) + 1
  parts = parallel.filled_by(part_count, part => {
    tightest_era(run, era_count * part / part_count, era_count * (part + 1) / part_count)
  })

  var tightest = 0
  for part, era in parts {
    invariant 0 <= tightest < era_count
    invariant every done in 0..era_count * part / part_count {
      need_in(run, done) <= need_in(run, tightest)
    }

    if need_of(run, era) > need_of(run, tightest) { tightest = era }
  }

  prove every last in 0..run.whole.end() {
    run.whole.occupied(last, last + 1) <= need_in(run, tightest)
  } by {
    prove era_of(run.eras, last) < era_count
    prove run.whole.occupied(last, last + 1) <= need_in(run, era_of(run.eras, last))
  }

  spec stretch = run.era_end(tightest) - 1
  prove is_in_era(run.eras, tightest, stretch)
  prove run.whole.occupied(stretch, stretch + 1) == need_in(run, tightest)
  need_of(run, tightest)
}

// Returns an era that needs as much as any in `first..end`.
fn tightest_era(run: Timeline, first: Int, end: Int) -> Int {
  require 0 <= first <= end <= run.eras.size
  claim result == 0 or first <= result < end
  claim every era in first..end { need_in(run, era) <= need_in(run, result) }

  var tightest = 0, most = need_of(run, 0)
  for era in first..end {
    invariant (tightest == 0 or first <= tightest < end) and most == need_in(run, tightest)

    needed = need_of(run, era)
    if needed > most { (tightest, most) = (era, needed) }
  }

  tightest
}

// An era's last stretch needs the most.
inline fn need_of(run: Timeline, era: Int) -> Int {
  claim result == need_in(run, era)

  run.allocated.at(run.era_end(era)) - run.eras[era].dead
}

// Costs are rarely so large that they have to be added up to tell.
pub fn can_total(collector: Collector, run: Timeline) -> Bool {
  claim result == collector.totals_fit(run.whole)
  claim never panics

  proof at_most_all_survive(collector, run.whole, run.whole.totals.size)
  collector.cost_of(run.total_allocated()) <= Cost.max_value() / (run.end() + 1)
    or collector.can_total(run.profile())
}
