// Finds the cheapest schedule by dynamic programming, in time that's linear in the points.
//
// The cheapest way to collect at a point is that collection's cost, plus the cheapest way to
// collect at any earlier position from which the point can be reached. Dead bytes only grow, so
// those positions are a window that slides forward, and a monotonic queue keeps its minimum.
import ./collector {
  Collector, Cost, Overflow, crosses_each_stretch, is_schedule, last_after, total_grows,
}
import ./profile { Profile }

part proofs/planner

pub data Plan { schedule: List<Int>, total: Cost }

// Whether the plan fits, has the right total, and costs no more than any schedule that fits.
pub spec fn Plan.is_best(self, collector: Collector, run: Profile) -> Bool {
  collector.fits(run, @schedule, run.end())
    and @total == collector.stated_total(run, @schedule)
    and every other: List<Int> {
      if collector.fits(run, other, run.end()) { @total <= collector.stated_total(run, other) }
    }
}

// Decides between schedules that cost the same. Fewer collections are preferred, and then later
// ones.
pub spec fn is_preferred(schedule: [Int], other: [Int]) -> Bool {
  decreases schedule.size

  if schedule.size != other.size or schedule.is_empty() { return schedule.size <= other.size }
  last = schedule.size - 1
  if schedule[last] != other[last] { return schedule[last] > other[last] }
  is_preferred(schedule[..last], other[..last])
}

pub proof fn preference_has_no_ties(schedule: [Int], other: [Int]) {
  claim if is_preferred(schedule, other) and is_preferred(other, schedule) { schedule == other }
  decreases schedule.size

  if schedule.size > 0 and other.size > 0 {
    preference_has_no_ties(schedule[..schedule.size - 1], other[..other.size - 1])
  }
}

// The best way to get to a position and collect there. `previous` is the collection before.
data Route { cost: Cost, collections: Int, previous: Int }

// Of the schedules that cost the least, returns one with the fewest collections. If none fits,
// fails with the first stretch that overflows even straight after a collection.
pub fn cheapest(collector: Collector, run: Profile) -> Plan fails Overflow {
  proved require collector.totals_fit(run)
  claim never panics
  claim terminates
  claim if succeeds {
    is_schedule(result.schedule, run.end())
      and collector.fits(run, result.schedule, run.end())
      and result.total == collector.stated_total(run, result.schedule)
  }

  claim every other: List<Int> {
    if collector.fits(run, other, run.end()) {
      succeeds and result.total <= collector.stated_total(run, other)
    }
  }

  claim every other: List<Int> {
    if succeeds
        and collector.fits(run, other, run.end())
        and collector.stated_total(run, other) == result.total {
      is_preferred(result.schedule, other)
    }
  }

  claim if fails stretch { collector.is_first_misfit(run, stretch) }

  for last in 0..run.end() {
    needed = run.occupied(last, last + 1)
    if needed > collector.heap {
      prove every other: List<Int> { not collector.fits(run, other, run.end()) } by {
        crosses_each_stretch(collector, run, other, run.end())
      }

      fail Overflow { last, at: last + 1, needed }
    }
  }

  routes = best_routes(collector, run)
  total = routes[routes[run.end()].previous].cost
  prove every other: List<Int> {
    if collector.fits(run, other, run.end()) { total <= collector.stated_total(run, other) }
  } by {
    none_is_cheaper(collector, run, routes, other, run.end())
  }

  prove every other: List<Int> {
    if collector.fits(run, other, run.end()) and collector.stated_total(run, other) == total {
      is_preferred(path_to(routes, run.end()), other)
    }
  } by {
    wins_its_ties(collector, run, routes, other, run.end())
  }

  proof path_fits(collector, run, routes, run.end())
  Plan { schedule: follow_back(routes), total }
}

// The simulated collector, which counts the heap's bytes at every position, never overflows on the
// best schedule, and charges exactly its total.
pub proof fn replays_exactly(collector: Collector, run: Profile) {
  require collector.totals_fit(run)
  claim if cheapest(collector, run) returns plan {
    collector.replay(run, plan.schedule) == plan.total
  }
}

// Returns the size of the smallest heap in which some schedule fits.
pub fn smallest_heap(run: Profile) -> Int {
  claim every last in 0..run.end() { run.occupied(last, last + 1) <= result }
  claim any last in 0..run.end() { run.occupied(last, last + 1) == result }

  var tightest = 0
  for last in 1..run.end() {
    if run.occupied(last, last + 1) > run.occupied(tightest, tightest + 1) { tightest = last }
  }

  run.occupied(tightest, tightest + 1)
}

// Returns a route for each position. The last one is charged for a collection at the end of the
// run, which never happens, so only its `previous` is of use.
fn best_routes(collector: Collector, run: Profile) -> List<Route> {
  proved require collector.totals_fit(run)
  proved require collector.fits_each_stretch(run)
  claim result.size == run.totals.size and are_best(collector, run, result)
  claim extend_winners(collector, run, result)
  claim never panics

  var routes: List<Route> = [Route { cost: 0, collections: 0, previous: 0 }]
  routes.reserve(run.end())

  // From `head` on, each entry is the best position of all those after the entry before it.
  var queue: List<Int> = [0]
  var head = 0
  for at in 1..run.totals.size {
    invariant routes.size == at and are_best(collector, run, routes)
    invariant every done, route in routes {
      0 <= route.cost <= collector.total_until(run, done + 1) and route.collections <= done
    }

    invariant 0 <= head < queue.size and queue[queue.size - 1] == at - 1
    invariant holds_minimums(routes, queue, head)

    // What has left the front is out of reach, so the head's minimum covers the whole window.
    invariant head == 0 or not collector.reaches(run, queue[head - 1], at)

    while run.occupied(queue[head], at) > collector.heap {
      invariant head == 0 or not collector.reaches(run, queue[head - 1], at)

      head += 1
    }

    previous = queue[head]
    prove every last in 0..at {
      if collector.reaches(run, last, at) { wins(routes, previous, last) }
    }

    proof total_grows(collector, run, previous + 1, at)
    proof total_grows(collector, run, at + 1, run.totals.size)
    route = Route {
      cost: routes[previous].cost + collector.cost_at(run, at),
      collections: routes[previous].collections + 1,
      previous,
    }

    while queue.size > head and not routes[queue[queue.size - 1]].beats(route) {
      invariant head <= queue.size and holds_minimums(routes, queue, head)
      invariant every entry in queue { 0 <= entry < at }
      invariant every later in covered_from(queue, queue.size)..at {
        not routes[later].beats(route)
      }

      _ = queue.pop()
    }

    routes.push(route)
    queue.push(at)
  }

  routes
}

fn Route.beats(self, other: Route) -> Bool {
  @cost < other.cost or (@cost == other.cost and @collections < other.collections)
}

fn follow_back(routes: [Route]) -> List<Int> {
  require routes.size >= 2
  proved require every at in 1..routes.size { 0 <= routes[at].previous < at }
  claim result == path_to(routes, routes.size - 1)

  var schedule = List<Int>(), at = routes.size - 1
  while routes[at].previous > 0 {
    invariant 0 < at < routes.size
    invariant path_to(routes, at) + schedule.reversed() == path_to(routes, routes.size - 1)

    at = routes[at].previous
    schedule.push(at)
  }

  schedule.reverse()
  schedule
}
