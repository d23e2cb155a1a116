// Why the planner's schedule fits, and why none is cheaper.
part of planner

// The recurrence: each route extends the cheapest of those that reach its position.
spec fn are_best(collector: Collector, run: Profile, routes: [Route]) -> Bool {
  routes.size > 0
    and routes[0].cost == 0
    and (every at in 1..routes.size {
      collector.reaches(run, routes[at].previous, at)
        and routes[at].cost == routes[routes[at].previous].cost + collector.stated_cost(run, at)
    })
    and every at in 1..routes.size {
      every last in 0..at {
        if collector.reaches(run, last, at) {
          routes[at].cost <= routes[last].cost + collector.stated_cost(run, at)
        }
      }
    }
}

// Whether the route to `at` is as good as the one to `other`. If they tie, the later one wins.
spec fn wins(routes: [Route], at: Int, other: Int) -> Bool {
  0 <= at < routes.size
    and 0 <= other < routes.size
    and if at >= other {
      not routes[other].beats(routes[at])
    } else {
      routes[at].beats(routes[other])
    }
}

spec fn extend_winners(collector: Collector, run: Profile, routes: [Route]) -> Bool {
  routes.size > 0 and routes[0].collections == 0 and every at in 1..routes.size {
    0 <= routes[at].previous < at
      and routes[at].collections == routes[routes[at].previous].collections + 1
      and every last in 0..at {
        if collector.reaches(run, last, at) { wins(routes, routes[at].previous, last) }
      }
  }
}

// The first position after the queue's entry before `slot`.
spec fn covered_from(queue: [Int], slot: Int) -> Int {
  if 0 < slot <= queue.size { max(queue[slot - 1] + 1, 0) } else { 0 }
}

spec fn holds_minimums(routes: [Route], queue: [Int], head: Int) -> Bool {
  every slot in max(head, 0)..queue.size {
    0 <= queue[slot] < routes.size
      and (every before in 0..slot { queue[before] < queue[slot] })
      and every later in covered_from(queue, slot)..routes.size { wins(routes, queue[slot], later) }
  }
}

// The collections that come before position `at` on its route.
spec fn path_to(routes: [Route], at: Int) -> [Int] {
  decreases at

  if not (0 < at < routes.size and 0 < routes[at].previous < at) { return [] }
  path_to(routes, routes[at].previous) + [routes[at].previous]
}

proof fn path_fits(collector: Collector, run: Profile, routes: [Route], at: Int) {
  require are_best(collector, run, routes), 0 < at < routes.size
  claim is_schedule(path_to(routes, at), at)
  claim collector.fits(run, path_to(routes, at), at)
  claim collector.stated_total(run, path_to(routes, at)) + collector.stated_cost(run, at)
    == routes[at].cost
  decreases at

  previous = routes[at].previous
  if previous > 0 { path_fits(collector, run, routes, previous) }
}

proof fn none_is_cheaper(
  collector: Collector,
  run: Profile,
  routes: [Route],
  other: [Int],
  at: Int,
) {
  require are_best(collector, run, routes), routes.size == run.totals.size
  claim if collector.fits(run, other, at) {
    routes[at].cost <= collector.stated_total(run, other) + collector.stated_cost(run, at)
  }

  decreases other.size

  if other.last() is some(point) {
    before = other[..other.size - 1]
    none_is_cheaper(collector, run, routes, before, point)
  }
}

proof fn collections_are_counted(collector: Collector, run: Profile, routes: [Route], at: Int) {
  require extend_winners(collector, run, routes), 0 < at < routes.size
  claim routes[at].collections == path_to(routes, at).size + 1
  decreases at

  previous = routes[at].previous
  if previous > 0 { collections_are_counted(collector, run, routes, previous) }
}

proof fn wins_its_ties(collector: Collector, run: Profile, routes: [Route], other: [Int], at: Int) {
  require are_best(collector, run, routes), extend_winners(collector, run, routes)
  require routes.size == run.totals.size, collector.fits(run, other, at)
  require routes[at].cost == collector.stated_total(run, other) + collector.stated_cost(run, at)
  claim is_preferred(path_to(routes, at), other)
  decreases other.size

  (previous, point) = (routes[at].previous, last_after(other, other.size))
  collections_are_counted(collector, run, routes, at)
  if other.size > 0 {
    before = other[..other.size - 1]
    none_is_cheaper(collector, run, routes, before, point)
    wins_its_ties(collector, run, routes, before, point)
  }
}
