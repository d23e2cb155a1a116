import ./samples { Small, SmallHeap, Step, run_of, run_of_steps }

test "it collects just after a big structure dies, and doesn't wait for the heap to fill" {
  run = run_of([(50, 0), (5, 50), (40, 0), (20, 0)])
  expect cheapest(Collector { heap: 100, byte_price: 2 }, run) == Plan { schedule: [2], total: 10 }
}

test "it makes no needless collection, even a free one" {
  run = run_of([(10, 10), (10, 10), (10, 10), (10, 10)])
  expect cheapest(Collector { heap: 40, byte_price: 1 }, run) == Plan { schedule: [], total: 0 }
  expect cheapest(Collector { heap: 20, byte_price: 1 }, run) == Plan { schedule: [2], total: 0 }
}

test "it names the first stretch that can't fit, and not the worst" {
  run = run_of([(60, 10), (51, 101), (500, 0)])
  expect cheapest(Collector { heap: 100, byte_price: 1 }, run) fails Overflow {
    last: 1,
    at: 2,
    needed: 101,
  }

  expect smallest_heap(run) == 500
}

// Replays every set of points, and returns the least cost with the fewest collections for it.
fn best_of_all(collector: Collector, run: Profile) -> (Cost, Int)? {
  var outcomes = List<(Cost, Int)>()
  for chosen in 0..(1 << run.point_count()) {
    var schedule = List<Int>()
    for point in 1..run.end() {
      if (chosen >> (point - 1)) % 2 == 1 { schedule.push(point) }
    }

    total = collector.replay(run, schedule) catch _ { continue }
    outcomes.push((total, schedule.size))
  }

  outcomes.min()
}

type FewSteps = List<Step> where it.size <= 10

test "it agrees with trying every schedule" (
  steps: FewSteps,
  last: Small,
  heap: SmallHeap,
  byte_price: Small,
  fixed_price: Small,
) {
  run = run_of_steps(steps, last)
  collector = Collector { heap, byte_price, fixed_price }
  if best_of_all(collector, run) is some(best) {
    plan = cheapest(collector, run)
    expect plan.total == best.0 and plan.schedule.size == best.1
    expect collector.replay(run, plan.schedule) == plan.total
    expect smallest_heap(run) <= heap
  } else {
    expect cheapest(collector, run) fails Overflow { .. }
    expect smallest_heap(run) > heap
  }
}
