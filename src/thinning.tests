import random
import ./samples { Small, random_run, run_of }

type TinyPrice = Int where 0 <= it <= 2

test "it gives the very plan that planning on every point does, or the same refusal" (
  seed: u64,
  point_count: u8,
  spare: Small,
  byte_price: TinyPrice,
  fixed_price: TinyPrice,
) {
  run = random_run(seed, point_count)
  needed = planner.smallest_heap(run)
  expect smallest_heap(Timeline.of(run)) == needed

  heap = each(needed + spare, needed + 20 * spare, needed * spare / 10)
  collector = Collector { heap, byte_price, fixed_price }
  plan = planner.cheapest(collector, run) catch stretch {
    expect cheapest(collector, Timeline.of(run)) fails stretch
    return
  }

  expect cheapest(collector, Timeline.of(run)) == plan
}

test "it replays any schedule as stepping through every point does" (seed: u64, spare: u8) {
  var rng = random.new(seed)
  run = random_run(seed, 100)
  schedule = Timeline.of(run).every_point().filter(_ => rng.below(5) == 0)
  collector = Collector { heap: planner.smallest_heap(run) + spare, byte_price: 3, fixed_price: 1 }
  total = collector.replay(run, schedule) catch overflow {
    expect replay(collector, Timeline.of(run), schedule) fails overflow
    return
  }

  expect replay(collector, Timeline.of(run), schedule) == total
}

test "the largest heap and the largest totals don't overflow" {
  most = Int.max_value()
  collector = Collector { heap: most, byte_price: most }
  run = Timeline.of(run_of([(most, 0), (0, 0), (0, most)]))
  expect can_total(collector, run)
  expect cheapest(collector, run) == Plan { schedule: [], total: 0 }
  expect not can_total(collector, Timeline.of(run_of([(most, 0), (0, 0), (0, 0), (0, most)])))
}
