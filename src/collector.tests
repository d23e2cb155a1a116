import ./samples { run_of }

test "a collection costs the fixed price, and the byte price for each survivor" {
  run = run_of([(60, 10), (20, 65), (70, 0)])
  collector = Collector { heap: 100, byte_price: 3, fixed_price: 7 }
  expect collector.replay(run, [2]) == 7 + 3 * 5
  expect collector.replay(run, [1, 2]) == 7 + 3 * 50 + 7 + 3 * 5
}

test "a replay stops where the heap first overflows" {
  run = run_of([(60, 10), (20, 65), (70, 0), (1, 0)])
  collector = Collector { heap: 100, byte_price: 1 }
  expect collector.replay(run, []) fails Overflow { last: 0, at: 3, needed: 150 }
  expect collector.replay(run, [1]) fails Overflow { last: 1, at: 3, needed: 140 }
  expect collector.replay(run, [3]) fails Overflow { last: 0, at: 3, needed: 150 }
}

test "a heap may be exactly full" {
  run = run_of([(100, 0)])
  expect Collector { heap: 100, byte_price: 1 }.replay(run, []) == 0
  expect Collector { heap: 99, byte_price: 1 }.replay(run, []) fails Overflow { .. }
}

test "totals that are too large to hold are noticed" {
  most = Int.max_value()
  collector = Collector { heap: most, byte_price: most }
  expect collector.can_total(run_of([(most, 0), (0, 0), (0, most)]))
  expect not collector.can_total(run_of([(most, 0), (0, 0), (0, 0), (0, most)]))
}
