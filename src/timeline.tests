import ./samples { random_run, run_of }

test "it has the totals of the profile that it stands for" (seed: u64, point_count: u8) {
  run = random_run(seed, point_count)
  expect Timeline.of(run).profile() == run
}

test "deaths in one stretch make one era, and empty objects make none" {
  var allocated = Column()
  allocated.extend([0, 10, 20, 30])
  deaths = [(0, 2), (0, 3), (1, 0), (2, 4)].map(((stretch, bytes)) => Death { stretch, bytes })
  expect Timeline(allocated, deaths).eras.map(era => (era.first, era.dead))
    == [(0, 0), (1, 5), (3, 9)]
}

test "leaving a point out joins the stretches on either side of it" {
  expect Timeline.of(run_of([(10, 1), (20, 2), (30, 3)])).profile_at([2])
    == run_of([(30, 3), (30, 3)])
}

test "a total beyond an Int is reached at once, or never" {
  run = Timeline.of(run_of([(10, 1), (20, 2)]))
  expect run.first_reaching(0, i128.min_value()) == 1
  expect run.first_reaching(0, i128.max_value()) == 3
}

test "deaths outside the run, or of bytes that weren't yet allocated, are noticed" {
  var allocated = Column()
  allocated.extend([0, 10, 30])
  possible = [Death { stretch: 0, bytes: 10 }, Death { stretch: 1, bytes: 20 }]
  expect are_possible(possible, allocated)

  (stretch, bytes) = each((-1, 1), (0, 11), (1, 31), (2, 1))
  expect not are_possible([Death { stretch, bytes }], allocated)
}
