// Why a timeline has the totals that it was made from.
part of timeline

spec fn is_index_of(era_index: [Int], eras: [Era], position_count: Int) -> Bool {
  (era_index.size - 1) * index_step >= position_count
    and every slot, era in era_index { is_in_era(eras, era, slot * index_step) }
}

// Whether each era has the bytes of the deaths before it.
spec fn add_up(eras: [Era], deaths: [Death]) -> Bool {
  every era in 0..eras.size {
    every at: Int {
      if is_in_era(eras, era, at) { eras[era].dead == dead_by(deaths, at) }
    }
  }
}

// A death begins a new era, or takes the place of one that begins at the same position.
proof fn one_more_death(
  before: [Era],
  after: [Era],
  deaths: [Death],
  index: Int,
  position_count: Int,
) {
  require 0 <= index < deaths.size,
    are_eras(before, position_count),
    add_up(before, deaths[..index])

  spec latest = before[before.size - 1]
  spec death = deaths[index]

  require latest.first <= death.stretch + 1
  require after.size == before.size + if latest.first == death.stretch + 1 { 0 } else { 1 }
  require every era in 0..after.size - 1 { after[era] == before[era] }
  require after[after.size - 1].first == death.stretch + 1
  require after[after.size - 1].dead == latest.dead + death.bytes

  claim add_up(after, deaths[..index + 1])
}

// The last era that begins by position `at`.
pub spec fn era_of(eras: [Era], at: Int) -> Int {
  claim if eras.size > 0 and eras[0].first <= at { is_in_era(eras, result, at) }
  decreases eras.size

  latest = eras.last() else return 0
  if latest.first <= at { eras.size - 1 } else { era_of(eras[..eras.size - 1], at) }
}

spec fn stay_within(deaths: [Death], allocated: [Int]) -> Bool {
  every at in 0..allocated.size { dead_by(deaths, at) <= allocated[at] }
}

proof fn differences_add_up(run: Profile, deaths: [Death], at: Int) {
  require deaths.size < run.totals.size, 0 <= at
  require every stretch, death in deaths {
    death.stretch == stretch
      and death.bytes == run.totals[stretch + 1].dead - run.totals[stretch].dead
  }

  claim dead_by(deaths, at) == run.totals[min(at, deaths.size)].dead
  decreases deaths.size

  if deaths.size > 0 { differences_add_up(run, deaths[..deaths.size - 1], at) }
}

spec fn is_stretch(run: Profile, from: Int, to: Int, stretch: Stretch) -> Bool {
  0 <= from < run.totals.size
    and 0 <= to < run.totals.size
    and stretch.allocated == run.totals[to].allocated - run.totals[from].allocated
    and stretch.died == run.totals[to].dead - run.totals[from].dead
}

spec fn are_stretches(run: Profile, points: [Int], stretches: [Stretch]) -> Bool {
  every index, stretch in stretches {
    is_stretch(
      run,
      run.whole_position(points, index),
      run.whole_position(points, index + 1),
      stretch,
    )
  }
}

// Whether the stretches add up to the totals at position `at`.
spec fn lead_to(run: Profile, stretches: [Stretch], at: Int) -> Bool {
  0 <= at < run.totals.size
    and stretches.sum(stretch => stretch.allocated) == run.totals[at].allocated
    and stretches.sum(stretch => stretch.died) == run.totals[at].dead
}

proof fn stretches_add_up(run: Profile, points: [Int], stretches: [Stretch], count: Int) {
  require are_stretches(run, points, stretches), 0 <= count <= stretches.size
  claim lead_to(run, stretches[..count], run.whole_position(points, count))
  decreases count

  if count > 0 { stretches_add_up(run, points, stretches, count - 1) }
}
