// The same totals as a Profile has, in a few bytes for each point. Positions are numbered in the
// same way.
//
// In most stretches nothing dies. So the dead bytes are only kept for each *era*, which is a span
// of positions that all have the same.
import parallel
import ./collector { is_schedule }
import ./columns { Column, never_falls }
import ./profile { ByteCount, Profile, Stretch, most_positions }

part proofs/timeline

// An era lasts from the position `first` until the next era begins.
pub data Era { first: Int, dead: ByteCount }

pub data Death { stretch: Int, bytes: ByteCount }

// The bytes that have died by position `at`.
pub spec fn dead_by(deaths: [Death], at: Int) -> Int {
  deaths.sum(death => if death.stretch < at { Int(death.bytes) } else { 0 })
}

pub spec fn are_in_order(deaths: [Death]) -> Bool {
  every late in 0..deaths.size {
    every early in 0..late { deaths[early].stretch <= deaths[late].stretch }
  }
}

pub type Timeline {
  pub readonly allocated: Column,
  pub readonly eras: List<Era>,
  // The era of every `index_step`th position, up to one that's past the end.
  era_index: List<Int>,
  // The profile that this stands for. Claims about the whole run are about this, and it's never
  // built.
  pub readonly whole: ProofOnly<Profile>,
}
  claim @allocated.numbers.size == @whole.totals.size
    and every at, totals in @whole.totals { totals.allocated == @allocated.numbers[at] }
  claim are_eras(@eras, @whole.totals.size)
  claim every era in 0..@eras.size {
    every at, totals in @whole.totals {
      if is_in_era(@eras, era, at) { totals.dead == @eras[era].dead }
    }
  }
  claim is_index_of(@era_index, @eras, @whole.totals.size)

// The first begins at the start, and each of the others at a later position.
pub spec fn are_eras(eras: [Era], position_count: Int) -> Bool {
  eras.size > 0 and eras[0].first == 0 and every late in 0..eras.size {
    0 <= eras[late].first < position_count
      and every early in 0..late { eras[early].first < eras[late].first }
  }
}

pub spec fn is_in_era(eras: [Era], era: Int, at: Int) -> Bool {
  0 <= era < eras.size
    and eras[era].first <= at
    and (era + 1 == eras.size or at < eras[era + 1].first)
}

const index_step = 64

// `allocated` has the total at each position.
pub fn Timeline.new(take allocated: Column, deaths: [Death]) -> Timeline {
  require 2 <= allocated.size() <= most_positions, are_possible(deaths, allocated)
  proved require allocated.numbers[0] == 0 and never_falls(allocated.numbers)
  proved require are_in_order(deaths)
  claim result.whole.totals.size == allocated.numbers.size
  claim every at, totals in result.whole.totals {
    totals.allocated == allocated.numbers[at] and totals.dead == dead_by(deaths, at)
  }

  claim never panics

  eras = eras_of(deaths, allocated.size())
  spec dead = range_list(0, allocated.numbers.size).map(at => dead_by(deaths, at))

  era_index = index_of(eras, allocated.size())
  whole: ProofOnly<Profile> = proof_only(Profile.of(allocated.numbers, dead))
  Timeline { allocated, eras, era_index, whole }
}

pub fn Timeline.of(run: Profile) -> Timeline {
  claim result.whole == run
  claim result.profile() == run
  claim never panics
  claim terminates

  var allocated = Column()
  allocated.extend(run.totals.map(totals => Int(totals.allocated)))
  deaths = List.filled_by(run.end(), stretch => Death {
    stretch,
    bytes: run.totals[stretch + 1].dead - run.totals[stretch].dead,
  })

  prove every at in 0..run.totals.size { dead_by(deaths, at) == run.totals[at].dead } by {
    differences_add_up(run, deaths, at)
  }

  Timeline(allocated, deaths)
}

// Whether each death is in one of the run's stretches, and no bytes die before they're allocated.
// The code that finds the deaths isn't proved, so this is checked on every run.
fn are_possible(deaths: [Death], allocated: Column) -> Bool {
  claim if are_in_order(deaths)
      and never_falls(allocated.numbers)
      and allocated.numbers.first() == 0 {
    result
      == ((every death in deaths { 0 <= death.stretch < allocated.numbers.size - 1 })
        and stay_within(deaths, allocated.numbers))
  }

  var dead: i128 = 0
  for index, death in deaths {
    invariant 0 <= dead <= Int.max_value() and dead == deaths[..index].sum(each => each.bytes)
    invariant if never_falls(allocated.numbers) and allocated.numbers.first() == 0 {
      stay_within(deaths[..index], allocated.numbers)
    }

    if not 0 <= death.stretch < allocated.size() - 1 { return false }
    dead += death.bytes
    if dead > allocated.at(death.stretch + 1) { return false }
  }

  true
}

fn eras_of(deaths: [Death], position_count: Int) -> List<Era> {
  proved require are_in_order(deaths) and position_count > 0
  proved require every death in deaths { 0 <= death.stretch < position_count - 1 }
  proved require dead_by(deaths, position_count - 1) <= Int.max_value()
  claim are_eras(result, position_count) and add_up(result, deaths)
  claim never panics

  var eras: List<Era> = [Era { first: 0, dead: 0 }]
  for index, death in deaths {
    invariant are_eras(eras, position_count) and add_up(eras, deaths[..index])
    invariant eras.size == 1
      or (index > 0 and eras[eras.size - 1].first <= deaths[index - 1].stretch + 1)

    prove every at: Int {
      dead_by(deaths[..index + 1], at)
        == dead_by(deaths[..index], at) + if death.stretch < at { Int(death.bytes) } else { 0 }
    }

    if death.bytes == 0 { continue }
    latest = eras[eras.size - 1]
    spec before = eras
    prove dead_by(deaths[..index + 1], position_count - 1) <= dead_by(deaths, position_count - 1)
    if latest.first == death.stretch + 1 { eras.pop() }
    eras.push(Era { first: death.stretch + 1, dead: latest.dead + death.bytes })
    proof one_more_death(before, eras, deaths, index, position_count)
  }

  eras
}

fn index_of(eras: [Era], position_count: Size) -> List<Int> {
  proved require are_eras(eras, position_count)
  claim is_index_of(result, eras, position_count)

  var era_index = List<Int>(), era = 0
  for slot in 0..position_count.ceil_div(index_step) + 1 {
    invariant 0 <= era < eras.size and eras[era].first <= slot * index_step
    invariant era_index.size == slot
    invariant every done in 0..slot { is_in_era(eras, era_index[done], done * index_step) }

    while era + 1 < eras.size and eras[era + 1].first <= slot * index_step { era += 1 }

    era_index.push(era)
  }

  era_index
}

// The position of the end of the run.
pub fn Timeline.end(self) -> Int {
  claim result == @whole.end()

  @allocated.size() - 1
}

pub fn Timeline.point_count(self) -> Int { @allocated.size() - 2 }

pub fn Timeline.total_allocated(self) -> ByteCount { @allocated.at(@end()) }

// Returns an index of `eras`.
pub fn Timeline.era_at(self, at: Int) -> Int {
  require 0 <= at <= @end()
  claim is_in_era(@eras, result, at)
  claim never panics

  earliest = @era_index[at / index_step]
  latest = @era_index[at / index_step + 1]
  earliest + @eras[earliest + 1..latest + 1].partition_point(era => era.first <= at)
}

// The position at which the next era begins, or the end of the run.
pub fn Timeline.era_end(self, era: Int) -> Int { @eras.get(era + 1)?.first else @end() }

pub fn Timeline.dead(self, at: Int) -> ByteCount {
  require 0 <= at <= @end()
  claim result == @whole.totals[at].dead

  @eras[@era_at(at)].dead
}

pub fn Timeline.live(self, at: Int) -> ByteCount {
  require 0 <= at <= @end()
  claim result == @whole.live(at)

  @allocated.at(at) - @dead(at)
}

// Returns the first position after `last` by which `total` bytes have been allocated. If there's
// none, it's one past the end.
pub fn Timeline.first_reaching(self, last: Int, total: i128) -> Int {
  require 0 <= last <= @end()
  claim last < result <= @whole.totals.size
  claim every at in last + 1..@whole.totals.size {
    (@whole.totals[at].allocated >= total) == (at >= result)
  }

  goal = Int.of(max(total, 0)) else return @end() + 1
  @allocated.first_reaching(last + 1, goal)
}

// The run as it would be if it could only collect at `points`.
pub fn Timeline.profile_at(self, points: [Int]) -> Profile {
  proved require is_schedule(points, @whole.end())
  claim @whole.thins_to(points, result)
  claim never panics

  stretches = parallel.filled_by(points.size + 1, index => {
    from = if index == 0 { 0 } else { points[index - 1] }
    @stretch(from, points.get(index) else @end())
  })

  prove are_stretches(@whole, points, stretches)
  prove every number in 0..points.size + 2 {
    lead_to(@whole, stretches[..number], @whole.whole_position(points, number))
  } by {
    stretches_add_up(@whole, points, stretches, number)
  }

  Profile(stretches)
}

fn Timeline.stretch(self, from: Int, to: Int) -> Stretch {
  require 0 <= from <= to <= @end()
  claim is_stretch(@whole, from, to, result)
  claim never panics

  Stretch { allocated: @allocated.at(to) - @allocated.at(from), died: @dead(to) - @dead(from) }
}

pub fn Timeline.every_point(self) -> List<Int> {
  claim result == range_list(1, @whole.end())

  List.filled_by(@point_count(), index => index + 1)
}

pub fn Timeline.profile(self) -> Profile {
  claim result == @whole
  claim never panics

  @profile_at(@every_point())
}
