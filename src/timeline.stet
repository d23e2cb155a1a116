// The same totals as a Profile has, in a few bytes for each point. Positions are numbered in the
// same way.
//
// In most stretches nothing dies. So the dead bytes are only kept for each *era*, which is a span
// of positions that all have the same.
import parallel
import ./columns { Column, never_falls }
import ./profile { ByteCount, Profile, Stretch }

// An era lasts from the position `first` until the next era begins.
pub data Era { first: Int, dead: ByteCount }

pub data Death { stretch: Int, bytes: ByteCount }

// The bytes that have died by position `at`.
pub spec fn dead_by(deaths: [Death], at: Int) -> Int {
  deaths.sum(death => if death.stretch < at { Int(death.bytes) } else { 0 })
}

pub spec fn are_in_order(deaths: [Death]) -> Bool {
  every late in 0..deaths.size {
    every early in 0..late { deaths[early].stretch <= deaths[late].stretch }
  }
}

pub type Timeline {
  pub readonly allocated: Column,
  pub readonly eras: List<Era>,
  // The era of every `index_step`th position, up to one that's past the end.
  era_index: List<Int>,
}

const index_step = 64

// `allocated` has the total at each position.
pub fn Timeline.new(take allocated: Column, deaths: [Death]) -> Timeline {
  require allocated.size() >= 2
  proved require allocated.numbers[0] == 0 and never_falls(allocated.numbers)
  proved require are_in_order(deaths)

  var eras: List<Era> = [Era { first: 0, dead: 0 }]
  for death in deaths {
    if death.bytes == 0 { continue }
    latest = eras[eras.size - 1]
    if latest.first == death.stretch + 1 { eras.pop() }
    eras.push(Era { first: death.stretch + 1, dead: latest.dead + death.bytes })
  }

  era_index = index_of(eras, allocated.size())
  Timeline { allocated, eras, era_index }
}

pub fn Timeline.of(run: Profile) -> Timeline {
  tested claim result.profile() == run

  var allocated = Column()
  allocated.extend(run.totals.map(totals => Int(totals.allocated)))
  deaths = List.filled_by(run.end(), stretch => Death {
    stretch,
    bytes: run.totals[stretch + 1].dead - run.totals[stretch].dead,
  })

  Timeline(allocated, deaths)
}

fn index_of(eras: [Era], position_count: Int) -> List<Int> {
  var era_index = List<Int>(), era = 0
  for at in 0..position_count + index_step by index_step {
    while era + 1 < eras.size and eras[era + 1].first <= at { era += 1 }
    era_index.push(era)
  }

  era_index
}

// The position of the end of the run.
pub fn Timeline.end(self) -> Int { @allocated.size() - 1 }

pub fn Timeline.point_count(self) -> Int { @allocated.size() - 2 }

pub fn Timeline.total_allocated(self) -> ByteCount { @allocated.at(@end()) }

// Returns an index of `eras`.
pub fn Timeline.era_at(self, at: Int) -> Int {
  earliest = @era_index[at / index_step]
  latest = @era_index[at / index_step + 1]
  earliest + @eras[earliest + 1..latest + 1].partition_point(era => era.first <= at)
}

// The position at which the next era begins, or the end of the run.
pub fn Timeline.era_end(self, era: Int) -> Int { @eras.get(era + 1)?.first else @end() }

pub fn Timeline.dead(self, at: Int) -> ByteCount { @eras[@era_at(at)].dead }

pub fn Timeline.live(self, at: Int) -> ByteCount { @allocated.at(at) - @dead(at) }

// Returns the first position after `last` by which `total` bytes have been allocated. If there's
// none, it's one past the end.
pub fn Timeline.first_reaching(self, last: Int, total: i128) -> Int {
  goal = Int.of(total) else return @end() + 1
  @allocated.first_reaching(last + 1, goal)
}

// The run as it would be if it could only collect at `points`, which have to rise.
pub fn Timeline.profile_at(self, points: [Int]) -> Profile {
  Profile(parallel.filled_by(points.size + 1, index => {
    from = if index == 0 { 0 } else { points[index - 1] }
    to = points.get(index) else @end()
    Stretch { allocated: @allocated.at(to) - @allocated.at(from), died: @dead(to) - @dead(from) }
  }))
}

pub fn Timeline.every_point(self) -> List<Int> {
  List.filled_by(@point_count(), index => index + 1)
}

pub fn Timeline.profile(self) -> Profile { @profile_at(@every_point()) }
