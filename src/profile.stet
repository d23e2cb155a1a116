// How much a run had allocated, and how much of that had died, at each point where it could
// collect.
//
// The points are numbered from 1. Position 0 is the start of the run and the last position is its
// end, and nothing can be collected at either. Stretch n runs from position n to the next.
import ./columns { never_falls }

pub type ByteCount = Int where it >= 0

// Both totals count from the start of the run.
pub data Totals { allocated: ByteCount, dead: ByteCount } where dead <= allocated

pub type Profile { pub readonly totals: List<Totals> }
  claim @totals.size >= 2
  claim @totals[0].allocated == 0
  // Nothing is unallocated, and nothing comes back to life.
  claim every late in 0..@totals.size {
    every early in 0..late {
      @totals[early].allocated <= @totals[late].allocated
        and @totals[early].dead <= @totals[late].dead
    }
  }

// What happened between one position and the next.
pub data Stretch { allocated: ByteCount = 0, died: ByteCount = 0 }

// The bytes allocated have to add up to an Int, and can't die before they're allocated.
pub fn Profile.new(stretches: [Stretch]) -> Profile {
  require stretches.size >= 1
  proved require every at in 0..=stretches.size {
    stretches[..at].sum(stretch => stretch.died)
      <= stretches[..at].sum(stretch => stretch.allocated)
      <= Int.max_value()
  }

  claim never panics
  claim result.totals.size == stretches.size + 1
  claim every at, totals in result.totals {
    totals.allocated == stretches[..at].sum(stretch => stretch.allocated)
      and totals.dead == stretches[..at].sum(stretch => stretch.died)
  }

  var totals: List<Totals> = [Totals { allocated: 0, dead: 0 }]
  totals.reserve(stretches.size)
  for at, stretch in stretches {
    totals.push(Totals {
      allocated: totals[at].allocated + stretch.allocated,
      dead: totals[at].dead + stretch.died,
    })
  }

  Profile { totals }
}

// The profile that has these totals at each position.
pub spec fn Profile.of(allocated: [Int], dead: [Int]) -> Profile {
  opaque

  require 2 <= allocated.size <= most_positions, dead.size == allocated.size
  require allocated[0] == 0, never_falls(allocated), never_falls(dead)
  require every at in 0..dead.size { 0 <= dead[at] <= allocated[at] <= Int.max_value() }
  claim result.totals.size == allocated.size
  claim every at, totals in result.totals {
    totals.allocated == allocated[at] and totals.dead == dead[at]
  }

  Profile {
    totals: range_list(0, dead.size).map(at => Totals { allocated: allocated[at], dead: dead[at] }),
  }
}

// No list can be longer.
pub const most_positions = 1 << 48

// Whether `thinned` is this run as it would be if it could only collect at `points`.
pub spec fn Profile.thins_to(self, points: [Int], thinned: Profile) -> Bool {
  thinned.totals.size == points.size + 2 and every number in 0..thinned.totals.size {
    at = @whole_position(points, number)
    0 <= at < @totals.size and thinned.totals[number] == @totals[at]
  }
}

// The position in this run of one in the run that has only these points.
pub spec fn Profile.whole_position(self, points: [Int], number: Int) -> Int {
  if number <= 0 {
    0
  } else if number <= points.size {
    points[number - 1]
  } else {
    @totals.size - 1
  }
}

// The position of the end of the run.
pub fn Profile.end(self) -> Int { @totals.size - 1 }

pub fn Profile.point_count(self) -> Int { @totals.size - 2 }

pub fn Profile.live(self, at: Int) -> ByteCount {
  require 0 <= at < @totals.size

  @totals[at].allocated - @totals[at].dead
}

// The bytes in the heap on reaching `at`, if the last collection (or the start) was at `last`.
pub fn Profile.occupied(self, last: Int, at: Int) -> Int {
  require 0 <= last <= at < @totals.size

  // They're what survived that collection, and all that has been allocated since.
  claim result == @live(last) + (@totals[at].allocated - @totals[last].allocated)

  @totals[at].allocated - @totals[last].dead
}
