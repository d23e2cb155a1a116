// Every id that a trace has allocated so far, and the holds on the object that it now names.
//
// Each id gets a number, its *name*, which it keeps when it's used again.
import ./hashing
import ./pieces { Uses }
import ./syntax { Id }

pub type Name = u32

const no_name: Name = 0

// A piece uses an id in a way that the pieces before it don't allow.
pub data Conflict {}

const lane_count = 4

type Lane = Int where 0 <= it < lane_count

// The table is too large for the processor's cache, so all that's known of an id is in one cache
// line. Its lanes are filled in order.
data Bucket {
  ids: [Id; lane_count] = [0; lane_count],
  names: [Name; lane_count] = [no_name; lane_count],
  holds: [u32; lane_count] = [0; lane_count],
}

data Slot { bucket: Size, lane: Lane }

// In a bucket, this says that the count is in `many_holds`.
const many = u32.max_value()

pub type Names {
  buckets: List<Bucket> = List.filled(16, Bucket {}),  // Their number is a power of two.
  many_holds: Map<Name, Int> = Map(),
  count: Name = 0,
  seed: u64,
}

// The seed decides where things go in the table, and changes no answer.
pub fn Names.new(seed: u64) -> Names { Names { seed } }

// Returns none if the id was never allocated.
pub fn Names.holds(self, id: Id) -> Int? {
  slot = @find(id)
  if @name_at(slot) == no_name { none } else { @holds_at(slot) }
}

pub fn Names.held(self) -> List<Name> {
  var held = List<Name>()
  for bucket in @buckets {
    for lane in 0..lane_count {
      if bucket.holds[lane] > 0 { held.push(bucket.names[lane]) }
    }
  }

  held
}

// How many ids ahead a bucket is fetched.
const prefetch_distance = 24

// Applies the next piece's uses, and returns the name of each of its ids. A conflict changes
// nothing.
pub simd fn Names.admit(edit self, uses: Uses) -> List<Name> fails Conflict {
  while 8 * (Int(@count) + uses.exports.size) > 5 * lane_count * @buckets.size { @grow() }

  (ids, import_count, old_count) = (uses.ids, uses.imports.size, @count)
  var names = List<Name>()
  names.reserve(ids.size)
  for id in ids.first_items(prefetch_distance) { @buckets.prefetch(@home(id)) }
  for index, id in ids {
    if ids.get(index + prefetch_distance) is some(ahead) { @buckets.prefetch(@home(ahead)) }
    slot = @find(id)
    holds = @holds_at(slot)
    if index < import_count {
      used = uses.imports[index]
      if @name_at(slot) == no_name or holds < used.released { break }
      @set_holds(slot, holds - used.released + used.holds)
    } else {
      if holds > 0 { break }
      if @name_at(slot) == no_name {
        @count += 1
        @fill(slot, id, @count)
      }

      @set_holds(slot, uses.exports[index - import_count].holds)
    }

    names.push(@name_at(slot))
  }

  if names.size == ids.size { return names }
  @undo(uses, names.size, old_count)
  fail Conflict {}
}

// Takes back the uses of the first `done` ids.
fn Names.undo(edit self, uses: Uses, done: Int, old_count: Name) {
  for index in reverse 0..done {
    slot = @find(uses.ids[index])
    if uses.imports.get(index) is some(used) {
      @set_holds(slot, @holds_at(slot) - used.holds + used.released)
    } else {
      @set_holds(slot, 0)
      if @name_at(slot) > old_count { @fill(slot, 0, no_name) }
    }
  }

  @count = old_count
}

// A home is the top bits of a hash, so this fills the new table from one end to the other.
simd fn Names.grow(edit self) {
  size = 2 * @buckets.size
  for bucket in replace(edit @buckets, List.filled(size, Bucket {})) {
    for lane in 0..lane_count {
      if bucket.names[lane] == no_name { break }
      slot = @find(bucket.ids[lane])
      @fill(slot, bucket.ids[lane], bucket.names[lane])
      @buckets[slot.bucket].holds[slot.lane] = bucket.holds[lane]
    }
  }
}

inline fn Names.home(self, id: Id) -> Int {
  Int(hashing.scatter(id ^ @seed).mul_high(u64(@buckets.size)))
}

// Returns the id's slot, or else the free one where it would go. The second bucket that's tried is
// the one that the processor fetches along with the first.
inline fn Names.find(self, id: Id) -> Slot {
  home = @home(id)
  var step = 0
  loop {
    bucket = @buckets[home ^ step]
    var found: u32 = 0
    for lane in 0..lane_count {
      found |= if bucket.ids[lane] == id { u32(1) << lane } else { 0 }
    }

    if found != 0 {
      return Slot { bucket: home ^ step, lane: found.trailing_zeros() }
    }

    if bucket.names[lane_count - 1] == no_name {
      return Slot { bucket: home ^ step, lane: bucket.names.count(name => name != no_name) }
    }

    step += 1
  }
}

inline fn Names.fill(edit self, slot: Slot, id: Id, name: Name) {
  @buckets[slot.bucket].ids[slot.lane] = id
  @buckets[slot.bucket].names[slot.lane] = name
}

inline fn Names.name_at(self, slot: Slot) -> Name { @buckets[slot.bucket].names[slot.lane] }

inline fn Names.holds_at(self, slot: Slot) -> Int {
  holds = @buckets[slot.bucket].holds[slot.lane]
  if holds < many {
    holds
  } else {
    @many_holds.get(@name_at(slot)) else panic("it was put there")
  }
}

inline fn Names.set_holds(edit self, slot: Slot, holds: Int) {
  if holds >= many { @many_holds[@name_at(slot)] = holds }
  @buckets[slot.bucket].holds[slot.lane] = u32(min(holds, many))
}
