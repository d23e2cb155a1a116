// Every id that a trace has allocated so far, and the holds on the object that it now names.
//
// Each id gets a number, its *name*, which it keeps when it's used again.
import ./hashing
import ./pieces { Uses }
import ./syntax { Id }

pub type Name = u32

const no_name: Name = 0

// A piece uses an id in a way that the pieces before it don't allow.
pub data Conflict {}

data Entry { id: Id, holds: Int }

pub type Names {
  entries: List<Entry> = [Entry { id: 0, holds: 0 }],  // by name
  slots: List<Name> = List.filled(64, no_name),        // a hash table, whose size is a power of two
  seed: u64,
}

// The seed decides where things go in the table, and changes no answer.
pub fn Names.new(seed: u64) -> Names { Names { seed } }

// Returns none if the id was never allocated.
pub fn Names.holds(self, id: Id) -> Int? {
  name = @slots[@find(id)]
  if name == no_name { none } else { @entries[name].holds }
}

pub fn Names.held(self) -> List<Name> {
  var held = List<Name>()
  for name, entry in @entries {
    if entry.holds > 0 { held.push(u32(name)) }
  }

  held
}

// Applies the next piece's uses, and returns the name of each of its ids. A conflict changes
// nothing.
pub fn Names.admit(edit self, uses: Uses) -> List<Name> fails Conflict {
  var names = @look_up(uses.ids)
  import_count = uses.imports.size
  for index, used in uses.imports {
    if names[index] == no_name or @entries[names[index]].holds < used.released { fail Conflict {} }
  }

  // An import's holds may be dropped, and its id then allocated again.
  for index, used in uses.imports {
    @entries[names[index]].holds += Int(used.holds) - used.released
  }

  if names[import_count..].any(name => @entries[name].holds > 0) {
    for index, used in uses.imports {
      @entries[names[index]].holds -= Int(used.holds) - used.released
    }

    fail Conflict {}
  }

  for index, exported in uses.exports {
    edit name = names[import_count + index]
    if name == no_name { name = @add(uses.ids[import_count + index]) }
    @entries[name].holds = exported.holds
  }

  names
}

// The tables are too large for the cache, so each step is taken for all of the ids before the next.
// That lets the waits for memory overlap.
fn Names.look_up(self, ids: [Id]) -> List<Name> {
  var names = ids.map(id => @slots[@home(id)])
  for name in names { @entries.prefetch(name) }
  for index, id in ids {
    if @entries[names[index]].id != id { names[index] = @slots[@find(id)] }
  }

  names
}

fn Names.add(edit self, id: Id) -> Name {
  if 3 * @entries.size > @slots.size { @grow() }

  name = u32(@entries.size)
  @slots[@find(id)] = name
  @entries.push(Entry { id, holds: 0 })
  name
}

fn Names.grow(edit self) {
  size = 2 * @slots.size
  @slots = []  // The old table is freed before the new one is made.
  @slots = List.filled(size, no_name)
  for name in 1..@entries.size {
    if @entries.get(name + 16) is some(ahead) { @slots.prefetch(@home(ahead.id)) }
    @slots[@find(@entries[name].id)] = u32(name)
  }
}

inline fn Names.home(self, id: Id) -> Int {
  Int(hashing.mix(id ^ @seed, hashing.spreader) & u64(@slots.size - 1))
}

// Returns the id's slot, or else the free one where it would go.
inline fn Names.find(self, id: Id) -> Int {
  var slot = @home(id)
  while @slots[slot] != no_name and @entries[@slots[slot]].id != id {
    slot = (slot + 1) & (@slots.size - 1)
  }

  slot
}
