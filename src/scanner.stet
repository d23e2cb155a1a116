// Reads a piece of a trace, and sums it up.
import ./hashing
import ./pieces {
  Export, Import, Link, Local, Objects, Piece, Points, Uses, import_number, local_count, no_object,
  wide_field,
}
import ./places { Places }
import ./profile { ByteCount }
import ./syntax { Id }

// The piece has a mistake, though it takes the pieces before it to tell which line has the first.
pub data Mistake {}

data Object {
  id: Id = 0,
  bytes: Int = 0,
  holds: u16 = 0,
  released: u16 = 0,
  stamp: u16 = 0,
  is_replaced: Bool = false,  // Its id has been used again.
}

// What's known so far about the piece that's being read.
data Progress {
  newest: Local = 0,
  import_count: u16 = 0,
  link_count: u16 = 0,
  now: u16 = 0,
  allocated: ByteCount = 0,
}

// `line` counts from 1, and the text is at `start..end` of the piece.
data Visit { line: Int, allocated: Int, start: Int, end: Int }

// It keeps its tables from one piece to the next. Only the parts that are used take any memory.
pub type Scanner {
  slots: List<Local> = List.filled(local_count, no_object),  // a hash table of the named objects
  objects: List<Object> = List.filled(local_count, Object {}),
  links: List<Link> = List.filled(local_count, Link { source: 0, target: 0, field: 0, stamp: 0 }),
  wide_fields: List<u64> = [],
  visits: List<Visit> = [],
  progress: Progress = Progress {},
  places: Places,
  seed: u64,
} where slots.size == local_count, objects.size == local_count, links.size == local_count

// The seed decides where things go in hash tables, and changes no answer.
pub fn Scanner.new(seed: u64) -> Scanner { Scanner { seed, places: Places(seed) } }

// Every line of `text` has to begin within `pieces.max_size` bytes.
pub fn Scanner.scan(edit self, text: [u8]) -> Piece fails Mistake {
  @progress = Progress {}
  @slots.fill(no_object)
  @wide_fields.clear()
  @visits.clear()

  var start = 0, line_count = 0
  while start < text.size {
    end = start + text[start..].find_or_end('\n')
    line_count += 1
    @add_line(text, start, end, line_count)
    start = end + 1
  }

  Piece {
    line_count,
    allocated: @progress.allocated,
    uses: @uses(),
    objects: @new_objects(),
    points: @points(text),
  }
}

fn Scanner.add_line(edit self, text: [u8], start: Int, end: Int, line: Int) fails Mistake {
  match (syntax.parse(text[start..end]) catch _ { fail Mistake {} }) {
    :nothing => {}
    :alloc(id, bytes) => @allocate(id, bytes)
    :hold(id) => @hold(id)
    :drop(id) => @drop(id)
    :link(source, field, target) => {
      if field >= wide_field { @wide_fields.push(field) }
      from = @touch(source)
      to = if target is some(id) { @touch(id) } else { no_object }
      @link(from, u16(min(field, wide_field)), to)
    }
    :point(_) => @pass_point(line, start, end)
  }
}

inline fn Scanner.allocate(edit self, id: Id, bytes: ByteCount) fails Mistake {
  (slot, previous) = @find(id)
  if previous != no_object {
    if @objects[previous].holds > 0 { fail Mistake {} }
    @objects[previous].is_replaced = true
  }

  @progress.allocated = @progress.allocated.checked_add(bytes) else fail Mistake {}
  @progress.newest += 1
  @slots[slot] = @progress.newest
  @objects[@progress.newest] = Object { id, bytes, holds: 1, stamp: @progress.now }
}

inline fn Scanner.hold(edit self, id: Id) {
  object = @touch(id)
  @objects[object].holds += 1
}

inline fn Scanner.drop(edit self, id: Id) fails Mistake {
  object = @touch(id)
  if @objects[object].holds > 0 {
    @objects[object].holds -= 1
  } else if object > @progress.newest {
    @objects[object].released += 1
  } else {
    fail Mistake {}
  }
}

inline fn Scanner.link(edit self, source: Local, field: u16, target: Local) {
  @links[@progress.link_count] = Link { source, target, field, stamp: @progress.now }
  @progress.link_count += 1
}

inline fn Scanner.pass_point(edit self, line: Int, start: Int, end: Int) {
  @visits.push(Visit { line, allocated: @progress.allocated, start, end })
  @progress.now += 1
}

// Stamps the object that has this id, which is a new import if the piece hasn't used the id yet.
inline fn Scanner.touch(edit self, id: Id) -> Local {
  (slot, known) = @find(id)
  if known != no_object {
    @objects[known].stamp = @progress.now
    return known
  }

  imported = import_number(@progress.import_count)
  @progress.import_count += 1
  @slots[slot] = imported
  @objects[imported] = Object { id, stamp: @progress.now }
  imported
}

// Returns the id's slot and its object, or else a free slot and `no_object`.
inline fn Scanner.find(self, id: Id) -> (u16, Local) {
  var slot = u16.wrap(hashing.mix(id ^ @seed, hashing.spreader))
  while @slots[slot] != no_object and @objects[@slots[slot]].id != id { slot +%= 1 }
  (slot, @slots[slot])
}

fn Scanner.uses(self) -> Uses {
  var uses = Uses { ids: [], imports: [], exports: [] }
  for index in 0..Int(@progress.import_count) {
    object = @objects[import_number(index)]
    uses.ids.push(object.id)
    uses.imports.push(Import {
      released: object.released,
      holds: object.holds,
      stamp: object.stamp,
    })
  }

  for number in 1..=Int(@progress.newest) {
    object = @objects[number]
    if object.is_replaced { continue }
    uses.ids.push(object.id)
    uses.exports.push(Export { object: u16(number), holds: object.holds })
  }

  uses
}

fn Scanner.new_objects(self) -> Objects {
  allocated = @objects[1..Int(@progress.newest) + 1]
  Objects {
    sizes: allocated.map(object => object.bytes),
    stamps: allocated.map(object => object.stamp),
    links: copy @links[..@progress.link_count],
    wide_fields: @wide_fields,
  }
}

fn Scanner.points(edit self, text: [u8]) -> Points fails Mistake {
  known = @places.names.size
  var locations = List.filled(@visits.size, 0)
  for index, visit in @visits {
    locations[index] = @places.number(text, visit.start, visit.end) catch _ { fail Mistake {} }
  }

  Points {
    lines: @visits.map(visit => visit.line),
    totals: @visits.map(visit => visit.allocated),
    locations,
    new_locations: List.filled_by(
      @places.names.size - known,
      index => copy @places.names.key_at(known + index),
    ),
  }
}
