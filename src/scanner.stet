// Reads a piece of a trace, and sums it up.
import masks
import ./hashing
import ./keys { Key }
import ./pieces {
  Export, Import, Link, Local, Objects, Piece, Points, Uses, import_number, local_count, no_object,
  wide_field,
}
import ./places { Places, Span }
import ./profile { ByteCount }
import ./syntax
import ./timeline { Death }

part quick_lines, settling

// The piece has a mistake, though it takes the pieces before it to tell which line has the first.
pub data Mistake {}

data Object {
  key: Key = Key {},
  bytes: Int = 0,
  holds: u16 = 0,
  released: u16 = 0,
  stamp: u16 = 0,
  is_replaced: Bool = false,  // Its id has been used again.
}

// What's known so far about the piece that's being read.
data Progress {
  line_count: Int = 0,
  newest: Local = 0,
  import_count: u16 = 0,
  replaced_count: u16 = 0,
  link_count: u16 = 0,
  now: u16 = 0,
  allocated: ByteCount = 0,
}

// It keeps its tables from one piece to the next.
pub type Scanner {
  slots: List<Local> = List.filled(local_count, no_object),  // a hash table of the named objects
  objects: List<Object> = List.filled(local_count, Object {}),
  links: List<Link> = List.filled(local_count, Link { source: 0, target: 0, field: 0, stamp: 0 }),
  wide_fields: List<u64> = [],
  // These three have an entry for each point.
  point_lines: List<Int> = [],
  point_totals: List<Int> = [],
  point_spans: List<Span> = [],
  progress: Progress = Progress {},
  places: Places,
  seed: u64,
  // The rest are only for summing up. The first three are by object.
  fates: List<u16> = List.filled(local_count, 0),
  written: List<u32> = List.filled(local_count, 0),
  numbers: List<Local> = List.filled(local_count, no_object),
  highs: List<u64> = [],
  lows: List<u64> = [],
}
  where slots.size == local_count,
    objects.size == local_count,
    links.size == local_count,
    fates.size == local_count,
    written.size == local_count,
    numbers.size == local_count

// The seed decides where things go in hash tables, and changes no answer.
pub fn Scanner.new(seed: u64) -> Scanner { Scanner { seed, places: Places(seed) } }

// Every line of `text` has to begin within `pieces.max_size` bytes.
pub fn Scanner.scan(edit self, text: [u8]) -> Piece fails Mistake {
  (uses, objects) = @add_lines(text, true) catch _ { @add_lines(text, false) }

  // allow(slow-guard): one comparison for each point is too little to measure.
  Piece {
    line_count: @progress.line_count,
    allocated: @progress.allocated,
    uses,
    objects,
    points: @points(text),
  }
}

fn Scanner.add_lines(edit self, text: [u8], is_hopeful: Bool) -> (Uses, Objects) fails Mistake {
  @progress = Progress {}
  @slots.fill(no_object)
  @wide_fields.clear()
  @point_lines.clear()
  @point_totals.clear()
  @point_spans.clear()

  var start = if is_hopeful { @add_lines_quickly(text) } else { 0 }
  while start < text.size {
    end = start + text[start..].find_or_end('\n')
    @progress.line_count += 1
    @add_line(text, start, end, @progress.line_count)
    start = end + 1
  }

  @sum_up() else fail Mistake {}
}

fn Scanner.add_line(edit self, text: [u8], start: Int, end: Int, line: Int) fails Mistake {
  match (syntax.parse(text[start..end]) catch _ { fail Mistake {} }) {
    :nothing => {}
    :alloc(id, bytes) => @allocate(Key.of(id), bytes)
    :hold(id) => @hold(Key.of(id))
    :drop(id) => @drop(Key.of(id))
    :link(source, field, target) => {
      if field >= wide_field { @wide_fields.push(field) }
      from = @touch(Key.of(source))
      to = if target is some(id) { @touch(Key.of(id)) } else { no_object }
      @link(from, u16(min(field, wide_field)), to)
    }
    :point(_) => @pass_point(line, start, end)
  }
}

inline fn Scanner.allocate(edit self, key: Key, bytes: ByteCount) fails Mistake {
  (slot, previous) = @find(key)
  if previous != no_object {
    if @objects[previous].holds > 0 { fail Mistake {} }
    @objects[previous].is_replaced = true
    @progress.replaced_count += 1
  }

  @progress.allocated = @progress.allocated.checked_add(bytes) else fail Mistake {}
  @progress.newest += 1
  @slots[slot] = @progress.newest
  @objects[@progress.newest] = Object { key, bytes, holds: 1, stamp: @progress.now }
}

inline fn Scanner.hold(edit self, key: Key) {
  object = @touch(key)
  @objects[object].holds += 1
}

inline fn Scanner.drop(edit self, key: Key) fails Mistake {
  object = @touch(key)
  if @objects[object].holds > 0 {
    @objects[object].holds -= 1
  } else if object > @progress.newest {
    @objects[object].released += 1
  } else {
    fail Mistake {}
  }
}

inline fn Scanner.link(edit self, source: Local, field: u16, target: Local) {
  @links[@progress.link_count] = Link { source, target, field, stamp: @progress.now }
  @progress.link_count += 1
}

inline fn Scanner.pass_point(edit self, line: Int, start: Int, end: Int) {
  @point_lines.push(line)
  @point_totals.push(@progress.allocated)
  @point_spans.push(Span { start, end })
  @progress.now += 1
}

// Stamps the object that has this id, which is a new import if the piece hasn't used the id yet.
inline fn Scanner.touch(edit self, key: Key) -> Local {
  (slot, known) = @find(key)
  if known != no_object {
    @objects[known].stamp = @progress.now
    return known
  }

  imported = import_number(@progress.import_count)
  @progress.import_count += 1
  @slots[slot] = imported
  @objects[imported] = Object { key, stamp: @progress.now }
  imported
}

// Returns the id's slot and its object, or else a free slot and `no_object`.
inline fn Scanner.find(self, key: Key) -> (u16, Local) {
  var slot = u16.wrap(hashing.mix(key.low ^ @seed, key.high ^ hashing.spreader))
  while @slots[slot] != no_object and @objects[@slots[slot]].key != key { slot +%= 1 }
  (slot, @slots[slot])
}

fn Scanner.points(edit self, text: [u8]) -> Points fails Mistake {
  known = @places.names.size
  locations = @places.number_all(text, @point_spans) catch _ { fail Mistake {} }
  Points {
    lines: @point_lines,
    totals: @point_totals,
    locations,
    new_locations: List.filled_by(
      @places.names.size - known,
      index => copy @places.names.key_at(known + index),
    ),
  }
}
