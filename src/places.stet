// Numbers the locations of `point` lines, in the order in which they're first met.
import masks
import ./hashing
import ./syntax { Malformed }

// A line is compared as a window of this many bytes, so it has to be shorter to be cached.
const window_size = 64

const slot_count = 1 << 14
const most_probes = 8

// Entries are aligned to this, so that a u16 can say where one is.
const entry_unit = 8
const most_entry_bytes = entry_unit << 16

// The line is at `start..end` of a piece's text. Its first word has to be `point`.
pub data Span { start: Int, end: Int }

// The same lines come up again and again, so they're cached in a hash table that needs no parsing.
// It's kept small, so that it stays in the processor's cache too.
pub type Places {
  pub readonly names: Set<Text> = Set(),
  slots: List<u16> = List.filled(slot_count, 0),  // 0 is free
  // Each entry is a location's number, and then a line with its line feed. A window's worth of
  // padding follows the last.
  entries: List<u8> = List.filled(entry_unit + window_size, 0),
  seed: u64,
} where slots.size == slot_count

const number_size = 4

// The seed decides where things go in the table, and changes no answer.
pub fn Places.new(seed: u64) -> Places { Places { seed } }

pub simd fn Places.number_all(edit self, text: [u8], spans: [Span]) -> List<Int> fails Malformed {
  // The first pass has no branch that waits for memory, so its loads overlap.
  var numbers = spans.map(span => {
    entry = if is_cached(text, span) { @slots[@home(text, span)] } else { 0 }
    @entries.prefetch(entry_unit * Int(entry))
    Int(entry)
  })

  for index, span in spans {
    entry = numbers[index]
    numbers[index] = if entry != 0 and @matches(entry, text, span) {
      @number_in(entry)
    } else {
      @search(text, span)
    }
  }

  numbers
}

inline fn is_cached(text: [u8], span: Span) -> Bool {
  "point a".size <= span.end - span.start < window_size and span.start + window_size <= text.size
}

// It looks at both ends of the line, and leaves out the middle of a long one.
inline fn Places.home(self, text: [u8], span: Span) -> Int {
  window = text[span.start..span.start + window_size]
  last = span.end - span.start - 7
  front = hashing.mix(
    window.load_le64(min(6, last)) ^ @seed,
    window.load_le64(min(14, last)) ^ hashing.spreader,
  )
  back = hashing.mix(
    window.load_le64(last) ^ @seed,
    window.load_le64(max(last - 8, 0)) ^ ~hashing.spreader,
  )
  Int(((front ^ back) *% hashing.spreader) >> 50)
}

inline fn Places.matches(self, entry: Int, text: [u8], span: Span) -> Bool {
  window = text[span.start..span.start + window_size]
  at = entry_unit * entry + number_size
  cached = @entries[at..at + window_size]
  masks.bitmask_x64(lane => window[lane] != cached[lane]).trailing_zeros() > span.end - span.start
}

inline fn Places.number_in(self, entry: Int) -> Int { @entries.load_le32(entry_unit * entry) }

simd fn Places.search(edit self, text: [u8], span: Span) -> Int fails Malformed {
  if is_cached(text, span) {
    home = @home(text, span)
    for probe in 0..most_probes {
      slot = (home + probe) % slot_count
      entry = @slots[slot]
      if entry == 0 { return @parse_into(slot, text[span.start..span.end + 1]) }
      if @matches(entry, text, span) { return @number_in(entry) }
    }
  }

  @parse(text[span.start..span.end])
}

fn Places.parse_into(edit self, slot: Int, line: [u8]) -> Int fails Malformed {
  number = @parse(line)
  at = @entries.size - window_size
  if at < most_entry_bytes {
    @entries.grow_by((number_size + line.size).round_up(entry_unit), 0)
    @entries.store_le32(at, u32(number))
    @entries[at + number_size..][..line.size].copy_from(line)
    @slots[slot] = u16(at / entry_unit)
  }

  number
}

fn Places.parse(edit self, line: [u8]) -> Int fails Malformed {
  :point(name) = syntax.parse(line) else panic("the line began with `point`")
  if @names.position(name) is some(known) { return known }
  @names.add(name)
  @names.size - 1
}
