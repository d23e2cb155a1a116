// Numbers the locations of `point` lines, in the order in which they're first met.
import ./hashing
import ./syntax { Malformed }

const word_count = 7
const longest_cached = 8 * word_count
const slot_count = 1 << 15

// A whole line, padded with zeros. With the other two fields it fills a cache line.
data Entry { words: [u64; word_count], size: u32, number: u32 }

// A few lines come up again and again, so they're kept in a hash table that needs no parsing.
pub type Places {
  pub readonly names: Set<Text> = Set(),
  slots: List<u16> = List.filled(slot_count, 0),  // 0 is free, and 1 is the first entry
  entries: List<Entry> = [],
  salts: [u64; word_count + 1],
} where slots.size == slot_count

// The seed decides where things go in the table, and changes no answer.
pub fn Places.new(seed: u64) -> Places {
  var salts = [seed; word_count + 1]
  for index in 1..salts.size {
    salts[index] = hashing.mix(~salts[index - 1], hashing.spreader)
  }

  Places { salts }
}

// By a line's size, the bytes of the words that it fills.
const masks: [[u64; word_count]; longest_cached + 1] = make_masks()

fn make_masks() -> [[u64; word_count]; longest_cached + 1] {
  var made = [[u64(0); word_count]; longest_cached + 1]
  for at in 0..longest_cached {
    made[at + 1] = made[at]
    made[at + 1][at / 8] |= u64(0xff) << (at % 8 * 8)
  }

  made
}

// The line is at `start..end` of the text, and its first word has to be `point`.
pub inline fn Places.number(edit self, text: [u8], start: Int, end: Int) -> Int fails Malformed {
  size = end - start
  if size > longest_cached or start + longest_cached > text.size { return @parse(text[start..end]) }

  window = text[start..start + longest_cached]
  var words = [u64(0); word_count]
  for index in 0..word_count {
    words[index] = window.load_le64(8 * index) & masks[size][index]
  }

  var slot = @home(words)
  while @slots[slot] != 0 {
    entry = @entries[@slots[slot] - 1]
    var differences = u64(entry.size) ^ u64(size)
    for index in 0..word_count { differences |= entry.words[index] ^ words[index] }
    if differences == 0 { return entry.number }
    slot = (slot + 1) % slot_count
  }

  number = @parse(text[start..end])
  if @entries.size < slot_count / 2 {
    @entries.push(Entry { words, size: u32(size), number: u32(number) })
    @slots[slot] = u16(@entries.size)
  }

  number
}

inline fn Places.home(self, words: [u64; word_count]) -> Int {
  var hash = hashing.mix(words[word_count - 1] ^ @salts[word_count - 1], @salts[word_count])
  for pair in 0..word_count / 2 {
    hash ^= hashing.mix(
      words[2 * pair] ^ @salts[2 * pair],
      words[2 * pair + 1] ^ @salts[2 * pair + 1],
    )
  }

  Int(hash % slot_count)
}

fn Places.parse(edit self, line: [u8]) -> Int fails Malformed {
  :point(name) = syntax.parse(line) else panic("the line began with `point`")
  if @names.position(name) is some(known) { return known }
  @names.add(name)
  @names.size - 1
}
