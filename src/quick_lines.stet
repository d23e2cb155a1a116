// Reads the lines that recorders usually write: hex addresses, and one space between words.
//
// This is hopeful, and takes whatever stands where an address should be. If that later turns out
// not to be one, the piece is read again, and every line is left to syntax.stet.
part of scanner

// Line feeds are found a batch at a time, so that no line has to wait for the one before it.
const batch_size = 8192
const block_size = 64

// A line is read through a window of the text, which begins this far before it.
const margin = 16
const longest_quick = 64
const window_size = margin + longest_quick

// The first bytes of each kind of line, as words.
const alloc_start = "alloc 0x".bytes.load_le64_padded()
const link_start = "link 0x".bytes.load_le64_padded()
const drop_start = "drop 0x".bytes.load_le64_padded()
const hold_start = "hold 0x".bytes.load_le64_padded()
const point_start = "point ".bytes.load_le64_padded()
const target_start = " 0x".bytes.load_le64_padded()

// Adds as many lines as it can, and returns where the next begins.
simd fn Scanner.add_lines_quickly(edit self, text: [u8]) -> Int fails Mistake {
  // The first entry is where the batch's first line begins.
  var starts = [u32(0); batch_size + block_size + 1]
  whole_blocks = min(text.size, pieces.max_size) / block_size * block_size
  for batch in 0..whole_blocks by batch_size {
    count = find_starts(text[batch..min(batch + batch_size, whole_blocks)], batch, edit starts[1..])
    lines_before = Size(@progress.line_count)
    for index in 0..count {
      (start, end) = (Int(starts[index]), Int(starts[index + 1]) - 1)
      line = lines_before + index + 1
      if not @add_quick_line(text, start, end, line) { @add_line(text, start, end, line) }
    }

    @progress.line_count += count
    starts[0] = starts[count]
  }

  starts[0]
}

// Finds the offset after each line feed, and returns how many there are.
inline fn find_starts(batch: [u8], offset: Int, edit starts: [u32]) -> Int {
  require batch.size <= batch_size, 0 <= offset <= pieces.max_size
  require starts.size == batch_size + block_size

  var count = 0
  for block in 0..batch.size / block_size {
    at = block * block_size
    var found = masks.bitmask_x64(lane => batch[at + lane] == '\n')
    more = found.count_ones()

    // Few blocks have more than four. Writing that many regardless saves a branch that's hard to
    // predict, and the extra ones are overwritten.
    edit next = starts[count..count + block_size]
    for index in 0..4 {
      next[index] = u32(offset + at + 1 + found.trailing_zeros())
      found = masks.clear_first_set_bit(found)
    }

    for index in 4..more {
      next[index] = u32(offset + at + 1 + found.trailing_zeros())
      found = masks.clear_first_set_bit(found)
    }

    count += more
  }

  count
}

// Returns false, and changes nothing, if the line isn't of the usual form.
inline fn Scanner.add_quick_line(edit self, text: [u8], start: Int, end: Int, line: Int) -> Bool
    fails Mistake {
  require 0 <= start < 1 << 32, -1 <= end < 1 << 32

  if start < margin or start + longest_quick > text.size { return false }
  window = text[start - margin..start + longest_quick]
  size = end - start
  head = window.load_le64(margin)
  if head == alloc_start { return @quick_alloc(window, size) }
  if begins(head, link_start, 7) { return @quick_link(window, size) }
  if begins(head, drop_start, 7) {
    @drop(last_key(window, size, 7) else return false)
  } else if begins(head, point_start, 6) {
    @pass_point(line, start, end)
  } else if begins(head, hold_start, 7) {
    @hold(last_key(window, size, 7) else return false)
  } else {
    return false
  }

  true
}

inline fn begins(word: u64, prefix: u64, size: Int) -> Bool {
  require 1 <= size <= 8

  word <<% (64 - 8 * size) == prefix <<% (64 - 8 * size)
}

inline fn Scanner.quick_alloc(edit self, window: [u8], size: Int) -> Bool fails Mistake {
  require window.size == window_size

  if not 0 <= size <= longest_quick { return false }

  // Every digit has this bit, and a space doesn't.
  tail = window.load_le64(margin + size - 8)
  digit_count = (~tail & 0x1010_1010_1010_1010).leading_zeros() / 8
  space = size - digit_count - 1
  key = last_key(window, space, 8) else return false
  if digit_count == 0 or window[margin + space] != ' ' { return false }
  @allocate(key, last_digits(tail, digit_count) else return false)
  true
}

inline fn Scanner.quick_link(edit self, window: [u8], size: Int) -> Bool {
  require window.size == window_size

  spaces = masks.bitmask_x32(lane => window[margin + 7 + lane] == ' ')
  first_space = 7 + spaces.trailing_zeros()
  second_space = 7 + (spaces & (spaces -% 1)).trailing_zeros()
  source = last_key(window, first_space, 7) else return false

  digit_count = second_space - first_space - 1
  var field = Int(window[margin + second_space - 1]) - '0'
  if digit_count != 1 or not 0 <= field <= 9 {
    if not 1 <= digit_count <= 8 { return false }
    field = last_digits(window.load_le64(margin + second_space - 8), digit_count) else return false
    if field >= wide_field { return false }
  }

  if begins(window.load_le64(margin + second_space), target_start, 3) {
    target = last_key(window, size, second_space + 3) else return false
    from = @touch(source)
    @link(from, u16(field), @touch(target))
  } else if size == second_space + 2 and window[margin + second_space + 1] == '-' {
    @link(@touch(source), u16(field), no_object)
  } else {
    return false
  }

  true
}

// The key at `start..end` of the line, if that has room for one.
inline fn last_key(window: [u8], end: Int, start: Int) -> Key? {
  require window.size == window_size, 0 <= start <= longest_quick - 16

  if not start < end <= start + 16 { return none }
  Key.before(window, margin + end, end - start)
}

// The value of the word's byte `at` as a digit. Those before the last `count` are leading zeros.
spec fn digit_in(word: u64, count: Int, at: Int) -> Int {
  require 0 <= at < 8

  if at < 8 - count { 0 } else { Int(byte_of(word, at)) - '0' }
}

// The decimal number in the word's last bytes.
inline fn last_digits(word: u64, count: Int) -> Int? {
  require 1 <= count <= 8
  claim (result is not none) == every at in 0..8 { 0 <= digit_in(word, count, at) <= 9 }
  claim if result is some(number) {
    number
      == 10_000_000 * digit_in(word, count, 0)
        + 1_000_000 * digit_in(word, count, 1)
        + 100_000 * digit_in(word, count, 2)
        + 10_000 * digit_in(word, count, 3)
        + 1000 * digit_in(word, count, 4)
        + 100 * digit_in(word, count, 5)
        + 10 * digit_in(word, count, 6)
        + digit_in(word, count, 7)
  }

  digits = (word ^ 0x3030_3030_3030_3030) & (u64.max_value() <<% (64 - 8 * count))
  if ((digits +% 0x7676_7676_7676_7676) | digits) & 0x8080_8080_8080_8080 != 0 { return none }

  prove every at in 0..8 { byte_of(digits, at) == digit_in(word, count, at) } by bits
  join_fours(join_pairs(join_digits(digits)))
}

// In these three, a product joins neighboring groups, and what it loses off the top isn't wanted.

inline fn join_digits(digits: u64) -> u64 {
  proved require every at in 0..8 { byte_of(digits, at) <= 9 }
  claim every at in 0..4 {
    (result >> (16 * at)) & 0xffff
      == 10 * Int(byte_of(digits, 2 * at)) + byte_of(digits, 2 * at + 1)
  } by bits

  ((digits *% (10 * 0x100 + 1)) >> 8) & 0x00ff_00ff_00ff_00ff
}

inline fn join_pairs(pairs: u64) -> u64 {
  proved require every at in 0..4 { (pairs >> (16 * at)) & 0xffff <= 99 }
  claim result & 0xffff_ffff == 100 * (pairs & 0xffff) + ((pairs >> 16) & 0xffff) by bits
  claim result >> 32 == 100 * ((pairs >> 32) & 0xffff) + (pairs >> 48) by bits

  ((pairs *% (100 * 0x1_0000 + 1)) >> 16) & 0x0000_ffff_0000_ffff
}

inline fn join_fours(fours: u64) -> Int {
  proved require fours & 0xffff_ffff <= 9999 and fours >> 32 <= 9999
  claim result == 10_000 * (fours & 0xffff_ffff) + (fours >> 32)

  Int((fours *% (10_000 * 0x1_0000_0000 + 1)) >> 32)
}
