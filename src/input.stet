// Cuts a trace into pieces of whole lines.
//
// The lines of a piece all begin within `piece_size` bytes of its start, though the last can be of
// any length.
import io

const byte_order_mark = "\u{feff}"

// A regular file, whose pieces can be read in any order. Anything that's added to it after it was
// opened is left out.
pub type Seekable { file: io.File, size: Int, piece_size: Int }

pub type Stream { reader: io.Reader, piece_size: Int, has_begun: Bool = false }

// Returns one or the other. With no path, it's standard input.
pub fn open(path: Path?, piece_size: Int) -> (Seekable?, Stream?) fails io.Error {
  opened = if path is some(named) { some(io.open(named)) } else { io.open_stdin() }
  some(file) = take opened else return (none, Stream { reader: io.stdin(), piece_size })

  // A small file is read in order too, since some, such as those in /proc, give a false size.
  stat = file.stat()
  if stat.kind is :file and stat.size > piece_size {
    (Seekable { file, size: stat.size, piece_size }, none)
  } else {
    (none, Stream { reader: file.into_reader(), piece_size })
  }
}

pub fn Seekable.piece_count(self) -> Int { @size.ceil_div(@piece_size) }

// It's nearly always enough to finish a piece's last line.
const overrun = 256

// The offset after the first line feed from `at` on, or the end.
spec fn after_feed(contents: [u8], at: Int) -> Int {
  claim min(max(at, 0), contents.size) <= result <= contents.size
  claim result == contents.size or contents.get(result - 1) == '\n'
  decreases contents.size - at

  if at >= contents.size { return contents.size }
  if contents.get(at) == '\n' { at + 1 } else { after_feed(contents, at + 1) }
}

spec fn first_line_start(contents: [u8]) -> Int {
  if contents.starts_with(byte_order_mark) { byte_order_mark.size } else { 0 }
}

// A file is cut after the first line feed that follows each multiple of the piece size.
spec fn Seekable.cut(self, contents: [u8], number: Int) -> Int {
  if number == 0 { first_line_start(contents) } else { after_feed(contents, number * @piece_size) }
}

spec fn is_part(part: [u8], contents: [u8], start: Int, end: Int) -> Bool {
  0 <= start <= end <= contents.size and part == contents[start..end]
}

spec fn has_read(buffer: [u8], count: Int, contents: [u8], offset: Int) -> Bool {
  count <= buffer.size and every at in 0..count { contents.get(offset + at) == buffer[at] }
}

proof fn finds_feed(buffer: [u8], count: Int, contents: [u8], offset: Int, from: Int, to: Int) {
  require has_read(buffer, count, contents, offset), 0 <= from <= to <= count
  claim after_feed(contents, offset + from)
    == if buffer[from..to].find('\n') is some(feed) {
      offset + from + feed + 1
    } else {
      after_feed(contents, offset + to)
    }
}

// Reads a piece into the buffer, and returns where in it the piece starts and ends.
pub fn Seekable.read(self, number: Int, edit buffer: List<u8>) -> (Int, Int) fails io.Error {
  require @piece_size > 0, 0 <= number < @piece_count()
  claim never uses files except [files.read]

  // Each piece runs from its own cut to the next one, so no line is lost, repeated or split.
  claim every contents: List<u8> {
    if succeeds and io.holds(@file.name, contents) and contents.size == @size {
      0 <= result.0 <= result.1 <= buffer.size
        and is_part(
          buffer[result.0..result.1],
          contents,
          @cut(contents, number),
          @cut(contents, number + 1),
        )
    }
  }

  offset = number * @piece_size
  prove 0 <= offset < @size and (number + 1) * @piece_size == offset + @piece_size
  left = @size - offset
  var filled = min(@piece_size + overrun, left)
  @read_part(offset, 0, filled, edit buffer)
  prove every contents: List<u8> {
    if io.holds(@file.name, contents) and contents.size == @size {
      after_feed(contents, offset)
        == if buffer[..min(@piece_size, filled)].find('\n') is some(at) {
          offset + at + 1
        } else {
          @cut(contents, number + 1)
        }
    }
  }

  var start = if buffer[..filled].starts_with(byte_order_mark) { byte_order_mark.size } else { 0 }
  if number > 0 {
    start = 1 + (buffer[..min(@piece_size, filled)].find('\n') else return (0, 0))
  }

  var searched = min(@piece_size, filled)
  loop {
    invariant 0 <= searched <= filled <= left and filled <= buffer.size
    invariant every contents: List<u8> {
      if io.holds(@file.name, contents) and contents.size == @size {
        has_read(buffer, filled, contents, offset)
          and @cut(contents, number) == offset + start
          and @cut(contents, number + 1) == after_feed(contents, offset + searched)
          and offset + start <= @cut(contents, number + 1)
      }
    }

    prove every contents: List<u8> {
      if io.holds(@file.name, contents) and contents.size == @size {
        @cut(contents, number + 1)
          == if buffer[searched..filled].find('\n') is some(at) {
            offset + searched + at + 1
          } else {
            after_feed(contents, offset + filled)
          }
      }
    } by {
      finds_feed(buffer, filled, contents, offset, searched, filled)
    }

    if buffer[searched..filled].find('\n') is some(feed) { return (start, searched + feed + 1) }
    if filled == left { return (start, filled) }
    (searched, filled) = (filled, min(2 * filled, left))
    @read_part(offset, searched, filled, edit buffer)
  }
}

fn Seekable.read_part(self, offset: Int, start: Int, end: Int, edit buffer: List<u8>)
    fails io.Error {
  claim if succeeds { end <= buffer.size }
  claim every contents: List<u8> {
    if succeeds
        and io.holds(@file.name, contents)
        and has_read(old buffer, start, contents, offset) {
      has_read(buffer, end, contents, offset)
    }
  }

  buffer.grow_to(end, 0)
  if @file.read_at(offset + start, edit buffer[start..end]) < end - start { fail @changed() }
}

// The error for a file that isn't what it was a moment ago.
pub fn Seekable.changed(self) -> io.Error { @file.error(:busy) }

// Whether there's more than one piece. A failure is left for `next`, which meets it again.
pub fn Stream.is_long(edit self) -> Bool {
  (@reader.fill(@piece_size + 1) catch _ { 0 }) > @piece_size
}

pub fn Stream.next(edit self) -> List<u8>? fails io.Error {
  claim never uses files except [files.read]

  // Each piece begins where the last one ended, and ends with a whole line. There's none only at
  // the end of the input.
  claim if succeeds { @has_begun }
  claim every contents: List<u8> {
    if succeeds
        and io.holds(@reader.name, contents)
        and (old @reader).position() <= contents.size <= @reader.end {
      (from, end) = ((old @reader).position(), @reader.position())
      start = if old @has_begun { from } else { from + first_line_start(contents[from..]) }
      is_part(result else [], contents, start, end)
        and (end == contents.size or result?.last() == '\n')
    }
  }

  if not @has_begun {
    _ = @reader.fill(byte_order_mark.size)
    if @reader.buffered().starts_with(byte_order_mark) { @reader.skip(byte_order_mark.size) }
    @has_begun = true
  }

  var text = List<u8>()
  spec begun_at = @reader.position()
  while @reader.fill(1) > 0 {
    invariant @reader.name == old @reader.name and @reader.end == old @reader.end
    invariant every contents: List<u8> {
      if io.holds(@reader.name, contents)
          and (old @reader).position() <= contents.size <= @reader.end {
        is_part(text, contents, begun_at, @reader.position())
          and begun_at
            == (old @reader).position()
              + if old @has_begun {
                0
              } else {
                first_line_start(contents[(old @reader).position()..])
              }
      }
    }

    if text.is_empty() { text.reserve(@piece_size + overrun) }
    buffered = @reader.buffered()
    room = (@piece_size - text.size).clamp(0, buffered.size)
    feed = buffered[room..].find('\n')
    count = if feed is some(at) { room + at + 1 } else { buffered.size }
    text.extend(buffered[..count])
    @reader.skip(count)
    if feed is not none { break }
  }

  if text.is_empty() { none } else { text }
}
