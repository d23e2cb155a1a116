// Cuts a trace into pieces of whole lines.
//
// The lines of a piece all begin within `piece_size` bytes of its start, though the last can be of
// any length.
import io

const byte_order_mark = "\u{feff}"

// A regular file, whose pieces can be read in any order. Anything that's added to it after it was
// opened is left out.
pub type Seekable { file: io.File, size: Int, piece_size: Int }

pub type Stream { reader: io.Reader, piece_size: Int, has_begun: Bool = false }

// Returns one or the other. With no path, it's standard input.
pub fn open(path: Path?, piece_size: Int) -> (Seekable?, Stream?) fails io.Error {
  opened = if path is some(named) { some(io.open(named)) } else { io.open_stdin() }
  some(file) = take opened else return (none, Stream { reader: io.stdin(), piece_size })

  // A small file is read in order too, since some, such as those in /proc, give a false size.
  stat = file.stat()
  if stat.kind is :file and stat.size > piece_size {
    (Seekable { file, size: stat.size, piece_size }, none)
  } else {
    (none, Stream { reader: file.into_reader(), piece_size })
  }
}

pub fn Seekable.piece_count(self) -> Int { @size.ceil_div(@piece_size) }

// It's nearly always enough to finish a piece's last line.
const overrun = 256

// Reads a piece into the buffer, and returns where in it the piece starts and ends. The file is cut
// after the first line feed that follows each multiple of the piece size.
pub fn Seekable.read(self, number: Int, edit buffer: List<u8>) -> (Int, Int) fails io.Error {
  offset = number * @piece_size
  left = @size - offset
  var filled = min(@piece_size + overrun, left)
  @read_part(offset, 0, filled, edit buffer)

  var start = if buffer[..filled].starts_with(byte_order_mark) { byte_order_mark.size } else { 0 }
  if number > 0 {
    start = 1 + (buffer[..min(@piece_size, filled)].find('\n') else return (0, 0))
  }

  var searched = min(@piece_size, filled)
  loop {
    if buffer[searched..filled].find('\n') is some(feed) { return (start, searched + feed + 1) }
    if filled == left { return (start, filled) }
    (searched, filled) = (filled, min(2 * filled, left))
    @read_part(offset, searched, filled, edit buffer)
  }
}

fn Seekable.read_part(self, offset: Int, start: Int, end: Int, edit buffer: List<u8>)
    fails io.Error {
  buffer.grow_to(end, 0)
  if @file.read_at(offset + start, edit buffer[start..end]) < end - start { fail @changed() }
}

// The error for a file that isn't what it was a moment ago.
pub fn Seekable.changed(self) -> io.Error { @file.error(:busy) }

// Whether there's more than one piece. A failure is left for `next`, which meets it again.
pub fn Stream.is_long(edit self) -> Bool {
  (@reader.fill(@piece_size + 1) catch _ { 0 }) > @piece_size
}

pub fn Stream.next(edit self) -> List<u8>? fails io.Error {
  if not @has_begun {
    _ = @reader.fill(byte_order_mark.size)
    if @reader.buffered().starts_with(byte_order_mark) { @reader.skip(byte_order_mark.size) }
    @has_begun = true
  }

  var text = List<u8>()
  while @reader.fill(1) > 0 {
    if text.is_empty() { text.reserve(@piece_size + overrun) }
    buffered = @reader.buffered()
    room = (@piece_size - text.size).clamp(0, buffered.size)
    feed = buffered[room..].find('\n')
    count = if feed is some(at) { room + at + 1 } else { buffered.size }
    text.extend(buffered[..count])
    @reader.skip(count)
    if feed is not none { break }
  }

  if text.is_empty() { none } else { text }
}
