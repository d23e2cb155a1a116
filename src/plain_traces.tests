// The plain version of reading a trace, a line at a time. It shares no code with the quick one.
import printf
import ./plain_lifetimes { Event, Misuse, Tracker }
import ./profile { ByteCount, Profile }

// `location` is an index of the trace's `locations`.
pub data Point { line: Int, location: Int }

pub data Trace { run: Profile, locations: List<Text>, points: List<Point> }

pub data BadLine { line: Int, problem: Text }

pub type Parser {
  tracker: Tracker,
  locations: Set<Text> = Set(),
  points: List<Point> = [],
  line: Int = 0,
}

pub fn Parser.new() -> Parser { Parser { tracker: Tracker() } }

pub fn Parser.add_line(edit self, line: [u8]) fails BadLine {
  @line += 1
  var words = Words { rest: line.trim() }
  first = words.next()
  if first.is_empty() { return }
  if first[0] == '#' { return @check_comment(line[line.find_or_end('#')..]) }

  keyword = Keyword.all.first_where(keyword => keyword.name.bytes == first)
    else fail @bad_line("expected alloc, hold, drop, link or point")
  if keyword is :point { return @add_point(words.rest) }

  event = parse_event(keyword, edit words) else fail @bad_line("expected {keyword.form}")
  @tracker.apply(event) catch misuse { fail @bad_line(describe(misuse)) }
}

pub fn Parser.finish(take self) -> Trace {
  Parser { tracker, locations, points, .. } = take self
  printable = locations.map(name => printf.replace_control_chars(name))
  Trace { run: tracker.finish(), locations: printable, points }
}

fn Parser.check_comment(self, comment: [u8]) fails BadLine {
  if comment[comment.find_or_end('\r')..].any(byte => not byte.is_space()) {
    fail @bad_line("the comment goes on after a CR, but a line has to end in LF or CR LF")
  }
}

fn Parser.add_point(edit self, name: [u8]) fails BadLine {
  if name.is_empty() { fail @bad_line("expected {Keyword.point.form}") }
  text = name.utf8() else fail @bad_line("the location isn't UTF-8")
  location = if @locations.position(text) is some(known) {
    known
  } else {
    @locations.add(text)
    @locations.size - 1
  }

  @points.push(Point { line: @line, location })
  @tracker.pass_point()
}

fn Parser.bad_line(self, problem: Str) -> BadLine { BadLine { line: @line, problem } }

table Keyword | form: Str {
  alloc       | "alloc ID BYTES"
  drop        | "drop ID"
  point       | "point LOCATION"
  link        | "link ID FIELD TARGET"
  hold        | "hold ID"
}

fn parse_event(keyword: Keyword, edit words: Words) -> Event? {
  id = try parse_number(words.next())
  event: Event = match keyword {
    :alloc => :alloc(id, try ByteCount.of(try parse_number(words.next())))
    :hold => :hold(id)
    :drop => :drop(id)
    :link => {
      field = try parse_number(words.next())
      target = words.next()
      :link(id, field, if target == "-" { none } else { try parse_number(target) })
    }
    :point => return none
  }

  if words.rest.is_empty() { event } else { none }
}

fn parse_number(word: [u8]) -> u64? {
  if word.strip_prefix("0x") is some(digits) { digits.parse_digits_u64(16) } else { word.to_u64() }
}

fn describe(misuse: Misuse) -> Text {
  match misuse {
    :unknown(id) => "{object_name(id)} was never allocated"
    :not_held(id) => "{object_name(id)} has no hold left to drop"
    :still_held(id) => "{object_name(id)} is still held, so its id can't be used again"
    :too_many_bytes => "the trace allocates 2^63 bytes or more"
  }
}

// The trace may have written the id in either base.
fn object_name(id: u64) -> Text {
  if id < 10 { "object {id}" } else { "object {id} (0x{id.hex(1)})" }
}

const blank = ascii_set(" \t")

// What's left of a line, which has no blanks at either end.
type Words { rest: [u8] }

// Returns an empty word at the end of the line.
fn Words.next(edit self) -> [u8] {
  end = @rest.find_in(blank) else @rest.size
  word = @rest[..end]
  @rest = @rest[@rest.skip(end, blank)..]
  word
}
