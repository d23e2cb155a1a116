// What a line of a trace says. README.md describes the format.
import ./profile { ByteCount }

// The name that a trace gives an object, such as its address.
pub type Id = u64

pub type Line =
  | nothing
  | alloc(Id, ByteCount)  // A new object starts with one hold.
  | hold(Id)
  | drop(Id)
  | link(source: Id, field: u64, target: Id?)
  | point(location: Str)

pub table Malformed | message: Str {
  keyword           | "expected alloc, hold, drop, link or point"
  alloc             | "expected alloc ID BYTES"
  hold              | "expected hold ID"
  drop              | "expected drop ID"
  link              | "expected link ID FIELD TARGET"
  point             | "expected point LOCATION"
  not_utf8          | "the location isn't UTF-8"
  hidden_line       | "the comment goes on after a CR, but a line has to end in LF or CR LF"
}

pub fn parse(line: [u8]) -> Line fails Malformed {
  var words = Words { rest: line.trim() }
  match words.next() {
    "alloc" => parse_alloc(edit words) else fail :alloc
    "link" => parse_link(edit words) else fail :link
    "drop" => :drop(parse_number(words.rest) else fail :drop)
    "hold" => :hold(parse_number(words.rest) else fail :hold)
    "point" if words.rest.is_empty() => fail :point
    "point" => :point(words.rest.utf8() else fail :not_utf8)
    [] => :nothing
    ['#', ..] => {
      check_comment(line)
      :nothing
    }
    else => fail :keyword
  }
}

// Whether anything but white space follows a CR that's after the line's first `#`.
pub spec fn goes_on_after_return(line: [u8]) -> Bool {
  any at in line.find_or_end('#')..line.size {
    line[at] == '\r' and any later in at..line.size { not line[later].is_space() }
  }
}

// Every kind of file checks its comments with this. Otherwise one whose lines end in a bare CR
// could be read as a single comment.
pub inline fn check_comment(line: [u8]) fails Malformed {
  claim fails == goes_on_after_return(line)

  text = line.trim_end()
  if text.find_last('\r') is some(at) and text[..at].has('#') { fail :hidden_line }
}

// Returns a trimmed line's first word and the rest of it, split as `point LOCATION` is.
pub fn split_first_word(line: [u8]) -> ([u8], [u8]) {
  var words = Words { rest: line }
  first = words.next()
  (first, words.rest)
}

// Returns the text's lines, without their line feeds.
pub fn lines(text: [u8]) -> List<[u8]> {
  if text.is_empty() { return [] }
  (text.strip_suffix("\n") else text).split('\n').list()
}

inline fn parse_alloc(edit words: Words) -> Line? {
  id = try parse_number(words.next())
  :alloc(id, try ByteCount.of(try parse_number(words.rest)))
}

inline fn parse_link(edit words: Words) -> Line? {
  source = try parse_number(words.next())
  field = try parse_number(words.next())
  :link(source, field, if words.rest == "-" { none } else { try parse_number(words.rest) })
}

inline fn parse_number(word: [u8]) -> u64? {
  if word.strip_prefix("0x") is some(digits) { digits.parse_digits_u64(16) } else { word.to_u64() }
}

const blank = ascii_set(" \t")

// What's left of a line, which has no blanks at either end.
type Words { rest: [u8] }

// Returns an empty word at the end of the line.
inline fn Words.next(edit self) -> [u8] {
  end = @rest.find_in(blank) else @rest.size
  word = @rest[..end]
  @rest = @rest[@rest.skip(end, blank)..]
  word
}
