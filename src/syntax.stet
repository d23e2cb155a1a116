// What a line of a trace says. README.md describes the format.
import ./lines { Words, hidden_line_problem, hides_a_line, not_utf8_problem }
import ./profile { ByteCount }

// The name that a trace gives an object, such as its address.
pub type Id = u64

pub type Line =
  | nothing
  | alloc(Id, ByteCount)  // A new object starts with one hold.
  | hold(Id)
  | drop(Id)
  | link(source: Id, field: u64, target: Id?)
  | point(location: Str)

pub table Malformed | message: Str {
  keyword           | "expected alloc, hold, drop, link or point"
  alloc             | "expected alloc ID BYTES"
  hold              | "expected hold ID"
  drop              | "expected drop ID"
  link              | "expected link ID FIELD TARGET"
  point             | "expected point LOCATION"
  not_utf8          | not_utf8_problem
  hidden_line       | hidden_line_problem
}

pub fn parse(line: [u8]) -> Line fails Malformed {
  var words = Words { rest: line.trim() }
  match words.next() {
    "alloc" => parse_alloc(edit words) else fail :alloc
    "link" => parse_link(edit words) else fail :link
    "drop" => :drop(parse_number(words.rest) else fail :drop)
    "hold" => :hold(parse_number(words.rest) else fail :hold)
    "point" if words.rest.is_empty() => fail :point
    "point" => :point(words.rest.utf8() else fail :not_utf8)
    [] => :nothing
    ['#', ..] if hides_a_line(line) => fail :hidden_line
    ['#', ..] => :nothing
    else => fail :keyword
  }
}

// Returns the text's lines, without their line feeds.
pub fn split_lines(text: [u8]) -> List<[u8]> {
  if text.is_empty() { return [] }
  (text.strip_suffix("\n") else text).split('\n').list()
}

inline fn parse_alloc(edit words: Words) -> Line? {
  id = try parse_number(words.next())
  :alloc(id, try ByteCount.of(try parse_number(words.rest)))
}

inline fn parse_link(edit words: Words) -> Line? {
  source = try parse_number(words.next())
  field = try parse_number(words.next())
  :link(source, field, if words.rest == "-" { none } else { try parse_number(words.rest) })
}

inline fn parse_number(word: [u8]) -> u64? {
  if word.strip_prefix("0x") is some(digits) { digits.parse_digits_u64(16) } else { word.to_u64() }
}
