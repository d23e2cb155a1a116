// The plain version of patterns, and names that are short enough to match each other often.
import ./traces { Trace }

pub table Symbol | spelling: Str {
  a              | "a"
  b              | "b"
  star           | "*"
  another_star   | "*"
  control        | "\u{1}"
  replacement    | "\u{fffd}"
}

pub type ShortName = List<Symbol> where 1 <= it.size <= 5

pub fn spelled(name: ShortName) -> Text { name.map(symbol => symbol.spelling).join("") }

pub fn matches(pattern: Str, text: Str) -> Bool {
  chars_match(pattern.char_list(), text.char_list())
}

fn chars_match(pattern: [Char], text: [Char]) -> Bool {
  first = pattern.first() else return text.is_empty()
  if first != '*' {
    return text.first() == first and chars_match(pattern[1..], text[1..])
  }

  for skipped in 0..=text.size {
    if chars_match(pattern[1..], text[skipped..]) { return true }
  }

  false
}

pub fn matched_locations(pattern: Str, recorded: Trace) -> List<Int> {
  var matched = List<Int>()
  for location, printed in recorded.locations {
    if matches(pattern, printed) or matches(pattern, recorded.spellings.key_at(location)) {
      matched.push(location)
    }
  }

  matched
}
