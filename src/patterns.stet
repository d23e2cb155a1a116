// In a pattern, each `*` stands for any text, and every other character stands for itself. The glob
// library would give `?` and a backslash meanings too.

// Whether the pattern matches all of the text.
pub fn matches(pattern: [u8], text: [u8]) -> Bool {
  (head, some(tail)) = pattern.cut('*') else return pattern == text
  var wanted = tail, rest = text.strip_prefix(head) else return false

  // Taking each part as early as possible leaves the most text for those after it.
  while wanted.cut('*') is (literal, some(after)) {
    at = rest.find_bytes(literal) else return false
    rest = rest[at + literal.size..]
    wanted = after
  }

  rest.ends_with(wanted)
}
