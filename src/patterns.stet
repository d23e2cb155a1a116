// In a pattern, each `*` stands for any text, and every other character stands for itself. The glob
// library would give `?` and a backslash meanings too.

part proofs/patterns

// Whether the pattern matches all of the text. A star either ends here, or takes one more byte.
pub spec fn covers(pattern: [u8], text: [u8]) -> Bool {
  decreases pattern.size + text.size

  if pattern.size == 0 { return text.size == 0 }
  if pattern[0] == '*' {
    return covers(pattern[1..], text) or text.size > 0 and covers(pattern, text[1..])
  }

  text.size > 0 and text[0] == pattern[0] and covers(pattern[1..], text[1..])
}

pub fn matches(pattern: [u8], text: [u8]) -> Bool {
  claim never panics
  claim result == covers(pattern, text)

  proof begins_with_literal(pattern, pattern.cut('*').0.size, text)
  (head, some(tail)) = pattern.cut('*') else return pattern == text
  var wanted = tail, rest = text.strip_prefix(head) else return false
  proof begins_with_star(pattern[head.size..], rest)

  // Taking each part as early as possible leaves the most text for those after it.
  while wanted.cut('*') is (literal, some(after)) {
    invariant covers(pattern, text) == covers_end(wanted, rest)

    proof earliest_will_do(wanted, literal.size, rest, rest.find_bytes(literal) else rest.size + 1)
    at = rest.find_bytes(literal) else return false
    rest = rest[at + literal.size..]
    wanted = after
  }

  proof ends_with_literal(wanted, rest)
  rest.ends_with(wanted)
}
