// Why a pattern can be matched without ever going back.
part of patterns

// Whether the pattern matches the text from some place onward.
spec fn covers_end(pattern: [u8], text: [u8]) -> Bool {
  decreases text.size

  covers(pattern, text) or text.size > 0 and covers_end(pattern, text[1..])
}

proof fn begins_with_star(pattern: [u8], text: [u8]) {
  require pattern.size > 0, pattern[0] == '*'
  claim covers(pattern, text) == covers_end(pattern[1..], text)
  decreases text.size

  if text.size > 0 { begins_with_star(pattern, text[1..]) }
}

proof fn begins_with_literal(pattern: [u8], size: Int, text: [u8]) {
  require 0 <= size <= pattern.size, every at in 0..size { pattern[at] != '*' }
  claim covers(pattern, text)
    == (appears_at(text, pattern[..size], 0) and covers(pattern[size..], text[size..]))
  decreases size

  if size > 0 { begins_with_literal(pattern, size - 1, text) }
}

proof fn ends_with_literal(literal: [u8], text: [u8]) {
  require not literal.has('*')
  claim covers_end(literal, text) == appears_at(text, literal, text.size - literal.size)
  decreases text.size

  begins_with_literal(literal, literal.size, text)
  if text.size > 0 { ends_with_literal(literal, text[1..]) }
}

// The pattern's first star is at `size`, and what's before that isn't in the text before `at`.
proof fn earliest_will_do(pattern: [u8], size: Int, text: [u8], at: Int) {
  require 0 <= size < pattern.size,
    pattern[size] == '*',
    every index in 0..size { pattern[index] != '*' }
  require at >= 0, every earlier in 0..at { not appears_at(text, pattern[..size], earlier) }
  claim if covers_end(pattern, text) {
    at + size <= text.size and covers_end(pattern[size + 1..], text[at + size..])
  }

  claim if appears_at(text, pattern[..size], at)
      and covers_end(pattern[size + 1..], text[at + size..]) {
    covers_end(pattern, text)
  }

  decreases text.size

  begins_with_literal(pattern, size, text)
  if size <= text.size { begins_with_star(pattern[size..], text[size..]) }

  if text.size > 0 { earliest_will_do(pattern, size, text[1..], max(at - 1, 0)) }
}
