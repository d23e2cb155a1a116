import ./plain_patterns { ShortName, spelled }

fn sieve_of(patterns: [Text]) -> Sieve { Sieve(patterns.map(pattern => pattern.bytes)) }

test "no pattern that matches is missed" (drawn: List<ShortName>, texts: List<ShortName>) {
  // The longer start puts the end of a key among the drawn characters, and inside some.
  start = each("", "a".repeat(longest_key - 2))
  patterns = drawn.map(name => start + spelled(name))
  sieve = sieve_of(patterns)
  for text in texts.map(name => start + spelled(name)) {
    found = sieve.candidates([text.bytes])
    for index, pattern in patterns {
      if plain_patterns.matches(pattern, text) { expect found.has(index) }
    }
  }
}

test "patterns are told apart by the piece that differs, wherever it is" {
  form = each("<N>*/request_handlers/*", "src/request_handlers/*<N>", "src/*<N>*/handler.c:300")
  sieve = sieve_of(List.filled_by(1000, number => form.replace("N", "{number}")))
  expect sieve.candidates([form.replace("N", "123").bytes]) == [123]
}

test "a pattern is offered once, however often its key is found" {
  expect sieve_of(["*a*", "**", "b*"]).candidates(["aaa".bytes, "a".bytes]).sorted() == [0, 1]
}
