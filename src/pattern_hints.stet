// Turns hints for patterns into hints for the locations that they match.
import ./hints { Fullness, Hint }
import ./patterns
import ./sieve { Sieve }
import ./traces { Trace }

// A line of a hints file that gives its percent to each location that the pattern matches.
pub data PatternHint { pattern: Text, percent: Fullness }

// Whether the pattern matches the location, either as it's spelled or as it's printed.
spec fn PatternHint.covers(self, recorded: Trace, location: Int) -> Bool {
  opaque

  0 <= location < min(recorded.locations.size, recorded.spellings.size)
    and (patterns.covers(@pattern.bytes, recorded.spellings.key_at(location).bytes)
      or patterns.covers(@pattern.bytes, recorded.locations[location].bytes))
}

spec fn first_covering(pattern_hints: [PatternHint], recorded: Trace, location: Int) -> Int? {
  pattern_hints.find_where(hint => hint.covers(recorded, location))
}

// The percent that the location would have if the patterns were written out by hand.
spec fn written_percent(
  named: [Hint],
  pattern_hints: [PatternHint],
  recorded: Trace,
  location: Int,
) -> Fullness? {
  if any hint in named { hint.location == location } { return none }
  pattern_hints[try first_covering(pattern_hints, recorded, location)].percent
}

// Whether the hints after the named ones are just those for the locations before `end`.
spec fn are_written_out(
  hints: [Hint],
  named: [Hint],
  pattern_hints: [PatternHint],
  recorded: Trace,
  end: Int,
) -> Bool {
  (every added in named.size..hints.size {
    written_percent(named, pattern_hints, recorded, hints[added].location) == hints[added].percent
  })
    and every location in 0..min(end, recorded.locations.size) {
      if written_percent(named, pattern_hints, recorded, location) is some(percent) {
        hints.has(Hint { location, percent })
      }
    }
}

// A second hint with a lower percent would undo an exception.
spec fn adds_no_second_hint(hints: [Hint], named: [Hint]) -> Bool {
  every added in named.size..hints.size {
    every earlier in 0..added { hints[earlier].location != hints[added].location }
  }
}

spec fn misses_none(
  candidates: [Int],
  pattern_hints: [PatternHint],
  recorded: Trace,
  location: Int,
) -> Bool {
  every index, hint in pattern_hints {
    if hint.covers(recorded, location) { candidates.has(index) }
  }
}

// `is_matched` says whether each pattern matches any location, even one that has another's hint.
pub data Expansion { hints: List<Hint>, is_matched: List<Bool> }

// Gives each location that has no `named` hint that of the first pattern that matches it.
pub fn expand(recorded: Trace, take named: List<Hint>, pattern_hints: [PatternHint]) -> Expansion {
  claim named.is_prefix_of(result.hints)
  claim if pattern_hints.is_empty() { result.hints == named }

  claim adds_no_second_hint(result.hints, named)

  // That the sieve misses nothing is only tested.
  claim if every location in 0..recorded.locations.size {
    misses_none(
      candidates_for(sieve_of(pattern_hints), recorded, location),
      pattern_hints,
      recorded,
      location,
    )
  } {
    are_written_out(result.hints, named, pattern_hints, recorded, recorded.locations.size)
  }

  var hints = named, is_matched = List.filled(pattern_hints.size, false)
  if pattern_hints.is_empty() { return Expansion { hints, is_matched } }

  sieve = sieve_of(pattern_hints)
  exceptions = Set.of(hints.map(hint => hint.location))
  for location in 0..recorded.locations.size {
    invariant every added in old named.size..hints.size { hints[added].location < location }
    invariant if every done in 0..location {
      misses_none(candidates_for(sieve, recorded, done), pattern_hints, recorded, done)
    } {
      are_written_out(hints, old named, pattern_hints, recorded, location)
    }

    candidates = candidates_for(sieve, recorded, location)
    first =
      first_match(pattern_hints, candidates, recorded, location, edit is_matched) else continue
    if not exceptions.has(location) {
      hints.push(Hint { location, percent: pattern_hints[first].percent })
    }
  }

  Expansion { hints, is_matched }
}

fn sieve_of(pattern_hints: [PatternHint]) -> Sieve {
  Sieve(pattern_hints.map(hint => hint.pattern.bytes))
}

fn candidates_for(sieve: Sieve, recorded: Trace, location: Int) -> List<Int> {
  sieve.candidates([recorded.spellings.key_at(location).bytes, recorded.locations[location].bytes])
}

// Returns the earliest of the `candidates` that matches the location, and marks all that do.
fn first_match(
  pattern_hints: [PatternHint],
  candidates: [Int],
  recorded: Trace,
  location: Int,
  edit is_matched: [Bool],
) -> Int? {
  claim if misses_none(candidates, pattern_hints, recorded, location) {
    result == first_covering(pattern_hints, recorded, location)
  }

  var first = pattern_hints.size
  for at, index in candidates {
    invariant first == pattern_hints.size or pattern_hints[first].covers(recorded, location)
    invariant every tried in candidates[..at] {
      if 0 <= tried < first { not pattern_hints[tried].covers(recorded, location) }
    }

    if index > first and is_matched[index] { continue }
    if pattern_hints[index].matches(recorded, location) {
      is_matched[index] = true
      first = min(first, index)
    }
  }

  if first < pattern_hints.size { first } else { none }
}

fn PatternHint.matches(self, recorded: Trace, location: Int) -> Bool {
  claim result == @covers(recorded, location)

  (spelling, printed) =
    (recorded.spellings.key_at(location).bytes, recorded.locations[location].bytes)
  patterns.matches(@pattern, spelling)
    or printed != spelling and patterns.matches(@pattern, printed)
}
