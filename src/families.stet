// Turns hints for patterns into hints for the locations that they match.
import ./hints { Fullness, Hint }
import ./patterns
import ./sieve { Sieve }
import ./traces { Trace }

pub data Family { pattern: Text, percent: Fullness }

// Whether the pattern matches the location, either as it's spelled or as it's printed.
spec fn Family.covers(self, recorded: Trace, location: Int) -> Bool {
  opaque

  0 <= location < min(recorded.locations.size, recorded.spellings.size)
    and (patterns.covers(@pattern.bytes, recorded.spellings.key_at(location).bytes)
      or patterns.covers(@pattern.bytes, recorded.locations[location].bytes))
}

spec fn first_covering(families: [Family], recorded: Trace, location: Int) -> Int? {
  families.find_where(family => family.covers(recorded, location))
}

// The percent that the location would have if the families were written out by hand.
spec fn written_percent(
  named: [Hint],
  families: [Family],
  recorded: Trace,
  location: Int,
) -> Fullness? {
  if any hint in named { hint.location == location } { return none }
  families[try first_covering(families, recorded, location)].percent
}

// Whether the hints after the named ones are just those for the locations before `end`.
spec fn are_written_out(
  hints: [Hint],
  named: [Hint],
  families: [Family],
  recorded: Trace,
  end: Int,
) -> Bool {
  (every added in named.size..hints.size {
    written_percent(named, families, recorded, hints[added].location) == hints[added].percent
  })
    and every location in 0..min(end, recorded.locations.size) {
      if written_percent(named, families, recorded, location) is some(percent) {
        hints.has(Hint { location, percent })
      }
    }
}

// A second hint with a lower percent would undo an exception.
spec fn adds_no_second_hint(hints: [Hint], named: [Hint]) -> Bool {
  every added in named.size..hints.size {
    every earlier in 0..added { hints[earlier].location != hints[added].location }
  }
}

spec fn misses_none(candidates: [Int], families: [Family], recorded: Trace, location: Int) -> Bool {
  every index, family in families {
    if family.covers(recorded, location) { candidates.has(index) }
  }
}

// `is_matched` says whether each family matches any location, even one that has another's hint.
pub data Expansion { hints: List<Hint>, is_matched: List<Bool> }

// Gives each location that has no `named` hint that of the first family that matches it.
pub fn expand(recorded: Trace, take named: List<Hint>, families: [Family]) -> Expansion {
  claim named.is_prefix_of(result.hints)
  claim if families.is_empty() { result.hints == named }

  claim adds_no_second_hint(result.hints, named)

  // That the sieve misses nothing is only tested.
  claim if every location in 0..recorded.locations.size {
    misses_none(
      candidates_for(sieve_of(families), recorded, location),
      families,
      recorded,
      location,
    )
  } {
    are_written_out(result.hints, named, families, recorded, recorded.locations.size)
  }

  var hints = named, is_matched = List.filled(families.size, false)
  if families.is_empty() { return Expansion { hints, is_matched } }

  sieve = sieve_of(families)
  exceptions = Set.of(hints.map(hint => hint.location))
  for location in 0..recorded.locations.size {
    invariant every added in old named.size..hints.size { hints[added].location < location }
    invariant if every done in 0..location {
      misses_none(candidates_for(sieve, recorded, done), families, recorded, done)
    } {
      are_written_out(hints, old named, families, recorded, location)
    }

    candidates = candidates_for(sieve, recorded, location)
    first = first_match(families, candidates, recorded, location, edit is_matched) else continue
    if not exceptions.has(location) {
      hints.push(Hint { location, percent: families[first].percent })
    }
  }

  Expansion { hints, is_matched }
}

fn sieve_of(families: [Family]) -> Sieve { Sieve(families.map(family => family.pattern.bytes)) }

fn candidates_for(sieve: Sieve, recorded: Trace, location: Int) -> List<Int> {
  sieve.candidates([recorded.spellings.key_at(location).bytes, recorded.locations[location].bytes])
}

// Returns the earliest of the `candidates` that matches the location, and marks all that do.
fn first_match(
  families: [Family],
  candidates: [Int],
  recorded: Trace,
  location: Int,
  edit is_matched: [Bool],
) -> Int? {
  claim if misses_none(candidates, families, recorded, location) {
    result == first_covering(families, recorded, location)
  }

  var first = families.size
  for at, index in candidates {
    invariant first == families.size or families[first].covers(recorded, location)
    invariant every tried in candidates[..at] {
      if 0 <= tried < first { not families[tried].covers(recorded, location) }
    }

    if index > first and is_matched[index] { continue }
    if families[index].matches(recorded, location) {
      is_matched[index] = true
      first = min(first, index)
    }
  }

  if first < families.size { first } else { none }
}

fn Family.matches(self, recorded: Trace, location: Int) -> Bool {
  claim result == @covers(recorded, location)

  (spelling, printed) =
    (recorded.spellings.key_at(location).bytes, recorded.locations[location].bytes)
  patterns.matches(@pattern, spelling)
    or printed != spelling and patterns.matches(@pattern, printed)
}
