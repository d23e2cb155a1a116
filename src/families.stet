// Turns hints for patterns into hints for the locations that they match.
import ./hints { Fullness, Hint }
import ./patterns
import ./sieve { Sieve }
import ./traces { Trace }

pub data Family { pattern: Text, percent: Fullness }

// `is_matched` says whether each family matches any location, even one that has another's hint.
pub data Expansion { hints: List<Hint>, is_matched: List<Bool> }

// Gives each location that has no `named` hint that of the first family that matches it.
pub fn expand(recorded: Trace, take named: List<Hint>, families: [Family]) -> Expansion {
  var hints = named, is_matched = List.filled(families.size, false)
  if families.is_empty() { return Expansion { hints, is_matched } }

  sieve = Sieve(families.map(family => family.pattern.bytes))
  exceptions = Set.of(hints.map(hint => hint.location))
  for location, printed in recorded.locations {
    spelling = recorded.spellings.key_at(location)
    candidates = sieve.candidates([spelling.bytes, printed.bytes])
    first = first_match(families, candidates, spelling, printed, edit is_matched) else continue
    if not exceptions.has(location) {
      hints.push(Hint { location, percent: families[first].percent })
    }
  }

  Expansion { hints, is_matched }
}

// Of the `candidates`, returns the earliest family that matches the location, and marks all that
// do.
fn first_match(
  families: [Family],
  candidates: [Int],
  spelling: Str,
  printed: Str,
  edit is_matched: [Bool],
) -> Int? {
  var first = families.size
  for index in candidates {
    if index > first and is_matched[index] { continue }
    if families[index].matches(spelling, printed) {
      is_matched[index] = true
      first = min(first, index)
    }
  }

  if first < families.size { first } else { none }
}

fn Family.matches(self, spelling: Str, printed: Str) -> Bool {
  patterns.matches(@pattern, spelling)
    or printed != spelling and patterns.matches(@pattern, printed)
}
