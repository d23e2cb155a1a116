// Finds the few patterns that may match a text, so that a million locations needn't each be tried
// against thousands. Each pattern is filed under a *key*, which is a piece of it with no star, and
// so is in every text that it matches.
import extra/multi_search { Searcher }

// The searcher takes up to a kilobyte for each byte of a key.
const longest_key = 16

pub type Sieve {
  searcher: Searcher?,     // none if there are too many keys for it
  filed: List<List<Int>>,  // the patterns under each key
  unfiled: List<Int>,      // those that may match any text
}

pub fn Sieve.new(patterns: [[u8]]) -> Sieve {
  var uses = Map<List<u8>, Int>()
  for pattern in patterns {
    for key in possible_keys(pattern) { uses.increment(key) }
  }

  // The key that the fewest patterns share tells them apart best.
  var by_key = Map<List<u8>, List<Int>>(), unfiled = List<Int>()
  for index, pattern in patterns {
    if possible_keys(pattern).min_by(key => (uses[key], -key.size)) is some(rarest) {
      by_key.get_or_insert(rarest, []).push(index)
    } else {
      unfiled.push(index)
    }
  }

  keys = by_key.keys()
  searcher = multi_search.compile(keys.map(key => key[..]), :overlapping, ignore_case: false)
  if searcher is none { unfiled = List.filled_by(patterns.size, index => index) }
  Sieve { searcher, filed: by_key.values(), unfiled }
}

fn possible_keys(pattern: [u8]) -> List<[u8]> {
  pattern.split('*').list().flat_map(literal => literal.chunks(longest_key).list())
}

// Returns the index of each pattern that matches any of the texts, and of some that don't, in no
// particular order.
pub fn Sieve.candidates(self, texts: [[u8]]) -> List<Int> {
  var keys = List<Int>()
  if @searcher is some(searcher) {
    for text in texts { searcher.each_end(text, (_, key) => keys.push(key)) }
  }

  keys.sort()
  keys.dedup()
  var found = @unfiled
  for key in keys { found.extend(@filed[key]) }
  found
}
