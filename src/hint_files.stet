// Reads a hints file, and names the locations in one. README.md describes the format.
import printf
import ./hints { Fullness, Hint }
import ./syntax { Malformed }
import ./traces { BadLine, Trace }

// Finds a trace's locations by the names that a hints file may give them.
pub type Directory {
  recorded: read Trace,
  // The locations that aren't printed as they're spelled, by their printed names.
  altered: Map<Text, List<Int>>,
}

pub fn Directory.new(recorded: Trace) -> Directory {
  var altered = Map<Text, List<Int>>()
  for location, name in recorded.locations {
    if name != recorded.spellings.key_at(location) {
      altered.get_or_insert(name, []).push(location)
    }
  }

  Directory { recorded, altered }
}

// Returns the location that's spelled that way, or else all that are printed that way.
fn Directory.find(self, name: Str) -> List<Int> {
  if @recorded.spellings.position(name) is some(location) { return [location] }
  @altered.get(name) else []
}

// Returns a name that's read back as just this location. It only has control characters if the
// printed name wouldn't do.
pub fn Directory.name_of(self, location: Int) -> Str {
  printed = @recorded.locations[location]
  if @find(printed) == [location] { printed } else { @recorded.spellings.key_at(location) }
}

// A hint for a location that the trace never visits. The name is safe to print.
pub data Unvisited { line: Int, name: Text }

pub type Parser {
  directory: Directory,
  pub readonly hints: List<Hint> = [],
  pub readonly unvisited: List<Unvisited> = [],
  hint_lines: Map<Text, Int> = Map(),  // by the location's spelling
  line: Int = 0,
}

pub fn Parser.new(recorded: Trace) -> Parser { Parser { directory: Directory(recorded) } }

pub fn Parser.add_line(edit self, line: [u8]) fails BadLine {
  @line += 1
  (word, rest) = syntax.split_first_word(line)
  if word is [] | ['#', ..] { return }

  number = word.parse_digits(10) else fail @bad_line(expected_form)
  percent = Fullness.of(number) else fail @bad_line(expected_form)
  if rest.is_empty() { fail @bad_line(expected_form) }
  name = rest.utf8() else fail @bad_line(Malformed.not_utf8.message)

  locations = @directory.find(name)
  if locations.is_empty() {
    @reserve(name)
    @unvisited.push(Unvisited { line: @line, name: printf.replace_control_chars(name) })
  }

  for location in locations {
    @reserve(@directory.recorded.spellings.key_at(location))
    @hints.push(Hint { location, percent })
  }
}

const expected_form = "expected PERCENT LOCATION, with a whole percent from 0 to 100"

// Makes this line the only one that's allowed for the location.
fn Parser.reserve(edit self, spelling: Str) fails BadLine {
  if @hint_lines.get(spelling) is some(earlier) {
    fail @bad_line("{printf.replace_control_chars(spelling)} already has a hint, on line {earlier}")
  }

  @hint_lines[spelling] = @line
}

fn Parser.bad_line(self, problem: Str) -> BadLine { BadLine { line: @line, problem } }
