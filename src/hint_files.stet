// Reads and writes hints files. README.md describes the format.
import printf
import ./advice { Advice }
import ./amounts { total_text }
import ./hints { Fullness, Hint }
import ./lines { BadLine, LineCounter, Words, not_utf8_problem }
import ./pattern_hints { PatternHint }
import ./planner { Plan }
import ./traces { Trace }

// Finds a trace's locations by the names that a hints file may give them.
type Directory {
  recorded: read Trace,
  // The locations that aren't printed as they're spelled, by their printed names.
  altered: Map<Text, List<Int>>,
}

fn Directory.new(recorded: Trace) -> Directory {
  var altered = Map<Text, List<Int>>()
  for location, name in recorded.locations {
    if name != recorded.spellings.key_at(location) {
      altered.get_or_insert(name, []).push(location)
    }
  }

  Directory { recorded, altered }
}

// Returns the location that's spelled that way, or else all that are printed that way.
fn Directory.find(self, name: Str) -> List<Int> {
  if @recorded.spellings.position(name) is some(location) { return [location] }
  @altered.get(name) else []
}

// Returns a name that's read back as just this location. It only has control characters if the
// printed name wouldn't do.
fn Directory.name_of(self, location: Int) -> Str {
  printed = @recorded.locations[location]
  if @find(printed) == [location] { printed } else { @recorded.spellings.key_at(location) }
}

// Returns the hint as a line that isn't a pattern on any trace.
fn Directory.line_of(self, hint: Hint) -> Text {
  name = @name_of(hint.location)
  if name.has('*') { "exact {hint.percent} {name}" } else { "{hint.percent} {name}" }
}

// The file that `advise` prints. Its comments give the totals, and `plan` is the best schedule.
pub fn advice_text(recorded: Trace, plan: Plan, advised: Advice) -> Text {
  directory = Directory(recorded)
  var text = "# best schedule: {total_text(plan.total, plan.schedule.size)}\n"
  text.add("# without hints: {total_text(advised.alone.total, advised.alone.collections)}\n")
  for choice in advised.choices {
    text.add("{directory.line_of(choice.hint)}\n")
    text.add("# {total_text(choice.score.total, choice.score.collections)}\n")
  }

  text
}

// A hint that's for none of the trace's locations. Its name or pattern is safe to print.
pub data Unvisited { line: Int, name: Text }

fn Unvisited.new(line: Int, name: Str) -> Unvisited {
  Unvisited { line, name: printf.replace_control_chars(name) }
}

pub data HintFile { hints: List<Hint>, unvisited: List<Unvisited> }

pub type Parser {
  directory: Directory,
  named: List<Hint> = [],
  patterns: List<PatternHint> = [],
  unvisited: List<Unvisited> = [],
  hint_lines: Map<Text, Int> = Map(),  // by the pattern, or the location's spelling
  counter: LineCounter = LineCounter(),
}

pub fn Parser.new(recorded: Trace) -> Parser { Parser { directory: Directory(recorded) } }

pub fn Parser.add_line(edit self, line: [u8]) fails BadLine {
  content = @counter.next_content(line) else return
  written = parse_hint(content, @counter)

  // A location's own name is never a pattern, even if it has a star and the line isn't exact.
  locations = @directory.find(written.name)
  if locations.is_empty() { @set_aside(written) } else { @add_named(locations, written.percent) }
}

// What a line says, before its name is looked for in the trace.
data WrittenHint { is_exact: Bool, percent: Fullness, name: Str }

const expected_form = "expected PERCENT LOCATION, with a whole percent from 0 to 100"
const expected_exact_form = "expected exact PERCENT LOCATION, with a whole percent from 0 to 100"

fn parse_hint(content: [u8], counter: LineCounter) -> WrittenHint fails BadLine {
  var words = Words { rest: content.trim_end() }
  first = words.next()
  is_exact = first == "exact"
  digits = if is_exact { words.next() } else { first }
  expected = if is_exact { expected_exact_form } else { expected_form }
  number = digits.parse_digits(10) else fail counter.bad_line(expected)
  percent = Fullness.of(number) else fail counter.bad_line(expected)
  if words.rest.is_empty() { fail counter.bad_line(expected) }
  name = words.rest.utf8() else fail counter.bad_line(not_utf8_problem)
  WrittenHint { is_exact, percent, name }
}

fn Parser.add_named(edit self, locations: [Int], percent: Fullness) fails BadLine {
  for location in locations {
    @reserve(@directory.recorded.spellings.key_at(location))
    @named.push(Hint { location, percent })
  }
}

// Keeps a hint that names no location outright, either as a pattern or for a warning.
fn Parser.set_aside(edit self, written: WrittenHint) fails BadLine {
  @reserve(written.name)
  if written.name.has('*') and not written.is_exact {
    @patterns.push(PatternHint { pattern: written.name, percent: written.percent })
  } else {
    @unvisited.push(Unvisited(@counter.current, written.name))
  }
}

// Makes this line the only one that's allowed for the location or pattern.
fn Parser.reserve(edit self, spelling: Str) fails BadLine {
  if @hint_lines.get(spelling) is some(earlier) {
    fail @counter.bad_line(
      "{printf.replace_control_chars(spelling)} already has a hint, on line {earlier}"
    )
  }

  @hint_lines[spelling] = @counter.current
}

// Patterns are applied last, since an exception may be anywhere in the file.
pub fn Parser.finish(take self) -> HintFile {
  Parser { directory, named, patterns, unvisited, hint_lines, .. } = take self
  expansion = pattern_hints.expand(directory.recorded, named, patterns)
  var file = HintFile { hints: take expansion.hints, unvisited }
  for index, hint in patterns {
    if expansion.is_matched[index] { continue }
    line = hint_lines.get(hint.pattern) else panic("each pattern reserved its line")
    file.unvisited.push(Unvisited(line, hint.pattern))
  }

  file.unvisited.sort_by_int(hint => hint.line)
  file
}
