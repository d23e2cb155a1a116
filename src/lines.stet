// What the lines of traces, hints files and schedules have in common, and where they differ.

pub data BadLine { line: Int, problem: Text }

pub const not_utf8_problem = "the location isn't UTF-8"

pub const hidden_line_problem =
  "the comment goes on after a CR, but a line has to end in LF or CR LF"

// Whether anything but white space follows a CR that's after the line's first `#`.
pub spec fn goes_on_after_return(line: [u8]) -> Bool {
  any at in line.find_or_end('#')..line.size {
    line[at] == '\r' and any later in at..line.size { not line[later].is_space() }
  }
}

// Every kind of file refuses such a comment. Otherwise one whose lines end in a bare CR could be
// read as a single comment.
pub inline fn hides_a_line(comment: [u8]) -> Bool {
  claim result == goes_on_after_return(comment)

  text = comment.trim_end()
  text.find_last('\r') is some(at) and text[..at].has('#')
}

// Numbers the lines of a hints file or a schedule. A trace is read in pieces, and numbers its own.
pub type LineCounter { pub readonly current: Int = 0 }

pub fn LineCounter.new() -> LineCounter { LineCounter {} }

// Moves on to the line, and returns it without its indent. Returns none if it's blank or a comment.
pub inline fn LineCounter.next_content(edit self, line: [u8]) -> [u8]? fails BadLine {
  @current += 1
  content = line.trim_start()
  if content.is_empty() { return none }
  if content[0] != '#' { return content }
  if hides_a_line(line) { fail @bad_line(hidden_line_problem) }
  none
}

pub fn LineCounter.bad_line(self, problem: Str) -> BadLine { BadLine { line: @current, problem } }

// These two differ, and have to. In a trace or a hint, only a blank ends a word, so a location may
// begin with a form feed or a CR. In a schedule, any white space does.
const blank = ascii_set(" \t")
const white_space = ascii_set(" \t\r\n\u{c}")

// The first word of a schedule's line, which has no indent.
pub inline fn first_schedule_word(content: [u8]) -> [u8] {
  content[..content.find_in(white_space) else content.size]
}

// What's left of a trace's line or a hint, which has no blanks at either end.
pub data Words { rest: [u8] }

// Returns an empty word at the end of the line.
pub inline fn Words.next(edit self) -> [u8] {
  end = @rest.find_in(blank) else @rest.size
  word = @rest[..end]
  @rest = @rest[@rest.skip(end, blank)..]
  word
}
