// Reads a schedule, a line at a time. Only a line's first word counts, so the `schedule` command's
// listing can be read, and so can a plain list with a number on each line.
import ./collector { is_schedule }
import ./lines { BadLine, LineCounter }

pub type Parser {
  pub readonly end: Int,
  pub readonly schedule: List<Int> = [],
  counter: LineCounter = LineCounter(),
}
  claim is_schedule(@schedule, @end)

// `end` is the position of the end of the run.
pub fn Parser.new(end: Int) -> Parser { Parser { end } }

// Whether the line has only whole numbers, of any size, and no tab as a listing's row would.
spec fn is_bare_numbers(line: [u8]) -> Bool {
  every byte in line { byte.is_digit() or (byte.is_space() and byte != '\t') }
}

pub fn Parser.add_line(edit self, line: [u8]) fails BadLine {
  claim @end == old @end
  claim match line.words().first() {
    some(_) if is_bare_numbers(line) and line.word_list().size > 1 => fails
    some(first) if not first.starts_with("#") => match first.parse_digits(10) {
      some(number) if is_schedule(old @schedule + [number], @end) =>
        succeeds and @schedule == old @schedule + [number]
      else => fails
    }
    some(_) if lines.goes_on_after_return(line) => fails
    else => succeeds and @schedule == old @schedule
  }

  // No point in a plain list is ever dropped.
  claim if succeeds and is_bare_numbers(line) {
    @schedule.size == (old @schedule).size + line.word_list().size
  }

  word = lines.first_schedule_word(@counter.next_content(line) else return)
  if has_several_points(line, word) {
    fail @counter.bad_line("expected one point's number, so put each on its own line")
  }

  point = word.parse_digits(10) else fail @counter.bad_line("expected a point's number")
  if not 0 < point < @end { fail @counter.bad_line("the trace has no point {point}") }
  if @schedule.last() is some(last) and point <= last {
    fail @counter.bad_line("point {point} isn't after point {last}")
  }

  @schedule.push(point)
}

const digits_and_spaces = ascii_set("0123456789 \r\n\u{c}")

// Most lines are just their `first` word, or soon have a tab or a letter.
fn has_several_points(line: [u8], first: [u8]) -> Bool {
  first.size < line.size
    and line.skip(0, digits_and_spaces) == line.size
    and line.words().count() > 1
}
