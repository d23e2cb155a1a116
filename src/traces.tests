import random
import ./plain_traces
import ./samples { run_of, trace_of }

const every_kind = """
  # A comment, and then a blank line.

  alloc 0x10 100
  alloc 7 0x20
    link\t16  0 7
  drop 7
  point main.c:1 in main
  hold 16
  link 16 0 -
  point list.c:9
  drop 16
  point main.c:1 in main
  """

test "it reads each kind of line" {
  parsed = trace_of(every_kind)
  expect parsed.run.profile() == run_of([(132, 0), (0, 32), (0, 0), (0, 0)])
  expect parsed.locations == ["main.c:1 in main", "list.c:9"]
  expect List
      .filled_by(parsed.lines.size(), index => parsed.point(index + 1))
      .map(point => (point.line, point.location))
    == [(7, 0), (10, 1), (12, 0)]
}

test "an empty trace is a run with no points" {
  expect trace_of("").run.profile() == run_of([(0, 0)])
}

fn problem_in(text: [u8]) -> Text {
  _ = trace_of(text) catch bad { return "{bad.line}: {bad.problem}" }
  "accepted"
}

test "a bad line is refused, with its number" {
  expect problem_in("\nfree 1") == "2: expected alloc, hold, drop, link or point"
  expect problem_in(
    each("alloc", "alloc 1", "alloc 1 -5", "alloc a 5", "alloc 0x 5", "alloc 1 5 6")
  ) == "1: expected alloc ID BYTES"
  expect problem_in("alloc 1 9223372036854775808") == "1: expected alloc ID BYTES"
  expect problem_in("link 1 0") == "1: expected link ID FIELD TARGET"
  expect problem_in("point ") == "1: expected point LOCATION"
  expect problem_in(concat(["point ", [0xff]])) == "1: the location isn't UTF-8"
  expect problem_in("drop 0xff") == "1: object 255 (0xff) was never allocated"
  expect problem_in("alloc 1 1\ndrop 1\ndrop 1") == "3: object 1 has no hold left to drop"
  expect problem_in("alloc 1 9223372036854775807\nalloc 2 1")
    == "2: the trace allocates 2^63 bytes or more"
  expect problem_in("alloc 0xffffffffffffffff 0") == "accepted"
}

test "a damaged trace is read or refused, and never panics" (position: u16, new_byte: u8?) {
  var text = copy every_kind.bytes
  index = Int(position) % text.size
  if new_byte is some(byte) { text[index] = byte } else { text.truncate(index) }
  _ = problem_in(text)
}

// Ids are few, so they're used again and again, and objects are often used after their last drop.
// With `slips`, about that many lines in 1,000 aren't checked against the holds.
fn random_trace(edit rng: random.Rng, slips: Int) -> Text {
  ids = List.filled_by(
    2 + rng.below(30),
    _ => u64(rng.below(Int.max_value())) <<% 1 >> rng.below(64),
  )
  fields: List<u64> = [0, 0, 1, 1, 2, 15, 16, 255, 256, 65_535, 99_999_999, u64.max_value()]
  field_count = 1 + rng.below(fields.size)
  oddness = rng.below(3) * rng.below(10)
  var holds = Map<u64, Int>(), text = ""
  for _ in 0..rng.below(400) {
    (id, other) = (ids[rng.below(ids.size)], ids[rng.below(ids.size)])
    name = spelled(edit rng, id, oddness)
    field = fields[rng.below(field_count)]
    is_slip = rng.below(1000) < slips
    held = holds.get(id) else 0
    line = match rng.below(20) {
      0..=5 if held == 0 or is_slip => {
        holds[id] = 1
        "alloc {name} {rng.below(1 << rng.below(40))}"
      }
      0..=7 if held > 0 or is_slip => {
        holds[id] = held - 1
        "drop {name}"
      }
      8 if holds.has(id) or is_slip => {
        holds[id] = held + 1
        "hold {name}"
      }
      9..=14 if (holds.has(id) and holds.has(other)) or is_slip =>
        "link {name} {field} {spelled(edit rng, other, oddness)}"
      15 if holds.has(id) or is_slip => "link {name} {field} -"
      else => "point {"é/".repeat(rng.below(4) * rng.below(12))}f.c:{rng.below(5)}"
    }

    text.add(if rng.below(100) < oddness { laid_out_oddly(edit rng, line) } else { line })
    text.add("\n")
  }

  text
}

fn spelled(edit rng: random.Rng, id: u64, oddness: Int) -> Text {
  if rng.below(100) >= oddness { return "0x{id.hex(1)}" }
  ["{id}", "00{id}", "0x{id.hex(16)}", "0x{id.hex(20)}", "0x{id.hex(1).upper_ascii()}"][rng.below(
    5
  )]
}

fn laid_out_oddly(edit rng: random.Rng, line: Str) -> Text {
  match rng.below(6) {
    0 => "{line}\r"
    1 => " {line} "
    2 => line.replace(" ", "\t")
    3 => line.replace(" ", "  ")
    4 => "\n{line}"
    else => "# {line}\n{line}"
  }
}

fn plain_trace_of(text: [u8]) -> plain_traces.Trace fails plain_traces.BadLine {
  var parser = plain_traces.Parser()
  for line in text.split('\n') { parser.add_line(line) }
  parser.finish()
}

fn expect_plain_answer(text: [u8], lines_per_piece: Int, slack: Int) {
  expected = plain_trace_of(text) catch bad {
    expect trace_of(text, lines_per_piece, slack) fails BadLine {
      line: bad.line,
      problem: bad.problem,
    }

    return
  }

  parsed = trace_of(text, lines_per_piece, slack)
  expect parsed.run.profile() == expected.run and parsed.locations == expected.locations
  for index, point in expected.points {
    expect parsed.point(index + 1) == Point { line: point.line, location: point.location }
  }
}

test "however it's cut up and pruned, it reads as the plain version does" (seed: u64) {
  var rng = random.new(seed)
  text = random_trace(edit rng, each(0, 10))
  expect_plain_answer(text, 1 + rng.below(each(10, 400)), rng.below(40))
}

test "a damaged byte has the same effect as in the plain version" (seed: u64, new_byte: u8) {
  var rng = random.new(seed)
  var text = concat([random_trace(edit rng, 0), "#"])
  text[rng.below(text.size)] = each(new_byte, " \t\r\n-x0:gG`@/".bytes[rng.below(13)])
  expect_plain_answer(text, 1 + rng.below(400), 1)
}
