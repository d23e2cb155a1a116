// Generates traces, and compares what's read from them with the plain version.
import random
import ./lines { BadLine }
import ./plain_traces
import ./traces { Point, Trace }

// Ids are few, so they're used again and again, and objects are often used after their last drop.
// With `slips`, about that many lines in 1,000 aren't checked against the holds.
pub fn random_trace_text(edit rng: random.Rng, slips: Int) -> Text {
  ids = List.filled_by(
    2 + rng.below(30),
    _ => u64(rng.below(Int.max_value())) <<% 1 >> rng.below(64),
  )
  fields: List<u64> = [0, 0, 1, 1, 2, 31, 32, 255, 256, 65_535, 99_999_999, u64.max_value()]
  field_count = 1 + rng.below(fields.size)
  oddness = rng.below(3) * rng.below(10)
  var holds = Map<u64, Int>(), text = ""
  for _ in 0..rng.below(400) {
    (id, other) = (ids[rng.below(ids.size)], ids[rng.below(ids.size)])
    name = id_text(edit rng, id, oddness)
    field = fields[rng.below(field_count)]
    is_slip = rng.below(1000) < slips
    held = holds.get(id) else 0
    line = match rng.below(20) {
      0..=5 if held == 0 or is_slip => {
        holds[id] = 1
        "alloc {name} {if rng.below(20) == 0 { 65_534 + rng.below(3) } else { rng.below(1 << rng.below(40)) }}"
      }
      0..=7 if held > 0 or is_slip => {
        holds[id] = held - 1
        "drop {name}"
      }
      8 if holds.has(id) or is_slip => {
        holds[id] = held + 1
        "hold {name}"
      }
      9..=14 if (holds.has(id) and holds.has(other)) or is_slip =>
        "link {name} {field} {id_text(edit rng, other, oddness)}"
      15 if holds.has(id) or is_slip => "link {name} {field} -"
      else => "point {"é/".repeat(rng.below(4) * rng.below(12))}f.c:{rng.below(5)}"
    }

    text.add(if rng.below(100) < oddness { laid_out_oddly(edit rng, line) } else { line })
    text.add("\n")
  }

  text
}

fn id_text(edit rng: random.Rng, id: u64, oddness: Int) -> Text {
  if rng.below(100) >= oddness { return "0x{id.hex(1)}" }
  ["{id}", "00{id}", "0x{id.hex(16)}", "0x{id.hex(20)}", "0x{id.hex(1).upper_ascii()}"][rng.below(
    5
  )]
}

fn laid_out_oddly(edit rng: random.Rng, line: Str) -> Text {
  match rng.below(6) {
    0 => "{line}\r"
    1 => " {line} "
    2 => line.replace(" ", "\t")
    3 => line.replace(" ", "  ")
    4 => "\n{line}"
    else => "# {line}\n{line}"
  }
}

fn plain_trace_of(text: [u8]) -> plain_traces.Trace fails plain_traces.BadLine {
  var parser = plain_traces.Parser()
  for line in text.split('\n') { parser.add_line(line) }
  parser.finish()
}

pub fn expect_plain_answer(text: [u8], read_it: fn() -> Trace fails BadLine) {
  expected = plain_trace_of(text) catch bad {
    expect read_it() fails BadLine { line: bad.line, problem: bad.problem }
    return
  }

  parsed = read_it()
  expect parsed.run.profile() == expected.run and parsed.locations == expected.locations
  for index, point in expected.points {
    expect parsed.point(index + 1) == Point { line: point.line, location: point.location }
  }
}
