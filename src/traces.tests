import random
import ./comparing { expect_plain_answer, random_trace_text }
import ./samples { run_of, trace_of }

const every_kind = """
  # A comment, and then a blank line.

  alloc 0x10 100
  alloc 7 0x20
    link\t16  0 7
  drop 7
  point main.c:1 in main
  hold 16
  link 16 0 -
  point list.c:9
  drop 16
  point main.c:1 in main
  """

test "it reads each kind of line" {
  parsed = trace_of(every_kind)
  expect parsed.run.profile() == run_of([(132, 0), (0, 32), (0, 0), (0, 0)])
  expect parsed.locations == ["main.c:1 in main", "list.c:9"]
  expect List
      .filled_by(parsed.lines.size(), index => parsed.point(index + 1))
      .map(point => (point.line, point.location))
    == [(7, 0), (10, 1), (12, 0)]
}

test "an empty trace is a run with no points" {
  expect trace_of("").run.profile() == run_of([(0, 0)])
}

fn problem_in(text: [u8]) -> Text {
  _ = trace_of(text) catch bad { return "{bad.line}: {bad.problem}" }
  "accepted"
}

test "a bad line is refused, with its number" {
  expect problem_in("\nfree 1") == "2: expected alloc, hold, drop, link or point"
  expect problem_in(
    each("alloc", "alloc 1", "alloc 1 -5", "alloc a 5", "alloc 0x 5", "alloc 1 5 6")
  ) == "1: expected alloc ID BYTES"
  expect problem_in("alloc 1 9223372036854775808") == "1: expected alloc ID BYTES"
  expect problem_in("link 1 0") == "1: expected link ID FIELD TARGET"
  expect problem_in("point ") == "1: expected point LOCATION"
  expect problem_in(concat(["point ", [0xff]])) == "1: the location isn't UTF-8"
  expect problem_in("drop 0xff") == "1: object 255 (0xff) was never allocated"
  expect problem_in("alloc 1 1\ndrop 1\ndrop 1") == "3: object 1 has no hold left to drop"
  expect problem_in("alloc 1 9223372036854775807\nalloc 2 1")
    == "2: the trace allocates 2^63 bytes or more"
  expect problem_in("alloc 0xffffffffffffffff 0") == "accepted"
}

test "a damaged trace is read or refused, and never panics" (position: u16, new_byte: u8?) {
  var text = copy every_kind.bytes
  index = Int(position) % text.size
  if new_byte is some(byte) { text[index] = byte } else { text.truncate(index) }
  _ = problem_in(text)
}

test "however it's cut up and pruned, it reads as the plain version does" (seed: u64) {
  var rng = random.new(seed)
  text = random_trace_text(edit rng, each(0, 10))
  (lines_per_piece, slack) = (1 + rng.below(each(10, 400)), rng.below(40))
  expect_plain_answer(text, () => trace_of(text, lines_per_piece, slack))
}

test "a damaged byte has the same effect as in the plain version" (seed: u64, new_byte: u8) {
  var rng = random.new(seed)
  var text = concat([random_trace_text(edit rng, 0), "#"])
  text[rng.below(text.size)] = each(new_byte, " \t\r\n-x0:gG`@/".bytes[rng.below(13)])
  lines_per_piece = 1 + rng.below(400)
  expect_plain_answer(text, () => trace_of(text, lines_per_piece))
}

test "a comment with CRs, on any line, is read as the plain version reads it" (seed: u64) {
  var rng = random.new(seed)
  var lines = random_trace_text(edit rng, 0).split('\n').list()
  lines.insert(rng.below(lines.size), each("#\rpoint a", " # a\r\r# b\r", "\r# a\r \r"))
  (text, lines_per_piece) = (lines.join("\n"), 1 + rng.below(400))
  expect_plain_answer(text, () => trace_of(text, lines_per_piece))
}

// Sweeping doesn't settle such a list, either within a piece or in the graph.
test "a list that's linked in a random order dies with its head" (seed: u64) {
  var rng = random.new(seed), order = List.filled_by(60, node => node)
  rng.shuffle(edit order)
  allocations = List.filled_by(61, node => "alloc {node} {node}\n").join("")
  text = allocations
    + order.map(node => "link {node} 0 {node + 1}\n").join("")
    + order.map(node => "drop {node + 1}\npoint a\n").join("")
    + "drop 0\npoint b\n{allocations}point c"
  expect_plain_answer(text, () => trace_of(text, each(50, 1000)))
}

test "a wide field of an object that dies young isn't taken for another's" {
  text = "alloc 1 1\nalloc 2 20\nlink 1 70000 2\ndrop 1\nalloc 1 300\nlink 1 80000 2\ndrop 2\n"
    + "point a\nlink 1 80000 -\npoint b"
  expect_plain_answer(text, () => trace_of(text, 7))
}

test "a usual line with any one byte wrong is read as the plain version reads it" {
  line = each("alloc 0xc 12345678", "link 0xa 1 0xb", "link 0xa 4321 -", "hold 0xa", "drop 0xb")
  before = "alloc 0xa 1\nalloc 0xb 20\nlink 0xa 4321 0xb\n"
  after = "\ndrop 0xb\npoint a\ndrop 0xa\npoint b\n{"#".repeat(128)}"
  for at in 0..line.size {
    for byte in " -/7:g".bytes {
      var text = concat([before, line, after])
      text[before.size + at] = byte
      expect_plain_answer(text, () => trace_of(text))
    }
  }
}

test "a size of any length is read as the plain version reads it" {
  size = each("1234567", "12345678", "123456789", "{"0".repeat(60)}5", "9".repeat(60))
  text = "point before the line\nalloc 0xa {size}\npoint a\n{"#".repeat(128)}"
  expect_plain_answer(text, () => trace_of(text))
}
