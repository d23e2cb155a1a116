import ./samples { trace_of }

fn trace_at(names: [Str]) -> Trace { trace_of(names.map(name => "point {name}\n").join("")) }

fn parsed(recorded: Trace, text: [u8]) -> Parser fails BadLine {
  var parser = Parser(recorded)
  for line in text.split('\n') { parser.add_line(line) }
  parser
}

test "blanks, comments and locations are read as in a trace" {
  recorded = trace_at(["a.c:1  in f # g", "# 7", "b"])
  parser =
    parsed(recorded, "# mine\n\n \t\n  #5 b\n 100 \t a.c:1  in f # g \r\n5 gone\u{1b}\n0 # 7")
  expect parser.hints == [Hint { location: 0, percent: 100 }, Hint { location: 1, percent: 0 }]
  expect parser.unvisited == [Unvisited { line: 6, name: "gone\u{fffd}" }]
}

test "a malformed line is refused" {
  line = each(
    "a",
    "80",
    "80 \t",
    "a 80",
    "101 a",
    "-1 a",
    "+1 a",
    "8.5 a",
    "80% a",
    "0x10 a",
    "18446744073709551617 a",
  )
  expect parsed(trace_at(["a"]), "\n{line}") fails BadLine { line: 2, problem: expected_form }
}

test "a location has to be UTF-8" {
  expect parsed(trace_at(["a"]), concat(["5 ", [0xff]])) fails BadLine {
    line: 1,
    problem: "the location isn't UTF-8",
  }
}

test "a second hint for a location is refused, whether or not it's visited" {
  name = each("a", "gone")
  expect parsed(trace_at(["a", "b"]), "5 {name}\n5 b\n5\t{name} ") fails BadLine {
    line: 3,
    problem: "{name} already has a hint, on line 1",
  }
}

test "a location's spelling and its printed name count as the same location" {
  expect parsed(trace_at(["a\tb"]), "5 a\tb\n6 a\u{fffd}b") fails BadLine {
    line: 2,
    problem: "a\u{fffd}b already has a hint, on line 1",
  }
}

test "locations that are printed alike are told apart by their spelling" {
  recorded = trace_at(["a\tb", "a\u{1}b", "c\td", "c\u{fffd}d"])
  directory = Directory(recorded)
  expect directory.find("a\tb") == [0] and directory.find("a\u{1}b") == [1]
  expect directory.find("a\u{fffd}b") == [0, 1] and directory.find("c\u{fffd}d") == [3]
  expect directory.find("a\u{2}b").is_empty()
}
