import ./plain_patterns { ShortName, spelled }
import ./samples { trace_of }

fn trace_at(names: [Str]) -> Trace { trace_of(names.map(name => "point {name}\n").join("")) }

fn parsed(recorded: Trace, text: [u8]) -> HintFile fails BadLine {
  var parser = Parser(recorded)
  for line in text.split('\n') { parser.add_line(line) }
  parser.finish()
}

test "blanks, comments and locations are read as in a trace" {
  recorded = trace_at(["a.c:1  in f # g", "# 7", "b"])
  file = parsed(recorded, "# mine\n\n \t\n  #5 b\n 100 \t a.c:1  in f # g \r\n5 gone\u{1b}\n0 # 7")
  expect file.hints == [Hint { location: 0, percent: 100 }, Hint { location: 1, percent: 0 }]
  expect file.unvisited == [Unvisited { line: 6, name: "gone\u{fffd}" }]
}

test "a malformed line is refused" {
  line = each(
    "a",
    "80",
    "80 \t",
    "a 80",
    "101 a",
    "-1 a",
    "+1 a",
    "8.5 a",
    "80% a",
    "0x10 a",
    "18446744073709551617 a",
  )
  expect parsed(trace_at(["a"]), "\n{line}") fails BadLine { line: 2, problem: expected_form }
}

test "a location has to be UTF-8" {
  expect parsed(trace_at(["a"]), concat(["5 ", [0xff]])) fails BadLine {
    line: 1,
    problem: "the location isn't UTF-8",
  }
}

test "a second hint for a location is refused, whether or not it's visited" {
  name = each("a", "gone")
  expect parsed(trace_at(["a", "b"]), "5 {name}\n5 b\n5\t{name} ") fails BadLine {
    line: 3,
    problem: "{name} already has a hint, on line 1",
  }
}

test "a location's spelling and its printed name count as the same location" {
  expect parsed(trace_at(["a\tb"]), "5 a\tb\n6 a\u{fffd}b") fails BadLine {
    line: 2,
    problem: "a\u{fffd}b already has a hint, on line 1",
  }
}

test "locations that are printed alike are told apart by their spelling" {
  recorded = trace_at(["a\tb", "a\u{1}b", "c\td", "c\u{fffd}d"])
  directory = Directory(recorded)
  expect directory.find("a\tb") == [0] and directory.find("a\u{1}b") == [1]
  expect directory.find("a\u{fffd}b") == [0, 1] and directory.find("c\u{fffd}d") == [3]
  expect directory.find("a\u{2}b").is_empty()
}

// The percents of each location's hints.
fn percents_at(names: [Str], text: Str) -> List<List<Fullness>> fails BadLine {
  given = parsed(trace_at(names), text).hints
  List.filled_by(names.size, location => {
    given.filter(hint => hint.location == location).map(hint => hint.percent)
  })
}

test "a line that names the location beats every pattern, wherever it is" {
  text = each("90 ab\n5 a*\n1 *b", "5 a*\n90 ab\n1 *b", "5 a*\n1 *b\n90 ab")
  expect percents_at(["ab", "abb", "b", "c"], text) == [[90], [5], [1], []]
}

test "a pattern matches a location as it's spelled or as it's printed, but not a mixture" {
  names: List<Str> = ["a\tb", "a\u{1}b", "a\u{fffd}b"]
  expect percents_at(names, "5 a\t*") == [[5], [], []]
  expect percents_at(names, "5 a\u{fffd}*") == [[5], [5], [5]]
  expect percents_at(["a\tb\tc"], "5 a\t*\u{fffd}c") == [[]]
}

test "only a pattern that matches nothing gets a warning, in the order of the lines" {
  file = parsed(trace_at(["ab", "c"]), "1 x\u{1b}*\n2 gone\n3 *\n4 a*\n5 c*\n6 c\n7 *y")
  expect file.unvisited == [
    Unvisited { line: 1, name: "x\u{fffd}*" },
    Unvisited { line: 2, name: "gone" },
    Unvisited { line: 7, name: "*y" },
  ]
}

test "a repeated pattern is refused, whether or not it matches" {
  pattern = each("a*", "gone*")
  expect parsed(trace_at(["a"]), "5 {pattern}\n5 {pattern}*\n6\t{pattern} ") fails BadLine {
    line: 3,
    problem: "{pattern} already has a hint, on line 1",
  }
}

test "a location with a star is named outright, and a second star makes the pattern" {
  expect percents_at(["op*", "op*="], "5 op*") == [[5], []]
  expect percents_at(["op*", "op*="], "5 op**") == [[5], [5]]
  expect percents_at(["op*", "op*="], "5 op**\n9 op*") == [[9], [5]]
}

test "an exact line names a location in the usual way, and is never a pattern" {
  expect percents_at(["op*", "op*="], " exact\t5  op* ") == [[5], []]
  expect percents_at(["a\t*", "a\t*="], "exact 5 a\u{fffd}*") == [[5], []]
  expect percents_at(["a", "b"], "9 *\nexact 5 a") == [[5], [9]]
  expect parsed(trace_at(["op*="]), "exact 5 op*")
    == HintFile { hints: [], unvisited: [Unvisited { line: 1, name: "op*" }] }
}

test "only a line's first word can make it exact" {
  expect percents_at(["exact 5 a", "a"], "9 exact 5 a") == [[9], []]
  expect percents_at(["exact", "a"], "exact 9 exact") == [[9], []]
  expect parsed(trace_at(["a"]), each("Exact 5 a", "exact5 a", "exactly 5 a")) fails BadLine {
    line: 1,
    problem: expected_form,
  }
}

test "a malformed exact line is refused" {
  rest = each("", "a", "5", "101 a", "# a", "exact 5 a", "\r5 a")
  expect parsed(trace_at(["a"]), "exact {rest}") fails BadLine {
    line: 1,
    problem: expected_exact_form,
  }
}

test "two lines that write their location the same way are refused, with or without exact" {
  name = each("a", "a*", "b*", "gone", "gone*")
  text = "{each("", "exact ")}5 {name}\n{each("", "exact ")}6 {name}"
  expect parsed(trace_at(["a", "b*"]), text) fails BadLine {
    line: 2,
    problem: "{name} already has a hint, on line 1",
  }
}

test "any patterns give the hints that the plain version writes out" (
  drawn_locations: List<ShortName>,
  drawn_names: List<ShortName>,
  exact_lines: u16,  // a bit for each of the first lines
) {
  recorded = trace_of(drawn_locations.map(name => "point {spelled(name)}\n").join(""))
  directory = Directory(recorded)

  // A line that would be refused as a second hint is left out.
  var names = List<Text>(), lines = Map<Int, Int>()
  for name in drawn_names.map(drawn => spelled(drawn)) {
    found = directory.find(name)
    if names.has(name) or found.any(location => lines.has(location)) { continue }
    names.push(name)
    for location in found { lines[location] = names.size }
  }

  var text = "", warned = List<Int>()
  for index, name in names {
    is_exact = index < 16 and (exact_lines >> index) & 1 == 1
    text.add("{if is_exact { "exact " } else { "" }}{percent_on(index + 1)} {name}\n")
    if not directory.find(name).is_empty() { continue }
    matched = if is_exact { List<Int>() } else { plain_patterns.matched_locations(name, recorded) }
    if matched.is_empty() { warned.push(index + 1) }
    for location in matched {
      if not lines.has(location) { lines[location] = index + 1 }
    }
  }

  file = parsed(recorded, text)
  written = lines.map((location, line) => Hint { location, percent: percent_on(line) })
  expect file.hints.sorted_by(hint => hint.location) == written.sorted_by(hint => hint.location)
  expect file.unvisited.map(hint => hint.line) == warned
}

// Lines get different percents, in no order.
fn percent_on(line: Int) -> Fullness { line * 37 % 101 }
