fn Places.number_of(edit self, line: Str) -> Int {
  @number_all("{line}\n{"#".repeat(window_size)}", [Span { start: 0, end: line.size }])[0]
}

test "a location has one number, however it's laid out and however long it is" {
  var places = Places(1)
  name = "x".repeat(each(1, 49, 50, 51, 56, 57, 58, 200))
  lines = ["point {name}", "point {name}\u{0}", " point\t{name}\r", "point {name}y", "point {name}"]
  expect lines.map(line => places.number_of(line)) == [0, 1, 0, 2, 0]
}

test "locations are still told apart once the table is full" {
  var places = Places(1)
  for _ in 0..2 {
    for number in 0..slot_count + 100 { expect places.number_of("point {number}") == number }
  }
}

test "lines that differ only where the hash doesn't look are told apart" {
  var places = Places(1)
  for _ in 0..2 {
    for number in 0..2 * most_probes {
      expect places.number_of("point {"a".repeat(20)}{number + 10}{"z".repeat(20)}") == number
    }
  }
}
