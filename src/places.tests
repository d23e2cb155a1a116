fn Places.number_of(edit self, line: Str) -> Int {
  @number("{line}\n{"#".repeat(longest_cached)}", 0, line.size)
}

test "a location has one number, however it's laid out and however long it is" {
  var places = Places(1)
  name = "x".repeat(each(1, 49, 50, 51, 200))
  lines = ["point {name}", "point {name}\u{0}", " point\t{name}\r", "point {name}y", "point {name}"]
  expect lines.map(line => places.number_of(line)) == [0, 1, 0, 2, 0]
}

test "locations are still told apart once the table is full" {
  var places = Places(1)
  for _ in 0..2 {
    for number in 0..slot_count / 2 + 100 { expect places.number_of("point {number}") == number }
  }
}
