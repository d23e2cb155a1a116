fn piece_of(text: [u8]) -> Piece {
  var scanner = Scanner(1)
  scanner.scan(text)
}

test "an id that's used before it's allocated is an import" {
  uses = piece_of("drop 7\ndrop 7\npoint a\nhold 7\nalloc 8 1\nlink 8 0 9").uses
  expect uses.ids == [7, 9, 8]
  expect uses.imports
    == [Import { released: 2, holds: 1, stamp: 1 }, Import { released: 0, holds: 0, stamp: 1 }]
}

test "only the last object that an id names is exported" {
  piece = piece_of("alloc 5 10\ndrop 5\nalloc 0x5 20\nhold 5\n")
  expect piece.uses == Uses { ids: [5], imports: [], exports: [Export { object: 1, holds: 2 }] }
  expect piece.allocated == 30 and piece.line_count == 4
}

test "a field that's too wide for a link is kept beside it" {
  objects = piece_of("alloc 1 1\nlink 1 65534 -\nlink 1 65535 1\nlink 1 99999999999 1").objects
  expect objects.links.map(link => link.field) == [65534, wide_field, wide_field]
  expect objects.wide_fields == [65535, 99999999999]
}

test "a scanner names each location once, however many pieces visit it" {
  var scanner = Scanner(1)
  expect scanner.scan("point a\n\nalloc 1 8\npoint b\npoint  a ").points == Points {
    lines: [1, 4, 5],
    totals: [0, 8, 8],
    locations: [0, 1, 0],
    new_locations: ["a", "b"],
  }

  expect scanner.scan("point c\npoint b\n").points
    == Points { lines: [1, 2], totals: [0, 0], locations: [2, 1], new_locations: ["c"] }
}

test "a mistake that needs no other piece is noticed" {
  expect piece_of(
    each(
      "free 1",
      "alloc 1 1\nalloc 1 1",
      "hold 1\nalloc 1 1",
      "alloc 1 1\ndrop 1\ndrop 1",
      "alloc 1 9223372036854775807\nalloc 2 1",
    )
  ) fails Mistake {}
}

test "the densest pieces fit the tables" {
  line = each("hold 1\n", "drop 1\n", "point a\n", "link 1 1 2\n", "\n")
  count = pieces.max_size.ceil_div(line.size)
  expect piece_of(line.repeat(count)).line_count == count
}

test "a structure whose ids are all used again dies within the piece" {
  built = "alloc 1 10\nalloc 2 20\nlink 1 0 2\nlink 2 0 1\ndrop 2\npoint a\ndrop 1\npoint b\n"
  objects = piece_of("{built}alloc 1 1\nalloc 2 2").objects
  expect objects.sizes == [1, 2] and objects.links.is_empty()
  expect objects.deaths.filter(death => death.bytes > 0) == [Death { stretch: 1, bytes: 30 }]

  // The trace could still use object 2, and so keep both alive.
  expect piece_of("{built}alloc 1 1").objects.sizes == [10, 20, 1]
}
