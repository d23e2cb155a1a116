import ./scanner { Scanner }

fn Names.admit_text(edit self, text: [u8]) -> List<Name> {
  var scanner = Scanner(1)
  @admit(scanner.scan(text).uses)
}

test "holds add up across pieces, and an id keeps its name" {
  var names = Names(1)
  expect names.admit_text("alloc 0 1\nalloc 9 1\nhold 9") == [1, 2]
  expect names.admit_text("hold 9\ndrop 0") == [2, 1]
  expect names.holds(0) == 0 and names.holds(9) == 3 and names.holds(1) is none
  expect names.held() == [2]
  expect names.admit_text("drop 9\ndrop 9\ndrop 9\nalloc 9 1") == [2, 2]
  expect names.holds(9) == 1
}

test "a conflict changes nothing" {
  var names = Names(1)
  _ = names.admit_text("alloc 1 1\nalloc 2 1\nhold 2")
  before = names
  text = each("hold 0", "drop 1\ndrop 1", "alloc 3 1\ndrop 1\nalloc 2 1", "drop 2\nalloc 2 1")
  expect names.admit_text(text) fails Conflict {}
  expect names == before
}

test "every id is still found once the table has grown" (seed: u64, step: u32) {
  var names = Names(seed)
  ids = List.filled_by(500, index => u64(index * (Int(step) + 1)))
  given = names.admit_text(ids.map(id => "alloc {id} 1\n").join(""))
  expect given == List.filled_by(500, index => u32(index + 1))
  expect names.admit_text(ids.map(id => "drop {id}\n").join("")) == given
}

test "an object can have more holds than a u32 counts" {
  var names = Names(1)
  _ = names.admit_text("alloc 7 1")
  names.set_holds(names.find(7), Int(many) - 1)
  _ = names.admit_text("hold 7\nhold 7\nhold 7")
  expect names.holds(7) == Int(many) + 2
  _ = names.admit_text("drop 7\n".repeat(4))
  expect names.holds(7) == Int(many) - 2
}
