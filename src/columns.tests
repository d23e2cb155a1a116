import random

// Each run of numbers has its own spread, from none at all to the whole of an Int.
fn random_numbers(edit rng: random.Rng) -> List<Int> {
  var numbers = List<Int>()
  for _ in 0..rng.below(6) {
    spread = Int.max_value() >> rng.below(64)
    least = rng.below(max(Int.max_value() - spread, 1))
    for _ in 0..rng.below(page_size) { numbers.push(least + rng.below(max(spread, 1))) }
  }

  numbers
}

fn column_of(numbers: [Int], batch_size: Int) -> Column {
  var column = Column()
  for batch in numbers.chunks(batch_size) { column.extend(batch) }
  column
}

test "it gives back the numbers that were added" (seed: u64, batch_size: u8) {
  var rng = random.new(seed)
  numbers = random_numbers(edit rng)
  column = column_of(numbers, Int(batch_size) + 1)
  expect List.filled_by(column.size(), index => column.at(index)) == numbers

  first = rng.below(numbers.size + 1)
  var some_of_them = List.filled(rng.below(numbers.size - first + 1), 0)
  column.read(first, edit some_of_them)
  expect some_of_them == numbers[first..first + some_of_them.size]
}

test "a block can hold both ends of the range" {
  column = column_of([0, Int.max_value()].repeat(page_size), 1)
  expect column.at(0) == 0 and column.at(block_size - 1) == Int.max_value()
}

test "it finds the first number that reaches a goal" (seed: u64) {
  var rng = random.new(seed)
  numbers = List.filled_by(rng.below(3 * page_size), _ => rng.below(1000)).sorted()
  first = rng.below(numbers.size + 1)
  goal = rng.below(1002)
  expect column_of(numbers, 50).first_reaching(first, goal)
    == max(first, numbers.count(number => number < goal))
}

test "steps add up to the numbers that were added" (seed: u64, batch_size: u8) {
  var rng = random.new(seed), steps = Steps()
  numbers = List.filled_by(rng.below(300), _ => rng.below(100_000)).sorted()
  for batch in numbers.chunks(Int(batch_size) + 1) {
    base = rng.below(batch[0] + 1)
    steps.extend(base, batch.map(number => number - base))
    steps.extend(base, [])
  }

  expect List.filled_by(steps.size(), index => steps.at(index)) == numbers

  first = rng.below(numbers.size + 1)
  var rest = List.filled(numbers.size - first, 0)
  steps.read(first, edit rest)
  expect rest == numbers[first..]
}
