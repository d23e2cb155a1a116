// A list of numbers that takes little memory if neighbors are close to each other.
//
// The numbers are kept in blocks. A block has its least number, and how far each is above that, in
// as few bytes as the farthest needs.

pub const block_size = 64

type Width = Int where 0 <= it <= 8

// `start` is an offset in the column's `bytes`.
data Block { least: Int, start: Size, width: u8 }

// Every number is read and written as a whole word, so the bytes run on past the last one.
const padding = 8

pub type Column {
  blocks: List<Block> = [],
  bytes: List<u8> = List.filled(padding, 0),
  recent: List<Int> = [],  // the numbers that don't fill a block yet
}

pub fn Column.new() -> Column { Column {} }

pub fn Column.size(self) -> Int { @blocks.size * block_size + @recent.size }

pub fn Column.at(self, index: Int) -> Int {
  require index >= 0

  block = @blocks.get(index / block_size) else return @recent[index - @blocks.size * block_size]
  word = @bytes.load_le64(block.start + index % block_size * block.width)
  block.least + Int(word & low_bytes[block.width])
}

// Fills `into` with the numbers from index `first` on. That's faster than asking for each.
pub fn Column.read(self, first: Int, edit into: [Int]) {
  require first >= 0

  var done = 0
  while done < into.size {
    index = first + done
    block = @blocks.get(index / block_size) else {
      skipped = index - @blocks.size * block_size
      into[done..].copy_from(@recent[skipped..skipped + into.size - done])
      return
    }

    count = min(block_size - index % block_size, into.size - done)
    packed = @bytes[block.start + index % block_size * block.width..]
    unpack(packed, block.width, block.least, edit into[done..done + count])
    done += count
  }
}

// None of the numbers may be negative.
pub fn Column.extend(edit self, numbers: [Int]) {
  var rest = numbers
  if not @recent.is_empty() {
    missing = rest.first_items(block_size - @recent.size)
    @recent.extend(missing)
    if @recent.size < block_size { return }
    @blocks.push(pack(@recent, edit @bytes))
    @recent.clear()
    rest = rest[missing.size..]
  }

  while rest.size >= block_size {
    @blocks.push(pack(rest[..block_size], edit @bytes))
    rest = rest[block_size..]
  }

  @recent.extend(rest)
}

// Returns the first index from `first` on whose number is at least `goal`, or the size if there's
// none. The numbers must never go down. It's quickest if the answer is near `first`.
pub fn Column.first_reaching(self, first: Int, goal: Int) -> Int {
  require first >= 0

  var low = first, step = 1
  while low + step <= @size() and @at(low + step - 1) < goal {
    low += step
    step *= 2
  }

  low + min(step - 1, @size() - low).partition_point(offset => @at(low + offset) < goal)
}

const low_bytes: List<u64> =
  List.filled_by(9, width => if width == 0 { 0 } else { u64.max_value() >> (64 - 8 * width) })

simd fn pack(numbers: [Int], edit bytes: List<u8>) -> Block {
  require numbers.size == block_size

  var least = numbers[0], most = numbers[0]
  for number in numbers {
    least = min(least, number)
    most = max(most, number)
  }

  width = Width(u64(most - least).bit_width().ceil_div(8))
  start = bytes.size - padding
  bytes.grow_by(block_size * width, 0)
  edit packed = bytes[start..]
  for index, number in numbers { packed.store_le64(index * width, u64(number - least)) }

  Block { least, start, width: u8(width) }
}

fn unpack(packed: [u8], width: Width, least: Int, edit into: [Int]) {
  mask = low_bytes[width]
  for index in 0..into.size {
    into[index] = least + Int(packed.load_le64(index * width) & mask)
  }
}
