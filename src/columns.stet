// A list of numbers that takes little memory if neighbors are close to each other.
//
// The numbers are kept in blocks. A block has its least number, and how far each is above that, in
// as few bytes as the farthest needs. Blocks are packed a page at a time, so nothing large is ever
// copied or outgrown.

const block_size = 64
const blocks_per_page = 32
pub const page_size = block_size * blocks_per_page

type Width = Int where 0 <= it <= 8

data Page {
  leasts: [Int; blocks_per_page] = [0; blocks_per_page],
  // For each block, and for the end, the sum of the widths before it.
  starts: [u16; blocks_per_page + 1] = [0; blocks_per_page + 1],
  bytes: List<u8> = [],
}

// Every number is read and written as a whole word, so the bytes run on past the last one.
const padding = 8

pub type Column {
  pages: List<Box<Page>> = [],
  recent: List<Int> = [],  // the numbers that don't fill a page yet
}

pub fn Column.new() -> Column { Column {} }

pub fn Column.size(self) -> Int { @pages.size * page_size + @recent.size }

pub inline fn Column.at(self, index: Size) -> Int {
  page = @pages.get(index / page_size) else return @recent[index - @pages.size * page_size]
  block = index % page_size / block_size
  word = page.bytes.load_le64(page.offset_of(index % page_size))
  page.leasts[block] + Int(word & low_bytes[page.width_of(block)])
}

// Fills `into` with the numbers from index `first` on. That's faster than asking for each.
pub fn Column.read(self, first: Size, edit into: [Int]) {
  var done = 0
  while done < into.size {
    index = first + done
    page = @pages.get(index / page_size) else {
      skipped = index - @pages.size * page_size
      into[done..].copy_from(@recent[skipped..skipped + into.size - done])
      return
    }

    block = index % page_size / block_size
    count = min(block_size - index % block_size, into.size - done)
    packed = page.bytes[page.offset_of(index % page_size)..]
    unpack(packed, page.width_of(block), page.leasts[block], edit into[done..done + count])
    done += count
  }
}

// Adds `number_at(0)` to `number_at(count - 1)`, none of which may be negative.
pub inline fn Column.extend_by(edit self, count: Size, number_at: fn(Int) -> Int) {
  var done = 0
  while done < count {
    (first, start) = (done, @recent.size)
    done = min(count, first + page_size - start)
    @recent.grow_by(done - first, 0)
    for index, edit number in @recent[start..] { number = number_at(first + index) }
    if @recent.size == page_size {
      @pages.push(Box.of(pack(@recent)))
      @recent.clear()
    }
  }
}

pub fn Column.extend(edit self, numbers: [Int]) {
  @extend_by(numbers.size, index => numbers[index])
}

// Returns the first index from `first` on whose number is at least `goal`, or the size if there's
// none. The numbers must never go down. It's quickest if the answer is near `first`.
pub fn Column.first_reaching(self, first: Size, goal: Int) -> Int {
  var low = first, step = 1
  while low + step <= @size() and @at(low + step - 1) < goal {
    low += step
    step *= 2
  }

  low + min(step - 1, @size() - low).partition_point(offset => @at(low + offset) < goal)
}

inline fn Page.width_of(self, block: Int) -> Width { @starts[block + 1] - @starts[block] }

inline fn Page.offset_of(self, index: Int) -> Int {
  block = index / block_size
  Int(@starts[block]) * block_size + index % block_size * @width_of(block)
}

const low_bytes: List<u64> =
  List.filled_by(9, width => if width == 0 { 0 } else { u64.max_value() >> (64 - 8 * width) })

simd fn pack(numbers: [Int]) -> Page {
  require numbers.size == page_size

  var page = Page {}
  for block in 0..blocks_per_page {
    var least = Int.max_value(), most = 0
    for number in numbers.chunk(block, block_size) {
      least = min(least, number)
      most = max(most, number)
    }

    page.leasts[block] = least
    page.starts[block + 1] = page.starts[block] + u16(u64(most - least).bit_width().ceil_div(8))
  }

  var bytes = List<u8>.filled(Int(page.starts[blocks_per_page]) * block_size + padding, 0)
  for block in 0..blocks_per_page {
    (least, width) = (page.leasts[block], page.width_of(block))
    edit packed = bytes[page.offset_of(block * block_size)..]
    for index, number in numbers.chunk(block, block_size) {
      packed.store_le64(index * width, u64(number - least))
    }
  }

  page.bytes = bytes
  page
}

inline fn unpack(packed: [u8], width: Width, least: Int, edit into: [Int]) {
  mask = low_bytes[width]
  for index in 0..into.size {
    into[index] = least + Int(packed.load_le64(index * width) & mask)
  }
}

// A column of numbers that never go down, which keeps the steps between them. That takes even less
// memory, but each number takes longer to find.
pub type Steps {
  steps: Column = Column(),
  befores: List<Int> = [],  // the number before each block
  last: Int = 0,
}

pub fn Steps.new() -> Steps { Steps {} }

pub fn Steps.size(self) -> Int { @steps.size() }

pub fn Steps.at(self, index: Size) -> Int {
  var steps = [0; block_size]
  count = index % block_size + 1
  @steps.read(index + 1 - count, edit steps[..count])
  @befores[index / block_size] + steps[..count].sum()
}

pub fn Steps.read(self, first: Size, edit into: [Int]) {
  @steps.read(first, edit into)
  var total = if first == 0 { 0 } else { @at(first - 1) }
  for edit number in into {
    total += number
    number = total
  }
}

// Adds `base` plus each of the offsets.
pub fn Steps.extend(edit self, base: Int, offsets: [Int]) {
  if offsets.is_empty() { return }

  before = @last - base
  for index in @size().round_up(block_size) - @size()..offsets.size by block_size {
    @befores.push(base + (offsets.get(index - 1) else before))
  }

  @steps.extend_by(offsets.size, index => offsets[index] - (offsets.get(index - 1) else before))
  @last = base + offsets[offsets.size - 1]
}
