// A list of numbers that takes little memory if neighbors are close to each other.
//
// The numbers are kept in blocks. A block has its least number, and how far each is above that, in
// as few bytes as the farthest needs. Blocks are packed a page at a time, so nothing large is ever
// copied or outgrown.

part proofs/columns

const block_size = 64
const blocks_per_page = 32
pub const page_size = block_size * blocks_per_page

type Width = Int where 0 <= it <= 8

data Page {
  leasts: [Int; blocks_per_page] = [0; blocks_per_page],
  // For each block, and for the end, the sum of the widths before it.
  starts: [u16; blocks_per_page + 1] = [0; blocks_per_page + 1],
  bytes: List<u8> = [],
}

// Every number is read and written as a whole word, so the bytes run on past the last one.
const padding = 8

pub type Column {
  pages: List<Box<Page>> = [],
  recent: List<Int> = [],  // the numbers that don't fill a page yet
  pub readonly numbers: ProofOnly<List<Int>> = proof_only([]),  // all that have been added
}
  claim @recent.size < page_size and @numbers.size == @pages.size * page_size + @recent.size
  claim every index in 0..@pages.size * page_size {
    @pages[index / page_size].holds(index % page_size, @numbers[index])
  }
  claim every index, number in @recent { number == @numbers[@pages.size * page_size + index] }

pub spec fn never_falls(numbers: [Int]) -> Bool {
  every late in 0..numbers.size {
    every early in 0..late { numbers[early] <= numbers[late] }
  }
}

pub fn Column.new() -> Column {
  claim result.numbers.is_empty()

  Column {}
}

pub fn Column.size(self) -> Int {
  claim result == @numbers.size

  @pages.size * page_size + @recent.size
}

pub inline fn Column.at(self, index: Size) -> Int {
  require index < @size()
  claim result == @numbers[index]
  claim never panics

  page = @pages.get(index / page_size) else return @recent[index - @pages.size * page_size]
  block = index % page_size / block_size
  word = page.bytes.load_le64(page.offset_of(index % page_size))
  proof reads_back(page, index % page_size, @numbers[index])
  page.leasts[block] + Int(word & low_bytes[page.width_of(block)])
}

// Fills `into` with the numbers from index `first` on. That's faster than asking for each.
pub fn Column.read(self, first: Size, edit into: [Int]) {
  claim into.is_empty() or first + into.size <= @numbers.size
  claim every index in 0..into.size { into[index] == @numbers[first + index] }

  var done = 0
  while done < into.size {
    invariant 0 <= done <= into.size and (done == 0 or first + done <= @numbers.size)

    index = first + done
    page = @pages.get(index / page_size) else {
      skipped = index - @pages.size * page_size
      into[done..].copy_from(@recent[skipped..skipped + into.size - done])
      return
    }

    block = index % page_size / block_size
    count = min(block_size - index % block_size, into.size - done)
    packed = page.bytes[page.offset_of(index % page_size)..]
    spec width = page.width_of(block)
    prove every step in 0..count {
      reads_as(packed, step * width, width, @numbers[index + step] - page.leasts[block])
    } by {
      reads_on(page, index % page_size, step, @numbers[index + step])
    }

    unpack(packed, page.width_of(block), page.leasts[block], edit into[done..done + count])
    done += count
  }
}

// Adds `number_at(0)` to `number_at(count - 1)`, none of which may be negative.
pub inline fn Column.extend_by(edit self, count: Size, number_at: fn(Int) -> Int) {
  claim @numbers.size == old @numbers.size + count and (old @numbers).is_prefix_of(@numbers)
  claim every index in 0..count { @numbers[old @numbers.size + index] == number_at(index) }

  var done = 0
  while done < count {
    invariant 0 <= done <= count and @numbers.size == old @numbers.size + done
    invariant (old @numbers).is_prefix_of(@numbers)
    invariant every index in 0..done { @numbers[old @numbers.size + index] == number_at(index) }

    (first, start) = (done, @recent.size)
    done = min(count, first + page_size - start)
    @recent.grow_by(done - first, 0)
    for index, edit number in @recent[start..] { number = number_at(first + index) }
    @numbers = proof_only(@numbers + @recent[start..])
    if @recent.size == page_size {
      @pages.push(Box.of(pack(@recent)))
      @recent.clear()
    }
  }
}

pub fn Column.extend(edit self, numbers: [Int]) {
  claim @numbers == old @numbers + numbers

  @extend_by(numbers.size, index => numbers[index])
}

// Returns the first index from `first` on whose number is at least `goal`, or the size if there's
// none. The numbers must never go down. It's quickest if the answer is near `first`.
pub fn Column.first_reaching(self, first: Size, goal: Int) -> Int {
  claim first <= result <= @numbers.size
  claim if never_falls(@numbers) {
    every index in first..@numbers.size { (@numbers[index] >= goal) == (index >= result) }
  }

  var low = first, step = 1
  while low + step <= @size() and @at(low + step - 1) < goal {
    // Galloping never passes the goal.
    invariant low == first or (low <= @numbers.size and @numbers[low - 1] < goal)

    low += step
    step *= 2
  }

  found = low + min(step - 1, @size() - low).partition_point(offset => @at(low + offset) < goal)

  // The number before is short of the goal, and this one reaches it.
  prove found == first or @numbers[found - 1] < goal
  prove found == @numbers.size or @numbers[found] >= goal
  found
}

inline fn Page.width_of(self, block: Int) -> Width { @starts[block + 1] - @starts[block] }

inline fn Page.offset_of(self, index: Int) -> Int {
  block = index / block_size
  Int(@starts[block]) * block_size + index % block_size * @width_of(block)
}

const low_bytes: List<u64> =
  List.filled_by(9, width => if width == 0 { 0 } else { u64.max_value() >> (64 - 8 * width) })

simd fn pack(numbers: [Int]) -> Page {
  require numbers.size == page_size
  claim every index in 0..page_size { result.holds(index, numbers[index]) }

  var page = Page {}
  for block in 0..blocks_per_page {
    invariant every done in 0..block { 0 <= Int(page.starts[done + 1]) - page.starts[done] <= 8 }
    invariant every late in 0..=block {
      every early in 0..late { page.starts[early] <= page.starts[late] }
    }

    invariant every index in 0..block * block_size { page.has_room_for(index, numbers[index]) }

    (least, width) = measure(numbers.chunk(block, block_size))
    page.leasts[block] = least
    page.starts[block + 1] = page.starts[block] + u16(width)
  }

  var bytes = List<u8>.filled(Int(page.starts[blocks_per_page]) * block_size + padding, 0)
  for block in 0..blocks_per_page {
    invariant every index in 0..block * block_size { page.finds(bytes, index, numbers[index]) }

    spec before = bytes
    start = page.offset_of(block * block_size)
    pack_block(
      numbers.chunk(block, block_size),
      page.leasts[block],
      page.width_of(block),
      start,
      edit bytes,
    )
    prove every index in 0..block * block_size { page.finds(bytes, index, numbers[index]) } by {
      earlier_blocks_stay(page, before, bytes, block, index, numbers[index])
    }

    prove every index in block * block_size..(block + 1) * block_size {
      page.finds(bytes, index, numbers[index])
    } by {
      prove index / block_size == block
      prove numbers[index] == numbers.chunk(block, block_size)[index % block_size]
    }
  }

  page.bytes = bytes
  page
}

// Returns a block's least number, and the width that the others need.
inline fn measure(numbers: [Int]) -> (Int, Width) {
  claim every number in numbers { fits_in(result.1, number - result.0) }

  var least = Int.max_value(), most = 0
  for index, number in numbers {
    invariant every done in 0..index { least <= numbers[done] <= most }

    least = min(least, number)
    most = max(most, number)
  }

  (least, width_for(u64(most - least)))
}

inline fn width_for(value: u64) -> Width {
  claim value <= low_bytes[result]

  value.bit_width().ceil_div(8)
}

inline fn pack_block(numbers: [Int], least: Int, width: Width, start: Size, edit bytes: [u8]) {
  proved require start <= bytes.size and every number in numbers { fits_in(width, number - least) }
  claim every at in 0..start { bytes[at] == (old bytes)[at] }
  claim every index, number in numbers {
    is_stored(bytes, start + index * width, width, number - least)
  }

  for index, number in numbers {
    invariant every at in 0..start { bytes[at] == (old bytes)[at] }
    invariant every done in 0..index {
      is_stored(bytes, start + done * width, width, numbers[done] - least)
    }

    spec before = bytes
    bytes.store_le64(start + index * width, u64(number - least))
    proof word_is_stored(bytes, start + index * width, width, u64(number - least))
    prove every done in 0..index {
      is_stored(bytes, start + done * width, width, numbers[done] - least)
    } by {
      prove done * width + width <= index * width
      stays_stored(before, bytes, start + done * width, width, numbers[done] - least)
    }
  }
}

inline fn unpack(packed: [u8], width: Width, least: Int, edit into: [Int]) {
  claim every index, number in into { reads_as(packed, index * width, width, number - least) }

  mask = low_bytes[width]
  for index in 0..into.size {
    into[index] = least + Int(packed.load_le64(index * width) & mask)
  }
}

// A column of numbers that never go down, which keeps the steps between them. That takes even less
// memory, but each number takes longer to find.
pub type Steps {
  steps: Column = Column(),
  befores: List<Int> = [],  // the number before each block
  last: Int = 0,
  pub readonly added: ProofOnly<Added> = proof_only(Added { numbers: [] }),
}
  claim @steps.numbers.size == @added.numbers.size and every index, step in @steps.numbers {
    step == @added.numbers[index] - number_before(@added.numbers, index)
  }
  claim @befores.size == @added.numbers.size.ceil_div(block_size)
    and every block, number in @befores {
      number == number_before(@added.numbers, block * block_size)
    }
  claim @last == number_before(@added.numbers, @added.numbers.size)

// The sums that are added are never worked out, so a proof can't take them to fit an Int.
pub spec data Added { numbers: List<Int> }

pub fn Steps.new() -> Steps { Steps {} }

pub fn Steps.size(self) -> Int { @steps.size() }

pub fn Steps.at(self, index: Size) -> Int {
  claim @added.numbers.get(index) == result

  var steps = [0; block_size]
  count = index % block_size + 1
  @steps.read(index + 1 - count, edit steps[..count])
  prove every done in 0..=count {
    @befores[index / block_size] + steps[..done].sum()
      == number_before(@added.numbers, index + 1 - count + done)
  }

  @befores[index / block_size] + steps[..count].sum()
}

pub fn Steps.read(self, first: Size, edit into: [Int]) {
  claim every index, number in into { @added.numbers.get(first + index) == number }

  @steps.read(first, edit into)
  var total = if first == 0 { 0 } else { @at(first - 1) }
  for index in 0..into.size {
    invariant total == number_before(@added.numbers, first + index)

    total += into[index]
    into[index] = total
  }
}

// Adds `base` plus each of the offsets.
pub fn Steps.extend(edit self, base: Int, offsets: [Int]) {
  claim @added.numbers.size == old @added.numbers.size + offsets.size
    and (old @added.numbers).is_prefix_of(@added.numbers)
  claim every index, offset in offsets {
    @added.numbers[old @added.numbers.size + index] == base + offset
  }

  if offsets.is_empty() { return }

  (before, size) = (@last - base, @size())
  spec all = @added.numbers + offsets.map(offset => base + offset)
  for block in @befores.size..(size + offsets.size).ceil_div(block_size) {
    invariant @befores.size == block

    @befores.push(base + (offsets.get(block * block_size - size - 1) else before))
  }

  @steps.extend_by(offsets.size, index => offsets[index] - (offsets.get(index - 1) else before))
  @last = base + offsets[offsets.size - 1]

  @added = proof_only(Added { numbers: all })
}
