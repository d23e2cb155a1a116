// Why a page gives back the numbers that were packed into it.
part of columns

spec fn fits_in(width: Int, value: Int) -> Bool {
  0 <= width <= 8 and 0 <= value <= low_bytes[width] and value <= Int.max_value()
}

// Whether the `width` bytes at `offset` are those of `value`.
spec fn is_stored(bytes: [u8], offset: Int, width: Int, value: Int) -> Bool {
  opaque

  fits_in(width, value)
    and 0 <= offset <= bytes.size - 8
    and every byte in 0..width { bytes[offset + byte] == byte_of(u64(value), byte) }
}

// Whether loading a word there, and masking it, gives `value`.
spec fn reads_as(bytes: [u8], offset: Int, width: Int, value: Int) -> Bool {
  0 <= width <= 8
    and 0 <= offset <= bytes.size - 8
    and bytes.load_le64(offset) & low_bytes[width] == value
    and value <= Int.max_value()
}

spec fn Page.width_at(self, index: Int) -> Int {
  require 0 <= index < page_size

  Int(@starts[index / block_size + 1]) - @starts[index / block_size]
}

spec fn Page.offset_at(self, index: Int) -> Int {
  require 0 <= index < page_size

  Int(@starts[index / block_size]) * block_size + index % block_size * @width_at(index)
}

spec fn Page.has_room_for(self, index: Int, number: Int) -> Bool {
  0 <= index < page_size and fits_in(@width_at(index), number - @leasts[index / block_size])
}

// Whether the page would have `number` at `index`, if these were its bytes.
spec fn Page.finds(self, bytes: [u8], index: Int, number: Int) -> Bool {
  0 <= index < page_size
    and is_stored(bytes, @offset_at(index), @width_at(index), number - @leasts[index / block_size])
}

spec fn Page.holds(self, index: Int, number: Int) -> Bool {
  opaque

  @finds(@bytes, index, number)
}

proof fn word_is_stored(bytes: [u8], offset: Int, width: Int, word: u64) {
  require fits_in(width, word), has_le64(bytes, offset, word)
  claim is_stored(bytes, offset, width, word)
}

proof fn stays_stored(before: [u8], after: [u8], offset: Int, width: Int, value: Int) {
  require is_stored(before, offset, width, value), after.size == before.size
  require every at in 0..min(offset + width, before.size) { after[at] == before[at] }
  claim is_stored(after, offset, width, value)
}

proof fn earlier_blocks_stay(
  page: Page,
  before: [u8],
  after: [u8],
  block: Int,
  index: Int,
  number: Int,
) {
  require page.finds(before, index, number), 0 <= block < blocks_per_page
  require page.starts[index / block_size + 1] <= page.starts[block], after.size == before.size
  require every at in 0..min(Int(page.starts[block]) * block_size, before.size) {
    after[at] == before[at]
  }

  claim page.finds(after, index, number)
}

proof fn stored_reads_back(bytes: [u8], offset: Int, width: Int, value: Int) {
  require is_stored(bytes, offset, width, value)
  claim reads_as(bytes, offset, width, value)
}

proof fn reads_back(page: Page, index: Int, number: Int) {
  require 0 <= index < page_size, page.holds(index, number)
  claim reads_as(
    page.bytes,
    page.offset_at(index),
    page.width_at(index),
    number - page.leasts[index / block_size],
  )

  stored_reads_back(
    page.bytes,
    page.offset_at(index),
    page.width_at(index),
    number - page.leasts[index / block_size],
  )
}

// The later numbers of a block follow at steps of its width.
proof fn reads_on(page: Page, index: Int, step: Int, number: Int) {
  require 0 <= index < page_size, 0 <= step < block_size - index % block_size
  require page.holds(index + step, number), 0 <= page.offset_at(index) <= page.bytes.size
  claim reads_as(
    page.bytes[page.offset_at(index)..],
    step * page.width_at(index),
    page.width_at(index),
    number - page.leasts[index / block_size],
  )

  prove (index + step) / block_size == index / block_size

  reads_back(page, index + step, number)
}

spec fn number_before(numbers: [Int], index: Int) -> Int { numbers.get(index - 1) else 0 }
