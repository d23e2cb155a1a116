test "an id's key is that of its hex digits, and decodes to it" (id: u64) {
  digits = id.hex(each(1, 12, 16))
  text = "alloc 0x77777777 0x{digits}"
  key = Key.before(text, text.size, digits.size)
  expect key == Key.of(id)
  expect decode([key.high], [key.low]) == [id]
}

test "any byte but a lowercase hex digit is noticed, wherever it is" {
  for at in 0..16 {
    for byte in 0..256 {
      var text = copy "0123456789abcdef".bytes
      text[at] = u8(byte)
      key = Key.before(text, 16, 16)
      expect (decode([0, key.high], [0, key.low]) is none) != "0123456789abcdef".bytes.has(u8(byte))
    }
  }
}
