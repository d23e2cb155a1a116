expect cost_text(0) == "0"
expect cost_text(1) == "0.000001"
expect cost_text(100_000_000) == "100"
expect cost_text(i128.max_value()) == "170141183460469231731687303715884.105727"
expect size_text(3 << 20) == "3M"

test "a printed cost reads back exactly" (price: Price) {
  expect TypedNumber.read(cost_text(price)).map(typed => price_of(typed)) == price
}

test "an exponent has at most three digits, unless the number is out of range anyway" {
  expect TypedNumber.read(each("1e001", "1E+001", "100e-001")) == TypedNumber.of(10)
  expect TypedNumber.read(each("1e0001", "1E+0001", "-100e-0001", "0e9999")) is none
  expect TypedNumber.read("1e0013")?.millionths == i128.max_value()
  expect TypedNumber.read("-1e0013")?.millionths == i128.min_value()
}

test "a printed size reads back exactly" (count: u32) {
  bytes = Int(count) << each(0, 10, 20, 30)
  expect parse_size(size_text(bytes)) == bytes
}
