// Sizes and costs, as people type and read them.
import decimal { Unbounded }
import settings
import ./collector { Cost, Price }
import ./profile { ByteCount }

const places = 6
const millionths = 1_000_000

type SixPlaces = Decimal(6)

// A number with at most six decimal places. One that's beyond the range of SixPlaces is kept as the
// farthest i128 on its side, so that TypedPrice refuses it for its size and not as malformed.
pub data TypedNumber { millionths: i128 }

// The limit is the largest Price. A `where` can't work out its message, so a test compares them.
pub type TypedPrice = TypedNumber
  where it.millionths >= 0, "can't be negative",
    it.millionths <= 9223372036854_775807, "can't be more than 9223372036854.775807"

pub fn price_of(typed: TypedPrice) -> Price {
  claim never panics

  Int(typed.millionths)
}

pub fn TypedNumber.of(whole: Int) -> TypedNumber {
  TypedNumber { millionths: i128(whole) * millionths }
}

pub TypedNumber is Shown {
  fn text(self) -> Text { decimal.text(@millionths, places) }
}

pub TypedNumber is FromText {
  misfit = "has to be a number with at most 6 decimal places"

  fn read(text: Str) -> TypedNumber? {
    value = try Unbounded.read(text)
    (_, places_used) = value.size()
    if places_used > places { return none }

    match value.to<SixPlaces>() {
      some(_) if has_long_exponent(text) => none
      some(number) => TypedNumber { millionths: number.units }
      none if value.is_negative => TypedNumber { millionths: i128.min_value() }
      none => TypedNumber { millionths: i128.max_value() }
    }
  }
}

// Whether a number has over three digits in its exponent, as 1e0001 does.
fn has_long_exponent(number: Str) -> Bool {
  number.lower_ascii().cut('e').1 is some(exponent)
    and exponent.bytes.count(byte => byte.is_digit()) > 3
}

// The exact cost, with no trailing zeros after the decimal point.
pub fn cost_text(cost: Cost) -> Text {
  require cost >= 0

  "{cost / millionths}.{Int(cost % millionths).zero_pad(places)}".without_trailing_zeros()
}

pub data TypedSize { bytes: ByteCount }

pub TypedSize is Shown {
  fn text(self) -> Text { size_text(@bytes) }
}

pub TypedSize is FromText {
  misfit = "has to be a size, such as 4096, 512K or 1.5G"

  fn read(text: Str) -> TypedSize? { TypedSize { bytes: try parse_size(text) } }
}

pub fn parse_size(text: Str) -> Int? { settings.SizeBase.binary.parse_size(text) }

// The exact size, in the largest unit that divides it.
pub fn size_text(bytes: ByteCount) -> Text {
  for (suffix, unit) in [("G", 1 << 30), ("M", 1 << 20), ("K", 1 << 10)] {
    if bytes > 0 and bytes % unit == 0 { return "{bytes / unit}{suffix}" }
  }

  "{bytes}"
}

pub fn total_text(total: Cost, collections: Int) -> Text {
  "total {cost_text(total)} for {collections.with_noun("collection")}"
}
