// Sizes and costs, as people type and read them.
import decimal { Unbounded }
import settings
import ./collector { Cost, Price }
import ./profile { ByteCount }

// A number with at most six decimal places. It may be of any size, so that one that's out of range
// isn't taken for one that's malformed.
pub data TypedNumber { value: Unbounded }

pub TypedNumber is Shown {
  fn text(self) -> Text {
    if @fitted() is some(number) { "{number}" } else { "{@value}" }
  }
}

pub TypedNumber is FromText {
  misfit = "has to be a number with at most 6 decimal places"

  fn read(text: Str) -> TypedNumber? {
    number = TypedNumber { value: try Unbounded.read(text) }

    // Unbounded would allow a longer exponent than SixPlaces does, as in 1e0001.
    if number.value.size().1 <= 6 and number.fitted() == SixPlaces.read(text) {
      number
    } else {
      none
    }
  }
}

pub fn TypedNumber.of(whole: Int) -> TypedNumber { TypedNumber { value: Unbounded.of_int(whole) } }

fn TypedNumber.fitted(self) -> SixPlaces? { @value.to<SixPlaces>() }

type SixPlaces = Decimal(6)

pub type TypedPrice = TypedNumber
  where not it.value.is_negative, "can't be negative",
    it.fitted() is not none, "can't be more than 9223372036854.775807"

pub fn price_of(typed: TypedPrice) -> Price { (typed.fitted() else panic("a price fits")).units }

const millionths = 1_000_000

// The exact cost, with no trailing zeros after the decimal point.
pub fn cost_text(cost: Cost) -> Text {
  require cost >= 0

  "{cost / millionths}.{Int(cost % millionths).zero_pad(6)}".without_trailing_zeros()
}

pub data TypedSize { bytes: ByteCount }

pub TypedSize is Shown {
  fn text(self) -> Text { size_text(@bytes) }
}

pub TypedSize is FromText {
  misfit = "has to be a size, such as 4096, 512K or 1.5G"

  fn read(text: Str) -> TypedSize? { TypedSize { bytes: try parse_size(text) } }
}

pub fn parse_size(text: Str) -> Int? { settings.SizeBase.binary.parse_size(text) }

// The exact size, in the largest unit that divides it.
pub fn size_text(bytes: ByteCount) -> Text {
  for (suffix, unit) in [("G", 1 << 30), ("M", 1 << 20), ("K", 1 << 10)] {
    if bytes > 0 and bytes % unit == 0 { return "{bytes / unit}{suffix}" }
  }

  "{bytes}"
}

pub fn total_text(total: Cost, collections: Int) -> Text {
  "total {cost_text(total)} for {collections.with_noun("collection")}"
}
