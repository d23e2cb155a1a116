// Sizes and costs, as people type and read them.
import settings
import ./collector { Cost }
import ./profile { ByteCount }

// Its `units` are a collector's Price.
pub type TypedPrice = SixPlaces where it >= 0, "can't be negative"
pub type SixPlaces = Decimal(6)

const millionths = 1_000_000

// The exact cost, with no trailing zeros after the decimal point.
pub fn cost_text(cost: Cost) -> Text {
  require cost >= 0

  "{cost / millionths}.{Int(cost % millionths).zero_pad(6)}".without_trailing_zeros()
}

pub data TypedSize { bytes: ByteCount }

pub TypedSize is Shown {
  fn text(self) -> Text { size_text(@bytes) }
}

pub TypedSize is FromText {
  misfit = "has to be a size, such as 4096, 512K or 1.5G"

  fn read(text: Str) -> TypedSize? { TypedSize { bytes: try parse_size(text) } }
}

pub fn parse_size(text: Str) -> Int? { settings.SizeBase.binary.parse_size(text) }

// The exact size, in the largest unit that divides it.
pub fn size_text(bytes: ByteCount) -> Text {
  for (suffix, unit) in [("G", 1 << 30), ("M", 1 << 20), ("K", 1 << 10)] {
    if bytes > 0 and bytes % unit == 0 { return "{bytes / unit}{suffix}" }
  }

  "{bytes}"
}
