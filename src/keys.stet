// An id as its 16 hex digits, which is nearly how a trace writes an address. Most ids come up
// several times in a piece, so it's quicker to look them up in this form, and to decode each once.
import ./syntax { Id }

// Each byte is a digit's character, exclusive-ored with '0' so that leading zeros vanish.
pub data Key { high: u64 = 0, low: u64 = 0 }

const each_byte: u64 = 0x0101_0101_0101_0101
const zeros: u64 = each_byte * '0'
const low_nibbles: u64 = each_byte * 0x0f
const letter_gap: u64 = ('a' ^ '0') - 10

pub type DigitCount = Int where 1 <= it <= 16

// By the number of digits, the bytes of a key that they fill.
const masks: [Key; 17] = make_masks()

fn make_masks() -> [Key; 17] {
  var made = [Key {}; 17]
  for count in 1..=16 {
    before = made[count - 1]
    made[count] = Key {
      high: (before.high << 8) | (before.low >> 56),
      low: (before.low <<% 8) | 0xff,
    }
  }

  made
}

// Takes the `count` bytes before `end`, whatever they are. `decode` tests that they were digits.
pub inline fn Key.before(text: [u8], end: Int, count: DigitCount) -> Key {
  require 16 <= end <= text.size

  Key {
    high: (text.load_be64(end - 16) ^ zeros) & masks[count].high,
    low: (text.load_be64(end - 8) ^ zeros) & masks[count].low,
  }
}

pub inline fn Key.of(id: Id) -> Key {
  Key {
    high: digits_of(spread_nibbles(id >> 32)),
    low: digits_of(spread_nibbles(id & 0xffff_ffff)),
  }
}

// No two objects are taken for one.
pub proof fn keys_differ(id: Id, other: Id) {
  claim if Key.of(id) == Key.of(other) { id == other } by bits
}

spec fn is_key_of(high: u64, low: u64, id: Id) -> Bool {
  opaque

  Key.of(id) == Key { high, low }
}

proof fn spells_its_id(high: u64, low: u64, id: Id) {
  require id == (gather_nibbles(nibbles_of(high)) <<% 32) | gather_nibbles(nibbles_of(low))
  claim if digits_of(nibbles_of(high)) == high and digits_of(nibbles_of(low)) == low {
    is_key_of(high, low, id)
  }
}

// Returns the ids, or none if any key has a byte that isn't a lowercase hex digit.
pub simd fn decode(highs: [u64], lows: [u64]) -> List<Id>? {
  require highs.size == lows.size
  claim if result is some(decoded) {
    decoded.size == lows.size
      and every index, id in decoded { is_key_of(highs[index], lows[index], id) }
  }

  var ids = List<Id>.filled(lows.size, 0), wrong_bits: u64 = 0
  for index in 0..lows.size {
    invariant if wrong_bits == 0 {
      every done in 0..index { is_key_of(highs[done], lows[done], ids[done]) }
    }

    spec before = wrong_bits
    (high, low) = (nibbles_of(highs[index]), nibbles_of(lows[index]))
    wrong_bits |= (digits_of(high) ^ highs[index]) | (digits_of(low) ^ lows[index])
    ids[index] = (gather_nibbles(high) <<% 32) | gather_nibbles(low)
    prove if wrong_bits == 0 {
      before == 0 and digits_of(high) == highs[index] and digits_of(low) == lows[index]
    } by bits

    proof spells_its_id(highs[index], lows[index], ids[index])
  }

  if wrong_bits == 0 { ids } else { none }
}

// These work on eight bytes at once. No byte carries into the next.

inline fn digits_of(nibbles: u64) -> u64 {
  is_letter = ((nibbles +% each_byte * 6) >> 4) & each_byte
  nibbles +% (((is_letter <<% 7) -% is_letter) & (each_byte * letter_gap))
}

inline fn nibbles_of(digits: u64) -> u64 {
  is_letter = (digits >> 6) & each_byte
  ((digits & low_nibbles) +% (is_letter | (is_letter <<% 3))) & low_nibbles
}

inline fn spread_nibbles(half: u64) -> u64 {
  fours = (half | (half <<% 16)) & 0x0000_ffff_0000_ffff
  pairs = (fours | (fours <<% 8)) & 0x00ff_00ff_00ff_00ff
  (pairs | (pairs <<% 4)) & low_nibbles
}

inline fn gather_nibbles(nibbles: u64) -> u64 {
  pairs = (nibbles | (nibbles >> 4)) & 0x00ff_00ff_00ff_00ff
  fours = (pairs | (pairs >> 8)) & 0x0000_ffff_0000_ffff
  (fours | (fours >> 16)) & 0xffff_ffff
}
