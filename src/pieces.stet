// The summary of a piece of a trace. It doesn't depend on what came before, so that many pieces can
// be read at once.
//
// Within a piece, objects have small numbers. Those that it allocates count up from 1. An id that
// it uses without allocating it first is an *import*, and those count down from the top. The ids
// that it leaves naming its own objects are its *exports*.
import ./profile { ByteCount }
import ./syntax { Id }
import ./timeline { Death }

// Every line of a piece begins within this many bytes. That's too few for any count of objects,
// links, points or holds to overflow a u16.
pub const max_size = 256 * 1024

// An object's number in its piece.
pub type Local = u16

pub const no_object: Local = 0
pub const local_count = 1 << 16

pub fn import_number(index: Int) -> Local { u16(local_count - 1 - index) }

// A `stamp` is a stretch, counting from the one in which the piece begins. An object's is the last
// in which it was used.
//
// A `field` of `wide_field` stands for the next of the piece's `wide_fields`.
pub data Link { source: Local, target: Local, field: u16, stamp: u16 }

pub const wide_field: u16 = 0xffff

// To tell that a field is written for the first time, an object has a bit for every 31st field.
// That keeps them apart whether they count pointers or bytes, and leaves one bit of a u32 spare.
pub inline fn field_bit(field: u16) -> u32 { u32(1) << (field % 31) }

// The piece drops `released` of the holds that the object came with, and leaves `holds` new ones.
pub data Import { released: u16, holds: u16, stamp: u16 }

pub data Export { object: Local, holds: u16 }

// What a piece does with ids. The imports come first in `ids`, and then the exports.
pub data Uses { ids: List<Id> = [], imports: List<Import> = [], exports: List<Export> = [] }

pub const large: u16 = 0xffff

// The objects that a piece allocates, in order, and the pointers that it writes. It leaves out
// those whose `deaths` it could settle by itself.
pub data Objects {
  sizes: List<u16> = [],
  stamps: List<u16> = [],
  large_sizes: List<(Local, Int)> = [],  // for the objects whose `sizes` entry is `large`
  links: List<Link> = [],
  wide_fields: List<u64> = [],
  deaths: List<Death> = [],
}

// The `lines` and `totals` count from the start of the piece. Each scanner numbers the locations in
// its own way, and `new_locations` has those that it met for the first time.
pub data Points {
  lines: List<Int>,
  totals: List<Int>,
  locations: List<Int>,
  new_locations: List<Text>,
}

pub data Piece {
  line_count: Int,
  allocated: ByteCount,
  uses: Uses,
  objects: Objects,
  points: Points,
} where rise_to(points.totals, allocated)

fn rise_to(totals: [Int], most: Int) -> Bool {
  totals.is_empty() or (totals[0] >= 0 and totals.is_sorted() and totals[totals.size - 1] <= most)
}
