// The hash that the tables of ids and locations are built on. Each run mixes in a seed of its own,
// so that no trace can be written to make its keys collide.

// An odd number with well-scattered bits.
pub const spreader: u64 = 0x9e37_79b9_7f4a_7c15

// Folds the two halves of the product together, as wyhash does.
pub inline fn mix(first: u64, second: u64) -> u64 { first.mul_high(second) ^ (first *% second) }

// Each bit of the result depends on every bit of the word, even if words only differ in a pattern.
pub inline fn scatter(word: u64) -> u64 { mix(word, spreader) *% spreader }
