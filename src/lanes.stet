// Treats a word as a row of pixels. Lane 0 is the lowest `depth` bits, and is the leftmost pixel.
import ./bits { FieldSize }

pub spec fn lane(word: u64, index: Int, depth: FieldSize) -> u64 {
  opaque

  require 0 <= index, (index + 1) * depth <= 64
  claim every k in 0..64 {
    has_bit(result, k) == (k < depth and has_bit(word, index * depth + k))
  }

  (word >> (index * depth)) & bits.ones(depth)
}

inline fn with_lane(word: u64, at: Size, depth: FieldSize, value: u64) -> u64 {
  require (at + 1) * depth <= 64
  claim every index in 0..64 {
    if (index + 1) * depth <= 64 {
      lane(result, index, depth)
        == if index == at { value & bits.ones(depth) } else { lane(word, index, depth) }
    }
  } by {
    bits.same_bits_same_word(
      lane(result, index, depth),
      if index == at { value & bits.ones(depth) } else { lane(word, index, depth) },
    )
  }

  bits.select(bits.ones(depth) <<% (at * depth), value <<% (at * depth), word)
}

// Widens each of the lowest `count` bits of `flags` to a whole lane of ones or zeros.
pub fn spread(flags: u64, count: FieldSize, depth: FieldSize) -> u64 {
  require count * depth <= 64
  claim every index in 0..count {
    lane(result, index, depth) == if lane(flags, index, 1) == 0 { 0 } else { bits.ones(depth) }
  }

  if depth == 1 { return flags }
  var word: u64 = 0
  for at in 0..count {
    invariant every index in 0..at {
      lane(word, index, depth) == if lane(flags, index, 1) == 0 { 0 } else { bits.ones(depth) }
    }

    word = with_lane(word, at, depth, if (flags >> at) & 1 == 0 { 0 } else { u64.max_value() })
  }

  word
}
