// A rectangle of pixels, packed into 64-bit words. The framebuffer is one, and so is each mask.
// Pixels are stored row by row, and there's no padding between pixels or between rows.
import ./bits { FieldSize, bit_at }
import ./geometry { Rect }
import ./lanes { lane }

part proofs/bitmap

pub const max_side = 16_384
pub const max_depth = 32

pub type Side = Int where 1 <= it <= max_side
pub type Depth = Int where 1 <= it <= max_depth

pub type Bitmap {
  pub readonly width: Side,
  pub readonly height: Side,
  pub readonly depth: Depth,
  words: List<u64>,
}
  claim @words.size == (@width * @height * @depth + 63) / 64
  // The last word's spare bits stay zero, so bitmaps with the same pixels are equal.
  claim every i in @width * @height * @depth..64 * @words.size { not bit_at(@words, i) }

pub type Mask = Bitmap where it.depth == 1

pub fn Bitmap.new(width: Side, height: Side, depth: Depth) -> Bitmap {
  claim result.width == width and result.height == height and result.depth == depth
  claim result.is_blank()

  Bitmap { width, height, depth, words: List.filled((width * height * depth + 63) / 64, u64(0)) }
}

pub fn Bitmap.bounds(self) -> Rect { Rect { x: 0, y: 0, width: @width, height: @height } }

pub spec fn Bitmap.has(self, x: Int, y: Int) -> Bool { 0 <= x < @width and 0 <= y < @height }

pub spec fn Bitmap.is_blank(self) -> Bool {
  every y in 0..@height {
    every x in 0..@width { @get(x, y) == 0 }
  }
}

pub spec fn Bitmap.has_shape_of(self, other: Bitmap) -> Bool {
  @width == other.width and @height == other.height and @depth == other.depth
}

// Returns the position of the first bit of the pixel at (x, y).
fn Bitmap.position(self, x: Int, y: Int) -> Size {
  require 0 <= x < @width, 0 <= y < @height

  (y * @width + x) * @depth
}

pub fn Bitmap.get(self, x: Int, y: Int) -> u64 {
  require 0 <= x < @width, 0 <= y < @height

  bits.load(@words, @position(x, y), @depth)
}

// Bits of `value` above the depth are ignored.
pub fn Bitmap.set(edit self, x: Int, y: Int, value: u64) {
  require 0 <= x < @width, 0 <= y < @height
  claim @has_shape_of(old self)
  claim every j in 0..@height {
    every i in 0..@width {
      @get(i, j) == if i == x and j == y { value & bits.ones(@depth) } else { (old self).get(i, j) }
    }
  }

  bits.store(edit @words, @position(x, y), @depth, value)
  prove every j in 0..@height {
    every i in 0..@width {
      @get(i, j) == if i == x and j == y { value & bits.ones(@depth) } else { (old self).get(i, j) }
    }
  } by {
    pixels_are_apart(self, x, y, 1, i, j)
    bits.same_bits_same_word(
      @get(i, j),
      if i == x and j == y { value & bits.ones(@depth) } else { (old self).get(i, j) },
    )
  }
}

// Returns the `count` pixels from (x, y) rightward, as the lanes of one word.
pub fn Bitmap.get_lanes(self, x: Int, y: Int, count: FieldSize) -> u64 {
  require 0 <= x, x + count <= @width, 0 <= y < @height, count * @depth <= 64
  claim every i in x..x + count { lane(result, i - x, @depth) == @get(i, y) } by {
    bits.same_bits_same_word(lane(result, i - x, @depth), @get(i, y))
  }

  bits.load(@words, @position(x, y), count * @depth)
}

// Stores the first `count` lanes of `word` from (x, y) rightward.
pub fn Bitmap.set_lanes(edit self, x: Int, y: Int, count: FieldSize, word: u64) {
  require 0 <= x, x + count <= @width, 0 <= y < @height, count * @depth <= 64
  claim @has_shape_of(old self)
  claim every j in 0..@height {
    every i in 0..@width {
      @get(i, j)
        == if j == y and x <= i < x + count {
          lane(word, i - x, @depth)
        } else {
          (old self).get(i, j)
        }
    }
  } by {
    pixels_are_apart(self, x, y, count, i, j)
    bits.same_bits_same_word(
      @get(i, j),
      if j == y and x <= i < x + count { lane(word, i - x, @depth) } else { (old self).get(i, j) },
    )
  }

  bits.store(edit @words, @position(x, y), count * @depth, word)
}

// Counts the pixels from (x, y) to the end of its word, which may go on into the next row. A pixel
// that lies across two words is counted by itself.
pub fn Bitmap.count_to_word_end(self, x: Int, y: Int) -> FieldSize {
  require 0 <= x < @width, 0 <= y < @height
  claim result * @depth <= 64

  max(1, (64 - @position(x, y) % 64) / @depth)
}

// The same, from (x, y) back to the start of its word.
pub fn Bitmap.count_to_word_start(self, x: Int, y: Int) -> FieldSize {
  require 0 <= x < @width, 0 <= y < @height
  claim result * @depth <= 64

  last_bit = @position(x, y) + @depth - 1
  max(1, (last_bit % 64 + 1) / @depth)
}
