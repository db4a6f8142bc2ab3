part of bitmap

// A pixel that isn't among the `count` from (x, y) onward shares no bit with them.
proof fn pixels_are_apart(image: Bitmap, x: Int, y: Int, count: Int, i: Int, j: Int) {
  require image.has(x, y), image.has(i, j), 0 < count, x + count <= image.width
  claim if j < y or (j == y and i < x) {
    image.position(i, j) + image.depth <= image.position(x, y)
  }

  claim if j > y or (j == y and i >= x + count) {
    image.position(x, y) + count * image.depth <= image.position(i, j)
  }
}

pub proof fn same_pixels_are_equal(a: Bitmap, b: Bitmap) {
  require a.has_shape_of(b)
  require every y in 0..a.height {
    every x in 0..a.width { a.get(x, y) == b.get(x, y) }
  }

  claim a == b

  prove every at in 0..a.width * a.height * a.depth {
    bit_at(a.words, at) == bit_at(b.words, at)
  } by {
    spec pixel = at / a.depth
    spec x = pixel % a.width
    spec y = pixel / a.width
    prove has_bit(a.get(x, y), at % a.depth) == has_bit(b.get(x, y), at % a.depth)
  }

  bits.same_bits_same_words(a.words, b.words)
}
