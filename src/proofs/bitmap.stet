part of bitmap

// A pixel that isn't among the `count` from (x, y) onward shares no bit with them.
proof fn runs_are_apart(image: Bitmap, x: Int, y: Int, count: Int, i: Int, j: Int) {
  require image.has(x, y), image.has(i, j), 0 < count, x + count <= image.width
  claim if j < y or (j == y and i < x) {
    image.position(i, j) + image.depth <= image.position(x, y)
  }

  claim if j > y or (j == y and i >= x + count) {
    image.position(x, y) + count * image.depth <= image.position(i, j)
  }
}
