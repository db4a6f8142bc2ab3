test "a new bitmap is all zeros" {
  image = Bitmap(5, 3, each(1, 3, 8, 24, 32))
  expect image.pixel(each(0..5), each(0..3)) == 0
}

test "setting a pixel leaves its neighbors alone, at every depth" {
  depth = each(1..=32)
  var image = Bitmap(9, 8, depth)
  for index in 0..72 {
    image.set(index, u64.max_value())
    for other in 0..72 {
      expect image.get(other) == if other == index { (u64(1) << depth) - 1 } else { 0 }
    }

    image.set(index, 0)
  }
}

test "pixels are numbered row by row" {
  var image = Bitmap(4, 3, 8)
  image.set(6, 0xab)
  expect image.pixel(2, 1) == 0xab
}
