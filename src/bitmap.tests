test "a new bitmap is all zeros" {
  image = Bitmap(5, 3, each(1, 3, 8, 24, 32))
  expect image.get(each(0..5), each(0..3)) == 0
}

test "setting a pixel leaves its neighbors alone, at every depth" {
  depth = each(1..=32)
  var image = Bitmap(9, 8, depth)
  for index in 0..72 {
    image.set(index % 9, index / 9, u64.max_value())
    for other in 0..72 {
      expect image.get(other % 9, other / 9)
        == if other == index { (u64(1) << depth) - 1 } else { 0 }
    }

    image.set(index % 9, index / 9, 0)
  }
}

test "pixels are stored row by row" {
  var image = Bitmap(4, 3, 8)
  image.set(2, 1, 0xab)
  expect image.words == [0x00ab_0000_0000_0000, 0]
}

test "lanes are pixels side by side, even across two words" {
  var image = Bitmap(5, 2, 12)
  image.set_lanes(0, 1, 3, 0xfff_333_222_111)
  expect [0, 1, 2, 3].map(x => image.get(x, 1)) == [0x111, 0x222, 0x333, 0]
  expect image.get_lanes(1, 1, 3) == 0x000_333_222
  expect image.get_lanes(0, 0, 5) == 0
}

test "counting to the edges of a word" {
  bytes = Bitmap(20, 1, 8)
  expect [0, 3, 7, 8].map(x => bytes.count_to_word_end(x, 0)) == [8, 5, 1, 8]
  expect [0, 3, 7, 8].map(x => bytes.count_to_word_start(x, 0)) == [1, 4, 8, 1]

  triples = Bitmap(20, 1, 24)
  expect [0, 1, 2, 3].map(x => triples.count_to_word_end(x, 0)) == [2, 1, 1, 2]
  expect [0, 1, 2, 4].map(x => triples.count_to_word_start(x, 0)) == [1, 2, 1, 2]
}
