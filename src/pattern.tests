// Fills part of a 5 by 4 bitmap, and returns a hex digit for each pixel.
fn filled(paint: Paint, area: Rect = Rect { x: 0, y: 0, width: 5, height: 4 }) -> Text {
  var image = Bitmap(5, 4, 4)
  _ = fill(edit image, area, paint)
  List.filled_by(4, y => List.filled_by(5, x => image.get(x, y).hex(1)).join("")).join(" ")
}

test "each pattern" {
  expect filled(:solid(7)) == "77777 77777 77777 77777"
  expect filled(:pattern(:checker)) == "f0f0f 0f0f0 f0f0f 0f0f0"
  expect filled(:pattern(:columns)) == "f0f0f f0f0f f0f0f f0f0f"
  expect filled(:pattern(:rows)) == "fffff 00000 fffff 00000"
  expect filled(:pattern(:diagonal)) == "f000f 000f0 00f00 0f000"
  expect filled(:pattern(:border)) == "fffff f000f f000f fffff"
  expect filled(:pattern(:circle)) == "0fff0 fffff fffff 0fff0"
  expect filled(:pattern(:ramp)) == "01234 01234 01234 01234"
  expect filled(:pattern(:count)) == "01234 56789 abcde f0123"
  expect Set.of(filled(:pattern(:noise)).bytes).size > 8
}

test "clipping doesn't move a pattern" {
  expect filled(:pattern(:count), Rect { x: -1, y: -1, width: 4, height: 3 })
    == "56700 9ab00 00000 00000"
  expect filled(:solid(7), Rect { x: 5, y: 0, width: 4, height: 3 }) == "00000 00000 00000 00000"
}

test "the largest circle" {
  area = Rect { x: -500_000_000, y: -500_000_000, width: 1_000_000_000, height: 1_000_000_000 }
  expect filled(:pattern(:circle), area) == "fffff fffff fffff fffff"
  expect filled(:pattern(:circle), Rect { ..area, x: 0, y: 0 }) == "00000 00000 00000 00000"
}

// Returns a rectangle of noise, row by row.
fn noise(width: Int, height: Int, depth: Int) -> List<u64> {
  var image = Bitmap(width, height, depth)
  _ = fill(edit image, image.bounds(), :pattern(:noise))
  List.filled_by(width * height, at => image.get(at % width, at / width))
}

// A saved script has to print what it did before, so these values mustn't change.
test "noise is the same each time" {
  expect noise(3, 2, 32) == [0xd8a77e52, 0x553295b6, 0x07ef489f, 0x489ca525, 0xe1a5a16e, 0xa869eba0]
  expect filled(:pattern(:noise)) == "26f5e 0e535 91772 bb974"
  expect noise(5, 2, 1) == [0, 0, 1, 1, 0, 0, 0, 1, 1, 1]

  var corner = Bitmap(1, 1, 32)
  largest = Rect { x: -999_999_999, y: -999_999_999, width: 1_000_000_000, height: 1_000_000_000 }
  _ = fill(edit corner, largest, :pattern(:noise))
  expect corner.get(0, 0) == 0x3c34515f
}

// Whether `count` is within five standard deviations of what `tries` fair draws of one in `odds`
// would give.
fn is_like_chance(count: Int, tries: Int, odds: Int) -> Bool {
  (count * odds - tries).pow(2) <= 25 * tries * (odds - 1)
}

// A mask with stripes, blocks or a short period would hide a blit that's shifted by that much.
test "one-bit noise is half lit, and doesn't repeat along a row or down the rows" {
  width = each(61, 64)
  pixels = noise(width, 64, 1)
  expect is_like_chance(pixels.count(pixel => pixel == 1), pixels.size, odds: 2)

  for shift in 1..=4 * width {
    var matches = 0
    for at in shift..pixels.size {
      if pixels[at] == pixels[at - shift] { matches += 1 }
    }

    expect is_like_chance(matches, pixels.size - shift, odds: 2)
  }
}

test "32-bit noise has no value twice, and each of its digits takes every value equally often" {
  pixels = noise(64, 64, 32)
  expect Set.of(pixels).size == pixels.size

  for shift in 0..32 by 4 {
    for digit in 0..16 {
      count = pixels.count(pixel => (pixel >> shift) & 0xf == digit)
      expect is_like_chance(count, pixels.size, odds: 16)
    }
  }
}

test "no bit of 32-bit noise follows another, in the same pixel or the next" {
  pixels = noise(32, 32, 32)
  step = each(0, 1)
  for first in 0..32 {
    for second in 0..32 {
      if step == 0 and second <= first { continue }
      var matches = 0
      for at in step..pixels.size {
        if (pixels[at - step] >> first) & 1 == (pixels[at] >> second) & 1 { matches += 1 }
      }

      expect is_like_chance(matches, pixels.size - step, odds: 2)
    }
  }
}
