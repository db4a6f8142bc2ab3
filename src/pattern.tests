// Fills part of a 5 by 4 bitmap, and returns a hex digit for each pixel.
fn filled(paint: Paint, area: Rect = Rect { x: 0, y: 0, width: 5, height: 4 }) -> Text {
  var image = Bitmap(5, 4, 4)
  fill(edit image, area, paint)
  List.filled_by(4, y => List.filled_by(5, x => image.get(x, y).hex(1)).join("")).join(" ")
}

test "each pattern" {
  expect filled(:solid(7)) == "77777 77777 77777 77777"
  expect filled(:pattern(:checker)) == "f0f0f 0f0f0 f0f0f 0f0f0"
  expect filled(:pattern(:columns)) == "f0f0f f0f0f f0f0f f0f0f"
  expect filled(:pattern(:rows)) == "fffff 00000 fffff 00000"
  expect filled(:pattern(:diagonal)) == "f000f 000f0 00f00 0f000"
  expect filled(:pattern(:border)) == "fffff f000f f000f fffff"
  expect filled(:pattern(:circle)) == "0fff0 fffff fffff 0fff0"
  expect filled(:pattern(:ramp)) == "01234 01234 01234 01234"
  expect filled(:pattern(:count)) == "01234 56789 abcde f0123"
  expect Set.of(filled(:pattern(:noise)).bytes).size > 8
}

test "clipping doesn't move a pattern" {
  expect filled(:pattern(:count), Rect { x: -1, y: -1, width: 4, height: 3 })
    == "56700 9ab00 00000 00000"
  expect filled(:solid(7), Rect { x: 5, y: 0, width: 4, height: 3 }) == "00000 00000 00000 00000"
}

test "the largest circle" {
  area = Rect { x: -500_000_000, y: -500_000_000, width: 1_000_000_000, height: 1_000_000_000 }
  expect filled(:pattern(:circle), area) == "fffff fffff fffff fffff"
  expect filled(:pattern(:circle), Rect { ..area, x: 0, y: 0 }) == "00000 00000 00000 00000"
}
