const whole = Rect { x: 0, y: 0, width: 8, height: 4 }

fn complaint(line: Str) -> Text {
  _ = parse(line, whole) catch e { return e.message }
  "accepted"
}

test "screen" {
  expect parse("screen 16384 1 32", none) == :screen(16_384, 1, 32)
  expect complaint("screen 0 1 1") == "the width has to be a number from 1 to 16384, not `0`"
  expect complaint("screen 1 16385 1")
    == "the height has to be a number from 1 to 16384, not `16385`"
  expect complaint("screen 1 1 33") == "the depth has to be a number from 1 to 32, not `33`"
  expect complaint("screen 1 1") == "usage: screen WIDTH HEIGHT DEPTH"
}

test "rectangles" {
  expect parse("show -1,2,3,0", whole) == :show(Rect { x: -1, y: 2, width: 3, height: 0 })
  expect parse("show all", whole) == :show(whole)
  expect parse("show all", none) fails Mistake { .. }
  expect complaint("show 1,2,3") == "a rectangle is X,Y,WIDTH,HEIGHT or `all`, not `1,2,3`"
  expect complaint("show 1,2,-3,4").starts_with("a rectangle's side has to be")
  expect complaint("show 99999999999999999999,2,3,4").starts_with("a coordinate has to be")
}

test "values and patterns" {
  expect parse("fill all 10", whole) == :fill(whole, :solid(10))
  expect parse("fill all 0x10", whole) == :fill(whole, :solid(16))
  expect parse("fill all ramp", whole) == :fill(whole, :pattern(:ramp))
  expect complaint("fill all -1") == "`-1` is neither a pixel value nor a pattern: try `help`"
}

test "only a fill takes `exposed` for a rectangle" {
  expect parse("fill exposed 0x10", whole) == :fill_exposed(:solid(16))
  expect parse("fill exposed ramp", whole) == :fill_exposed(:pattern(:ramp))
  expect complaint("fill exposed") == "usage: fill RECT VALUE|PATTERN"
  for start in ["show", "clip", "clip all minus", "blit copy all"] {
    expect complaint("{start} exposed") == "a rectangle is X,Y,WIDTH,HEIGHT or `all`, not `exposed`"
  }
}

test "masks" {
  expect parse("mask m 101/010", none) == parse("mask m 3,2 checker", none)
  expect parse("mask m", none) == :show_mask("m")
  expect complaint("mask m {each("01/1", "01/", "012", "4,4")}").starts_with("a mask's rows are")
  expect complaint("mask m {each("/", "1".repeat(16_385))}").starts_with("a mask's sides")
  expect complaint("mask m 3 checker") == "a mask's size is WIDTH,HEIGHT, not `3`"
  expect complaint("mask m 3,0 checker").starts_with("the height has to be")
  expect complaint("mask m 3,2 plaid") == "unknown pattern `plaid`: try `help`"
}

test "clip" {
  hole = Rect { x: -1, y: 2, width: 3, height: 0 }
  expect parse("clip", whole) == :show_clip
  expect parse("clip off", whole) == :remove_clip
  expect parse("clip all minus -1,2,3,0 plus all", whole) == :set_clip([
    Term { change: :plus, area: whole },
    Term { change: :minus, area: hole },
    Term { change: :plus, area: whole },
  ])

  expect complaint("clip {each("all minus", "minus all", "all all", "all and all", "off all")}")
    == "usage: clip [off | RECT [plus|minus RECT]...]"
  expect complaint("clip {each("plus", "all plus 1,1", "off plus all", "all minus off")}")
    .starts_with("a rectangle is")
}

test "blit" {
  source = Rect { x: 1, y: 2, width: 3, height: 4 }
  expect parse("blit and 1,2,3,4 all", whole) == :blit(:both, source, whole, none)
  expect parse("blit xor 1,2,3,4 -5,6 ring", whole)
    == :blit(:xor, source, Rect { ..source, x: -5, y: 6 }, "ring")
  expect complaint("blit paste all all") == "unknown operation `paste`: try `help`"
  expect complaint("blit copy 1,2 all").starts_with("a rectangle is")
  expect complaint("blit copy all").starts_with("usage: blit OPERATION")
}

expect complaint("draw") == "unknown command `draw`: try `help`"
