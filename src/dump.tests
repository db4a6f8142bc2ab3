import ./pattern

fn dumped(depth: Int, area: Rect) -> List<Text> {
  var image = Bitmap(120, 12, depth), lines = List<Text>()
  pattern.fill(edit image, area, :pattern(:count))
  each_line(image, area, line => lines.push(line))
  lines
}

test "one bit is a dot or a hash" {
  expect dumped(1, Rect { x: 2, y: 1, width: 3, height: 2 }).join("\n") == """
       2 3 4
    1  . # .
    2  # . #
    """
}

test "deeper pixels are in hex" {
  expect dumped(10, Rect { x: 9, y: 9, width: 6, height: 2 }).join("\n") == """
        9   10  11  12  13  14
     9  000 001 002 003 004 005
    10  006 007 008 009 00a 00b
    """
}

test "labels that are wider than a pixel skip columns" {
  expect dumped(4, Rect { x: 97, y: 0, width: 7, height: 1 }).join("\n") == """
       97  99  101 103
    0  0 1 2 3 4 5 6
    """
}
