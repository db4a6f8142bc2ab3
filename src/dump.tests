import ./bitmap
import ./pattern

fn dumped(depth: Int, area: Rect) -> List<Text> {
  var image = Bitmap(120, 12, depth), lines = List<Text>()
  _ = pattern.fill(edit image, area, :pattern(:count))
  each_line(image, area, line => lines.push(line))
  lines
}

test "one bit is a dot or a hash" {
  expect dumped(1, Rect { x: 2, y: 1, width: 3, height: 2 }).join("\n") == """
       2 3 4
    1  . # .
    2  # . #
    """
}

test "deeper pixels are in hex" {
  expect dumped(10, Rect { x: 9, y: 9, width: 6, height: 2 }).join("\n") == """
        9   10  11  12  13  14
     9  000 001 002 003 004 005
    10  006 007 008 009 00a 00b
    """
}

test "labels that are wider than a pixel skip columns" {
  expect dumped(4, Rect { x: 97, y: 0, width: 7, height: 1 }).join("\n") == """
       97  99  101 103
    0  0 1 2 3 4 5 6
    """
}

type Column = Int where 0 <= it < bitmap.max_side
type Width = Int where 1 <= it <= 40

test "each label starts right above the column that it names" (
  x: Column,
  width: Width,
  depth: bitmap.Depth,
) {
  y = each(0, 10)
  area = Rect { x, y, width: min(width, bitmap.max_side - x), height: 1 }
  var lines = List<Text>()
  each_line(Bitmap(x + area.width, 11, depth), area, line => lines.push(line))

  labels = lines[0].words().list()
  cell_starts = word_starts(lines[1])[1..]
  expect labels[0] == "{x}"
  expect cell_starts.size == area.width
  for index, start in word_starts(lines[0]) {
    expect cell_starts.find(start).map(across => x + across) == labels[index].to_int()
  }
}

fn word_starts(line: Str) -> List<Int> {
  var starts = List<Int>()
  for at, byte in line.bytes {
    if byte != ' ' and (at == 0 or line[at - 1] == ' ') { starts.push(at) }
  }

  starts
}
