// A slow, plain workbench, written from the spec, the tickets and NOTES.md. It shares no code with
// the real one. Each method types a command, and works out what that should print.

type Grid = List<List<Int>>

pub data Area { x: Int, y: Int, width: Int, height: Int }

// A rectangle as it's typed. Only a destination can be a corner.
pub type Operand = all | area(Area) | corner(x: Int, y: Int)

// X11 numbers the operations so that a number's four bits are its truth table.
pub const operations: List<Text> = [
  "clear", "and", "and-reverse", "copy", "and-inverted", "noop", "xor", "or",
  "nor", "equiv", "invert", "or-reverse", "copy-inverted", "or-inverted", "nand", "set",
]

pub const patterns: List<Text> = [
  "checker", "columns", "rows", "diagonal", "border", "circle", "ramp", "count",
]

pub type Model {
  pub readonly input: List<Text> = [],
  pub readonly output: List<Text> = [],  // with one space between words
  pub readonly refused_lines: List<Int> = [],
  pub readonly depth: Int = 1,
  pixels: Grid = [],
  masks: Map<Text, Grid> = Map(),
  clip: Grid? = none,        // with a 1 for each pixel that's inside
  exposed: List<Area> = [],  // as the last blit listed them
}

pub fn Model.new() -> Model { Model {} }

pub fn Model.whole(self) -> Area { bounds(@pixels) }

pub fn Model.screen(edit self, width: Int, height: Int, depth: Int) {
  @input.push("screen {width} {height} {depth}")
  @pixels = List.filled(height, List.filled(width, 0))
  @depth = depth
  @clip = none
  @exposed = []
  @output.push("{width} by {height} pixels, {depth} {if depth == 1 { "bit" } else { "bits" }} each")
}

// `paint` is a pattern's name or a decimal value.
pub fn Model.fill(edit self, target: Operand, paint: Str) {
  @input.push("fill {target.text()} {paint}")
  if paint.to_int() is some(value) and value >= 1 << @depth { return @refuse() }
  area = @resolve(target)
  @paint(@points().filter(((x, y)) => area.has(x, y)), area, paint)
}

pub fn Model.fill_exposed(edit self, paint: Str) {
  @input.push("fill exposed {paint}")
  if paint.to_int() is some(value) and value >= 1 << @depth { return @refuse() }
  if @exposed.is_empty() { return @output.push("nothing is exposed") }
  @paint(@points().filter(((x, y)) => @exposed.any(box => box.has(x, y))), @whole(), paint)
}

// Paints those of the points that are in the clip. A pattern is lined up with `area`.
fn Model.paint(edit self, wanted: [(Int, Int)], area: Area, paint: Str) {
  points = wanted.filter(((x, y)) => @is_in_clip(x, y))
  if points.is_empty() { return @output.push("nothing is left after clipping") }
  for (x, y) in points {
    @pixels[y][x] = (paint.to_int() else pattern_at(paint, area, x, y)).floor_mod(1 << @depth)
  }

  for box in @boxes(points) { @output.push("filled {box.text()}") }
}

// Each further rectangle comes with "plus" or "minus".
pub fn Model.set_clip(edit self, first: Operand, further: [(Text, Operand)]) {
  words = further.map(((change, operand)) => "{change} {operand.text()}")
  @input.push("clip {first.text()} {words.join(" ")}")
  var clip = @grid_of(@points().filter(((x, y)) => @resolve(first).has(x, y)))
  for (change, operand) in further {
    for (x, y) in @points() {
      if @resolve(operand).has(x, y) {
        clip[y][x] = if change == "plus" { 1 } else { 0 }
      }
    }
  }

  @clip = clip
  @list_clip()
}

pub fn Model.remove_clip(edit self) {
  @input.push("clip off")
  @clip = none
  @list_clip()
}

pub fn Model.show_clip(edit self) {
  @input.push("clip")
  @list_clip()
}

fn Model.list_clip(edit self) {
  if @clip is none { return @output.push("no clip") }
  boxes = @boxes(@points().filter(((x, y)) => @is_in_clip(x, y)))
  @output.push("a clip of {boxes.size} {if boxes.size == 1 { "box" } else { "boxes" }}")
  for box in boxes { @output.push(box.text()) }
}

fn Model.is_in_clip(self, x: Int, y: Int) -> Bool { @clip.map(grid => grid[y][x] == 1) else true }

pub fn Model.draw_mask(edit self, name: Str, rows: Grid) {
  @input.push("mask {name} {rows.map(row => row.map(bit => "{bit}").join("")).join("/")}")
  @define_mask(name, rows)
}

pub fn Model.patterned_mask(edit self, name: Str, width: Int, height: Int, pattern: Str) {
  @input.push("mask {name} {width},{height} {pattern}")
  area = Area { x: 0, y: 0, width, height }
  rows =
    List.filled_by(height, y => List.filled_by(width, x => pattern_at(pattern, area, x, y) & 1))
  @define_mask(name, rows)
}

fn Model.define_mask(edit self, name: Str, rows: Grid) {
  @masks[name] = rows
  @output.push("a mask of {rows[0].size} by {rows.size} pixels")
}

pub fn Model.show_mask(edit self, name: Str) {
  @input.push("mask {name}")
  mask = @masks.get(name) else return @refuse()
  @output.append(dump(mask, 1, bounds(mask)))
}

pub fn Model.show(edit self, target: Operand) {
  @input.push("show {target.text()}")
  area = @resolve(target)
  part = around(@points().filter(((x, y)) => area.has(x, y)))
    else return @output.push("nothing is left after clipping")
  @output.append(dump(@pixels, @depth, part))
}

// `answer` is typed only if there's a question. If it's none, the next line has to be a command.
pub fn Model.blit(
  edit self,
  operation: Str,
  from: Operand,
  to: Operand,
  mask_name: Str?,
  answer: Str?,
) {
  @input.push("blit {operation} {from.text()} {to.text()} {mask_name else ""}")
  source = @resolve(from)
  destination = if to is :corner(x, y) { Area { ..source, x, y } } else { @resolve(to) }
  mask: Grid? = if mask_name is some(name) { @masks.get(name) else return @refuse() } else { none }

  (right, down) = (destination.x - source.x, destination.y - source.y)
  points = @points().filter(
    ((x, y)) => destination.has(x, y)
      and source.has(x - right, y - down)
      and @whole().has(x - right, y - down)
      and (mask.map(rows => bounds(rows).has(x - destination.x, y - destination.y)) else true)
  )
  reached = points.filter(((x, y)) => @is_in_clip(x, y))
  if reached == @points() and not @confirm(answer) { return }
  @exposed = []
  (some(written), some(dumped)) =
    (around(points), around(reached)) else return @output.push("nothing is left after clipping")

  snapshot = copy @pixels
  for (x, y) in reached {
    if mask is some(rows) and rows[y - destination.y][x - destination.x] == 0 { continue }
    @pixels[y][x] = combine(operation, snapshot[y - down][x - right], snapshot[y][x], @depth)
  }

  origin = Area { ..written, x: written.x - right, y: written.y - down }
  note = if origin == source and written == destination { "" } else { " (clipped)" }
  direction = if (down, right) > (0, 0) {
    "bottom to top, right to left"
  } else {
    "top to bottom, left to right"
  }

  @output.push("{operation} {origin.text()} to {written.text()}{note}: {direction}")
  if @clip is not none { @list_blit(operation, reached, right, down) }
  @output.append(dump(@pixels, @depth, dumped))
}

fn Model.list_blit(edit self, operation: Str, reached: [(Int, Int)], right: Int, down: Int) {
  boxes = @boxes(reached).sorted_by(
    box => (if down > 0 { -box.y } else { box.y }, if right > 0 { -box.x } else { box.x })
  )
  for box in boxes {
    @output.push("box {Area { ..box, x: box.x - right, y: box.y - down }.text()} to {box.text()}")
  }

  if operation is "invert" | "set" | "clear" | "noop" { return }
  @exposed = @boxes(reached.filter(((x, y)) => not @is_in_clip(x - right, y - down)))
  for box in @exposed { @output.push("exposed {box.text()}") }
}

fn Model.confirm(edit self, answer: Str?) -> Bool {
  @output.push("This blit covers the whole screen. Apply it? [y/N]")
  line = answer else {
    @refuse()
    return false
  }

  @input.push(line)
  if line != "y" { @output.push("skipped") }
  line == "y"
}

// At a terminal, a mistake is printed among the output.
pub fn Model.report_unknown(edit self, line: Str) {
  @output.push("unknown command `{line.words().list()[0]}`: try `help`")
}

fn Model.refuse(edit self) { @refused_lines.push(@input.size) }

fn Model.resolve(self, operand: Operand) -> Area {
  if operand is :area(area) { area } else { @whole() }
}

// Returns every pixel's coordinates, row by row.
fn Model.points(self) -> List<(Int, Int)> {
  width = @whole().width
  List.filled_by(width * @pixels.size, at => (at % width, at / width))
}

fn Model.grid_of(self, points: [(Int, Int)]) -> Grid {
  var grid = @pixels.map(row => List.filled(row.size, 0))
  for (x, y) in points { grid[y][x] = 1 }
  grid
}

// Equal rows that touch are a band, and each of its longest runs is a box.
fn Model.boxes(self, points: [(Int, Int)]) -> List<Area> {
  var boxes = List<Area>(), y = 0
  for band in @grid_of(points).chunks_by(row => copy row) {
    var x = 0
    for run in band[0].chunks_by(bit => bit) {
      if run[0] == 1 {
        boxes.push(Area { x, y, width: run.size, height: band.size })
      }

      x += run.size
    }

    y += band.size
  }

  boxes
}

fn Operand.text(self) -> Text {
  match self {
    :all => "all"
    :area(area) => area.text()
    :corner(x, y) => "{x},{y}"
  }
}

fn Area.text(self) -> Text { "{@x},{@y},{@width},{@height}" }

fn Area.has(self, x: Int, y: Int) -> Bool { 0 <= x - @x < @width and 0 <= y - @y < @height }

fn bounds(grid: Grid) -> Area { Area { x: 0, y: 0, width: grid[0].size, height: grid.size } }

// Returns the smallest rectangle that holds these points.
fn around(points: [(Int, Int)]) -> Area? {
  (xs, ys) = (points.map(point => point.0), points.map(point => point.1))
  (x, y, last_x, last_y) = (try xs.min(), try ys.min(), try xs.max(), try ys.max())
  Area { x, y, width: last_x - x + 1, height: last_y - y + 1 }
}

// A lit pixel is -1, which has every bit set.
fn pattern_at(name: Str, area: Area, x: Int, y: Int) -> Int {
  (across, down) = (x - area.x, y - area.y)
  is_lit = match name {
    "ramp" => return across
    "count" => return down * area.width + across
    "checker" => across % 2 == down % 2
    "columns" => across % 2 == 0
    "rows" => down % 2 == 0
    "diagonal" => (across + down) % 4 == 0
    "border" => not (area.has(x - 1, y - 1) and area.has(x + 1, y + 1))
    "circle" => is_in_ellipse(area, across, down)
    else => panic("the model has no such pattern")
  }

  if is_lit { -1 } else { 0 }
}

// Whether the pixel's center is in the ellipse.
fn is_in_ellipse(area: Area, across: Int, down: Int) -> Bool {
  u = (F64(across) + 0.5) / F64(area.width) - 0.5
  v = (F64(down) + 0.5) / F64(area.height) - 0.5
  u * u + v * v <= 0.25
}

fn combine(operation: Str, source: Int, destination: Int, depth: Int) -> Int {
  truth = operations.find_where(name => name == operation) else panic("no such operation")
  var pixel = 0
  for k in 0..depth {
    pair = 2 * ((source >> k) & 1) + ((destination >> k) & 1)
    pixel += ((truth >> (3 - pair)) & 1) << k
  }

  pixel
}

fn dump(grid: Grid, depth: Int, area: Area) -> List<Text> {
  digits = (depth + 3) / 4
  var step = 1, labels = List<Text>()
  while step * (digits + 1) <= "{area.x + area.width - 1}".size { step += 1 }
  for across in 0..area.width by step { labels.push("{area.x + across}") }

  var lines: List<Text> = [labels.join(" ")]
  for y in area.y..area.y + area.height {
    cells = grid[y][area.x..area.x + area.width].map(pixel => {
      if depth > 1 { pixel.hex(digits) } else if pixel == 1 { "#" } else { "." }
    })

    lines.push("{y} {cells.join(" ")}")
  }

  lines
}
