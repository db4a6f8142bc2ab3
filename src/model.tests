// A slow, plain workbench, written from the spec and NOTES.md. It shares no code with the real one.
// Each method types a command, and works out what that should print.

type Grid = List<List<Int>>

pub data Area { x: Int, y: Int, width: Int, height: Int }

// A rectangle as it's typed. Only a destination can be a corner.
pub type Operand = all | area(Area) | corner(x: Int, y: Int)

// X11 numbers the operations so that a number's four bits are its truth table.
pub const operations: List<Text> = [
  "clear", "and", "and-reverse", "copy", "and-inverted", "noop", "xor", "or",
  "nor", "equiv", "invert", "or-reverse", "copy-inverted", "or-inverted", "nand", "set",
]

pub const patterns: List<Text> = [
  "checker", "columns", "rows", "diagonal", "border", "circle", "ramp", "count",
]

pub type Model {
  pub readonly input: List<Text> = [],
  pub readonly output: List<Text> = [],  // with one space between words
  pub readonly refused_lines: List<Int> = [],
  pub readonly depth: Int = 1,
  pixels: Grid = [],
  masks: Map<Text, Grid> = Map(),
}

pub fn Model.new() -> Model { Model {} }

pub fn Model.whole(self) -> Area { bounds(@pixels) }

pub fn Model.screen(edit self, width: Int, height: Int, depth: Int) {
  @input.push("screen {width} {height} {depth}")
  @pixels = List.filled(height, List.filled(width, 0))
  @depth = depth
  @output.push("{width} by {height} pixels, {depth} {if depth == 1 { "bit" } else { "bits" }} each")
}

// `paint` is a pattern's name or a decimal value.
pub fn Model.fill(edit self, target: Operand, paint: Str) {
  @input.push("fill {target.text()} {paint}")
  if paint.to_int() is some(value) and value >= 1 << @depth { return @refuse() }
  area = @resolve(target)
  points = @points().filter(((x, y)) => area.has(x, y))
  part = around(points) else return @output.push("nothing is left after clipping")
  for (x, y) in points {
    @pixels[y][x] = (paint.to_int() else pattern_at(paint, area, x, y)).floor_mod(1 << @depth)
  }

  @output.push("filled {part.text()}")
}

pub fn Model.draw_mask(edit self, name: Str, rows: Grid) {
  @input.push("mask {name} {rows.map(row => row.map(bit => "{bit}").join("")).join("/")}")
  @define_mask(name, rows)
}

pub fn Model.patterned_mask(edit self, name: Str, width: Int, height: Int, pattern: Str) {
  @input.push("mask {name} {width},{height} {pattern}")
  area = Area { x: 0, y: 0, width, height }
  rows =
    List.filled_by(height, y => List.filled_by(width, x => pattern_at(pattern, area, x, y) & 1))
  @define_mask(name, rows)
}

fn Model.define_mask(edit self, name: Str, rows: Grid) {
  @masks[name] = rows
  @output.push("a mask of {rows[0].size} by {rows.size} pixels")
}

pub fn Model.show_mask(edit self, name: Str) {
  @input.push("mask {name}")
  mask = @masks.get(name) else return @refuse()
  @output.append(dump(mask, 1, bounds(mask)))
}

pub fn Model.show(edit self, target: Operand) {
  @input.push("show {target.text()}")
  area = @resolve(target)
  part = around(@points().filter(((x, y)) => area.has(x, y)))
    else return @output.push("nothing is left after clipping")
  @output.append(dump(@pixels, @depth, part))
}

// `answer` is typed only if there's a question. If it's none, the next line has to be a command.
pub fn Model.blit(
  edit self,
  operation: Str,
  from: Operand,
  to: Operand,
  mask_name: Str?,
  answer: Str?,
) {
  @input.push("blit {operation} {from.text()} {to.text()} {mask_name else ""}")
  source = @resolve(from)
  destination = if to is :corner(x, y) { Area { ..source, x, y } } else { @resolve(to) }
  mask: Grid? = if mask_name is some(name) { @masks.get(name) else return @refuse() } else { none }

  (right, down) = (destination.x - source.x, destination.y - source.y)
  points = @points().filter(
    ((x, y)) => destination.has(x, y)
      and source.has(x - right, y - down)
      and @whole().has(x - right, y - down)
      and (mask.map(rows => bounds(rows).has(x - destination.x, y - destination.y)) else true)
  )
  written = around(points) else return @output.push("nothing is left after clipping")
  if written == @whole() and not @confirm(answer) { return }

  snapshot = copy @pixels
  for (x, y) in points {
    if mask is some(rows) and rows[y - destination.y][x - destination.x] == 0 { continue }
    @pixels[y][x] = combine(operation, snapshot[y - down][x - right], snapshot[y][x], @depth)
  }

  origin = Area { ..written, x: written.x - right, y: written.y - down }
  note = if origin == source and written == destination { "" } else { " (clipped)" }
  direction = if (down, right) > (0, 0) {
    "bottom to top, right to left"
  } else {
    "top to bottom, left to right"
  }

  @output.push("{operation} {origin.text()} to {written.text()}{note}: {direction}")
  @output.append(dump(@pixels, @depth, written))
}

fn Model.confirm(edit self, answer: Str?) -> Bool {
  @output.push("This blit covers the whole screen. Apply it? [y/N]")
  line = answer else {
    @refuse()
    return false
  }

  @input.push(line)
  if line != "y" { @output.push("skipped") }
  line == "y"
}

// At a terminal, a mistake is printed among the output.
pub fn Model.report_unknown(edit self, line: Str) {
  @output.push("unknown command `{line.words().list()[0]}`: try `help`")
}

fn Model.refuse(edit self) { @refused_lines.push(@input.size) }

fn Model.resolve(self, operand: Operand) -> Area {
  if operand is :area(area) { area } else { @whole() }
}

// Returns every pixel's coordinates, row by row.
fn Model.points(self) -> List<(Int, Int)> {
  width = @whole().width
  List.filled_by(width * @pixels.size, at => (at % width, at / width))
}

fn Operand.text(self) -> Text {
  match self {
    :all => "all"
    :area(area) => area.text()
    :corner(x, y) => "{x},{y}"
  }
}

fn Area.text(self) -> Text { "{@x},{@y},{@width},{@height}" }

fn Area.has(self, x: Int, y: Int) -> Bool { 0 <= x - @x < @width and 0 <= y - @y < @height }

fn bounds(grid: Grid) -> Area { Area { x: 0, y: 0, width: grid[0].size, height: grid.size } }

// Returns the rectangle that these points make up, given row by row.
fn around(points: [(Int, Int)]) -> Area? {
  (x, y) = try points.first()
  (last_x, last_y) = try points.last()
  Area { x, y, width: last_x - x + 1, height: last_y - y + 1 }
}

// A lit pixel is -1, which has every bit set.
fn pattern_at(name: Str, area: Area, x: Int, y: Int) -> Int {
  (across, down) = (x - area.x, y - area.y)
  is_lit = match name {
    "ramp" => return across
    "count" => return down * area.width + across
    "checker" => across % 2 == down % 2
    "columns" => across % 2 == 0
    "rows" => down % 2 == 0
    "diagonal" => (across + down) % 4 == 0
    "border" => not (area.has(x - 1, y - 1) and area.has(x + 1, y + 1))
    "circle" => is_in_ellipse(area, across, down)
    else => panic("the model has no such pattern")
  }

  if is_lit { -1 } else { 0 }
}

// Whether the pixel's center is in the ellipse.
fn is_in_ellipse(area: Area, across: Int, down: Int) -> Bool {
  u = (F64(across) + 0.5) / F64(area.width) - 0.5
  v = (F64(down) + 0.5) / F64(area.height) - 0.5
  u * u + v * v <= 0.25
}

fn combine(operation: Str, source: Int, destination: Int, depth: Int) -> Int {
  truth = operations.find_where(name => name == operation) else panic("no such operation")
  var pixel = 0
  for k in 0..depth {
    pair = 2 * ((source >> k) & 1) + ((destination >> k) & 1)
    pixel += ((truth >> (3 - pair)) & 1) << k
  }

  pixel
}

fn dump(grid: Grid, depth: Int, area: Area) -> List<Text> {
  digits = (depth + 3) / 4
  var step = 1, labels = List<Text>()
  while step * (digits + 1) <= "{area.x + area.width - 1}".size { step += 1 }
  for across in 0..area.width by step { labels.push("{area.x + across}") }

  var lines: List<Text> = [labels.join(" ")]
  for y in area.y..area.y + area.height {
    cells = grid[y][area.x..area.x + area.width].map(pixel => {
      if depth > 1 { pixel.hex(digits) } else if pixel == 1 { "#" } else { "." }
    })

    lines.push("{y} {cells.join(" ")}")
  }

  lines
}
