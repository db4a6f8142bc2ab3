// Parses a line that the user typed.
import ./bitmap { Bitmap, Depth, Mask, Side }
import ./geometry { Coordinate, Length, Rect }
import ./operation { Operation }
import ./pattern { Paint, Pattern }
import ./region { Term }
import ./runs { Change }

// Something wrong with a command, which is then not carried out.
pub data Mistake { message: Text }

pub table Verb | operands: Str                         | purpose: Str {
  screen       | "WIDTH HEIGHT DEPTH"                  | "start a new framebuffer of zeros"
  fill         | "RECT VALUE|PATTERN"                  | "fill a region"
  mask         | "NAME [ROWS | WIDTH,HEIGHT PATTERN]"  | "define a mask, or dump it"
  clip         | "[off | RECT [plus|minus RECT]...]"   | "set, remove or list the clip"
  blit         | "OPERATION SOURCE DESTINATION [MASK]" | "blit, and dump what it reached"
  show         | "[RECT]"                              | "dump a region, or the whole screen"
  help         | ""                                    | "print this"
  quit         | ""                                    | "leave, as Ctrl-D does"
}

pub fn Verb.usage(self) -> Text { "{@name} {@operands}".trim_end() }

fn Verb.misused(self) -> Mistake { Mistake { message: "usage: {@usage()}" } }

pub type Command =
  | screen(width: Side, height: Side, depth: Depth)
  | fill(area: Rect, paint: Paint)
  | fill_exposed(paint: Paint)
  | define_mask(name: Text, mask: Mask)
  | show_mask(name: Text)
  | set_clip(terms: List<Term>)
  | remove_clip
  | show_clip
  | blit(operation: Operation, source: Rect, destination: Rect, mask: Text?)
  | show(area: Rect)
  | help
  | quit

pub fn no_screen() -> Mistake {
  Mistake { message: "there's no framebuffer yet: try `screen 32 16 4`" }
}

// Returns none for a blank line or a comment. `whole` is what "all" stands for, once there's a
// screen.
pub fn parse(line: Str, whole: Rect?) -> Command? {
  words = line.words().list()
  first = try words.first()
  if first.starts_with("#") { return none }
  verb = Verb.from_name(first)
    else fail Mistake { message: "unknown command `{first}`: try `help`" }

  match (verb, words[1..]) {
    (:screen, [width, height, depth]) => :screen(
      side(width, "the width"),
      side(height, "the height"),
      number(depth, "the depth", 1, bitmap.max_depth),
    )
    (:fill, ["exposed", value]) => :fill_exposed(paint(value))
    (:fill, [area, value]) => :fill(rect(area, whole), paint(value))
    (:mask, [name]) => :show_mask(name)
    (:mask, [name, rows]) => :define_mask(mask_name(name), drawn_mask(rows))
    (:mask, [name, size, design]) => :define_mask(mask_name(name), patterned_mask(size, design))
    (:clip, []) => :show_clip
    (:clip, ["off"]) => :remove_clip
    (:clip, _) => :set_clip(clip_terms(words[1..], whole))
    (:blit, [name, from, to]) => blit(name, from, to, none, whole)
    (:blit, [name, from, to, mask]) => blit(name, from, to, mask, whole)
    (:show, []) => :show(rect("all", whole))
    (:show, [area]) => :show(rect(area, whole))
    (:help, []) => :help
    (:quit, []) => :quit
    else => fail verb.misused()
  }
}

fn blit(name: Str, from: Str, to: Str, mask: Str?, whole: Rect?) -> Command {
  operation = Operation.all.first_where(each => each.word == name)
    else fail Mistake { message: "unknown operation `{name}`: try `help`" }
  source = rect(from, whole)
  destination = match to.split(',').list() {
    [x, y] => Rect { ..source, x: coordinate(x), y: coordinate(y) }
    else => rect(to, whole)
  }

  :blit(operation, source, destination, mask)
}

// Reads RECT [plus|minus RECT]...
fn clip_terms(words: [Str], whole: Rect?) -> List<Term> {
  if words.size % 2 == 0 { fail Verb.clip.misused() }
  var terms: List<Term> = [Term { change: :plus, area: rect(words[0], whole) }]
  for at in 1..words.size - 1 by 2 {
    change = Change.from_name(words[at]) else fail Verb.clip.misused()
    terms.push(Term { change, area: rect(words[at + 1], whole) })
  }

  terms
}

// Every byte that isn't UTF-8 is read as U+FFFD, so names that had such bytes can't be told apart.
fn mask_name(word: Str) -> Str {
  if word.contains("\u{fffd}") { fail Mistake { message: "a mask's name has to be in UTF-8" } }
  word
}

// Reads rows of bits, such as 010/111/010.
fn drawn_mask(word: Str) -> Mask {
  rows = word.split('/').list()
  if not rows.all(row => row.size == rows[0].size and row.bytes.all(c => c is '0' | '1')) {
    fail Mistake { message: "a mask's rows are 0s and 1s of one length, as in 010/111/010" }
  }

  (some(width), some(height)) = (Side.of(rows[0].size), Side.of(rows.size))
    else fail Mistake { message: "a mask's sides have to be from 1 to {bitmap.max_side}" }

  var mask = Bitmap(width, height, 1)
  for y, row in rows {
    for x, digit in row.bytes { mask.set(x, y, digit - '0') }
  }

  mask
}

fn patterned_mask(size: Str, name: Str) -> Mask {
  [width, height] = size.split(',').list()
    else fail Mistake { message: "a mask's size is WIDTH,HEIGHT, not `{size}`" }
  design = Pattern.from_name(name)
    else fail Mistake { message: "unknown pattern `{name}`: try `help`" }
  var mask = Bitmap(side(width, "the width"), side(height, "the height"), 1)
  _ = pattern.fill(edit mask, mask.bounds(), :pattern(design))
  mask
}

fn number(word: Str, what: Str, low: Int, high: Int) -> Int {
  claim if succeeds { low <= result <= high }

  if word.to_int() is some(n) and low <= n <= high { return n }
  fail Mistake { message: "{what} has to be a number from {low} to {high}, not `{word}`" }
}

fn side(word: Str, what: Str) -> Side { number(word, what, 1, bitmap.max_side) }

fn coordinate(word: Str) -> Coordinate {
  number(word, "a coordinate", -geometry.max_coordinate, geometry.max_coordinate)
}

fn length(word: Str) -> Length {
  number(word, "a rectangle's side", 0, geometry.max_coordinate)
}

fn rect(word: Str, whole: Rect?) -> Rect {
  if word == "all" { return whole else fail no_screen() }
  [x, y, width, height] = word.split(',').list()
    else fail Mistake { message: "a rectangle is X,Y,WIDTH,HEIGHT or `all`, not `{word}`" }

  Rect { x: coordinate(x), y: coordinate(y), width: length(width), height: length(height) }
}

fn paint(word: Str) -> Paint {
  if Pattern.from_name(word) is some(design) { return :pattern(design) }
  value = if word.strip_prefix("0x") is some(digits) {
    digits.parse_digits(16)
  } else {
    word.parse_digits(10)
  }

  :solid(u64(value
    else fail Mistake { message: "`{word}` is neither a pixel value nor a pattern: try `help`" }))
}
