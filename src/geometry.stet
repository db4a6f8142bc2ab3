// Rectangles, and the parts of them that are on the screen. The origin is the top left pixel, and y
// grows downward. The clip that a user sets is another thing, which src/region.stet holds.

// What a user may give. These can reach far outside the screen.
pub const max_coordinate = 1_000_000_000
pub type Coordinate = Int where -max_coordinate <= it <= max_coordinate
pub type Length = Int where 0 <= it <= max_coordinate

pub data Rect { x: Coordinate, y: Coordinate, width: Length, height: Length }

pub spec fn Rect.has(self, x: Int, y: Int) -> Bool {
  @x <= x < @x + @width and @y <= y < @y + @height
}

// Whether any of the boxes has this pixel.
pub spec fn have(boxes: [Rect], x: Int, y: Int) -> Bool {
  any box in boxes { box.has(x, y) }
}

// Say that the boxes are drawn in turn, from pixels that are moved `right` and `down`. Then none
// writes or reads a pixel that an earlier one wrote.
pub spec fn are_in_safe_order(boxes: [Rect], right: Int, down: Int) -> Bool {
  every later in 0..boxes.size {
    every earlier in 0..later {
      every x: Int, y: Int {
        if boxes[earlier].has(x, y) {
          not boxes[later].has(x, y) and not boxes[later].has(x + right, y + down)
        }
      }
    }
  }
}

// Whether it has a pixel, and all of them are in `area`.
pub spec fn Rect.is_inside(self, area: Rect) -> Bool {
  area.x <= @x < @x + @width <= area.x + area.width
    and area.y <= @y < @y + @height <= area.y + area.height
}

// Whether it has a pixel, and could be on a screen.
pub spec fn Rect.is_box(self) -> Bool {
  0 <= @x < @x + @width <= max_coordinate and 0 <= @y < @y + @height <= max_coordinate
}

// What's left of a blit along one axis on the screen. It has `size` pixels, which start at
// `source` and `destination` on the screen, and at `offset` from the corner of the whole
// rectangles.
pub data Span { source: Length, destination: Length, offset: Length, size: Length }
  where max(source, offset) + size <= max_coordinate

// Returns the part of the span that writes the `size` pixels from `destination` on.
pub fn Span.part(self, destination: Length, size: Length) -> Span {
  proved require @destination <= destination and destination + size <= @destination + @size

  skipped = destination - @destination
  Span { source: @source + skipped, destination, offset: @offset + skipped, size }
}

// Returns what's on the screen of a move of `size` pixels from `source` to `destination`, on an
// axis of `limit` pixels, or none if nothing is. Both ends lose the same pixels, so the picture
// never shifts.
pub fn span_on_screen(
  source: Coordinate,
  destination: Coordinate,
  size: Length,
  limit: Length,
) -> Span? {
  claim every step: Int {
    (0 <= step < size and 0 <= source + step < limit and 0 <= destination + step < limit)
      == (result is some(span) and span.offset <= step < span.offset + span.size)
  }

  claim if result is some(span) {
    span.size > 0
      and span.source == source + span.offset
      and span.destination == destination + span.offset
  }

  start = max(0, max(-source, -destination))
  end = min(size, min(limit - source, limit - destination))
  if start >= end { return none }
  Span {
    source: source + start,
    destination: destination + start,
    offset: start,
    size: end - start,
  }
}

// Returns the part that's on a screen of this size, or none if there's no such part.
pub fn Rect.part_on_screen(self, width: Length, height: Length) -> Rect? {
  claim every x: Int, y: Int {
    (@has(x, y) and 0 <= x < width and 0 <= y < height) == (result is some(part) and part.has(x, y))
  }

  columns = try span_on_screen(@x, @x, @width, width)
  rows = try span_on_screen(@y, @y, @height, height)
  Rect { x: columns.source, y: rows.source, width: columns.size, height: rows.size }
}

pub proof fn boxes_are_inside(boxes: [Rect], area: Rect) {
  require every box in boxes { box.is_box() }
  require every x: Int, y: Int {
    if have(boxes, x, y) { area.has(x, y) }
  }

  claim every box in boxes { box.is_inside(area) } by {
    prove have(boxes, box.x, box.y) and have(boxes, box.x + box.width - 1, box.y + box.height - 1)
  }
}

// Returns the smallest rectangle that holds all the boxes, or none if there aren't any.
pub fn around(boxes: [Rect]) -> Rect? {
  proved require every box in boxes { box.is_box() }
  claim (result is none) == boxes.is_empty()
  claim if result is some(whole) {
    every area: Rect {
      whole.is_inside(area) == every box in boxes { box.is_inside(area) }
    }
  }

  var whole = try boxes.first()
  for box in boxes[1..] {
    (x, y) = (min(whole.x, box.x), min(whole.y, box.y))
    width = max(whole.x + whole.width, box.x + box.width) - x
    height = max(whole.y + whole.height, box.y + box.height) - y
    whole = Rect { x, y, width, height }
  }

  whole
}

// The form that commands take, which is X,Y,WIDTH,HEIGHT.
pub fn Rect.text(self) -> Text { "{@x},{@y},{@width},{@height}" }
