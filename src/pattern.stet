// Test patterns, for filling the framebuffer and for making masks.
import ./bitmap { Bitmap }
import ./bits
import ./geometry { Length, Rect }
import ./reach { Reach }
import ./region { Region }

pub table Pattern | description: Str {
  checker         | "a checkerboard"
  columns         | "every other column"
  rows            | "every other row"
  diagonal        | "every fourth diagonal"
  border          | "the outermost pixels"
  circle          | "the ellipse that fits the rectangle"
  ramp            | "0, 1, 2 and so on, along each row"
  count           | "0, 1, 2 and so on, through the whole rectangle"
  noise           | "scattered values, the same each time"
}

pub type Paint = solid(u64) | pattern(Pattern)

// What a pattern holds `across` and `down` from the corner of its rectangle, at full depth.
pub spec fn Pattern.expected(
  self,
  width: Length,
  height: Length,
  across: Length,
  down: Length,
) -> u64 {
  (lit, unlit) = (u64.max_value(), u64(0))
  match self {
    :checker => if across % 2 == down % 2 { lit } else { unlit }
    :columns => if across % 2 == 0 { lit } else { unlit }
    :rows => if down % 2 == 0 { lit } else { unlit }
    :diagonal => if (across + down) % 4 == 0 { lit } else { unlit }
    :border => if 0 < across < width - 1 and 0 < down < height - 1 { unlit } else { lit }
    :circle => {
      // (dx / width)² + (dy / height)² <= 1, where dx and dy are twice the way from the center of
      // the rectangle to the center of the pixel.
      (dx, dy) = (2 * across + 1 - width, 2 * down + 1 - height)
      if square(dx * height) + square(dy * width) <= square(width * height) { lit } else { unlit }
    }
    :ramp => u64(across)
    :count => u64(down * width + across)
    :noise => scramble(u64(down * width + across))
  }
}

spec fn square(n: Int) -> Int { n * n }

// What the pixel at (x, y) should hold after a fill. A pattern starts at the corner of `area`, even
// if that's off the edge. Values that are too large for the depth keep their low bits.
pub spec fn expected(area: Rect, paint: Paint, before: Bitmap, x: Int, y: Int) -> u64 {
  require before.has(x, y)

  if not area.has(x, y) { return before.get(x, y) }
  value = match paint {
    :solid(value) => value
    :pattern(pattern) => pattern.expected(area.width, area.height, x - area.x, y - area.y)
  }

  value & bits.ones(before.depth)
}

// A pixel inside the clip gets what it would without the clip, and no other changes.
pub spec fn is_result(
  area: Rect,
  paint: Paint,
  clip: Region?,
  before: Bitmap,
  image: Bitmap,
) -> Bool {
  image.has_shape_of(before) and every y in 0..image.height {
    every x in 0..image.width {
      image.get(x, y)
        == if region.lets_through(clip, x, y) {
          expected(area, paint, before, x, y)
        } else {
          before.get(x, y)
        }
    }
  }
}

// Returns what it reached, or none if that's nothing. It and its helpers are inline, which saves a
// few instructions a pixel.
pub inline fn fill(edit image: Bitmap, area: Rect, paint: Paint, clip: Region? = none) -> Reach? {
  claim is_result(area, paint, clip, old image, image)
  claim image.has_shape_of(old image)
  claim every y in 0..image.height {
    every x in 0..image.width { area.has(x, y) or image.get(x, y) == (old image).get(x, y) }
  }

  claim every x: Int, y: Int {
    (result is some(reached) and geometry.have(reached.boxes(), x, y))
      == (image.has(x, y) and area.has(x, y) and region.lets_through(clip, x, y))
  }

  claim never panics

  reached = try reach.find(try area.part_on_screen(image.width, image.height), clip)
  match reached {
    :no_clip(box) => fill_box(edit image, area, paint, box)
    :through_clip(boxes) => fill_boxes(edit image, area, paint, boxes)
  }

  reached
}

inline fn fill_boxes(edit image: Bitmap, area: Rect, paint: Paint, boxes: [Rect]) {
  proved require every box in boxes { box.is_inside(area) and box.is_inside(image.bounds()) }
  claim are_filled(area, paint, boxes, old image, image)

  for done, box in boxes {
    invariant are_filled(area, paint, boxes[..done], old image, image)

    fill_box(edit image, area, paint, box)
  }
}

// Whether the fill has reached just the pixels of these boxes.
spec fn are_filled(area: Rect, paint: Paint, boxes: [Rect], before: Bitmap, image: Bitmap) -> Bool {
  image.has_shape_of(before) and every y in 0..image.height {
    every x in 0..image.width {
      image.get(x, y)
        == if geometry.have(boxes, x, y) {
          expected(area, paint, before, x, y)
        } else {
          before.get(x, y)
        }
    }
  }
}

inline fn fill_box(edit image: Bitmap, area: Rect, paint: Paint, box: Rect) {
  proved require box.is_inside(area) and box.is_inside(image.bounds())

  // These are tested once for the box, so that the loop needn't test them at each pixel.
  require max(0, area.x) <= box.x, box.x + box.width <= min(image.width, area.x + area.width)
  require max(0, area.y) <= box.y, box.y + box.height <= min(image.height, area.y + area.height)
  claim is_filled_up_to(area, paint, box, old image, image, box.x, box.y + box.height)

  for y in box.y..box.y + box.height {
    for x in box.x..box.x + box.width {
      invariant is_filled_up_to(area, paint, box, old image, image, x, y)

      image.set(x, y, match paint {
        :solid(value) => value
        :pattern(pattern) => pattern.value_at(x - area.x, y - area.y, area.width, area.height)
      })
    }
  }
}

// Whether the fill has reached just the box's pixels that come before (x, y).
spec fn is_filled_up_to(
  area: Rect,
  paint: Paint,
  box: Rect,
  before: Bitmap,
  image: Bitmap,
  x: Int,
  y: Int,
) -> Bool {
  image.has_shape_of(before) and every j in 0..image.height {
    every i in 0..image.width {
      image.get(i, j)
        == if box.has(i, j) and (j < y or (j == y and i < x)) {
          expected(area, paint, before, i, j)
        } else {
          before.get(i, j)
        }
    }
  }
}

fn Pattern.value_at(self, x: Length, y: Length, width: Length, height: Length) -> u64 {
  claim if x < width and y < height { result == @expected(width, height, x, y) }

  match self {
    :checker => ones_if((x + y) % 2 == 0)
    :columns => ones_if(x % 2 == 0)
    :rows => ones_if(y % 2 == 0)
    :diagonal => ones_if((x + y) % 4 == 0)
    :border => ones_if(x == 0 or y == 0 or x == width - 1 or y == height - 1)
    :circle => ones_if(is_in_ellipse(x, y, width, height))
    :ramp => u64(x)
    :count => u64(y * width + x)
    :noise => scramble(u64(y * width + x))
  }
}

fn ones_if(is_lit: Bool) -> u64 {
  if is_lit { u64.max_value() } else { 0 }
}

// Tests the pixel's center. Distances are doubled to keep them whole.
fn is_in_ellipse(x: Length, y: Length, width: Length, height: Length) -> Bool {
  across = i128((2 * x + 1 - width) * height)
  down = i128((2 * y + 1 - height) * width)
  radius = i128(width * height)
  across * across + down * down <= radius * radius
}

fn scramble(n: u64) -> u64 {
  golden_ratio: u64 = 0x9e37_79b9_7f4a_7c15
  mixed = (n +% 1) *% golden_ratio
  ((mixed ^ (mixed >> 29)) *% golden_ratio) >> 32
}
