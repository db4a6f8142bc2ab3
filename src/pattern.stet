// Test patterns, for filling the framebuffer and for making masks.
import ./bitmap { Bitmap }
import ./geometry { Length, Rect }

pub table Pattern | description: Str {
  checker         | "a checkerboard"
  columns         | "every other column"
  rows            | "every other row"
  diagonal        | "every fourth diagonal"
  border          | "the outermost pixels"
  circle          | "the ellipse that fits the rectangle"
  ramp            | "0, 1, 2 and so on, along each row"
  count           | "0, 1, 2 and so on, through the whole rectangle"
  noise           | "scattered values, the same each time"
}

pub type Paint = solid(u64) | pattern(Pattern)

// A pattern starts at the corner of `area`, even if that's off the edge. Values that are too large
// for the depth keep their low bits.
pub fn fill(edit image: Bitmap, area: Rect, paint: Paint) {
  claim image.has_shape_of(old image)
  claim every y in 0..image.height {
    every x in 0..image.width { area.has(x, y) or image.get(x, y) == (old image).get(x, y) }
  }

  claim never panics

  part = area.clipped(image.width, image.height) else return
  for y in part.y..part.y + part.height {
    for x in part.x..part.x + part.width {
      image.set(x, y, match paint {
        :solid(value) => value
        :pattern(pattern) => pattern.value_at(x - area.x, y - area.y, area.width, area.height)
      })
    }
  }
}

fn Pattern.value_at(self, x: Length, y: Length, width: Length, height: Length) -> u64 {
  match self {
    :checker => ones_if((x + y) % 2 == 0)
    :columns => ones_if(x % 2 == 0)
    :rows => ones_if(y % 2 == 0)
    :diagonal => ones_if((x + y) % 4 == 0)
    :border => ones_if(x == 0 or y == 0 or x == width - 1 or y == height - 1)
    :circle => ones_if(is_in_ellipse(x, y, width, height))
    :ramp => u64(x)
    :count => u64(y * width + x)
    :noise => scramble(u64(y * width + x))
  }
}

fn ones_if(is_lit: Bool) -> u64 {
  if is_lit { u64.max_value() } else { 0 }
}

// Tests the pixel's center. Distances are doubled to keep them whole.
fn is_in_ellipse(x: Length, y: Length, width: Length, height: Length) -> Bool {
  across = i128((2 * x + 1 - width) * height)
  down = i128((2 * y + 1 - height) * width)
  radius = i128(width * height)
  across * across + down * down <= radius * radius
}

fn scramble(n: u64) -> u64 {
  golden_ratio: u64 = 0x9e37_79b9_7f4a_7c15
  mixed = (n +% 1) *% golden_ratio
  ((mixed ^ (mixed >> 29)) *% golden_ratio) >> 32
}
