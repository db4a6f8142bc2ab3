// Blits one row of a plan, in place. `across` and `down` count pixels from the top left corner of
// the clipped rectangles.
import ./bitmap { Bitmap }
import ./bits { FieldSize }
import ./lanes { lane }
import ./plan { Plan }

// What the destination pixel at (across, down) should become, given a snapshot from before.
pub spec fn new_pixel(plan: Plan, snapshot: Bitmap, across: Int, down: Int) -> u64 {
  require plan.fits(snapshot), 0 <= across < plan.columns.size, 0 <= down < plan.rows.size

  (columns, rows) = (plan.columns, plan.rows)
  before = snapshot.get(columns.destination + across, rows.destination + down)
  if plan.mask is some(mask) and mask.get(columns.offset + across, rows.offset + down) == 0 {
    return before
  }

  source = snapshot.get(columns.source + across, rows.source + down)
  plan.operation.apply(source, before) & bits.ones(snapshot.depth)
}

// Whether `screen` is `snapshot` with just the pixels `start..end` of this row blitted.
pub spec fn is_blitted(
  screen: Bitmap,
  snapshot: Bitmap,
  plan: Plan,
  down: Int,
  start: Int,
  end: Int,
) -> Bool {
  require plan.fits(snapshot), 0 <= down < plan.rows.size, 0 <= start <= end <= plan.columns.size

  screen.has_shape_of(snapshot) and every y in 0..screen.height {
    every x in 0..screen.width {
      screen.get(x, y)
        == if y == plan.rows.destination + down and start <= x - plan.columns.destination < end {
          new_pixel(plan, snapshot, x - plan.columns.destination, down)
        } else {
          snapshot.get(x, y)
        }
    }
  }
}

pub fn by_pixels(edit screen: Bitmap, plan: Plan, down: Size) {
  proved require plan.fits(screen) and down < plan.rows.size
  claim is_blitted(screen, old screen, plan, down, 0, plan.columns.size)

  (columns, rows) = (plan.columns, plan.rows)
  direction = plan.direction()
  for done in 0..columns.size {
    invariant is_blitted(
      screen,
      old screen,
      plan,
      down,
      direction.start(0, done, columns.size),
      direction.start(0, done, columns.size) + done,
    )

    across = direction.start(done, 1, columns.size)
    if plan.mask is some(mask) and mask.get(columns.offset + across, rows.offset + down) == 0 {
      continue
    }

    (x, y) = (columns.destination + across, rows.destination + down)
    source = screen.get(columns.source + across, rows.source + down)
    screen.set(x, y, plan.operation.apply(source, screen.get(x, y)))
  }
}

// Blits the `count` pixels from `across` rightward. They're all read before any is written.
inline fn blit_word(edit screen: Bitmap, plan: Plan, down: Size, across: Size, count: FieldSize) {
  proved require plan.fits(screen) and down < plan.rows.size
  proved require across + count <= plan.columns.size and count * screen.depth <= 64
  claim is_blitted(screen, old screen, plan, down, across, across + count)

  (columns, rows) = (plan.columns, plan.rows)
  (x, y) = (columns.destination + across, rows.destination + down)
  source = screen.get_lanes(columns.source + across, rows.source + down, count)
  before = screen.get_lanes(x, y, count)
  allowed = match plan.mask {
    some(mask) => lanes.spread(
      mask.get_lanes(columns.offset + across, rows.offset + down, count),
      count,
      screen.depth,
    )
    none => u64.max_value()
  }

  word = bits.select(allowed, plan.operation.apply(source, before), before)

  prove every i in x..x + count {
    lane(word, i - x, screen.depth) == new_pixel(plan, screen, i - columns.destination, down)
  } by {
    bits.same_bits_same_word(
      lane(word, i - x, screen.depth),
      new_pixel(plan, screen, i - columns.destination, down),
    )
  }

  screen.set_lanes(x, y, count, word)
}

// The first step stops at the edge of a destination word. If the depth divides 64, each later one
// then writes a single word.
pub fn by_words(edit screen: Bitmap, plan: Plan, down: Size) {
  proved require plan.fits(screen) and down < plan.rows.size
  claim same as by_pixels

  (size, direction) = (plan.columns.size, plan.direction())
  if size == 0 { return }
  (x, y) = (plan.columns.destination, plan.rows.destination + down)
  first_count = match direction {
    :forward => screen.count_to_word_end(x, y)
    :backward => screen.count_to_word_start(x + size - 1, y)
  }

  pixels_per_word = 64 / screen.depth
  var done: Size = 0
  while done < size {
    invariant screen == by_pixels.after(done).screen

    count = min(if done == 0 { first_count } else { pixels_per_word }, size - done)
    spec before = screen
    blit_word(edit screen, plan, down, direction.start(done, count, size), count)

    // The plain loop's next passes blit those same pixels, and none reads what another has written.
    prove every n in 0..count + 1 {
      is_blitted(
        by_pixels.after(done + n).screen,
        before,
        plan,
        down,
        direction.start(done, n, size),
        direction.start(done, n, size) + n,
      )
    }

    proof bitmap.same_pixels_are_equal(screen, by_pixels.after(done + count).screen)
    done += count
  }
}
