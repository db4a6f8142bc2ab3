// Blits one row of a plan, in place. `across` and `down` count pixels from the top left corner of
// the clipped rectangles.
import ./bitmap { Bitmap }
import ./bits
import ./plan { Plan }

// What the destination pixel at (across, down) should become, given a snapshot from before.
pub spec fn new_pixel(plan: Plan, snapshot: Bitmap, across: Int, down: Int) -> u64 {
  require plan.fits(snapshot), 0 <= across < plan.columns.size, 0 <= down < plan.rows.size

  (columns, rows) = (plan.columns, plan.rows)
  before = snapshot.get(columns.destination + across, rows.destination + down)
  if plan.mask is some(mask) and mask.get(columns.offset + across, rows.offset + down) == 0 {
    return before
  }

  source = snapshot.get(columns.source + across, rows.source + down)
  plan.operation.apply(source, before) & bits.ones(snapshot.depth)
}

// Whether `screen` is `snapshot` with just the pixels `start..end` of this row blitted.
pub spec fn is_blitted(
  screen: Bitmap,
  snapshot: Bitmap,
  plan: Plan,
  down: Int,
  start: Int,
  end: Int,
) -> Bool {
  require plan.fits(snapshot), 0 <= down < plan.rows.size, 0 <= start <= end <= plan.columns.size

  screen.has_shape_of(snapshot) and every y in 0..screen.height {
    every x in 0..screen.width {
      screen.get(x, y)
        == if y == plan.rows.destination + down and start <= x - plan.columns.destination < end {
          new_pixel(plan, snapshot, x - plan.columns.destination, down)
        } else {
          snapshot.get(x, y)
        }
    }
  }
}

pub fn by_pixels(edit screen: Bitmap, plan: Plan, down: Size) {
  proved require plan.fits(screen) and down < plan.rows.size
  claim is_blitted(screen, old screen, plan, down, 0, plan.columns.size)

  (columns, rows) = (plan.columns, plan.rows)
  direction = plan.direction()
  for done in 0..columns.size {
    invariant is_blitted(
      screen,
      old screen,
      plan,
      down,
      direction.start(0, done, columns.size),
      direction.start(0, done, columns.size) + done,
    )

    across = direction.start(done, 1, columns.size)
    if plan.mask is some(mask) and mask.get(columns.offset + across, rows.offset + down) == 0 {
      continue
    }

    (x, y) = (columns.destination + across, rows.destination + down)
    source = screen.get(columns.source + across, rows.source + down)
    screen.set(x, y, plan.operation.apply(source, screen.get(x, y)))
  }
}
