// Applies a blit to the framebuffer.
import ./bitmap { Bitmap }
import ./bits
import ./geometry { Rect }
import ./plan { Blit, Layout, Plan }
import ./region { Region }
import ./row

// What the pixel at (x, y) should hold after the blit, given a snapshot from before it.
pub spec fn expected(blit: Blit, snapshot: Bitmap, x: Int, y: Int) -> u64 {
  require snapshot.has(x, y)

  before = snapshot.get(x, y)
  if not blit.reaches(snapshot, x, y) { return before }
  (across, down) = (x - blit.destination.x, y - blit.destination.y)
  if blit.mask is some(mask) and mask.get(across, down) == 0 { return before }
  source = snapshot.get(blit.source.x + across, blit.source.y + down)
  blit.operation.apply(source, before) & bits.ones(snapshot.depth)
}

// A pixel inside the clip gets what it would without the clip, and no other changes.
pub spec fn is_result(blit: Blit, clip: Region?, snapshot: Bitmap, screen: Bitmap) -> Bool {
  screen.has_shape_of(snapshot) and every y in 0..screen.height {
    every x in 0..screen.width {
      screen.get(x, y)
        == if region.lets_through(clip, x, y) {
          expected(blit, snapshot, x, y)
        } else {
          snapshot.get(x, y)
        }
    }
  }
}

// Whether `screen` is `snapshot` with just the pixels of these boxes blitted.
spec fn are_drawn(blit: Blit, boxes: [Rect], snapshot: Bitmap, screen: Bitmap) -> Bool {
  screen.has_shape_of(snapshot) and every y in 0..screen.height {
    every x in 0..screen.width {
      screen.get(x, y)
        == if geometry.have(boxes, x, y) {
          expected(blit, snapshot, x, y)
        } else {
          snapshot.get(x, y)
        }
    }
  }
}

// Through a clip, it draws the blit's boxes in turn, just as the workbench lists them.
pub fn draw(edit screen: Bitmap, layout: Layout) {
  require screen.bounds() == layout.screen_bounds
  claim is_result(layout.blit, layout.clip, old screen, screen)

  :through_clip(boxes) = layout.reach else return by_words(edit screen, layout.plan)
  for done, box in boxes {
    invariant are_drawn(layout.blit, boxes[..done], old screen, screen)

    by_words(edit screen, layout.plan.within(box))
  }
}

// Whether `screen` is `snapshot` with just the rows `start..end` of the plan blitted.
spec fn are_rows_blitted(
  screen: Bitmap,
  snapshot: Bitmap,
  plan: Plan,
  start: Int,
  end: Int,
) -> Bool {
  require plan.fits(snapshot), 0 <= start <= end <= plan.rows.size

  screen.has_shape_of(snapshot) and every y in 0..screen.height {
    every x in 0..screen.width {
      (across, down) = (x - plan.columns.destination, y - plan.rows.destination)
      screen.get(x, y)
        == if 0 <= across < plan.columns.size and start <= down < end {
          row.new_pixel(plan, snapshot, across, down)
        } else {
          snapshot.get(x, y)
        }
    }
  }
}

fn by_pixels(edit screen: Bitmap, plan: Plan) {
  proved require plan.fits(screen)
  claim are_rows_blitted(screen, old screen, plan, 0, plan.rows.size)

  // Every access to a bitmap requires its coordinates to be inside, so this rules out any that
  // isn't. It also means that `by_words` has to match on every call.
  claim never panics
  claim terminates

  for done in 0..plan.rows.size {
    spec start = plan.direction().start(0, done, plan.rows.size)

    invariant are_rows_blitted(screen, old screen, plan, start, start + done)

    down = plan.direction().start(done, 1, plan.rows.size)
    row.by_pixels(edit screen, plan, down)
  }
}

// This is the path that the workbench uses. `by_pixels` is the plain version that it's proved
// against.
fn by_words(edit screen: Bitmap, plan: Plan) {
  proved require plan.fits(screen)
  claim same as by_pixels
  claim never panics

  for done in 0..plan.rows.size {
    down = plan.direction().start(done, 1, plan.rows.size)
    row.by_words(edit screen, plan, down)
  }
}

// What must never happen, worded without the rules for clipping.
pub proof fn spares_other_pixels(
  blit: Blit,
  clip: Region?,
  before: Bitmap,
  after: Bitmap,
  x: Int,
  y: Int,
) {
  require is_result(blit, clip, before, after),
    before.has(x, y),
    after.get(x, y) != before.get(x, y)
  claim blit.destination.has(x, y)
  claim if clip is some(visible) { visible.has(x, y) }
  claim if blit.mask is some(mask) {
    mask.has(x - blit.destination.x, y - blit.destination.y)
      and mask.get(x - blit.destination.x, y - blit.destination.y) == 1
  }
}
