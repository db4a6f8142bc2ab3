// Decides which pixels a blit reaches, and the order in which they're safe to write.
import ./bitmap { Bitmap, Mask }
import ./geometry { Length, Rect, Span }
import ./operation { Operation }
import ./reach { Reach }
import ./region { Region }

// A blit as the user asked for it. The top left corners of the source, the destination and the mask
// are lined up.
pub data Blit { operation: Operation, source: Rect, destination: Rect, mask: read Mask? = none }

// Defines the clipped destination. A pixel is in it if it's on the screen and in the destination,
// the pixel that it would come from is on the screen and in the source, and any mask extends to it.
pub spec fn Blit.reaches(self, screen: Bitmap, x: Int, y: Int) -> Bool {
  (across, down) = (x - @destination.x, y - @destination.y)
  screen.has(x, y)
    and @destination.has(x, y)
    and screen.has(@source.x + across, @source.y + down)
    and @source.has(@source.x + across, @source.y + down)
    and (if @mask is some(mask) { mask.has(across, down) } else { true })
}

pub spec fn Blit.reaches_through(self, screen: Bitmap, clip: Region?, x: Int, y: Int) -> Bool {
  @reaches(screen, x, y) and region.lets_through(clip, x, y)
}

pub spec fn Blit.covers(self, screen: Bitmap, clip: Region?) -> Bool {
  every y in 0..screen.height {
    every x in 0..screen.width { @reaches_through(screen, clip, x, y) }
  }
}

// Whether the pixel is drawn from outside the clip, and so needs repainting.
pub spec fn Blit.exposes(self, screen: Bitmap, clip: Region?, x: Int, y: Int) -> Bool {
  @operation.uses_source()
    and @reaches_through(screen, clip, x, y)
    and not region.lets_through(
      clip,
      @source.x + x - @destination.x,
      @source.y + y - @destination.y,
    )
}

pub table Direction | description: Str {
  forward           | "top to bottom, left to right"
  backward          | "bottom to top, right to left"
}

// Returns where the next `count` of `total` pixels or rows start, when `done` have been visited.
pub fn Direction.start(self, done: Size, count: Size, total: Size) -> Size {
  require done + count <= total

  match self {
    :forward => done
    :backward => total - done - count
  }
}

// A blit after clipping.
pub data Plan { operation: Operation, mask: read Mask?, columns: Span, rows: Span }

// Every pixel that the plan reads or writes exists.
pub spec fn Plan.fits(self, screen: Bitmap) -> Bool {
  max(@columns.source, @columns.destination) + @columns.size <= screen.width
    and max(@rows.source, @rows.destination) + @rows.size <= screen.height
    and (if @mask is some(mask) {
      @columns.offset + @columns.size <= mask.width and @rows.offset + @rows.size <= mask.height
    } else {
      true
    })
}

// Returns none if nothing is left after clipping. It's inline to keep tiny blits fast.
pub inline fn Blit.plan(self, screen: Bitmap) -> Plan? {
  from self
  claim if result is some(plan) { plan.fits(screen) }
  claim every x: Int, y: Int {
    @reaches(screen, x, y) == (result is some(plan) and plan.destination().has(x, y))
  }

  var width: Length = min(@source.width, @destination.width)
  var height: Length = min(@source.height, @destination.height)
  if @mask is some(mask) {
    (width, height) = (min(width, mask.width), min(height, mask.height))
  }

  Plan {
    operation: @operation,
    mask: @mask,
    columns: try geometry.span_on_screen(@source.x, @destination.x, width, screen.width),
    rows: try geometry.span_on_screen(@source.y, @destination.y, height, screen.height),
  }
}

// How far the pixels move.
fn Plan.right(self) -> Int { @columns.destination - @columns.source }
fn Plan.down(self) -> Int { @rows.destination - @rows.source }

// A blit that reaches some pixel, with all that's worked out before it's drawn.
pub type Layout {
  pub readonly blit: Blit,
  pub readonly clip: read Region?,
  pub readonly screen_bounds: Rect,
  pub readonly plan: Plan,
  pub readonly reach: Reach,
  pub readonly bounds: Rect,  // the smallest rectangle that holds what it reaches
}
  claim @plan.destination().is_box()
  claim every screen: Bitmap {
    if screen.bounds() == @screen_bounds { @is_for(screen) }
  }

// Whether it's right for this screen. Its boxes hold just the pixels that the blit reaches through
// the clip, in an order that's safe to draw.
spec fn Layout.is_for(self, screen: Bitmap) -> Bool {
  boxes = @reach.boxes()
  (right, down) = (@blit.destination.x - @blit.source.x, @blit.destination.y - @blit.source.y)
  @blit.plan(screen) is some(plan)
    and identical(plan, @plan)
    and @bounds.is_inside(@plan.destination())
    and (@reach is :no_clip(_)) == (@clip is none)
    and (every box in boxes { box.is_inside(@plan.destination()) })
    and (every x: Int, y: Int {
      geometry.have(boxes, x, y) == @blit.reaches_through(screen, @clip, x, y)
    })
    and geometry.are_in_safe_order(boxes, right, down)
}

// Returns none if it reaches no pixel.
pub fn Blit.lay_out(self, screen: Bitmap, clip: read Region?) -> Layout? {
  from self, clip
  claim if result is some(layout) {
    identical(layout.blit, self)
      and identical(layout.clip, clip)
      and layout.screen_bounds == screen.bounds()
  } else {
    every x: Int, y: Int { not @reaches_through(screen, clip, x, y) }
  }

  plan = try @plan(screen)
  reached = try reach.find(plan.destination(), clip, plan.right(), plan.down())
  Layout {
    blit: self,
    clip,
    screen_bounds: screen.bounds(),
    plan,
    bounds: try reached.bounds(),
    reach: reached,
  }
}

pub fn Layout.needs_confirmation(self, screen: Bitmap) -> Bool {
  require screen.bounds() == @screen_bounds
  claim result == @blit.covers(screen, @clip) by {
    prove if @blit.covers(screen, @clip) {
      @blit.reaches(screen, 0, 0) and @blit.reaches(screen, screen.width - 1, screen.height - 1)
    }
  }

  @plan.destination() == screen.bounds() and (@clip?.covers(screen.bounds()) else true)
}

pub fn Layout.exposed(self) -> Region {
  claim every screen: Bitmap, x: Int, y: Int {
    if screen.bounds() == @screen_bounds { result.has(x, y) == @blit.exposes(screen, @clip, x, y) }
  }

  if not @plan.operation.uses_source() { return Region.empty() }
  clip = @clip else return Region.empty()
  clip.combine(:minus, clip, @plan.destination(), @plan.right(), @plan.down())
}

// Returns the part of the plan that writes this box.
pub fn Plan.within(self, box: Rect) -> Plan {
  from self
  proved require box.is_inside(@destination())

  Plan { ..self, columns: @columns.part(box.x, box.width), rows: @rows.part(box.y, box.height) }
}

pub fn Plan.source(self) -> Rect {
  Rect { x: @columns.source, y: @rows.source, width: @columns.size, height: @rows.size }
}

pub fn Plan.destination(self) -> Rect {
  Rect { x: @columns.destination, y: @rows.destination, width: @columns.size, height: @rows.size }
}

// If the destination comes after the source in memory, going forward could write over source pixels
// that haven't been read yet.
pub fn Plan.direction(self) -> Direction {
  is_lower = @rows.destination > @rows.source
  is_to_the_right = @rows.destination == @rows.source and @columns.destination > @columns.source
  if is_lower or is_to_the_right { :backward } else { :forward }
}
