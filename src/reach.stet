// The pixels that a fill or a blit reaches, as boxes in the order to draw them.
import ./geometry { Rect }
import ./region { Region }

// With no clip there's just one box, and a tiny command needn't pay for a list.
pub type Reach = no_clip(Rect) | through_clip(List<Rect>)

pub spec fn Reach.boxes(self) -> [Rect] {
  match self {
    :no_clip(box) => [box]
    :through_clip(boxes) => boxes
  }
}

// Returns the smallest rectangle that holds it, or none if it has no boxes.
pub fn Reach.bounds(self) -> Rect? {
  proved require every box in @boxes() { box.is_box() }

  match self {
    :no_clip(box) => box
    :through_clip(boxes) => geometry.around(boxes)
  }
}

// Returns the part of `area` that the clip lets through, or none if there's no such part. Its order
// suits pixels that are being moved `right` and `down`.
pub inline fn find(area: Rect, clip: Region?, right: Int = 0, down: Int = 0) -> Reach? {
  proved require area.is_box()
  claim every x: Int, y: Int {
    (result is some(reach) and geometry.have(reach.boxes(), x, y))
      == (area.has(x, y) and region.lets_through(clip, x, y))
  }

  claim if result is some(reach) {
    (every box in reach.boxes() { box.is_inside(area) })
      and geometry.are_in_safe_order(reach.boxes(), right, down)
  }

  visible = clip else return :no_clip(area)
  boxes = visible.within(area).boxes(right, down)
  proof geometry.boxes_are_inside(boxes, area)
  if boxes.is_empty() { none } else { :through_clip(boxes) }
}
