fn rect(x: Int, y: Int, width: Int, height: Int) -> Rect { Rect { x, y, width, height } }

// Returns the clipped source and destination on a screen of 10 by 8.
fn clipped(source: Rect, destination: Rect, mask: read Mask? = none) -> Text {
  plan = Blit { operation: :xor, source, destination, mask }.plan(Bitmap(10, 8, 1)) else return ""
  "{plan.source().text()} {plan.destination().text()}"
}

test "clipping to the screen" {
  expect clipped(rect(0, 0, 4, 4), rect(8, -1, 4, 4)) == "0,1,2,3 8,0,2,3"
  expect clipped(rect(-1, 6, 4, 4), rect(2, 2, 4, 4)) == "0,6,3,2 3,2,3,2"
  expect clipped(rect(0, 0, 4, 4), rect(10, 0, 4, 4)) == ""
}

test "clipping to the smaller rectangle, and to the mask" {
  expect clipped(rect(0, 0, 4, 2), rect(5, 5, 3, 3)) == "0,0,3,2 5,5,3,2"
  mask: Mask = Bitmap(3, 2, 1)
  expect clipped(rect(0, 0, 4, 4), rect(-1, 5, 4, 4), mask) == "1,0,2,2 0,5,2,2"
}

fn direction_to(x: Int, y: Int) -> Direction? {
  blit = Blit { operation: :xor, source: rect(2, 2, 4, 4), destination: rect(x, y, 4, 4) }
  blit.plan(Bitmap(10, 8, 1))?.direction()
}

test "a move down, or straight to the right, goes backward" {
  expect direction_to(each(1..=3), 3) == :backward
  expect direction_to(3, 2) == :backward
  expect direction_to(each(1, 2), 2) == :forward
  expect direction_to(each(1..=3), 1) == :forward
}
