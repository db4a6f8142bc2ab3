expect clip(1, 4, 3, 10) == Span { source: 1, destination: 4, offset: 0, size: 3 }

test "what one end loses, the other loses too" {
  expect clip(-2, 4, 5, 10) == Span { source: 0, destination: 6, offset: 2, size: 3 }
  expect clip(4, -2, 5, 10) == Span { source: 6, destination: 0, offset: 2, size: 3 }
  expect clip(-2, 5, 9, 10) == Span { source: 0, destination: 7, offset: 2, size: 3 }
}

test "nothing is left" {
  expect clip(0, 0, 0, 10) is none
  expect clip(0, 10, 5, 10) is none
  expect clip(-5, 5, 10, 10) is none  // Each is partly on the screen, but not the same part.
  expect clip(-max_coordinate, max_coordinate, max_coordinate, 10) is none
}

test "a rectangle is clipped to the screen" {
  expect Rect { x: -1, y: 2, width: 50, height: 3 }.clipped(8, 4)?.text() == "0,2,8,2"
  expect Rect { x: 0, y: 4, width: 1, height: 1 }.clipped(8, 4) is none
}
