expect span_on_screen(1, 4, 3, 10) == Span { source: 1, destination: 4, offset: 0, size: 3 }

test "what one end loses, the other loses too" {
  expect span_on_screen(-2, 4, 5, 10) == Span { source: 0, destination: 6, offset: 2, size: 3 }
  expect span_on_screen(4, -2, 5, 10) == Span { source: 6, destination: 0, offset: 2, size: 3 }
  expect span_on_screen(-2, 5, 9, 10) == Span { source: 0, destination: 7, offset: 2, size: 3 }
}

test "nothing is left" {
  expect span_on_screen(0, 0, 0, 10) is none
  expect span_on_screen(0, 10, 5, 10) is none

  // Each is partly on the screen, but not the same part.
  expect span_on_screen(-5, 5, 10, 10) is none
  expect span_on_screen(-max_coordinate, max_coordinate, max_coordinate, 10) is none
}

test "a rectangle is clipped to the screen" {
  expect Rect { x: -1, y: 2, width: 50, height: 3 }.part_on_screen(8, 4)?.text() == "0,2,8,2"
  expect Rect { x: 0, y: 4, width: 1, height: 1 }.part_on_screen(8, 4) is none
}
