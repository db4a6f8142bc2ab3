fn plus(x: Int, y: Int, width: Int, height: Int) -> Term {
  Term { change: :plus, area: Rect { x, y, width, height } }
}

fn minus(x: Int, y: Int, width: Int, height: Int) -> Term {
  Term { ..plus(x, y, width, height), change: :minus }
}

// Returns the boxes that the terms leave on a screen of 6 by 4.
fn listed(terms: [Term]) -> Text { Region(terms, 6, 4).boxes().map(box => box.text()).join(" ") }

test "a hole makes three bands, and filling it makes one again" {
  holed: List<Term> = [plus(0, 0, 6, 4), minus(2, 1, 2, 2)]
  expect listed(holed) == "0,0,6,1 0,1,2,2 4,1,2,2 0,3,6,1"
  expect listed(holed + [plus(2, 1, 2, 2)]) == "0,0,6,4"
}

test "rows are one band only if they touch and all their runs are the same" {
  expect listed([plus(0, 0, 2, 1), plus(0, 2, 2, 1)]) == "0,0,2,1 0,2,2,1"
  expect listed([plus(0, 0, 2, 2), plus(4, 1, 1, 1)]) == "0,0,2,1 0,1,2,1 4,1,1,1"
}

test "only what's on the screen is kept" {
  far = geometry.max_coordinate
  expect listed([plus(-1, -1, far, far), minus(far, far, far, far)]) == "0,0,6,4"
  expect listed([plus(-far, -far, far, far), plus(6, 0, 1, 1), plus(1, 1, 0, 2)]) == ""
}

fn in_common(first: [Term], second: [Term]) -> Text {
  Region(first, 6, 4).intersection(Region(second, 6, 4)).boxes().map(box => box.text()).join(" ")
}

test "an intersection is banded afresh" {
  holed: List<Term> = [plus(0, 0, 6, 4), minus(2, 1, 2, 2)]
  expect in_common(holed, holed) == listed(holed)
  expect in_common(holed, [plus(0, 0, 2, 4)]) == "0,0,2,4"
  expect in_common([plus(1, 0, 4, 2)], holed) == "1,0,4,1 1,1,1,1 4,1,1,1"
  expect in_common(holed, [plus(2, 1, 2, 2)]) == ""
  expect in_common([], holed) == "" and in_common(holed, []) == ""
}
