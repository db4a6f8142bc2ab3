// Reads a picture such as "##.#".
fn drawn(picture: Str) -> List<Run> {
  var row = List<Run>(), start = 0
  for part in picture.split('.') {
    if not part.is_empty() { row.push(Run { start, end: start + part.size }) }
    start += part.size + 1
  }

  row
}

const columns = Run { start: 0, end: 8 }

test "runs that touch are joined, and a hole splits one" {
  expect combine(drawn("##..##"), :plus, drawn("..##...#"), 0, columns) == drawn("######.#")
  expect combine(drawn("######"), :minus, drawn("..##...#"), 0, columns) == drawn("##..##")
}

test "every two rows of four pixels, however the second is moved and the result is cut" {
  (change, right) = (each(Change.all), each(-5, -1, 0, 2))
  kept = each(columns, Run { start: 1, end: 3 }, Run { start: 2, end: 2 })
  pictures = List.filled_by(16, n => n.to_radix(2, 4).replace("0", "."))
  for first in pictures {
    for second in pictures {
      expected = List.filled_by(8, x => {
        is_lit = if second.get(x - right) == '1' { change == :plus } else { first.get(x) == '1' }
        if is_lit and kept.start <= x < kept.end { "#" } else { "." }
      })

      expect combine(drawn(first), change, drawn(second), right, kept) == drawn(expected.join(""))
    }
  }
}

test "changing a row in place gives what combining it with that one run does" {
  change = each(Change.all)
  for n in 0..128 {
    before = drawn(n.to_radix(2, 7).replace("0", "."))
    for end in 1..=8 {
      for start in 0..end {
        var row = copy before
        apply(edit row, change, Run { start, end })
        expect row == combine(before, change, [Run { start, end }], 0, columns)
      }
    }
  }
}
