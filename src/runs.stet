// One row of a region, as its longest runs of pixels from left to right.
import ./geometry { Coordinate, Length }

pub data Run { start: Length, end: Length }

// How a second set of pixels changes a first.
pub type Change = plus | minus

pub fn Change.keeps(self, is_in_first: Bool, is_in_second: Bool) -> Bool {
  match self {
    :plus => is_in_first or is_in_second
    :minus => is_in_first and not is_in_second
  }
}

pub spec fn has(row: [Run], x: Int) -> Bool {
  any run in row { run.start <= x < run.end }
}

// No run is empty, and there's a gap between each and the next.
pub spec fn are_longest(row: [Run]) -> Bool {
  (every run in row { run.start < run.end }) and every j in 0..row.size {
    every i in 0..j { row[i].end < row[j].start }
  }
}

// Changes `first` by `second`, which is moved `right` pixels, and returns the part in `columns`.
pub fn combine(
  first: [Run],
  change: Change,
  second: [Run],
  right: Coordinate,
  columns: Run,
) -> List<Run> {
  proved require are_longest(first) and are_longest(second)
  claim are_longest(result)
  claim every x: Int {
    has(result, x)
      == (columns.start <= x < columns.end and change.keeps(has(first, x), has(second, x - right)))
  }

  // A large fill or blit takes most of a clip's rows as they are.
  if second.is_empty()
      and first is [leftmost, ..]
      and columns.start <= leftmost.start
      and first[first.size - 1].end <= columns.end {
    return copy first
  }

  var row = List<Run>(), start = columns.start
  while start < columns.end {
    invariant are_longest(row) and columns.start <= start

    (is_in_first, first_end) = stretch_at(first, start, columns.end)
    (is_in_second, second_end) = stretch_at(second, start - right, columns.end - right)
    end = min(first_end, second_end + right)
    if change.keeps(is_in_first, is_in_second) { add(edit row, Run { start, end }) }
    start = end
  }

  row
}

// Adds or removes one run, and looks only at those that it overlaps or touches.
pub fn apply(edit row: List<Run>, change: Change, run: Run) {
  proved require are_longest(row) and run.start < run.end
  claim are_longest(row)
  claim every x: Int {
    has(row, x) == change.keeps(has(old row, x), run.start <= x < run.end)
  }

  from = row.partition_point(each => each.end < run.start)
  to = row.partition_point(each => each.start <= run.end)
  if from == to {
    if change is :plus { row.insert(from, run) }
    return
  }

  start = min(row[from].start, run.start)
  end = max(row[to - 1].end, run.end)
  row.replace_range(from, to, match change {
    :plus => [Run { start, end }]
    :minus => [Run { start, end: run.start }, Run { start: run.end, end }].filter(
      each => each.start < each.end
    )
  })
}

// Returns whether the row has the pixel at `x`, and where that stops being so, up to `limit`.
fn stretch_at(row: [Run], x: Int, limit: Int) -> (Bool, Int) {
  proved require are_longest(row) and x < limit
  claim x < result.1 <= limit
  claim every i in x..result.1 { has(row, i) == result.0 }

  run = row.get(row.partition_point(each => each.end <= x)) else return (false, limit)
  if run.start <= x { (true, min(run.end, limit)) } else { (false, min(run.start, limit)) }
}

// Adds a run at the right, and joins it to the last one if they touch.
fn add(edit row: List<Run>, run: Run) {
  proved require are_longest(row) and run.start < run.end
  proved require every earlier in row { earlier.end <= run.start }
  claim are_longest(row)
  claim every each in row { each.end <= run.end }
  claim every x: Int { has(row, x) == (has(old row, x) or run.start <= x < run.end) }

  if row.size > 0 and row[row.size - 1].end == run.start {
    row[row.size - 1].end = run.end
  } else {
    row.push(run)
  }
}
