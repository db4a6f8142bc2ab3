// A set of pixels of any shape, such as the visible part of a window. It's kept as bands of rows
// that have the same runs, so its cost depends on its outline and not on its area.
import ./geometry { Coordinate, Length, Rect }
import ./runs { Change, Run }

part draft

type Band { top: Length, bottom: Length, row: List<Run> }

spec fn Band.has(self, x: Int, y: Int) -> Bool { @top <= y < @bottom and runs.has(@row, x) }

pub type Region { bands: List<Band> = [] }
  claim are_banded(@bands)

// The bands go from top to bottom. None is empty, and two that touch have different runs.
spec fn are_banded(bands: [Band]) -> Bool {
  (every band in bands {
    band.top < band.bottom and band.row.size > 0 and runs.are_longest(band.row)
  })
    and (every j in 0..bands.size {
      every i in 0..j { bands[i].bottom <= bands[j].top }
    })
    and every i in 1..bands.size {
      bands[i - 1].bottom < bands[i].top or bands[i - 1].row != bands[i].row
    }
}

pub spec fn Region.has(self, x: Int, y: Int) -> Bool {
  any band in @bands { band.has(x, y) }
}

// With no clip, every pixel may be drawn.
pub spec fn lets_through(clip: Region?, x: Int, y: Int) -> Bool {
  if clip is some(region) { region.has(x, y) } else { true }
}

// One of the rectangles that a clip is made from. The first is added to nothing.
pub data Term { change: Change, area: Rect }

// Whether the terms leave this pixel in, when they're applied from left to right.
pub spec fn is_left_in(terms: [Term], x: Int, y: Int) -> Bool {
  term = terms.last() else return false
  if term.area.has(x, y) { term.change is :plus } else { is_left_in(terms[..terms.size - 1], x, y) }
}

// Applies the terms, and keeps what's on a screen of this size.
pub fn Region.new(terms: [Term], width: Length, height: Length) -> Region {
  claim every x: Int, y: Int {
    result.has(x, y) == (0 <= x < width and 0 <= y < height and is_left_in(terms, x, y))
  }

  var draft = Draft {}
  for at, term in terms {
    invariant every x: Int, y: Int {
      draft.has(x, y) == (0 <= x < width and 0 <= y < height and is_left_in(terms[..at], x, y))
    }

    part = term.area.part_on_screen(width, height) else continue
    draft.apply(term.change, part)
  }

  draft.into_region()
}

pub fn Region.empty() -> Region { Region {} }

fn Region.of(box: Rect) -> Region {
  proved require box.is_box()
  claim every x: Int, y: Int { result.has(x, y) == box.has(x, y) }

  run = Run { start: box.x, end: box.x + box.width }
  Region { bands: [Band { top: box.y, bottom: box.y + box.height, row: [run] }] }
}

pub fn Region.is_empty(self) -> Bool {
  claim result == every x: Int, y: Int { not @has(x, y) }

  prove if @bands is [band, ..] { @has(band.row[0].start, band.top) }
  @bands.is_empty()
}

// Returns the part that's in `area`.
pub fn Region.within(self, area: Rect) -> Region {
  proved require area.is_box()
  claim every x: Int, y: Int { result.has(x, y) == (area.has(x, y) and @has(x, y)) }

  // `combine` cuts its result to `area`, so with nothing to add, that's all that it does. It's also
  // its quickest case, since it can then copy most rows whole.
  @combine(:plus, Region {}, area)
}

// It only looks at the part of `other` that's around this region, so put the smaller one first.
pub fn Region.intersection(self, other: Region) -> Region {
  claim every x: Int, y: Int { result.has(x, y) == (@has(x, y) and other.has(x, y)) }

  area = geometry.around(@boxes()) else return Region {}

  // A Change is only the `plus` or `minus` that a user can type. But what's in both regions is
  // what's left of this one after the part that's outside `other` is taken away.
  outside_other = @combine(:minus, other, area)
  @combine(:minus, outside_other, area)
}

// Changes this region by `other`, which is moved `right` and `down`, and returns the part in
// `area`.
pub fn Region.combine(
  self,
  change: Change,
  other: Region,
  area: Rect,
  right: Coordinate = 0,
  down: Coordinate = 0,
) -> Region {
  proved require area.is_box()
  claim every x: Int, y: Int {
    result.has(x, y)
      == (area.has(x, y) and change.keeps(@has(x, y), other.has(x - right, y - down)))
  }

  columns = Run { start: area.x, end: area.x + area.width }
  end = area.y + area.height
  var region = Region {}, top = area.y
  while top < end {
    invariant every x: Int, y: Int {
      region.has(x, y)
        == (area.has(x, y) and y < top and change.keeps(@has(x, y), other.has(x - right, y - down)))
    }

    (first, first_end) = @stretch_at(top, end)
    (second, second_end) = other.stretch_at(top - down, end - down)
    bottom = min(first_end, second_end + down)
    region.add(Band { top, bottom, row: runs.combine(first, change, second, right, columns) })
    top = bottom
  }

  region
}

// Returns the runs of row `y`, and where the rows stop having them, up to `limit`.
fn Region.stretch_at(self, y: Int, limit: Int) -> ([Run], Int) {
  proved require y < limit
  claim y < result.1 <= limit and runs.are_longest(result.0)
  claim every x: Int, j: Int {
    if y <= j < result.1 { @has(x, j) == runs.has(result.0, x) }
  }

  band = @bands.get(@bands.partition_point(each => each.bottom <= y)) else return ([], limit)
  if band.top <= y { (band.row, min(band.bottom, limit)) } else { ([], min(band.top, limit)) }
}

// Adds a band at the bottom, and joins it to the last one if they touch and have the same runs.
fn Region.add(edit self, take band: Band) {
  proved require band.top < band.bottom and runs.are_longest(band.row)
  proved require every earlier in @bands { earlier.bottom <= band.top }
  claim every each in @bands { each.bottom <= old band.bottom }
  claim every x: Int, y: Int { @has(x, y) == ((old self).has(x, y) or (old band).has(x, y)) }

  if band.row.is_empty() { return }
  last = @bands.size - 1
  if last >= 0 and @bands[last].bottom == band.top and @bands[last].row == band.row {
    @bands[last].bottom = band.bottom
  } else {
    @bands.push(band)
  }
}

// Whether it has every pixel of the box.
pub fn Region.covers(self, box: Rect) -> Bool {
  proved require box.is_box()
  claim result == every y in box.y..box.y + box.height {
    every x in box.x..box.x + box.width { @has(x, y) }
  }

  Region.of(box).combine(:minus, self, box).is_empty()
}

// Returns a box for each run of each band. Bands go top to bottom unless `down` is positive, and
// their boxes left to right unless `right` is, which suits pixels that are being moved that far.
pub fn Region.boxes(self, right: Int = 0, down: Int = 0) -> List<Rect> {
  claim every box in result { box.is_box() }
  claim every x: Int, y: Int { geometry.have(result, x, y) == @has(x, y) }
  claim geometry.are_in_safe_order(result, right, down)

  var boxes = List<Rect>()
  for done in 0..@bands.size {
    invariant every x: Int, y: Int {
      geometry.have(boxes, x, y) == any i in 0..@bands.size {
        (if down > 0 { i >= @bands.size - done } else { i < done }) and @bands[i].has(x, y)
      }
    }

    invariant geometry.are_in_safe_order(boxes, right, down)

    boxes.append(@bands[if down > 0 { @bands.size - 1 - done } else { done }].boxes(right))
  }

  boxes
}

fn Band.boxes(self, right: Int) -> List<Rect> {
  proved require @top < @bottom and runs.are_longest(@row)
  claim every box in result { box.is_box() }
  claim every x: Int, y: Int { geometry.have(result, x, y) == @has(x, y) }
  claim every down: Int { geometry.are_in_safe_order(result, right, down) }

  boxes = @row.map(run => Rect {
    x: run.start,
    y: @top,
    width: run.end - run.start,
    height: @bottom - @top,
  })

  if right > 0 { boxes.reversed() } else { boxes }
}
