// A region that's being made from rectangles. Each changes just the bands that it reaches, in
// place, since a copy of the whole region for each would take minutes for a few thousand.
part of region

// Unlike a region's, its bands hold every row, and so they may have no runs.
type Draft { bands: List<Band> = [Band { top: 0, bottom: geometry.max_coordinate, row: [] }] }
  claim hold_every_row(@bands)

spec fn hold_every_row(bands: [Band]) -> Bool {
  bands.size > 0
    and bands[0].top == 0
    and bands[bands.size - 1].bottom == geometry.max_coordinate
    and (every band in bands { band.top < band.bottom and runs.are_longest(band.row) })
    and (every i in 1..bands.size { bands[i - 1].bottom == bands[i].top })
    and every j in 0..bands.size {
      every i in 0..j { bands[i].bottom <= bands[j].top }
    }
}

proof fn holds_each_row(bands: [Band]) {
  require hold_every_row(bands)
  claim every y in 0..geometry.max_coordinate {
    any band in bands { band.top <= y < band.bottom }
  }
}

spec fn Draft.has(self, x: Int, y: Int) -> Bool {
  any band in @bands { band.has(x, y) }
}

fn Draft.apply(edit self, change: Change, box: Rect) {
  proved require box.is_box()
  claim every x: Int, y: Int {
    @has(x, y) == change.keeps((old self).has(x, y), box.has(x, y))
  }

  first = @split_at(box.y)
  end = @split_at(box.y + box.height)
  run = Run { start: box.x, end: box.x + box.width }
  spec split = @bands
  prove every i, band in split {
    if first <= i < end {
      box.y <= band.top and band.bottom <= box.y + box.height
    } else {
      band.bottom <= box.y or box.y + box.height <= band.top
    }
  }

  for at in first..end {
    invariant @bands.size == split.size and every i, band in @bands {
      band.top == split[i].top and band.bottom == split[i].bottom and runs.are_longest(band.row)
    }

    invariant every i, band in @bands {
      every x: Int {
        runs.has(band.row, x)
          == change.keeps(runs.has(split[i].row, x), first <= i < at and run.start <= x < run.end)
      }
    }

    runs.apply(edit @bands[at].row, change, run)
  }

  proof holds_each_row(split)
  prove every x: Int, y: Int {
    @has(x, y) == change.keeps((old self).has(x, y), box.has(x, y))
  }

  for at in reverse first..end + 1 { @join_at(at) }
}

// Makes sure that no band has both row `y` and the one above, and returns how many are above it.
fn Draft.split_at(edit self, y: Length) -> Size {
  claim every x: Int, j: Int { @has(x, j) == (old self).has(x, j) }

  at = @bands.partition_point(band => band.bottom <= y)
  if at == @bands.size or @bands[at].top == y { return at }
  @bands.insert(at + 1, Band { ..@bands[at], top: y })
  @bands[at].bottom = y
  at + 1
}

// Joins this band to the one above if they have the same runs, so that later changes have less to
// do.
fn Draft.join_at(edit self, at: Int) {
  claim every x: Int, y: Int { @has(x, y) == (old self).has(x, y) }

  if 0 < at < @bands.size and @bands[at - 1].row == @bands[at].row {
    @bands[at - 1].bottom = @bands[at].bottom
    @bands.remove(at)
  }
}

fn Draft.into_region(take self) -> Region {
  claim every x: Int, y: Int { result.has(x, y) == (old self).has(x, y) }

  var region = Region {}
  for at, band in take @bands {
    invariant every x: Int, y: Int {
      region.has(x, y) == any i in 0..at { (old @bands)[i].has(x, y) }
    }

    region.add(band)
  }

  region
}
