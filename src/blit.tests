import random
import ./bitmap { Depth, Mask }
import ./operation { Operation }
import ./region { Term }

type Grid = List<List<u64>>

fn grid_of(image: Bitmap) -> Grid {
  List.filled_by(image.height, y => List.filled_by(image.width, x => image.get(x, y)))
}

fn noise(edit rng: random.Rng, width: Int, height: Int, depth: Depth) -> Bitmap {
  var image = Bitmap(width, height, depth)
  for y in 0..height {
    for x in 0..width { image.set(x, y, u64(rng.below(1 << depth))) }
  }

  image
}

fn cell(grid: Grid, x: Int, y: Int) -> u64? { (try grid.get(y)).get(x) }

// The spec's own words: read from a snapshot, and skip whatever falls outside. It has no clipping
// step and no direction, and takes the operation a bit at a time from its truth table.
fn model(screen: Bitmap, blit: Blit) -> Grid {
  snapshot = grid_of(screen)
  mask = blit.mask.map(image => grid_of(image))
  var grid = copy snapshot
  for down in 0..min(blit.source.height, blit.destination.height) {
    for across in 0..min(blit.source.width, blit.destination.width) {
      (x, y) = (blit.destination.x + across, blit.destination.y + down)
      source = cell(snapshot, blit.source.x + across, blit.source.y + down) else continue
      before = cell(snapshot, x, y) else continue
      if mask is some(cells) and cell(cells, across, down) != 1 { continue }

      grid[y][x] = 0
      for k in 0..screen.depth {
        grid[y][x] |= u64(blit.operation.truth[(source >> k) % 2 * 2 + (before >> k) % 2]) << k
      }
    }
  }

  grid
}

fn draw_by_pixels(edit screen: Bitmap, blit: Blit, clip: Region? = none) {
  layout = blit.lay_out(screen, clip) else return
  :through_clip(boxes) = layout.reach else return by_pixels(edit screen, layout.plan)
  for box in boxes { by_pixels(edit screen, layout.plan.within(box)) }
}

fn draw_by_words(edit screen: Bitmap, blit: Blit, clip: Region? = none) {
  if blit.lay_out(screen, clip) is some(layout) { draw(edit screen, layout) }
}

fn check(screen: Bitmap, blit: Blit) {
  var after = copy screen
  draw_by_pixels(edit after, blit)
  expect grid_of(after) == model(screen, blit)

  var fast = copy screen
  draw_by_words(edit fast, blit)
  expect fast == after
}

test "an overlapping copy doesn't smear" {
  var screen = Bitmap(5, 1, 4)
  for x in 0..5 { screen.set(x, 0, u64(x + 1)) }
  left = Rect { x: 0, y: 0, width: 4, height: 1 }
  right = Rect { ..left, x: 1 }
  draw_by_pixels(edit screen, Blit { operation: :copy_source, source: left, destination: right })
  expect grid_of(screen) == [[1, 1, 2, 3, 4]]
  draw_by_pixels(edit screen, Blit { operation: :copy_source, source: right, destination: left })
  expect grid_of(screen) == [[1, 2, 3, 4, 4]]
}

test "every placement of two rectangles on a small screen" {
  var rng = random.new(1)
  screen = noise(edit rng, 3, 3, 24)
  var rects = List<Rect>()
  for y in -3..=3 {
    for x in -3..=3 { rects.push(Rect { x, y, width: 3, height: 3 }) }
  }

  for source in rects {
    for destination in rects { check(screen, Blit { operation: :xor, source, destination }) }
  }
}

test "moves within a row, at every depth" {
  var rng = random.new(2)
  screen = noise(edit rng, 70, 1, each(1..=32))
  source = Rect { x: 0, y: 0, width: 70, height: 1 }
  for x in [-65, -64, -63, -3, -2, -1, 0, 1, 2, 3, 63, 64, 65] {
    check(screen, Blit { operation: :copy_source, source, destination: Rect { ..source, x } })
  }
}

// These mostly overlap, span several words, and often hang over an edge.
fn any_rect(edit rng: random.Rng) -> Rect {
  Rect { x: rng.below(90) - 20, y: rng.below(5) - 2, width: rng.below(160), height: rng.below(8) }
}

test "random blits match the snapshot model" (seed: u32, depth: Depth, operation: Operation) {
  var rng = random.new(seed)
  screen = noise(edit rng, 1 + rng.below(150), 1 + rng.below(5), depth)
  mask: Mask = noise(edit rng, 1 + rng.below(150), 1 + rng.below(6), 1)
  blit = Blit { operation, source: any_rect(edit rng), destination: any_rect(edit rng) }
  check(screen, blit)
  check(screen, Blit { ..blit, mask })
}

test "every clip of a small screen, with a move in every direction" {
  var rng = random.new(3)
  (screen, right, down) = (noise(edit rng, 3, 3, 24), each(-2..=2), each(-2..=2))
  source = screen.bounds()
  blit = Blit { operation: :xor, source, destination: Rect { ..source, x: right, y: down } }
  unclipped = model(screen, blit)
  for choice in 0..512 {
    var terms = List<Term>(), wanted = grid_of(screen)
    for at in 0..9 {
      if (choice >> at) & 1 == 0 { continue }
      (x, y) = (at % 3, at / 3)
      terms.push(Term { change: :plus, area: Rect { x, y, width: 1, height: 1 } })
      wanted[y][x] = unclipped[y][x]
    }

    var slow = copy screen, fast = copy screen
    draw_by_pixels(edit slow, blit, Region(terms, 3, 3))
    draw_by_words(edit fast, blit, Region(terms, 3, 3))
    expect grid_of(slow) == wanted and fast == slow
  }
}
