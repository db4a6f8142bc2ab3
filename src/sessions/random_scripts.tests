// Pipes in random scripts, and compares what they print with src/model.tests.
import random
import sim
import server/scenarios { run_command }
import ../main { with_tool }
import ../model { Area, Model, Operand }
import ./helpers { pick, piped }

type Width = Int where 1 <= it <= 70
type Height = Int where 1 <= it <= 4
type Side = Int where 1 <= it <= 12
type Depth = Int where 1 <= it <= 32

fn any_rect() -> Text {
  places = ["0", "1", "-1", "6", "7", "1000000000", "-1000000000", "1000000001", ""]
  sides = ["0", "1", "3", "7", "8", "1000000000", "-1"]
  corner = "{sim.one_of(places)},{sim.one_of(places)}"
  sim.one_of(["all", corner, "{corner},{sim.one_of(sides)},{sim.one_of(sides)}"])
}

fn any_line() -> Text {
  design = sim.one_of(["circle", "count", "noise", "1", "0xffffffff"])
  sim.one_of([
    "screen 7 {Sim.below(8)} {Sim.below(34)}",
    "fill {any_rect()} {design}",
    "fill exposed {design}",
    "mask m {Sim.below(9)},{Sim.below(9)} {design}",
    "blit xor {any_rect()} {any_rect()} {sim.one_of(["", "m"])}",
    "clip {any_rect()} {sim.one_of(["plus", "minus", ""])} {any_rect()}",
    "clip {sim.one_of(["", "off"])}",
    "show {any_rect()}",
    "y",
  ])
}

// These mostly overlap, and often hang over an edge or cover the whole screen.
fn any_operand(edit rng: random.Rng, whole: Area) -> Operand {
  (width, height) = (whole.width, whole.height)
  match rng.below(8) {
    0 | 1 | 2 => :all
    3 => :area(Area { x: -999_000_000, y: -7, width: 1_000_000_000, height: 1_000_000_000 })
    else => :area(Area {
      x: rng.below(width + 2) - width / 4 - 1,
      y: rng.below(height + 1) - 1,
      width: rng.below(2 * width + 2),
      height: rng.below(2 * height + 2),
    })
  }
}

fn type_any_blit(edit rng: random.Rng, edit bench: Model) {
  whole = bench.whole()
  source = any_operand(edit rng, whole)
  destination: Operand = match rng.below(3) {
    0 => source
    1 => :corner(rng.below(whole.width + 2) - whole.width / 2 - 1, rng.below(3) - 1)
    else => any_operand(edit rng, whole)
  }

  operation = pick(edit rng, model.operations)
  mask = pick<Text?>(edit rng, [none, none, "a", "b"])
  answer = pick<Text?>(edit rng, ["y", "y", "n", "", none])
  bench.blit(operation, source, destination, mask, answer)
}

fn type_any_command(edit rng: random.Rng, edit bench: Model) {
  whole = bench.whole()
  target = any_operand(edit rng, whole)
  pattern = pick(edit rng, model.patterns)
  name = pick<Text>(edit rng, ["a", "b"])
  (width, height) = (1 + rng.below(2 * whole.width), 1 + rng.below(2 * whole.height))
  too_large = 1 << bench.depth
  match rng.below(16) {
    0 => bench.screen(1 + rng.below(12), 1 + rng.below(4), 1 + rng.below(32))
    1 | 2 => bench.fill(target, pattern)
    3 => bench.fill(target, "{pick(edit rng, [rng.below(too_large), too_large - 1, too_large])}")
    4 => bench.patterned_mask(name, width, height, pattern)
    5 | 6 =>
      bench.draw_mask(name, List.filled_by(height, _ => List.filled_by(width, _ => rng.below(2))))
    7 => bench.show_mask(name)
    8 => bench.show(target)
    else => type_any_blit(edit rng, edit bench)
  }
}

// Most of these rectangles are small, so that a clip has several bands, holes and islands.
fn type_any_clip(edit rng: random.Rng, edit bench: Model) {
  whole = bench.whole()
  further = List.filled_by(rng.below(7), _ => {
    window = Area {
      x: rng.below(whole.width + 1) - 1,
      y: rng.below(whole.height + 1) - 1,
      width: 1 + rng.below(whole.width / 3 + 2),
      height: 1 + rng.below(whole.height),
    }

    operand: Operand = if rng.below(8) == 0 { any_operand(edit rng, whole) } else { :area(window) }
    (pick<Text>(edit rng, ["plus", "minus", "minus"]), operand)
  })

  match rng.below(8) {
    0 => bench.remove_clip()
    1 => bench.show_clip()
    else => bench.set_clip(any_operand(edit rng, whole), further)
  }
}

fn type_any_repaint(edit rng: random.Rng, edit bench: Model) {
  too_large = 1 << bench.depth
  value = pick(edit rng, [rng.below(too_large), too_large - 1, too_large])
  bench.fill_exposed(if rng.below(2) == 0 { "{value}" } else { pick(edit rng, model.patterns) })
}

// Runs random commands through the real main, with a dump of the whole screen after each one.
fn compare_with_model(
  seed: u32,
  width: Int,
  height: Int,
  depth: Int,
  commands: Int,
  has_clips: Bool = false,
) {
  var rng = random.new(seed), bench = Model()
  bench.screen(width, height, depth)
  bench.fill(:all, "count")
  for _ in 0..commands {
    if has_clips and rng.below(3) == 0 { type_any_clip(edit rng, edit bench) }
    type_any_command(edit rng, edit bench)
    bench.show(:all)
  }

  expect_output_of(bench)
}

fn expect_output_of(bench: Model) {
  result = run_command("", input: bench.input.join("\n"))
  printed = result.stdout.lines().map(line => line.words().list().join(" "))
  expect printed == bench.output
  expect result.stderr.lines().map(line => "{line.cut(':').0}")
    == bench.refused_lines.map(number => "line {number}")
  expect result.exit_code == if bench.refused_lines.is_empty() { 0 } else { 1 }
}

test "no mix of commands crashes it" (junk: Text) with scenarios {
  lines = List.filled_by(40, _ => any_line()).join("\n")
  with_tool(() => {
    result = piped(["screen 7 7 3", lines, "screen 2 2 2", "show {junk}"])
    expect result.stdout.contains("2 by 2 pixels")
    expect result.exit_code == if result.stderr.is_empty() { 0 } else { 1 }
  })
}

test "random sessions print what the model does" (
  seed: u32,
  width: Width,
  height: Height,
  depth: Depth,
) with scenarios {
  with_tool(() => compare_with_model(seed, width, height, depth, commands: 20))
}

test "sessions on a wide screen print what the model does" with scenarios {
  depth = each(1, 4, 8, 15, 16, 24, 32)
  with_tool(() => compare_with_model(u32(depth), 301, 3, depth, commands: 30))
}

test "random sessions with clips print what the model does" (
  seed: u32,
  width: Side,
  height: Side,
  depth: Depth,
) with scenarios {
  with_tool(() => compare_with_model(seed, width, height, depth, commands: 20, has_clips: true))
}

test "sessions with clips on a wide screen print what the model does" with scenarios {
  depth = each(1, 4, 8, 15, 16, 24, 32)
  with_tool(() => compare_with_model(u32(depth), 301, 5, depth, commands: 30, has_clips: true))
}

// Few random blits expose anything, so each round starts with a scroll that's likely to.
test "repaints print what the model does, whatever came since the scroll" (
  seed: u32,
  width: Side,
  height: Side,
  depth: Depth,
) with scenarios {
  var rng = random.new(seed), bench = Model()
  for _ in 0..5 {
    bench.screen(width, height, depth)
    bench.fill(:all, "count")
    type_any_clip(edit rng, edit bench)
    bench.blit("copy", :all, :corner(rng.below(5) - 2, rng.below(5) - 2), none, "y")
    for _ in 0..3 {
      if rng.below(3) == 0 { type_any_clip(edit rng, edit bench) }
      if rng.below(2) == 0 { type_any_command(edit rng, edit bench) }
      type_any_repaint(edit rng, edit bench)
      bench.show(:all)
    }
  }

  with_tool(() => expect_output_of(bench))
}
