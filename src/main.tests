// These tests run the real main on a simulated machine.
import random
import sim
import tasks
import server/scenarios { CommandResult, HostProcess, becomes_true, run_command, start_command }
import ./model { Area, Model, Operand }
import ./sessions/helpers {
  question, pick, piped, on_counted_screen, holed, holed_boxes, visible_text, press,
  start_at_terminal, counted, sevens, inverted, paste, unmarked,
}

pub fn with_tool(scene: fn()) { scenarios.run(main, autostart: false, scene) }

const one_pixel = "1 by 1 pixels, 1 bit each\n"
const unlit = "   0\n0  .\n"

test "a blit over the whole screen waits for a yes" with scenarios {
  blit = each("blit set all all", "blit set -2,-2,9,9 -2,-2")
  with_tool(() => {
    for answer in ["y", " YES "] {
      stdout = piped(["screen 1 1 1", blit, answer]).stdout
      expect stdout.starts_with("{one_pixel}{question}\nset 0,0,1,1 to 0,0,1,1")
      expect stdout.ends_with("0  #\n")
    }

    for answer in ["n", "No", ""] {
      expect piped(["screen 1 1 1", blit, answer, "show"])
        == CommandResult { stdout: "{one_pixel}{question}\nskipped\n{unlit}" }
    }
  })
}

test "a yes is good for one blit" with scenarios {
  with_tool(() => {
    stdout =
      piped(["screen 1 1 1", "blit set all all", "y", "blit clear all all", "n", "show"]).stdout
    expect stdout.ends_with("{question}\nskipped\n   0\n0  #\n")
  })
}

test "with no answer, the blit is skipped and no command is lost" with scenarios {
  with_tool(() => {
    expect piped(["screen 1 1 1", "blit set all all", "show", "blit set all all"])
      == CommandResult {
        exit_code: 1,
        stdout: "{one_pixel}{question}\n{unlit}{question}\n",
        stderr: """
          line 2: skipped, since the next line has to answer y or n
          line 4: skipped, since the next line has to answer y or n

          """,
      }
  })
}

fn any_rect() -> Text {
  places = ["0", "1", "-1", "6", "7", "1000000000", "-1000000000", "1000000001", ""]
  sides = ["0", "1", "3", "7", "8", "1000000000", "-1"]
  corner = "{sim.one_of(places)},{sim.one_of(places)}"
  sim.one_of(["all", corner, "{corner},{sim.one_of(sides)},{sim.one_of(sides)}"])
}

fn any_line() -> Text {
  design = sim.one_of(["circle", "count", "noise", "1", "0xffffffff"])
  sim.one_of([
    "screen 7 {Sim.below(8)} {Sim.below(34)}",
    "fill {any_rect()} {design}",
    "fill exposed {design}",
    "mask m {Sim.below(9)},{Sim.below(9)} {design}",
    "blit xor {any_rect()} {any_rect()} {sim.one_of(["", "m"])}",
    "clip {any_rect()} {sim.one_of(["plus", "minus", ""])} {any_rect()}",
    "clip {sim.one_of(["", "off"])}",
    "show {any_rect()}",
    "y",
  ])
}

test "no mix of commands crashes it" (junk: Text) with scenarios {
  lines = List.filled_by(40, _ => any_line()).join("\n")
  with_tool(() => {
    result = piped(["screen 7 7 3", lines, "screen 2 2 2", "show {junk}"])
    expect result.stdout.contains("2 by 2 pixels")
    expect result.exit_code == if result.stderr.is_empty() { 0 } else { 1 }
  })
}

// These mostly overlap, and often hang over an edge or cover the whole screen.
fn any_operand(edit rng: random.Rng, whole: Area) -> Operand {
  (width, height) = (whole.width, whole.height)
  match rng.below(8) {
    0 | 1 | 2 => :all
    3 => :area(Area { x: -999_000_000, y: -7, width: 1_000_000_000, height: 1_000_000_000 })
    else => :area(Area {
      x: rng.below(width + 2) - width / 4 - 1,
      y: rng.below(height + 1) - 1,
      width: rng.below(2 * width + 2),
      height: rng.below(2 * height + 2),
    })
  }
}

fn type_any_blit(edit rng: random.Rng, edit bench: Model) {
  whole = bench.whole()
  source = any_operand(edit rng, whole)
  destination: Operand = match rng.below(3) {
    0 => source
    1 => :corner(rng.below(whole.width + 2) - whole.width / 2 - 1, rng.below(3) - 1)
    else => any_operand(edit rng, whole)
  }

  operation = pick(edit rng, model.operations)
  mask = pick<Text?>(edit rng, [none, none, "a", "b"])
  answer = pick<Text?>(edit rng, ["y", "y", "n", "", none])
  bench.blit(operation, source, destination, mask, answer)
}

fn type_any_command(edit rng: random.Rng, edit bench: Model) {
  whole = bench.whole()
  target = any_operand(edit rng, whole)
  pattern = pick(edit rng, model.patterns)
  name = pick<Text>(edit rng, ["a", "b"])
  (width, height) = (1 + rng.below(2 * whole.width), 1 + rng.below(2 * whole.height))
  too_large = 1 << bench.depth
  match rng.below(16) {
    0 => bench.screen(1 + rng.below(12), 1 + rng.below(4), 1 + rng.below(32))
    1 | 2 => bench.fill(target, pattern)
    3 => bench.fill(target, "{pick(edit rng, [rng.below(too_large), too_large - 1, too_large])}")
    4 => bench.patterned_mask(name, width, height, pattern)
    5 | 6 =>
      bench.draw_mask(name, List.filled_by(height, _ => List.filled_by(width, _ => rng.below(2))))
    7 => bench.show_mask(name)
    8 => bench.show(target)
    else => type_any_blit(edit rng, edit bench)
  }
}

// Most of these rectangles are small, so that a clip has several bands, holes and islands.
fn type_any_clip(edit rng: random.Rng, edit bench: Model) {
  whole = bench.whole()
  further = List.filled_by(rng.below(7), _ => {
    window = Area {
      x: rng.below(whole.width + 1) - 1,
      y: rng.below(whole.height + 1) - 1,
      width: 1 + rng.below(whole.width / 3 + 2),
      height: 1 + rng.below(whole.height),
    }

    operand: Operand = if rng.below(8) == 0 { any_operand(edit rng, whole) } else { :area(window) }
    (pick<Text>(edit rng, ["plus", "minus", "minus"]), operand)
  })

  match rng.below(8) {
    0 => bench.remove_clip()
    1 => bench.show_clip()
    else => bench.set_clip(any_operand(edit rng, whole), further)
  }
}

fn type_any_repaint(edit rng: random.Rng, edit bench: Model) {
  too_large = 1 << bench.depth
  value = pick(edit rng, [rng.below(too_large), too_large - 1, too_large])
  bench.fill_exposed(if rng.below(2) == 0 { "{value}" } else { pick(edit rng, model.patterns) })
}

// Runs random commands through the real main, with a dump of the whole screen after each one.
fn compare_with_model(
  seed: u32,
  width: Int,
  height: Int,
  depth: Int,
  commands: Int,
  has_clips: Bool = false,
) {
  var rng = random.new(seed), bench = Model()
  bench.screen(width, height, depth)
  bench.fill(:all, "count")
  for _ in 0..commands {
    if has_clips and rng.below(3) == 0 { type_any_clip(edit rng, edit bench) }
    type_any_command(edit rng, edit bench)
    bench.show(:all)
  }

  expect_output_of(bench)
}

fn expect_output_of(bench: Model) {
  result = run_command("", input: bench.input.join("\n"))
  printed = result.stdout.lines().map(line => line.words().list().join(" "))
  expect printed == bench.output
  expect result.stderr.lines().map(line => "{line.cut(':').0}")
    == bench.refused_lines.map(number => "line {number}")
  expect result.exit_code == if bench.refused_lines.is_empty() { 0 } else { 1 }
}

type Width = Int where 1 <= it <= 70
type Height = Int where 1 <= it <= 4
type Depth = Int where 1 <= it <= 32

test "random sessions print what the model does" (
  seed: u32,
  width: Width,
  height: Height,
  depth: Depth,
) with scenarios {
  with_tool(() => compare_with_model(seed, width, height, depth, commands: 20))
}

test "sessions on a wide screen print what the model does" with scenarios {
  depth = each(1, 4, 8, 15, 16, 24, 32)
  with_tool(() => compare_with_model(u32(depth), 301, 3, depth, commands: 30))
}

type Side = Int where 1 <= it <= 12

test "random sessions with clips print what the model does" (
  seed: u32,
  width: Side,
  height: Side,
  depth: Depth,
) with scenarios {
  with_tool(() => compare_with_model(seed, width, height, depth, commands: 20, has_clips: true))
}

test "sessions with clips on a wide screen print what the model does" with scenarios {
  depth = each(1, 4, 8, 15, 16, 24, 32)
  with_tool(() => compare_with_model(u32(depth), 301, 5, depth, commands: 30, has_clips: true))
}

// Few random blits expose anything, so each round starts with a scroll that's likely to.
test "repaints print what the model does, whatever came since the scroll" (
  seed: u32,
  width: Side,
  height: Side,
  depth: Depth,
) with scenarios {
  var rng = random.new(seed), bench = Model()
  for _ in 0..5 {
    bench.screen(width, height, depth)
    bench.fill(:all, "count")
    type_any_clip(edit rng, edit bench)
    bench.blit("copy", :all, :corner(rng.below(5) - 2, rng.below(5) - 2), none, "y")
    for _ in 0..3 {
      if rng.below(3) == 0 { type_any_clip(edit rng, edit bench) }
      if rng.below(2) == 0 { type_any_command(edit rng, edit bench) }
      type_any_repaint(edit rng, edit bench)
      bench.show(:all)
    }
  }

  with_tool(() => expect_output_of(bench))
}

test "it takes no arguments" with scenarios {
  with_tool(() => {
    expect run_command("extra").exit_code == 2
    expect run_command("--help").stdout.contains("raster operations")
  })
}

test "a command can be recalled and edited" with scenarios {
  with_tool(() => {
    app = start_at_terminal()
    press(app, "fill all 77\r", "77 doesn't fit in a pixel, which holds at most 15\nblitter>")
    press(app, "\u{1b}[A", "blitter> fill all 77")
    press(app, "\u{7f}\r", "filled 0,0,4,2\nblitter>")
    press(app, "fill all 1\u{3}show\r", "{sevens}blitter>")  // Ctrl-C drops the line.
    app.type_text("\u{4}")
    expect app.wait_for_exit(1s) == 0
  })
}

test "at a terminal, only a yes lets a whole-screen blit through" with scenarios {
  with_tool(() => {
    app = start_at_terminal()
    for refusal in ["n\r", "\r", "\u{3}", "\u{4}"] {
      press(app, "blit set all all\r", question)
      press(app, refusal, "skipped\nblitter>")
      press(app, "show\r", "{counted}blitter>")
    }

    press(app, "blit invert all all\r", question)
    press(app, "y\r", "{inverted}blitter>")
  })
}

test "Tab completes commands, operations and masks" with scenarios {
  with_tool(() => {
    app = start_at_terminal()
    press(app, "mask dot 1\r", "1 by 1 pixels\nblitter>")
    press(app, "b\tinv\t", "blitter> blit invert")
    press(app, "a\t1,0 d\t", "blitter> blit invert all 1,0 dot")
    press(app, "\r", "0  e\nblitter>")
  })
}

test "pasted lines run in order" with scenarios {
  with_tool(() => {
    app = start_at_terminal()
    press(app, paste(["fill all 7", "show"]), "{sevens}blitter>")
  })
}

test "Ctrl-R finds an earlier command, and Enter runs it" with scenarios {
  with_tool(() => {
    app = start_at_terminal()
    press(app, "fill all 7\r", "fill all 7\nfilled 0,0,4,2\nblitter>")
    press(app, "\u{12}cou\r", "blitter> fill all count\nfilled 0,0,4,2\nblitter>")
    press(app, "show\r", "{counted}blitter>")
  })
}

test "a pasted answer counts again when its paste is recalled" with scenarios {
  applied = "{question} y\ninvert 0,0,4,2 to 0,0,4,2: top to bottom, left to right\n"
  with_tool(() => {
    app = start_at_terminal()
    press(app, paste(["blit invert all all", "y"]), "{applied}{inverted}blitter>")
    press(app, "\u{1b}[A\r", "{applied}{counted}blitter>")
  })
}

test "a line that's joined on with Alt-Enter answers the question" with scenarios {
  keys = ["blit invert all all", "n", "show"].join("\u{1b}\r")
  with_tool(() => {
    app = start_at_terminal()
    press(app, "{keys}\r", "{question} n\nskipped\n{counted}blitter>")
  })
}

test "a pasted no answers the question" with scenarios {
  with_tool(() => {
    app = start_at_terminal()
    press(
      app,
      paste(["blit invert all all", "n", "show"]),
      "{question} n\nskipped\n{counted}blitter>",
    )
  })
}

test "each pasted blit gets its own answer" with scenarios {
  with_tool(() => {
    app = start_at_terminal()
    press(
      app,
      paste(["blit invert all all", " YES ", "blit clear all all", "no", "show"]),
      "{question} YES\ninvert 0,0,4,2 to 0,0,4,2: top to bottom, left to right\n{inverted}"
        + "{question} no\nskipped\n{inverted}blitter>",
    )
  })
}

test "the question waits unless the very next pasted line answers it" with scenarios {
  with_tool(() => {
    app = start_at_terminal()
    press(app, paste(["blit invert all all", "", "y", "show"]), question)
    press(app, "n\r", "{question} n\nskipped\nunknown command `y`: try `help`\n{counted}blitter>")
    press(app, paste(["blit invert all all", ""]), question)
    press(app, "n\r", "{question} n\nskipped\nblitter>")
  })
}

test "Ctrl-C at the question drops the rest of the paste, and a no lets it run" with scenarios {
  (key, rows) = each(("\u{3}", counted), ("n\r", sevens))
  with_tool(() => {
    app = start_at_terminal()
    press(app, paste(["blit invert all all", "fill all 7"]), question)
    press(app, key, "blitter>")
    expect visible_text(app).contains("\nskipped\n")
    press(app, "show\r", "{rows}blitter>")
  })
}

test "Ctrl-C before the question skips the blit, whatever comes after it" with scenarios {
  with_tool(() => {
    app = start_at_terminal()
    app.type_text("blit invert all all\r")
    while not visible_text(app).ends_with("all all") { _ = tasks.sleep(1ms) }
    _ = tasks.sleep(50ms)  // The question comes after a pause of 100 ms.
    press(app, "\u{3}y\r", "unknown command `y`: try `help`\nblitter>")
    expect visible_text(app).contains("all all\nskipped\n\ninterrupted\n")
    press(app, "show\r", "{counted}blitter>")
  })
}

test "Ctrl-C right behind a yes keeps the blit, and drops its dump and the paste" with scenarios {
  lines = ["blit invert all all", "fill all 7"]
  keys = each(paste(lines), unmarked(lines))
  with_tool(() => {
    app = start_at_terminal()
    press(app, keys, question)
    press(app, "y\r\u{3}show\r", "left to right\n\ninterrupted\nblitter> show\n{inverted}blitter>")
  })
}

table PastedLine | text: Str             | answer: Str? {
  flip           | "blit invert all all" | none
  fill           | "fill all 7"          | none
  show           | "show"                | none
  blank          | ""                    | none
  comment        | "# y"                 | none
  near_yes       | "yes please"          | none
  y              | "y"                   | "y"
  yes            | "  yEs "              | "y"
  n              | "N "                  | "n"
  no             | "\tno"                | "n"
}

table Reply     | keys: Str         | answer: Str | drops_paste: Bool {
  yes           | "y\r"             | "y"         | false
  no            | "n\r"             | "n"         | false
  enter         | "\r"              | "n"         | false
  ctrl_d        | "\u{4}"           | "n"         | false
  ctrl_c        | "\u{3}"           | "n"         | true
  ctrl_c_thrice | "\u{3}\u{3}\u{3}" | "n"         | true
  abandoned_yes | "y\u{3}"          | "n"         | true
  corrected_yes | "yy\r\u{7f}\r"    | "y"         | false
}

// What the commands have printed, in the model's form. It leaves out what was entered.
fn printed_lines(app: HostProcess) -> List<Text> {
  _ = tasks.sleep(10s)  // It's simulated time, and long enough for the program to need a key.
  visible_text(app)
    .lines()[1..]
    .filter(line => not (line.starts_with("blitter>") or line.starts_with("         ")))
    .filter(line => not line.is_blank())
    .map(line => if line.starts_with(question) {
      "{question}"
    } else {
      line.words().list().join(" ")
    })
}

// Sends the keys that enter the lines, and replies just when those don't answer a question.
fn compare_paste_with_model(edit rng: random.Rng, lines: [PastedLine], keys: Str) {
  app = start_at_terminal()
  var bench = Model(), at = 0
  bench.screen(4, 2, 4)
  bench.fill(:all, "count")
  app.type_text(keys)
  while at < lines.size {
    line = lines[at]
    at += 1
    match line {
      :flip => if lines.get(at)?.answer is some(answer) {
        at += 1
        bench.blit("invert", :all, :all, none, "{answer}")
      } else {
        expect printed_lines(app) == bench.output + ["{question}"]
        expect visible_text(app).ends_with(question)
        reply = pick(edit rng, Reply.all)
        app.type_text(reply.keys)
        bench.blit("invert", :all, :all, none, "{reply.answer}")
        if reply.drops_paste { break }
      }
      :fill => bench.fill(:all, "7")
      :show => bench.show(:all)
      :blank | :comment => {}
      :near_yes | :y | :yes | :n | :no => bench.report_unknown(line.text)
    }
  }

  expect printed_lines(app) == bench.output
  app.type_text("show\r")
  bench.show(:all)
  expect printed_lines(app) == bench.output
}

fn any_paste(edit rng: random.Rng) -> List<PastedLine> {
  List.filled_by(1 + rng.below(8), _ => {
    if rng.below(3) == 0 { PastedLine.flip } else { pick(edit rng, PastedLine.all) }
  })
}

test "any paste prints what the model does, and waits just for the answers that it lacks" (
  seed: u32,
) with scenarios {
  var rng = random.new(seed)
  lines = any_paste(edit rng)
  with_tool(() => compare_paste_with_model(edit rng, lines, paste(lines.map(line => line.text))))
}

test "lines that arrive together run as one paste does, whichever of them are marked" (seed: u32)
    with scenarios {
  var rng = random.new(seed), keys = "", at = 0
  lines = any_paste(edit rng)
  while at < lines.size {
    piece = lines[at..at + 1 + rng.below(lines.size - at)].map(line => line.text)
    at += piece.size

    // Without marks, a tab is the Tab key.
    keys.add(pick(edit rng, [paste(piece + [""]), unmarked(piece).replace("\t", " ")]))
  }

  with_tool(() => compare_paste_with_model(edit rng, lines, keys))
}

test "lines that wait for a question keep their editing keys, and their place in the history"
    with scenarios {
  with_tool(() => {
    app = start_at_terminal()
    press(app, "blit invert all all\rfill a\t77\u{7f}\rshow\r", question)
    press(app, "n\r", "{sevens}blitter>")
    press(app, "\u{1b}[A\u{1b}[A", "blitter> fill all 7")
  })
}

test "an unfinished line waits for the prompt, unless it's next and begins an answer"
    with scenarios {
  (ahead, answer, next) =
    each(("sho", "", " sho"), ("\ry", "", " y"), ("y", " y", ""), ("Ye", " Ye", ""))
  with_tool(() => {
    app = start_at_terminal()
    press(app, "blit invert all all\r{ahead}", question + answer)
    press(app, "\u{15}n\r", "blitter>{next}")  // Ctrl-U empties the answer.
    expect visible_text(app).contains("{question} n\nskipped\n")
  })
}

test "half of a marked paste holds up the question, and no other line" with scenarios {
  with_tool(() => {
    app = start_at_terminal()
    press(app, "show\rblit invert all all\r\u{1b}[200~y", "{counted}blitter> blit invert all all")
    _ = tasks.sleep(10s)
    press(app, "es please\rfill all 7\u{1b}[201~\r", question)
    press(app, "n\r", "unknown command `yes`: try `help`\nfilled 0,0,4,2\nblitter>")
  })
}

test "Ctrl-C drops all that was entered before it and hasn't begun, and nothing after it" (
  seed: u32,
) with scenarios {
  var rng = random.new(seed), keys = ""
  for _ in 0..=rng.below(3) {
    lines = any_paste(edit rng).map(line => line.text)
    keys.add(pick(edit rng, [paste(lines), unmarked(lines)]))
    keys.add(pick(edit rng, ["", "", "fill all", "\u{3}"]))
  }

  with_tool(() => {
    app = start_at_terminal()
    before = printed_lines(app)
    app.type_text("{keys}\u{3}show\r")
    expect printed_lines(app) == before + ["interrupted", "0 1 2 3", "0 0 1 2 3", "1 4 5 6 7"]
  })
}

test "a dumb terminal gets plain lines, and isn't offered Tab or Up" with scenarios {
  with_tool(() => {
    app = start_command("TERM=dumb", has_terminal: true)
    app.type_text("screen 1 1 1\rblit set all all\ry\rquit\r")
    expect app.wait_for_exit(1s) == 0
    expect visible_text(app).ends_with("0  #")
    expect not visible_text(app).contains("Tab")
  })
}
