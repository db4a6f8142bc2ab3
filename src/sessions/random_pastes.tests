// Pastes random lines into the line editor, and compares what they print with src/model.tests.
import random
import tasks
import server/scenarios { HostProcess }
import ../main { with_tool }
import ../model { Model }
import ./helpers { paste, pick, press, question, start_at_terminal, unmarked, visible_text }

table PastedLine | text: Str             | answer: Str? {
  flip           | "blit invert all all" | none
  fill           | "fill all 7"          | none
  show           | "show"                | none
  blank          | ""                    | none
  comment        | "# y"                 | none
  near_yes       | "yes please"          | none
  y              | "y"                   | "y"
  yes            | "  yEs "              | "y"
  n              | "N "                  | "n"
  no             | "\tno"                | "n"
}

table Reply     | keys: Str         | answer: Str | drops_paste: Bool {
  yes           | "y\r"             | "y"         | false
  no            | "n\r"             | "n"         | false
  enter         | "\r"              | "n"         | false
  ctrl_d        | "\u{4}"           | "n"         | false
  ctrl_c        | "\u{3}"           | "n"         | true
  ctrl_c_thrice | "\u{3}\u{3}\u{3}" | "n"         | true
  abandoned_yes | "y\u{3}"          | "n"         | true
  corrected_yes | "yy\r\u{7f}\r"    | "y"         | false
}

fn any_paste(edit rng: random.Rng) -> List<PastedLine> {
  List.filled_by(1 + rng.below(8), _ => {
    if rng.below(3) == 0 { PastedLine.flip } else { pick(edit rng, PastedLine.all) }
  })
}

// What the commands have printed, in the model's form. It leaves out what was entered.
fn printed_lines(app: HostProcess) -> List<Text> {
  _ = tasks.sleep(10s)  // It's simulated time, and long enough for the program to need a key.
  visible_text(app)
    .lines()[1..]
    .filter(line => not (line.starts_with("blitter>") or line.starts_with("         ")))
    .filter(line => not line.is_blank())
    .map(line => if line.starts_with(question) {
      "{question}"
    } else {
      line.words().list().join(" ")
    })
}

// Sends the keys that enter the lines, and replies just when those don't answer a question.
fn compare_paste_with_model(edit rng: random.Rng, lines: [PastedLine], keys: Str) {
  app = start_at_terminal()
  var bench = Model(), at = 0
  bench.screen(4, 2, 4)
  bench.fill(:all, "count")
  app.type_text(keys)
  while at < lines.size {
    line = lines[at]
    at += 1
    match line {
      :flip => if lines.get(at)?.answer is some(answer) {
        at += 1
        bench.blit("invert", :all, :all, none, "{answer}")
      } else {
        expect printed_lines(app) == bench.output + ["{question}"]
        expect visible_text(app).ends_with(question)
        reply = pick(edit rng, Reply.all)
        app.type_text(reply.keys)
        bench.blit("invert", :all, :all, none, "{reply.answer}")
        if reply.drops_paste { break }
      }
      :fill => bench.fill(:all, "7")
      :show => bench.show(:all)
      :blank | :comment => {}
      :near_yes | :y | :yes | :n | :no => bench.report_unknown(line.text)
    }
  }

  expect printed_lines(app) == bench.output
  app.type_text("show\r")
  bench.show(:all)
  expect printed_lines(app) == bench.output
}

test "any paste prints what the model does, and waits just for the answers that it lacks" (
  seed: u32,
) with scenarios {
  var rng = random.new(seed)
  lines = any_paste(edit rng)
  with_tool(() => compare_paste_with_model(edit rng, lines, paste(lines.map(line => line.text))))
}

test "lines that arrive together run as one paste does, whichever of them are marked" (seed: u32)
    with scenarios {
  var rng = random.new(seed), keys = "", at = 0
  lines = any_paste(edit rng)
  while at < lines.size {
    piece = lines[at..at + 1 + rng.below(lines.size - at)].map(line => line.text)
    at += piece.size

    // Without marks, a tab is the Tab key.
    keys.add(pick(edit rng, [paste(piece + [""]), unmarked(piece).replace("\t", " ")]))
  }

  with_tool(() => compare_paste_with_model(edit rng, lines, keys))
}

test "Ctrl-C drops all that was entered before it and hasn't begun, and nothing after it" (
  seed: u32,
) with scenarios {
  var rng = random.new(seed), keys = ""
  for _ in 0..=rng.below(3) {
    lines = any_paste(edit rng).map(line => line.text)
    keys.add(pick(edit rng, [paste(lines), unmarked(lines)]))
    keys.add(pick(edit rng, ["", "", "fill all", "\u{3}"]))
  }

  with_tool(() => {
    app = start_at_terminal()
    before = printed_lines(app)
    app.type_text("{keys}\u{3}show\r")
    expect printed_lines(app) == before + ["interrupted", "0 1 2 3", "0 0 1 2 3", "1 4 5 6 7"]
  })
}
