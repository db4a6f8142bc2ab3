// What the tests in this folder share, for piping in a script and for typing at a terminal.
import random
import extra/tui
import server/scenarios { CommandResult, HostProcess, becomes_true, run_command, start_command }

pub const question = "This blit covers the whole screen. Apply it? [y/N]"

pub fn pick<T: Copy>(edit rng: random.Rng, choices: [T]) -> T { choices[rng.below(choices.size)] }

pub fn piped(lines: [Str]) -> CommandResult { run_command("", input: lines.join("\n")) }

// Runs the lines on a screen of 6 by 4 whose pixels count up, and returns what they print.
pub fn on_counted_screen(lines: [Str]) -> CommandResult {
  result = piped(["screen 6 4 8", "fill all count", lines.join("\n")])
  CommandResult {
    ..result,
    stdout: result.stdout.trim_prefix("6 by 4 pixels, 8 bits each\nfilled 0,0,6,4\n"),
  }
}

pub const holed = "clip all minus 2,1,2,2"
pub const holed_boxes = "a clip of 4 boxes\n0,0,6,1\n0,1,2,2\n4,1,2,2\n0,3,6,1\n"

pub fn visible_text(app: HostProcess) -> Text {
  var pane = tui.Pane.new(80, 100, 0)  // It's tall, so that nothing scrolls away.
  _ = pane.push(app.terminal_output().bytes)
  pane.frame(0).text().trim_end()
}

// Types the keys, and waits for the terminal's text to end as expected.
pub fn press(app: HostProcess, keys: Str, expected: Str) {
  app.type_text(keys)
  _ = becomes_true(1s, () => visible_text(app).ends_with(expected))
  expect visible_text(app).last_bytes(expected.size) == expected
}

// Starts the line editor on a screen of 4 by 2 whose pixels count up.
pub fn start_at_terminal() -> HostProcess {
  app = start_command("", has_terminal: true)
  press(app, "", "blitter>")
  press(app, "screen 4 2 4\r", "4 bits each\nblitter>")
  press(app, "fill all count\r", "filled 0,0,4,2\nblitter>")
  app
}

pub const counted = "   0 1 2 3\n0  0 1 2 3\n1  4 5 6 7\n"
pub const sevens = "   0 1 2 3\n0  7 7 7 7\n1  7 7 7 7\n"
pub const inverted = "   0 1 2 3\n0  f e d c\n1  b a 9 8\n"

// Returns the keys that paste these lines and press Enter.
pub fn paste(lines: [Str]) -> Text { "\u{1b}[200~{lines.join("\r")}\u{1b}[201~\r" }

// Returns what a terminal that doesn't mark pastes sends.
pub fn unmarked(lines: [Str]) -> Text { "{lines.join("\r")}\r" }
