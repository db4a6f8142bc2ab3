// Reads lines at a terminal, and keeps track of Ctrl-C between them.
import screen_io { Interrupted, ScreenIo }
import sockets { SignalQueue }
import terminal
import unix { InputMode }
import extra/prompt { LineResult }
import extra/term_ui { Completions, Validation }

pub type LineEditor {
  input: prompt.Input,
  interrupts: read SignalQueue,
  has_seen_ctrl_c: Bool = false,
}

// `interrupts` has to catch :int for the whole session.
pub fn LineEditor.new(interrupts: SignalQueue) -> LineEditor {
  LineEditor { input: prompt.Input("blitter> ", []), interrupts }
}

// Whether Ctrl-C has been pressed since the last entry was read, other than at a question.
pub fn LineEditor.is_interrupted(edit self) -> Bool {
  if @interrupts.next(wait: 0s) is not none { @has_seen_ctrl_c = true }
  @has_seen_ctrl_c
}

// A signal ends the input, and then the program.
pub fn LineEditor.read_entry(edit self, complete: fn(Str) -> Completions) -> LineResult {
  _keys = hold_raw_keys()

  // No more presses can be queued now, so none is left over for the next entry.
  if @is_interrupted() { @finish_interruption() }
  terminal.prompt(screen => with ScreenIo = screen {
    @input.read(complete) catch _ { :eof }
  }) catch Interrupted(_) {
    :eof
  }
}

fn LineEditor.finish_interruption(edit self) {
  // A parent such as `timeout` passes on the Ctrl-C that it got too. At the prompt, that late copy
  // would end the program.
  while @interrupts.next(wait: 100ms) is not none {}
  @has_seen_ctrl_c = false

  // This line may have ^C on it, or part of a row. In raw mode, a new line needs its own CR.
  Console.print("\r\ninterrupted\r")
}

// Unlike `prompt.confirm`, this tells Ctrl-C from Ctrl-D.
pub fn ask(question: Str, validate: fn(Str, Str) -> Validation) -> LineResult {
  var input = prompt.Input(question, [])
  input.drops_stray_enter = true
  _keys = hold_raw_keys()
  terminal.prompt(screen => with ScreenIo = screen { input.read(validate: validate) })
}

// By itself, `terminal.prompt` ends the program at a Ctrl-C that comes just before it makes the
// keys raw, or just after it restores them. While this is held, such a press waits to be read as a
// key.
unique type RawKeys { previous: InputMode } cleanup Terminal.set_input_mode(previous)

// It's none if the terminal has gone, which the prompt then reports.
fn hold_raw_keys() -> RawKeys? {
  :done(previous) = Terminal.set_input_mode(:raw) else return none
  RawKeys { previous }
}
