// Reads lines at a terminal, and keeps track of Ctrl-C between them.
import screen_io { Interrupted, ScreenIo }
import sockets { SignalQueue }
import terminal
import unix { InputMode }
import extra/prompt { LineResult }
import extra/term_ui { Completions, Validation }
import ./cut_lines { Cuts }
import ./key_queue { Waiting }
import ./keyboard { WaitingFirst }

pub type LineEditor {
  input: prompt.Input,
  interrupts: read SignalQueue,
  has_seen_ctrl_c: Bool = false,
  last_look: MonotonicTime = MonotonicTime.distant_past(),  // for a Ctrl-C among the keys
}

// `interrupts` has to catch :int for the whole session.
pub fn LineEditor.new(interrupts: SignalQueue) -> LineEditor {
  LineEditor { input: prompt.Input("blitter> ", []), interrupts }
}

// Whether Ctrl-C has been seen since the last entry's Enter, other than at a question.
pub fn LineEditor.is_interrupted(edit self) -> Bool {
  _ = @take_signal(wait: 0s)
  @has_seen_ctrl_c
}

fn LineEditor.take_signal(edit self, wait: Duration) -> Bool {
  if @interrupts.next(wait) is none { return false }
  Waiting.clear()  // The terminal has dropped the keys that it held, too.
  @has_seen_ctrl_c = true
  true
}

// Ctrl-C isn't always a signal. It's a key if the keys were raw when it was pressed, and a terminal
// that's full of keys doesn't get to it at all. So call this before a line begins.
pub fn LineEditor.look_for_ctrl_c(edit self) { @look_for_ctrl_c_after(keyboard.read_arrived) }

// Between the lines of a paste, once a millisecond is enough. Changing the terminal's mode takes
// longer than a small command does, and meanwhile Ctrl-Z and Ctrl-S are only keys.
pub fn LineEditor.look_for_ctrl_c_if_due(edit self) {
  if Clock.monotonic() - @last_look >= 1ms { @look_for_ctrl_c() }
}

// Gives the rest of a paste time to arrive, and then looks for Ctrl-C.
pub fn LineEditor.wait_for_pause(edit self) { @look_for_ctrl_c_after(keyboard.read_until_pause) }

fn LineEditor.look_for_ctrl_c_after(edit self, read_keys: fn()) {
  _keys = hold_raw_keys()
  if @is_interrupted() { return }
  read_keys()
  @has_seen_ctrl_c = Waiting.drop_through_ctrl_c()
  @last_look = Clock.monotonic()
}

// A signal ends the input, and then the program.
pub fn LineEditor.read_entry(edit self, complete: fn(Str) -> Completions) -> LineResult {
  _keys = hold_raw_keys()

  // No more presses can be queued now, so none is left over for the next entry.
  @look_for_ctrl_c()
  if @has_seen_ctrl_c { @finish_interruption() }
  entry = edit_line(edit @input, complete) catch Interrupted(_) { :eof }
  if entry is not :text(_) { return entry }

  // After Enter, the editor printed the entry again, which takes a while if it's a long paste.
  @look_for_ctrl_c()
  if @has_seen_ctrl_c { :interrupted } else { entry }
}

fn LineEditor.finish_interruption(edit self) {
  // A parent such as `timeout` passes on the Ctrl-C that it got too. At the prompt, that late copy
  // would end the program.
  while @take_signal(wait: 100ms) {}
  keyboard.read_arrived()
  _ = Waiting.drop_through_ctrl_c()
  @has_seen_ctrl_c = false

  // This line may have ^C on it, or part of a row. In raw mode, a new line needs its own CR.
  Console.print("\r\ninterrupted\r")
}

// The first line of the keys that are waiting. It's unfinished if its Enter hasn't arrived.
pub type WaitingLine = finished(Text) | unfinished(Text)

pub fn LineEditor.waiting_line(self) -> WaitingLine {
  line = Waiting.first_line()
  if key_queue.is_finished(line) { :finished(line) } else { :unfinished(line) }
}

// Unlike `prompt.confirm`, this tells Ctrl-C from Ctrl-D. The keys that are waiting are left for
// the next prompt, apart from their first line if the question `takes_waiting_line`.
pub fn LineEditor.ask(
  self,
  question: Str,
  takes_waiting_line: Bool,
  validate: fn(Str, Str) -> Validation,
) -> LineResult {
  var input = prompt.Input(question, [])
  _keys = hold_raw_keys()
  earlier = if takes_waiting_line { Waiting.take_after_first_line() } else { Waiting.take_all() }
  reply = edit_line(edit input, validate: validate)
  if reply is :interrupted {
    _ = Waiting.drop_through_ctrl_c()  // More presses count as the same one.
  } else {
    Waiting.put_back(earlier)
  }

  reply
}

// Runs the editor on the waiting keys, and then on those that come. Hold raw keys around it.
fn edit_line(
  edit input: prompt.Input,
  complete: fn(Str) -> Completions = term_ui.no_completions,
  validate: fn(Str, Str) -> Validation = term_ui.always_valid,
) -> LineResult {
  terminal.prompt(screen => with ScreenIo = screen, ScreenIo = WaitingFirst {} {
    input.read(complete, validate)
  })
}

// By itself, `terminal.prompt` ends the program at a Ctrl-C that comes just before it makes the
// keys raw, or just after it restores them. While this is held, such a press waits to be read as a
// key.
unique type RawKeys { previous: InputMode } cleanup Terminal.set_input_mode(previous)

// It's none if the terminal has gone, which the prompt then reports.
fn hold_raw_keys() -> RawKeys? {
  :done(previous) = Terminal.set_input_mode(:raw) else return none
  if previous is not :raw { Cuts.note_keys_were_not_raw() }
  RawKeys { previous }
}
