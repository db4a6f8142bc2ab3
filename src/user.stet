// Where commands and answers come from: a line editor at a terminal, and plain lines otherwise.
//
// With the editor, a key makes its way to a command like this:
// 1. The terminal holds it until src/keyboard.stet reads it, at a prompt or between two commands.
//    If the terminal may have cut its line meanwhile, src/cut_lines.stet adds a sign there.
// 2. It waits in the `Waiting` queue of src/key_queue.stet. On the way in, src/pastes.stet marks
//    any burst of text as a paste. While a question is open, the keys that came before it are
//    taken out, unless they answer it.
// 3. The editor in src/line_editor.stet takes keys from that queue up to an Enter, and makes an
//    entry of them. A paste can put several lines in one entry.
// 4. The entry's lines wait in `User.unread`, until each is run or is taken as an answer.
//
// So input waits in two places, and the lines in `User.unread` come before the keys in `Waiting`.
// Ctrl-C drops all that came before it from both.
import io
import sockets
import terminal
import extra/prompt
import extra/term_ui { Completions }
import ./command { Mistake }
import ./cut_lines
import ./line_editor { LineEditor }
import ./reply { Reply }

part question

type Source = editor(LineEditor) | plain(reader: io.Reader, is_terminal: Bool)

// What's left of a line that a terminal may have cut isn't kept, so it can't run or answer.
pub type Line = whole(Text) | too_long

pub type User { source: Source, unread: Deque<Line> = Deque(), pub readonly line_number: Int = 0 }

// With the editor, Ctrl-C is caught for the whole session. Without it, Ctrl-C ends the program.
pub fn with_user<E>(session: fn(take User) -> u8 fails E) -> u8 {
  if not can_edit() {
    return session(User { source: :plain(io.stdin(), Terminal.is_terminal(:input)) })
  }

  sockets.receive_signals([:int], interrupts => session(User {
    source: :editor(LineEditor(interrupts)),
  }))
}

fn can_edit() -> Bool {
  // The editor puts the terminal in raw mode, which would skew a dump that came late through a
  // pipe.
  if not (Terminal.is_terminal(:input) and Terminal.is_terminal(:output)) { return false }
  terminal.prompt(_ => true) catch terminal.NoTerminal(_) { false }  // It can't move its cursor.
}

pub fn User.is_interactive(self) -> Bool { @source is :editor(_) }

// Whether the user has pressed Ctrl-C to stop what they last entered.
pub fn User.has_interrupted(edit self) -> Bool {
  match edit @source {
    :editor(editor) => editor.is_interrupted()
    :plain(_, _) => false
  }
}

// Returns none when the input has ended. `complete` is called at each Tab.
pub fn User.next_command(edit self, complete: fn(Str) -> Completions) -> Line? {
  // Ctrl-C drops the pasted lines that haven't run, and otherwise they run in turn.
  claim before User.next_line(user, _) {
    if last User.has_interrupted returned true {
      user.unread.is_empty()
    } else {
      last User.has_interrupted returned false and user.unread == old @unread
    }
  }

  claim if succeeds { last User.next_line returned line and line == result }

  // With no lines to run, the prompt looks for Ctrl-C itself.
  if not @unread.is_empty() and edit @source is :editor(editor) { editor.look_for_ctrl_c_if_due() }
  if @has_interrupted() { @unread.clear() }
  @next_line(complete)
}

fn User.next_line(edit self, complete: fn(Str) -> Completions = term_ui.no_completions) -> Line? {
  claim if (old @unread).first() is some(line) { succeeds and result == line }

  while @unread.is_empty() {
    invariant (old @unread).is_empty() or @unread == old @unread

    for line in take try @read_lines(complete) { @unread.push_back(line) }
  }

  @line_number += 1
  @unread.pop_front()
}

fn User.put_back(edit self, take line: Line) {
  @unread.push_front(line)
  @line_number -= 1
}

fn User.read_lines(edit self, complete: fn(Str) -> Completions) -> List<Line>? {
  match edit @source {
    :plain(reader, is_terminal) => [try read_plain_line(edit reader, is_terminal)]
    :editor(editor) => match editor.read_entry(complete) {
      :text(entry) => split_entry(entry)
      :interrupted => []
      :eof => none
    }
  }
}

fn read_plain_line(edit reader: io.Reader, is_terminal: Bool) -> Line? {
  start = reader.position()
  bytes = try reader.read_line()

  // The line comes without its end or a byte-order mark, but the mark took room in the terminal.
  size = max(bytes.size, reader.position() - start - 1)
  if is_terminal and cut_lines.fills_terminal(size) {
    :too_long
  } else {
    :whole(bytes.utf8_lossy())
  }
}

// A paste can put several lines in one entry, and may end with the end of its last.
fn split_entry(entry: Str) -> List<Line> {
  entry.trim_suffix("\n").split('\n').map(text => {
    if cut_lines.has_sign(text) { Line.too_long } else { Line.whole(text) }
  })
}
