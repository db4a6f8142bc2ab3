// Where commands and answers come from: a line editor at a terminal, and plain lines otherwise.
//
// With the editor, a key makes its way to a command like this:
// 1. The terminal holds it until src/keyboard.stet reads it, at a prompt or between two commands.
//    If the terminal may have cut its line meanwhile, src/cut_lines.stet adds a sign there.
// 2. It waits in the `Waiting` queue of src/key_queue.stet. On the way in, src/pastes.stet marks
//    any burst of text as a paste. While a question is open, the keys that came before it are
//    taken out, unless they answer it.
// 3. The editor in src/line_editor.stet takes keys from that queue up to an Enter, and makes an
//    entry of them. A paste can put several lines in one entry.
// 4. The entry's lines wait in `User.unread`, until each is run or is taken as an answer.
//
// So input waits in two places, and the lines in `User.unread` come before the keys in `Waiting`.
// Ctrl-C drops all that came before it from both.
import io
import sockets
import terminal
import extra/prompt
import extra/term_ui { Completions }
import ./command { Mistake }
import ./cut_lines
import ./key_queue { Waiting }
import ./line_editor { LineEditor }

type Source = editor(LineEditor) | plain(reader: io.Reader, is_terminal: Bool)

// What's left of a line that a terminal may have cut isn't kept, so it can't run or answer.
pub type Line = whole(Text) | too_long

pub type User { source: Source, unread: Deque<Line> = Deque(), pub readonly line_number: Int = 0 }

// With the editor, Ctrl-C is caught for the whole session. Without it, Ctrl-C ends the program.
pub fn with_user<E>(session: fn(take User) -> u8 fails E) -> u8 {
  if not can_edit() {
    return session(User { source: :plain(io.stdin(), Terminal.is_terminal(:input)) })
  }

  sockets.receive_signals([:int], interrupts => session(User {
    source: :editor(LineEditor(interrupts)),
  }))
}

fn can_edit() -> Bool {
  // The editor puts the terminal in raw mode, which would skew a dump that came late through a
  // pipe.
  if not (Terminal.is_terminal(:input) and Terminal.is_terminal(:output)) { return false }
  terminal.prompt(_ => true) catch terminal.NoTerminal(_) { false }  // It can't move its cursor.
}

pub fn User.is_interactive(self) -> Bool { @source is :editor(_) }

// Whether the user has pressed Ctrl-C to stop what they last entered.
pub fn User.has_interrupted(edit self) -> Bool {
  match edit @source {
    :editor(editor) => editor.is_interrupted()
    :plain(_, _) => false
  }
}

// Returns none when the input has ended. `complete` is called at each Tab.
pub fn User.next_command(edit self, complete: fn(Str) -> Completions) -> Line? {
  // Ctrl-C drops the pasted lines that haven't run, and otherwise they run in turn.
  claim before User.next_line(user, _) {
    if last User.has_interrupted returned true {
      user.unread.is_empty()
    } else {
      last User.has_interrupted returned false and user.unread == old @unread
    }
  }

  claim if succeeds { last User.next_line returned line and line == result }

  // With no lines to run, the prompt looks for Ctrl-C itself.
  if not @unread.is_empty() and edit @source is :editor(editor) { editor.look_for_ctrl_c_if_due() }
  if @has_interrupted() { @unread.clear() }
  @next_line(complete)
}

fn User.next_line(edit self, complete: fn(Str) -> Completions = term_ui.no_completions) -> Line? {
  claim if (old @unread).first() is some(line) { succeeds and result == line }

  while @unread.is_empty() {
    invariant (old @unread).is_empty() or @unread == old @unread

    for line in take try @read_lines(complete) { @unread.push_back(line) }
  }

  @line_number += 1
  @unread.pop_front()
}

fn User.read_lines(edit self, complete: fn(Str) -> Completions) -> List<Line>? {
  match edit @source {
    :plain(reader, is_terminal) => [try read_plain_line(edit reader, is_terminal)]
    :editor(editor) => match editor.read_entry(complete) {
      :text(entry) => split_entry(entry)
      :interrupted => []
      :eof => none
    }
  }
}

fn read_plain_line(edit reader: io.Reader, is_terminal: Bool) -> Line? {
  start = reader.position()
  bytes = try reader.read_line()

  // The line comes without its end or a byte-order mark, but the mark took room in the terminal.
  size = max(bytes.size, reader.position() - start - 1)
  if is_terminal and cut_lines.fills_terminal(size) {
    :too_long
  } else {
    :whole(bytes.utf8_lossy())
  }
}

// A paste can put several lines in one entry, and may end with the end of its last.
fn split_entry(entry: Str) -> List<Line> {
  entry.trim_suffix("\n").split('\n').map(text => {
    if cut_lines.has_sign(text) { Line.too_long } else { Line.whole(text) }
  })
}

spec fn is_yes(line: Str) -> Bool { line.trim().lower_ascii() is "y" | "yes" }
spec fn is_no(line: Str) -> Bool { line.trim().lower_ascii() is "n" | "no" | "" }

// Unlike a script's blank line, a pasted one isn't an answer.
spec fn User.has_pasted_answer(self) -> Bool {
  @unread.first() is some(:whole(line)) and line.trim().lower_ascii() is "y" | "yes" | "n" | "no"
}

pub fn User.confirm(edit self, question: Str) -> Bool {
  // A yes comes from the user, and never from a default, an interruption or the end of the input.
  claim never uses prompt.Input.set_text
  claim if succeeds {
    result
      == ((last prompt.Input.read returned :text(typed) and is_yes(typed))
        or (last User.next_line returned some(:whole(line)) and is_yes(line)))
  }

  // A Ctrl-C that came before the question drops the rest of the paste, and any answer in it.
  claim if (old self).is_interactive() { User.has_interrupted called }
  claim if User.has_interrupted returned true { succeeds and not result and @unread.is_empty() }

  // Otherwise the user gets to answer, and a line is refused just when it's neither a yes nor a no.
  claim terminal.prompt called or User.next_line called or User.has_interrupted returned true
  claim if succeeds {
    prompt.Input.read called
      or last User.next_line returned some(_)
      or User.has_interrupted returned true
  }

  claim if last User.next_line returned some(line) {
    succeeds == (line is :whole(text) and (is_yes(text) or is_no(text)))
  }

  claim if fails Mistake { .. } { User.next_line called }
  claim User.next_line.calls.size <= 1

  // In the editor, the very next pasted line answers if it can, and only otherwise is a key
  // awaited.
  claim not (old self).is_interactive()
    or User.has_interrupted returned true
    or if (old self).has_pasted_answer() {
      terminal.prompt never called
        and last User.next_line returned line
        and line == (old @unread).first()
    } else {
      terminal.prompt called and User.next_line never called
    }

  // Ctrl-C at the question drops the rest of the paste, and any other key keeps it.
  claim if succeeds and terminal.prompt called {
    if last prompt.Input.read returned :interrupted {
      @unread.is_empty()
    } else {
      @unread == old @unread
    }
  }

  if not @is_interactive() { return @confirm_by_next_line(question) }

  // With no answer yet, the rest of a paste gets time to arrive, and a held Enter to be let go.
  has_answer = @has_answer()
  if edit @source is :editor(editor) {
    if has_answer { editor.look_for_ctrl_c() } else { editor.wait_for_pause() }
  }

  if @has_interrupted() {
    @unread.clear()
    return false
  }

  if @unread.first() is some(:whole(line)) and is_pasted_answer(line) {
    Console.print("{question} [y/N] {line.trim()}")
    return @next_line() is some(:whole(answer)) and parse_answer(answer) == true
  }

  @confirm_by_keys(question)
}

fn is_pasted_answer(line: Str) -> Bool { not line.is_blank() and parse_answer(line) is not none }

// Whole lines that have already arrived count as the rest of the paste.
fn User.has_answer(self) -> Bool {
  if @unread.first() is some(line) { return line is :whole(text) and is_pasted_answer(text) }
  waiting = Waiting.first_line()
  key_queue.is_finished(waiting) and is_pasted_answer(waiting)
}

fn could_become_answer(line: Str) -> Bool {
  not key_queue.is_finished(line)
    and ["yes", "no"].any(answer => answer.starts_with(line.trim().lower_ascii()))
}

fn User.confirm_by_keys(edit self, question: Str) -> Bool {
  takes_first_line = @has_answer() or could_become_answer(Waiting.first_line())
  reply = line_editor.ask("{question} [y/N] ", takes_first_line, validate_answer)
  if reply is :interrupted { @unread.clear() }

  // A Ctrl-C right behind the answer stops the blit's dump.
  if edit @source is :editor(editor) { editor.look_for_ctrl_c() }
  reply is :text(line) and parse_answer(line) == true
}

fn validate_answer(before_cursor: Str, after_cursor: Str) -> term_ui.Validation {
  if parse_answer(before_cursor + after_cursor) is none { :invalid("Type y or n.") } else { :valid }
}

// If a script forgot to give an answer, its next line is kept as a command.
fn User.confirm_by_next_line(edit self, question: Str) -> Bool {
  print_question("{question} [y/N]")
  unanswered = Mistake { message: "skipped, since the next line has to answer y or n" }
  line = @next_line() else fail unanswered
  if line is :whole(text) and parse_answer(text) is some(answer) { return answer }
  @unread.push_front(line)
  @line_number -= 1
  fail unanswered
}

fn parse_answer(line: Str) -> Bool? {
  match line.trim().lower_ascii() {
    "y" | "yes" => true
    "n" | "no" | "" => false
    else => none
  }
}

// Someone who's typing has to see the question, even if the output goes to a file.
fn print_question(question: Str) {
  if Terminal.is_terminal(:input) and Terminal.is_terminal(:error) {
    io.print_error(question)
  } else {
    Console.print(question)
  }
}
