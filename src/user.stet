// Where commands and answers come from: a line editor at a terminal, and plain lines otherwise.
import io
import screen_io { Interrupted, ScreenIo }
import terminal
import extra/prompt
import extra/term_ui { Completions }
import ./command { Mistake }

type Source = editor(prompt.Input) | plain(io.Reader)

pub type User { source: Source, unread: Deque<Text> = Deque(), pub readonly line_number: Int = 0 }

pub fn User.new() -> User {
  User {
    source: if can_edit() { :editor(prompt.Input("blitter> ", [])) } else { :plain(io.stdin()) },
  }
}

fn can_edit() -> Bool {
  // The editor puts the terminal in raw mode, which would skew a dump that came late through a
  // pipe.
  if not (Terminal.is_terminal(:input) and Terminal.is_terminal(:output)) { return false }
  terminal.prompt(_ => true) catch terminal.NoTerminal(_) { false }  // It can't move its cursor.
}

pub fn User.is_interactive(self) -> Bool { @source is :editor(_) }

// Returns none when the input has ended. `complete` is called at each Tab.
pub fn User.next_line(
  edit self,
  complete: fn(Str) -> Completions = term_ui.no_completions,
) -> Text? {
  claim if (old @unread).first() is some(line) { succeeds and result == line }

  while @unread.is_empty() {
    invariant (old @unread).is_empty() or @unread == old @unread

    // A paste can put several lines in one entry.
    entry = try @read_entry(complete)
    for line in entry.split('\n') { @unread.push_back(line) }
  }

  @line_number += 1
  @unread.pop_front()
}

fn User.read_entry(edit self, complete: fn(Str) -> Completions) -> Text? {
  match edit @source {
    :plain(reader) => (try reader.read_line()).utf8_lossy()
    :editor(editor) => match edit_line(edit editor, complete) {
      :text(entry) => entry
      :interrupted => ""
      :eof => none
    }
  }
}

// A signal ends the input, and then the program.
fn edit_line(edit editor: prompt.Input, complete: fn(Str) -> Completions) -> prompt.LineResult {
  terminal.prompt(screen => with ScreenIo = screen {
    editor.read(complete) catch _ { :eof }
  }) catch Interrupted(_) {
    :eof
  }
}

spec fn is_yes(line: Str) -> Bool { line.trim().lower_ascii() is "y" | "yes" }
spec fn is_no(line: Str) -> Bool { line.trim().lower_ascii() is "n" | "no" | "" }

// Unlike a script's blank line, a pasted one isn't an answer.
spec fn User.has_pasted_answer(self) -> Bool {
  @unread.first() is some(line) and line.trim().lower_ascii() is "y" | "yes" | "n" | "no"
}

pub fn User.confirm(edit self, question: Str) -> Bool {
  // A yes comes from the user, and never from a default, an interruption or the end of the input.
  claim never uses prompt.Input.set_text
  claim if succeeds {
    result
      == ((last prompt.Input.read returned :text(typed) and is_yes(typed))
        or (last User.next_line returned some(line) and is_yes(line)))
  }

  // The user always gets to answer, and a line is refused just when it's neither a yes nor a no.
  claim terminal.prompt called or User.next_line called
  claim if succeeds {
    prompt.Input.read called or last User.next_line returned some(_)
  }

  claim if last User.next_line returned some(line) { succeeds == (is_yes(line) or is_no(line)) }
  claim if fails Mistake { .. } { User.next_line called }
  claim User.next_line.calls.size <= 1

  // In the editor, the very next pasted line answers if it can, and only otherwise is a key
  // awaited.
  claim if (old self).is_interactive() {
    if (old self).has_pasted_answer() {
      terminal.prompt never called
        and last User.next_line returned line
        and line == (old @unread).first()
    } else {
      terminal.prompt called and User.next_line never called
    }
  }

  // Ctrl-C at the question drops the rest of the paste, and any other key keeps it.
  claim if succeeds and terminal.prompt called {
    if last prompt.Input.read returned :interrupted {
      @unread.is_empty()
    } else {
      @unread == old @unread
    }
  }

  if not @is_interactive() { return @confirm_by_next_line(question) }
  if @unread.first() is some(line) and not line.is_blank() and parse_answer(line) is some(answer) {
    Console.print("{question} [y/N] {line.trim()}")
    _ = @next_line()
    return answer
  }

  @confirm_by_keys(question)
}

// `prompt.confirm` won't do here, since it doesn't tell Ctrl-C from Ctrl-D.
fn User.confirm_by_keys(edit self, question: Str) -> Bool {
  var editor = prompt.Input("{question} [y/N] ", [])
  editor.drops_stray_enter = true
  reply =
    terminal.prompt(screen => with ScreenIo = screen { editor.read(validate: validate_answer) })
  if reply is :interrupted { @unread.clear() }
  reply is :text(line) and parse_answer(line) == true
}

fn validate_answer(before_cursor: Str, after_cursor: Str) -> term_ui.Validation {
  if parse_answer(before_cursor + after_cursor) is none { :invalid("Type y or n.") } else { :valid }
}

// If a script forgot to give an answer, its next line is kept as a command.
fn User.confirm_by_next_line(edit self, question: Str) -> Bool {
  print_question("{question} [y/N]")
  unanswered = Mistake { message: "skipped, since the next line has to answer y or n" }
  line = @next_line() else fail unanswered
  parse_answer(line) else {
    @unread.push_front(line)
    @line_number -= 1
    fail unanswered
  }
}

fn parse_answer(line: Str) -> Bool? {
  match line.trim().lower_ascii() {
    "y" | "yes" => true
    "n" | "no" | "" => false
    else => none
  }
}

// Someone who's typing has to see the question, even if the output goes to a file.
fn print_question(question: Str) {
  if Terminal.is_terminal(:input) and Terminal.is_terminal(:error) {
    io.print_error(question)
  } else {
    Console.print(question)
  }
}
