// Asks the user for a yes or a no. src/reply.stet says what each line means as a reply, and this
// chooses the line. The spec functions say the same in their own words, for the claims.
part of user

spec fn is_yes(line: Str) -> Bool { line.trim().lower_ascii() is "y" | "yes" }
spec fn is_no(line: Str) -> Bool { line.trim().lower_ascii() is "n" | "no" | "" }

// Unlike a script's blank line, a pasted one isn't an answer.
spec fn User.has_pasted_answer(self) -> Bool {
  @unread.first() is some(:whole(line)) and line.trim().lower_ascii() is "y" | "yes" | "n" | "no"
}

pub fn User.confirm(edit self, question: Str) -> Bool {
  // A yes comes from the user, and never from a default, an interruption or the end of the input.
  claim never uses prompt.Input.set_text
  claim if succeeds {
    result
      == ((last prompt.Input.read returned :text(typed) and is_yes(typed))
        or (last User.next_line returned some(:whole(line)) and is_yes(line)))
  }

  // A Ctrl-C that came before the question drops the rest of the paste, and any answer in it.
  claim if (old self).is_interactive() { User.has_interrupted called }
  claim if User.has_interrupted returned true { succeeds and not result and @unread.is_empty() }

  // Otherwise the user gets to answer, and a line is refused just when it's neither a yes nor a no.
  claim terminal.prompt called or User.next_line called or User.has_interrupted returned true
  claim if succeeds {
    prompt.Input.read called
      or last User.next_line returned some(_)
      or User.has_interrupted returned true
  }

  claim if last User.next_line returned some(line) {
    succeeds == (line is :whole(text) and (is_yes(text) or is_no(text)))
  }

  claim if fails Mistake { .. } { User.next_line called }
  claim User.next_line.calls.size <= 1

  // In the editor, the very next pasted line answers if it can, and only otherwise is a key
  // awaited.
  claim not (old self).is_interactive()
    or User.has_interrupted returned true
    or if (old self).has_pasted_answer() {
      terminal.prompt never called
        and last User.next_line returned line
        and line == (old @unread).first()
    } else {
      terminal.prompt called and User.next_line never called
    }

  // Ctrl-C at the question drops the rest of the paste, and any other key keeps it.
  claim if succeeds and terminal.prompt called {
    if last prompt.Input.read returned :interrupted {
      @unread.is_empty()
    } else {
      @unread == old @unread
    }
  }

  if edit @source is :editor(editor) { read_keys_before_asking(edit editor, @unread) }
  if @has_interrupted() {
    @unread.clear()
    return false
  }

  :editor(editor) = edit @source else return @confirm_by_script(question)
  if @unread.first() is some(:whole(line)) and Reply(line).answers_in_advance {
    Console.print("{question} [y/N] {line.trim()}")
    return @next_line()?.reply() == :yes
  }

  confirm_by_keys(edit editor, edit @unread, question)
}

fn Line.reply(self) -> Reply {
  if self is :whole(text) { Reply(text) } else { :other }
}

// With no answer yet, the rest of a paste gets time to arrive, and a held Enter to be let go.
fn read_keys_before_asking(edit editor: LineEditor, unread: Deque<Line>) {
  if upcoming_reply(editor, unread).answers_in_advance {
    editor.look_for_ctrl_c()
  } else {
    editor.wait_for_pause()
  }
}

// What the very next line says, if all of it has arrived. After the entry's own lines, those that
// are waiting at the editor count as the rest of the paste.
fn upcoming_reply(editor: LineEditor, unread: Deque<Line>) -> Reply {
  if unread.first() is some(line) { return line.reply() }
  if editor.waiting_line() is :finished(text) { Reply(text) } else { :other }
}

fn confirm_by_keys(edit editor: LineEditor, edit unread: Deque<Line>, question: Str) -> Bool {
  takes_waiting_line = upcoming_reply(editor, unread).answers_in_advance
    or (editor.waiting_line() is :unfinished(text) and Reply(text).may_become_answer)
  entry = editor.ask("{question} [y/N] ", takes_waiting_line, validate_answer)
  if entry is :interrupted { unread.clear() }
  editor.look_for_ctrl_c()  // One right behind the answer stops the blit's dump.
  entry is :text(line) and Reply(line) is :yes
}

fn validate_answer(before_cursor: Str, after_cursor: Str) -> term_ui.Validation {
  if Reply(before_cursor + after_cursor).is_answer { :valid } else { :invalid("Type y or n.") }
}

const unanswered = Mistake { message: "skipped, since the next line has to answer y or n" }

// If a script forgot to give an answer, its next line is kept as a command.
fn User.confirm_by_script(edit self, question: Str) -> Bool {
  print_question("{question} [y/N]")
  line = @next_line() else fail unanswered
  meaning = line.reply()
  if meaning.is_answer { return meaning is :yes }
  @put_back(line)
  fail unanswered
}

// Someone who's typing has to see the question, even if the output goes to a file.
fn print_question(question: Str) {
  if Terminal.is_terminal(:input) and Terminal.is_terminal(:error) {
    io.print_error(question)
  } else {
    Console.print(question)
  }
}
