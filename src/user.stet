// Where commands and answers come from.
import io
import ./command { Mistake }

pub type User { reader: io.Reader, unread: Text? = none, pub readonly line_number: Int = 0 }

pub fn User.new() -> User { User { reader: io.stdin() } }

// Returns none when the input has ended.
pub fn User.next_line(edit self) -> Text? {
  line = @unread.take() else (try @reader.read_line()).utf8_lossy()
  @line_number += 1
  line
}

// The next line is the answer. If a script forgot to give one, that line is kept as a command.
pub fn User.confirm(edit self, question: Str) -> Bool {
  Console.print("{question} [y/N]")
  unanswered = Mistake { message: "skipped, since the next line has to answer y or n" }
  line = @next_line() else fail unanswered
  match line.trim().lower_ascii() {
    "y" | "yes" => true
    "n" | "no" | "" => false
    else => {
      @unread = line
      @line_number -= 1
      fail unanswered
    }
  }
}
