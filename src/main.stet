// Every access to a bitmap requires its coordinates to be inside. This line has each caller in the
// program prove that, including any that's added later.
must only panic explicitly

import cli
import io
import printf
import ./bitmap
import ./command { Mistake }
import ./completion
import ./row
import ./user { Line, User }
import ./workbench { Workbench }

// Only a command makes a bitmap or writes its pixels, so the claims on `Workbench.run` cover that.
claim never uses bitmap.Bitmap.new except [Workbench.run]
claim never uses bitmap.Bitmap.set except [Workbench.run]
claim never uses bitmap.Bitmap.set_lanes except [Workbench.run]

// One workbench lasts for the whole session.
claim before Workbench.new { Workbench.new never called }

// The pixel-at-a-time path is only there to be proved against.
claim never uses row.by_pixels

// Tries raster operations on an in-memory framebuffer. It reads commands from standard input, and
// `help` lists them.
data Options {}

Options is cli.Cli

fn main() -> u8 {
  _ = cli.read<Options>("blitter") catch e { return cli.report(e) }
  user.with_user(run_session)
}

fn run_session(take user: User) -> u8 {
  var bench = Workbench(), has_failed = false
  if user.is_interactive() {
    Console.print("Type `help` for the commands. Tab completes, and Up recalls.")
  }

  while not bench.has_quit {
    line = user.next_command(typed => completion.complete(typed, bench.mask_names())) else break
    run_line(edit bench, line, edit user) catch Mistake(mistake) {
      message = printf.replace_control_chars(mistake.message)  // It may quote what was typed.
      if user.is_interactive() {
        io.print_error(message)
      } else {
        io.print_error("line {user.line_number}: {message}")
        has_failed = true
      }
    }
  }

  if has_failed { 1 } else { 0 }
}

// It's inline to keep a long script fast.
inline fn run_line(edit bench: Workbench, line: Line, edit user: User) {
  match line {
    :whole(text) => bench.run(text, edit user)
    :too_long => fail Mistake {
      message: "the line is too long for the terminal, which may have cut it short: try piping it in",
    }
  }
}
