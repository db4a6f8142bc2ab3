// Every access to a bitmap requires its coordinates to be inside. This line has each caller in the
// program prove that, including any that's added later.
must only panic explicitly

import cli
import io
import printf
import ./bitmap
import ./command { Mistake }
import ./completion
import ./user { User }
import ./workbench { Workbench }

// Pixels are only written by a command, so the claims on `Workbench.run` cover every change.
claim never uses bitmap.Bitmap.set except [Workbench.run]
claim never uses bitmap.Bitmap.set_run except [Workbench.run]

// Tries raster operations on an in-memory framebuffer. It reads commands from standard input, and
// `help` lists them.
data Options {}

Options is cli.Cli

fn main() -> u8 {
  _ = cli.read<Options>("blitter") catch e { return cli.report(e) }
  var bench = Workbench(), user = User(), has_failed = false
  if user.is_interactive() {
    Console.print("Type `help` for the commands. Tab completes, and Up recalls.")
  }

  while not bench.has_quit {
    line = user.next_line(typed => completion.complete(typed, bench.mask_names())) else break
    bench.run(line, edit user) catch Mistake(mistake) {
      message = printf.replace_control_chars(mistake.message)  // It may quote what was typed.
      if user.is_interactive() {
        io.print_error(message)
      } else {
        io.print_error("line {user.line_number}: {message}")
        has_failed = true
      }
    }
  }

  if has_failed { 1 } else { 0 }
}
