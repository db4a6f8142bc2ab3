import cli
import io
import ./command { Mistake }
import ./workbench { Workbench }

// Tries raster operations on an in-memory framebuffer. It reads commands from standard input, and
// `help` lists them.
data Options {}

Options is cli.Cli

fn main() -> u8 {
  _ = cli.read<Options>("blitter") catch e { return cli.report(e) }
  var bench = Workbench(), input = io.stdin(), line_number = 0, has_failed = false
  while not bench.has_quit {
    line = input.read_line() else break
    line_number += 1
    bench.run(line.utf8_lossy()) catch Mistake(mistake) {
      io.print_error("line {line_number}: {mistake.message}")
      has_failed = true
    }
  }

  if has_failed { 1 } else { 0 }
}
