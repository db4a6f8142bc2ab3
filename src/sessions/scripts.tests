// Reading a piped script, and reporting its mistakes.
import server/scenarios { CommandResult, run_command }
import ../main { with_tool }
import ./helpers { piped, question }

test "a mistake is reported, and the next line still runs" with scenarios {
  with_tool(() => {
    expect piped(["fill 0,0,1,1 1", "screen 1 1 1", "fill all 2", "show"]) == CommandResult {
      exit_code: 1,
      stdout: "1 by 1 pixels, 1 bit each\n   0\n0  .\n",
      stderr: """
        line 1: there's no framebuffer yet: try `screen 32 16 4`
        line 3: 2 doesn't fit in a pixel, which holds at most 1

        """,
    }
  })
}

test "a complaint doesn't pass on escape codes or bad bytes" with scenarios {
  with_tool(() => {
    result = run_command("", input: concat(["\u{1b}[31m", [0xff]]))
    expect result.stderr.starts_with("line 1: unknown command")
    expect not result.stderr.contains("\u{1b}")
  })
}

test "a script can have a byte-order mark, CRLF line ends and no end to its last line"
    with scenarios {
  lines = ["\u{feff}screen 2 1 4", "# note", "blit invert all all", "y", "bogus", "show"]
  dump = "   0 1\n0  f f\n"
  with_tool(() => {
    expect run_command("", input: lines.join("\r\n")) == CommandResult {
      exit_code: 1,
      stdout: "2 by 1 pixels, 4 bits each\n{question}\n"
        + "invert 0,0,2,1 to 0,0,2,1: top to bottom, left to right\n{dump}{dump}",
      stderr: "line 5: unknown command `bogus`: try `help`\n",
    }
  })
}
