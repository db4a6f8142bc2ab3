// These tests run the real main on a simulated machine.
import sim
import tasks
import server/scenarios { CommandResult, HostProcess, becomes_true, run_command, start_command }
import ./sessions/helpers {
  question, pick, piped, on_counted_screen, holed, holed_boxes, visible_text, press,
  start_at_terminal, counted, sevens, inverted, paste, unmarked,
}

pub fn with_tool(scene: fn()) { scenarios.run(main, autostart: false, scene) }

const one_pixel = "1 by 1 pixels, 1 bit each\n"
const unlit = "   0\n0  .\n"

test "a blit over the whole screen waits for a yes" with scenarios {
  blit = each("blit set all all", "blit set -2,-2,9,9 -2,-2")
  with_tool(() => {
    for answer in ["y", " YES "] {
      stdout = piped(["screen 1 1 1", blit, answer]).stdout
      expect stdout.starts_with("{one_pixel}{question}\nset 0,0,1,1 to 0,0,1,1")
      expect stdout.ends_with("0  #\n")
    }

    for answer in ["n", "No", ""] {
      expect piped(["screen 1 1 1", blit, answer, "show"])
        == CommandResult { stdout: "{one_pixel}{question}\nskipped\n{unlit}" }
    }
  })
}

test "a yes is good for one blit" with scenarios {
  with_tool(() => {
    stdout =
      piped(["screen 1 1 1", "blit set all all", "y", "blit clear all all", "n", "show"]).stdout
    expect stdout.ends_with("{question}\nskipped\n   0\n0  #\n")
  })
}

test "with no answer, the blit is skipped and no command is lost" with scenarios {
  with_tool(() => {
    expect piped(["screen 1 1 1", "blit set all all", "show", "blit set all all"])
      == CommandResult {
        exit_code: 1,
        stdout: "{one_pixel}{question}\n{unlit}{question}\n",
        stderr: """
          line 2: skipped, since the next line has to answer y or n
          line 4: skipped, since the next line has to answer y or n

          """,
      }
  })
}

test "it takes no arguments" with scenarios {
  with_tool(() => {
    expect run_command("extra").exit_code == 2
    expect run_command("--help").stdout.contains("raster operations")
  })
}

test "a command can be recalled and edited" with scenarios {
  with_tool(() => {
    app = start_at_terminal()
    press(app, "fill all 77\r", "77 doesn't fit in a pixel, which holds at most 15\nblitter>")
    press(app, "\u{1b}[A", "blitter> fill all 77")
    press(app, "\u{7f}\r", "filled 0,0,4,2\nblitter>")
    press(app, "fill all 1\u{3}show\r", "{sevens}blitter>")  // Ctrl-C drops the line.
    app.type_text("\u{4}")
    expect app.wait_for_exit(1s) == 0
  })
}

test "at a terminal, only a yes lets a whole-screen blit through" with scenarios {
  with_tool(() => {
    app = start_at_terminal()
    for refusal in ["n\r", "\r", "\u{3}", "\u{4}"] {
      press(app, "blit set all all\r", question)
      press(app, refusal, "skipped\nblitter>")
      press(app, "show\r", "{counted}blitter>")
    }

    press(app, "blit invert all all\r", question)
    press(app, "y\r", "{inverted}blitter>")
  })
}

test "Tab completes commands, operations and masks" with scenarios {
  with_tool(() => {
    app = start_at_terminal()
    press(app, "mask dot 1\r", "1 by 1 pixels\nblitter>")
    press(app, "b\tinv\t", "blitter> blit invert")
    press(app, "a\t1,0 d\t", "blitter> blit invert all 1,0 dot")
    press(app, "\r", "0  e\nblitter>")
  })
}

test "pasted lines run in order" with scenarios {
  with_tool(() => {
    app = start_at_terminal()
    press(app, paste(["fill all 7", "show"]), "{sevens}blitter>")
  })
}

test "Ctrl-R finds an earlier command, and Enter runs it" with scenarios {
  with_tool(() => {
    app = start_at_terminal()
    press(app, "fill all 7\r", "fill all 7\nfilled 0,0,4,2\nblitter>")
    press(app, "\u{12}cou\r", "blitter> fill all count\nfilled 0,0,4,2\nblitter>")
    press(app, "show\r", "{counted}blitter>")
  })
}

test "a pasted answer counts again when its paste is recalled" with scenarios {
  applied = "{question} y\ninvert 0,0,4,2 to 0,0,4,2: top to bottom, left to right\n"
  with_tool(() => {
    app = start_at_terminal()
    press(app, paste(["blit invert all all", "y"]), "{applied}{inverted}blitter>")
    press(app, "\u{1b}[A\r", "{applied}{counted}blitter>")
  })
}

test "a line that's joined on with Alt-Enter answers the question" with scenarios {
  keys = ["blit invert all all", "n", "show"].join("\u{1b}\r")
  with_tool(() => {
    app = start_at_terminal()
    press(app, "{keys}\r", "{question} n\nskipped\n{counted}blitter>")
  })
}

test "a pasted no answers the question" with scenarios {
  with_tool(() => {
    app = start_at_terminal()
    press(
      app,
      paste(["blit invert all all", "n", "show"]),
      "{question} n\nskipped\n{counted}blitter>",
    )
  })
}

test "each pasted blit gets its own answer" with scenarios {
  with_tool(() => {
    app = start_at_terminal()
    press(
      app,
      paste(["blit invert all all", " YES ", "blit clear all all", "no", "show"]),
      "{question} YES\ninvert 0,0,4,2 to 0,0,4,2: top to bottom, left to right\n{inverted}"
        + "{question} no\nskipped\n{inverted}blitter>",
    )
  })
}

test "the question waits unless the very next pasted line answers it" with scenarios {
  with_tool(() => {
    app = start_at_terminal()
    press(app, paste(["blit invert all all", "", "y", "show"]), question)
    press(app, "n\r", "{question} n\nskipped\nunknown command `y`: try `help`\n{counted}blitter>")
    press(app, paste(["blit invert all all", ""]), question)
    press(app, "n\r", "{question} n\nskipped\nblitter>")
  })
}

test "Ctrl-C at the question drops the rest of the paste, and a no lets it run" with scenarios {
  (key, rows) = each(("\u{3}", counted), ("n\r", sevens))
  with_tool(() => {
    app = start_at_terminal()
    press(app, paste(["blit invert all all", "fill all 7"]), question)
    press(app, key, "blitter>")
    expect visible_text(app).contains("\nskipped\n")
    press(app, "show\r", "{rows}blitter>")
  })
}

test "Ctrl-C before the question skips the blit, whatever comes after it" with scenarios {
  with_tool(() => {
    app = start_at_terminal()
    app.type_text("blit invert all all\r")
    while not visible_text(app).ends_with("all all") { _ = tasks.sleep(1ms) }
    _ = tasks.sleep(50ms)  // The question comes after a pause of 100 ms.
    press(app, "\u{3}y\r", "unknown command `y`: try `help`\nblitter>")
    expect visible_text(app).contains("all all\nskipped\n\ninterrupted\n")
    press(app, "show\r", "{counted}blitter>")
  })
}

test "Ctrl-C right behind a yes keeps the blit, and drops its dump and the paste" with scenarios {
  lines = ["blit invert all all", "fill all 7"]
  keys = each(paste(lines), unmarked(lines))
  with_tool(() => {
    app = start_at_terminal()
    press(app, keys, question)
    press(app, "y\r\u{3}show\r", "left to right\n\ninterrupted\nblitter> show\n{inverted}blitter>")
  })
}

test "lines that wait for a question keep their editing keys, and their place in the history"
    with scenarios {
  with_tool(() => {
    app = start_at_terminal()
    press(app, "blit invert all all\rfill a\t77\u{7f}\rshow\r", question)
    press(app, "n\r", "{sevens}blitter>")
    press(app, "\u{1b}[A\u{1b}[A", "blitter> fill all 7")
  })
}

test "an unfinished line waits for the prompt, unless it's next and begins an answer"
    with scenarios {
  (ahead, answer, next) =
    each(("sho", "", " sho"), ("\ry", "", " y"), ("y", " y", ""), ("Ye", " Ye", ""))
  with_tool(() => {
    app = start_at_terminal()
    press(app, "blit invert all all\r{ahead}", question + answer)
    press(app, "\u{15}n\r", "blitter>{next}")  // Ctrl-U empties the answer.
    expect visible_text(app).contains("{question} n\nskipped\n")
  })
}

test "half of a marked paste holds up the question, and no other line" with scenarios {
  with_tool(() => {
    app = start_at_terminal()
    press(app, "show\rblit invert all all\r\u{1b}[200~y", "{counted}blitter> blit invert all all")
    _ = tasks.sleep(10s)
    press(app, "es please\rfill all 7\u{1b}[201~\r", question)
    press(app, "n\r", "unknown command `yes`: try `help`\nfilled 0,0,4,2\nblitter>")
  })
}

test "a dumb terminal gets plain lines, and isn't offered Tab or Up" with scenarios {
  with_tool(() => {
    app = start_command("TERM=dumb", has_terminal: true)
    app.type_text("screen 1 1 1\rblit set all all\ry\rquit\r")
    expect app.wait_for_exit(1s) == 0
    expect visible_text(app).ends_with("0  #")
    expect not visible_text(app).contains("Tab")
  })
}
