// The whole-screen question, as it's answered in a script, at the keyboard and in a paste.
import tasks
import server/scenarios { CommandResult }
import ../main { with_tool }
import ./helpers {
  counted, inverted, paste, piped, press, question, start_at_terminal, visible_text,
}

const one_pixel = "1 by 1 pixels, 1 bit each\n"
const unlit = "   0\n0  .\n"

test "a blit over the whole screen waits for a yes" with scenarios {
  blit = each("blit set all all", "blit set -2,-2,9,9 -2,-2")
  with_tool(() => {
    for answer in ["y", " YES "] {
      stdout = piped(["screen 1 1 1", blit, answer]).stdout
      expect stdout.starts_with("{one_pixel}{question}\nset 0,0,1,1 to 0,0,1,1")
      expect stdout.ends_with("0  #\n")
    }

    for answer in ["n", "No", ""] {
      expect piped(["screen 1 1 1", blit, answer, "show"])
        == CommandResult { stdout: "{one_pixel}{question}\nskipped\n{unlit}" }
    }
  })
}

test "a yes is good for one blit" with scenarios {
  with_tool(() => {
    stdout =
      piped(["screen 1 1 1", "blit set all all", "y", "blit clear all all", "n", "show"]).stdout
    expect stdout.ends_with("{question}\nskipped\n   0\n0  #\n")
  })
}

test "with no answer, the blit is skipped and no command is lost" with scenarios {
  with_tool(() => {
    expect piped(["screen 1 1 1", "blit set all all", "show", "blit set all all"])
      == CommandResult {
        exit_code: 1,
        stdout: "{one_pixel}{question}\n{unlit}{question}\n",
        stderr: """
          line 2: skipped, since the next line has to answer y or n
          line 4: skipped, since the next line has to answer y or n

          """,
      }
  })
}

test "at a terminal, only a yes lets a whole-screen blit through" with scenarios {
  with_tool(() => {
    app = start_at_terminal()
    for refusal in ["n\r", "\r", "\u{3}", "\u{4}"] {
      press(app, "blit set all all\r", question)
      press(app, refusal, "skipped\nblitter>")
      press(app, "show\r", "{counted}blitter>")
    }

    press(app, "blit invert all all\r", question)
    press(app, "y\r", "{inverted}blitter>")
  })
}

test "a pasted no answers the question" with scenarios {
  with_tool(() => {
    app = start_at_terminal()
    press(
      app,
      paste(["blit invert all all", "n", "show"]),
      "{question} n\nskipped\n{counted}blitter>",
    )
  })
}

test "each pasted blit gets its own answer" with scenarios {
  with_tool(() => {
    app = start_at_terminal()
    press(
      app,
      paste(["blit invert all all", " YES ", "blit clear all all", "no", "show"]),
      "{question} YES\ninvert 0,0,4,2 to 0,0,4,2: top to bottom, left to right\n{inverted}"
        + "{question} no\nskipped\n{inverted}blitter>",
    )
  })
}

test "a pasted answer counts again when its paste is recalled" with scenarios {
  applied = "{question} y\ninvert 0,0,4,2 to 0,0,4,2: top to bottom, left to right\n"
  with_tool(() => {
    app = start_at_terminal()
    press(app, paste(["blit invert all all", "y"]), "{applied}{inverted}blitter>")
    press(app, "\u{1b}[A\r", "{applied}{counted}blitter>")
  })
}

test "a line that's joined on with Alt-Enter answers the question" with scenarios {
  keys = ["blit invert all all", "n", "show"].join("\u{1b}\r")
  with_tool(() => {
    app = start_at_terminal()
    press(app, "{keys}\r", "{question} n\nskipped\n{counted}blitter>")
  })
}

test "the question waits unless the very next pasted line answers it" with scenarios {
  with_tool(() => {
    app = start_at_terminal()
    press(app, paste(["blit invert all all", "", "y", "show"]), question)
    press(app, "n\r", "{question} n\nskipped\nunknown command `y`: try `help`\n{counted}blitter>")
    press(app, paste(["blit invert all all", ""]), question)
    press(app, "n\r", "{question} n\nskipped\nblitter>")
  })
}

test "an unfinished line waits for the prompt, unless it's next and begins an answer"
    with scenarios {
  (ahead, answer, next) =
    each(("sho", "", " sho"), ("\ry", "", " y"), ("y", " y", ""), ("Ye", " Ye", ""))
  with_tool(() => {
    app = start_at_terminal()
    press(app, "blit invert all all\r{ahead}", question + answer)
    press(app, "\u{15}n\r", "blitter>{next}")  // Ctrl-U empties the answer.
    expect visible_text(app).contains("{question} n\nskipped\n")
  })
}

test "half of a marked paste holds up the question, and no other line" with scenarios {
  with_tool(() => {
    app = start_at_terminal()
    press(app, "show\rblit invert all all\r\u{1b}[200~y", "{counted}blitter> blit invert all all")
    _ = tasks.sleep(10s)
    press(app, "es please\rfill all 7\u{1b}[201~\r", question)
    press(app, "n\r", "unknown command `yes`: try `help`\nfilled 0,0,4,2\nblitter>")
  })
}
