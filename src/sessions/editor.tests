// Editing, recall, completion and pasting at a terminal.
import server/scenarios { start_command }
import ../main { with_tool }
import ./helpers { counted, paste, press, question, sevens, start_at_terminal, visible_text }

test "a command can be recalled and edited" with scenarios {
  with_tool(() => {
    app = start_at_terminal()
    press(app, "fill all 77\r", "77 doesn't fit in a pixel, which holds at most 15\nblitter>")
    press(app, "\u{1b}[A", "blitter> fill all 77")
    press(app, "\u{7f}\r", "filled 0,0,4,2\nblitter>")
    press(app, "fill all 1\u{3}show\r", "{sevens}blitter>")  // Ctrl-C drops the line.
    app.type_text("\u{4}")
    expect app.wait_for_exit(1s) == 0
  })
}

test "Ctrl-R finds an earlier command, and Enter runs it" with scenarios {
  with_tool(() => {
    app = start_at_terminal()
    press(app, "fill all 7\r", "fill all 7\nfilled 0,0,4,2\nblitter>")
    press(app, "\u{12}cou\r", "blitter> fill all count\nfilled 0,0,4,2\nblitter>")
    press(app, "show\r", "{counted}blitter>")
  })
}

test "Tab completes commands, operations and masks" with scenarios {
  with_tool(() => {
    app = start_at_terminal()
    press(app, "mask dot 1\r", "1 by 1 pixels\nblitter>")
    press(app, "b\tinv\t", "blitter> blit invert")
    press(app, "a\t1,0 d\t", "blitter> blit invert all 1,0 dot")
    press(app, "\r", "0  e\nblitter>")
  })
}

test "pasted lines run in order" with scenarios {
  with_tool(() => {
    app = start_at_terminal()
    press(app, paste(["fill all 7", "show"]), "{sevens}blitter>")
  })
}

test "lines that wait for a question keep their editing keys, and their place in the history"
    with scenarios {
  with_tool(() => {
    app = start_at_terminal()
    press(app, "blit invert all all\rfill a\t77\u{7f}\rshow\r", question)
    press(app, "n\r", "{sevens}blitter>")
    press(app, "\u{1b}[A\u{1b}[A", "blitter> fill all 7")
  })
}

test "a dumb terminal gets plain lines, and isn't offered Tab or Up" with scenarios {
  with_tool(() => {
    app = start_command("TERM=dumb", has_terminal: true)
    app.type_text("screen 1 1 1\rblit set all all\ry\rquit\r")
    expect app.wait_for_exit(1s) == 0
    expect visible_text(app).ends_with("0  #")
    expect not visible_text(app).contains("Tab")
  })
}
