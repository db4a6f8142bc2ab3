// Ctrl-C around the whole-screen question. test/interrupt.py presses it while a command is at work.
import tasks
import server/scenarios
import ../main { with_tool }
import ./helpers {
  counted, inverted, paste, press, question, sevens, start_at_terminal, unmarked, visible_text,
}

test "Ctrl-C at the question drops the rest of the paste, and a no lets it run" with scenarios {
  (key, rows) = each(("\u{3}", counted), ("n\r", sevens))
  with_tool(() => {
    app = start_at_terminal()
    press(app, paste(["blit invert all all", "fill all 7"]), question)
    press(app, key, "blitter>")
    expect visible_text(app).contains("\nskipped\n")
    press(app, "show\r", "{rows}blitter>")
  })
}

test "Ctrl-C before the question skips the blit, whatever comes after it" with scenarios {
  with_tool(() => {
    app = start_at_terminal()
    app.type_text("blit invert all all\r")
    while not visible_text(app).ends_with("all all") { _ = tasks.sleep(1ms) }
    _ = tasks.sleep(50ms)  // The question comes after a pause of 100 ms.
    press(app, "\u{3}y\r", "unknown command `y`: try `help`\nblitter>")
    expect visible_text(app).contains("all all\nskipped\n\ninterrupted\n")
    press(app, "show\r", "{counted}blitter>")
  })
}

test "Ctrl-C right behind a yes keeps the blit, and drops its dump and the paste" with scenarios {
  lines = ["blit invert all all", "fill all 7"]
  keys = each(paste(lines), unmarked(lines))
  with_tool(() => {
    app = start_at_terminal()
    press(app, keys, question)
    press(app, "y\r\u{3}show\r", "left to right\n\ninterrupted\nblitter> show\n{inverted}blitter>")
  })
}
