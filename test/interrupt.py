#!/usr/bin/env python3
"""Presses Ctrl-C while the built program is at work, at a real pseudo-terminal."""
import os, signal, sys, time

sys.dont_write_bytecode = True
from pty_session import *

signal.alarm(300)

# Ctrl-C stops a blit's dump, and keeps the screen, the masks and the history.
pid, terminal = start()
press(terminal, "screen 1920 1080 32\r", "bits each", PROMPT)
press(terminal, "fill all count\r", "filled", PROMPT)
press(terminal, "mask m 01/10\r", "2 by 2", PROMPT)
press(terminal, "blit copy all 0,-16\r", "00007800")
seen = press(terminal, CTRL_C * 3, INTERRUPTED, PROMPT)
assert len(seen) < 200_000, len(seen)  # The whole dump is 18 MB.
press(terminal, UP, "blit copy all 0,-16")
press(terminal, CTRL_C + "show 0,0,2,1\r", "0  00007800 00007801\r\n", PROMPT)
press(terminal, "show 1918,1063,2,2\r", "001fa3fe 001fa3ff", "001f337e 001f337f", PROMPT)
press(terminal, "mask m\r", "0  . #\r\n1  # .\r\n", PROMPT)
leave(pid, terminal)

# It stops the other dumps too, and drops the rest of a paste.
pid, terminal = start()
press(terminal, paste("screen 1920 1080 32", "mask m 4000,4000 rows"), "a mask of", PROMPT)
for dump, pixels in [("show", "00000000"), ("mask m", "# # #"), ("show 0,0,20,1080", "00000000")]:
    press(terminal, paste(dump, "fill all 7"), pixels)
    seen = press(terminal, CTRL_C, INTERRUPTED, PROMPT)
    assert len(seen) < 150_000, len(seen)
    press(terminal, "show 0,0,1,1\r", "0  00000000\r\n", PROMPT)

# A fill that has begun is finished, and with no clip it still says so.
press(terminal, "screen 8192 8192 32\r", "bits each", PROMPT)
press(terminal, "fill all count\r", "\r\n")
wait_until_at_work(terminal)
press(terminal, CTRL_C, "filled 0,0,8192,8192", INTERRUPTED, PROMPT)
press(terminal, "show 8190,8191,2,1\r", "03fffffe 03ffffff", PROMPT)
leave(pid, terminal, CTRL_D)

# Ctrl-C while a paste scrolls by after Enter, at 100 KB a second, drops all of it.
pid, terminal = start()
press(terminal, "screen 4 2 4\r", "bits each", PROMPT)
press(terminal, "fill all count\r", "filled", PROMPT)
press(terminal, marked(ones(640, 480), "fill all 7", "show", ""), "fill all 7")
press(terminal, "\r")
for _ in range(100):
    read_on(terminal, 1000)
    time.sleep(0.01)
seen = press(terminal, CTRL_C, INTERRUPTED, PROMPT)
seen += press(terminal, "show\r", "0  0 1 2 3\r\n1  4 5 6 7\r\n", PROMPT)
assert b"^C" not in seen
press(terminal, "mask m\r", "there's no mask named `m`", PROMPT)

# So does one that arrives together with Enter.
press(terminal, "screen 1920 1080 32\r", "bits each", PROMPT)
seen = press(terminal, paste("show", "fill all 7", "") + CTRL_C, INTERRUPTED, PROMPT)
assert b"00000000" not in seen
press(terminal, "show 0,0,1,1\r", "0  00000000\r\n", PROMPT)
leave(pid, terminal)

# Ctrl-C in a clipped scroll's dump keeps the scroll and the clip.
pid, terminal = start()
press(terminal, "screen 1920 1080 32\r", "bits each", PROMPT)
press(terminal, "fill all count\r", "filled", PROMPT)
press(terminal, "cl\tall m\t100,100,400,300\r", "4 boxes", PROMPT)
press(terminal, "blit copy all 0,-16\r", "exposed", "00007800")
press(terminal, CTRL_C, INTERRUPTED, PROMPT)
press(terminal, "show 99,100,2,1\r", "100  00036663 0002ee64\r\n", PROMPT)
boxes = "0,0,1920,100\r\n0,100,100,300\r\n500,100,1420,300\r\n0,400,1920,680\r\n"
press(terminal, "clip\r", "a clip of 4 boxes\r\n" + boxes, PROMPT)

# It keeps what the scroll exposed, too.
press(terminal, "fill e\t0\r", "filled 100,84,400,16\r\n", PROMPT)
press(terminal, "show 99,99,2,1\r", "99  00035ee3 00000000\r\n", PROMPT)

# It stops each list of boxes, and what would follow it, but the command's change is whole. These
# 200 stripes make 40,000 boxes, and the last ends at (1794, 1077).
stripes = "clip " + " plus ".join(f"{9 * i},{2 * i},4,680" for i in range(200))
for command, listed, pixels in [
    (stripes, "a clip of 40000 boxes\r\n0,0,4,2", "001f9482 001f9483"),
    ("clip", "a clip of 40000 boxes\r\n0,0,4,2", "001f9482 001f9483"),
    ("fill all 5", "filled 0,0,4,2", "00000005 001f9483"),
    ("blit invert all all", "box 0,0,4,2 to", "fffffffa 001f9483"),
]:
    press(terminal, paste(command, "clip off"), listed)
    seen = press(terminal, CTRL_C, INTERRUPTED, PROMPT)
    assert len(seen) < 150_000, len(seen)  # The shortest of these lists is 550 KB.
    press(terminal, "show 1794,1077,2,1\r", f"1077  {pixels}\r\n", PROMPT)

press(terminal, "blit copy all 4,0\r", "\nexposed ")
seen = press(terminal, CTRL_C, INTERRUPTED, PROMPT)
assert len(seen) < 150_000, len(seen)

# The boxes that weren't listed are remembered, and a repaint fills those that it doesn't list.
press(terminal, paste("fill exposed 6", "fill all 7"), "\nfilled ")
seen = press(terminal, CTRL_C, INTERRUPTED, PROMPT)
assert len(seen) < 150_000, len(seen)
press(terminal, "show 1794,1077,2,1\r", "1077  00000006 001f9483\r\n", PROMPT)
leave(pid, terminal)

# A hang-up or a request to terminate still ends the program, even if nobody reads the dump.
for ending in [signal.SIGHUP, signal.SIGTERM]:
    for keys, shown in [("", ""), ("show\r", "00000000")]:
        pid, terminal = start()
        press(terminal, paste("screen 1920 1080 32", "show"), "00000000")
        press(terminal, CTRL_C, INTERRUPTED, PROMPT)
        press(terminal, keys, shown)
        os.kill(pid, ending)
        assert exit_code(pid) == -ending

# Without the editor, Ctrl-C still ends the program.
with open("script", "w") as script:
    script.write("screen 1920 1080 32\nshow\n")
for launch, is_typed in [
    ('exec "$0" < script', False),
    ('exec "$0" < <(cat script)', False),
    ('TERM=dumb exec "$0"', True),
    ('exec "$0" > >(cat)', True),
]:
    pid, terminal = spawn_in_shell(launch)
    press(terminal, "screen 1920 1080 32\nshow\n" if is_typed else "", "00000000")
    press(terminal, CTRL_C)
    assert exit_code(pid) == -signal.SIGINT, launch
