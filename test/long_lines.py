#!/usr/bin/env python3
"""Pastes random long lines at a real pseudo-terminal, and compares the result with a piped run."""
import os, random, signal, subprocess, sys, time

sys.dont_write_bytecode = True
from pty_session import *

FRESH = ["screen 64 8 4", "mask m 1"]
MARKER = "nothing is left after clipping"
DUMP_ALL = ["show 0,0,0,0", "show", "mask m", "clip", "show 0,0,0,0"]


def any_line(rng, size):
    """Returns a line of exactly this many bytes, which would do something else if it were cut."""
    width, bits = rng.randint(8, 200), lambda count: "".join(rng.choices("01", k=count))
    rects = (f" plus {rng.randrange(64)},{rng.randrange(8)},1,1" for _ in range(size // 14 - 3))
    head, tail = rng.choice([
        ("mask m", "/".join(bits(width) for _ in range(size // (width + 1) - 1))),
        ("clip 0,0,1,1" + "".join(rects), "minus 0,0,1,8"),
        ("fill all", "15"),
        ("# " + "é漢" * (size // 5 - 2), "end"),
    ])
    return head + " " * (size - len((head + tail).encode())) + tail


def between_markers(output):
    return output.replace(b"\r\n", b"\n").split(MARKER.encode())[-2]


def state_after(lines):
    script = "\n".join(FRESH + lines + DUMP_ALL).encode()
    run = subprocess.run([os.environ["PROGRAM"]], input=script, capture_output=True, check=True)
    return between_markers(run.stdout)


def processor_seconds(pid):
    """A busy machine doesn't add much to these."""
    fields = open(f"/proc/{pid}/stat").read().rsplit(")")[-1].split()
    return (int(fields[11]) + int(fields[12])) / os.sysconf("SC_CLK_TCK")


def paste_at_the_prompt(pid, terminal, rng):
    """However it arrives, and whatever keys it follows, its time grows only with its size."""
    sizes = rng.choices([500, 5000, 40_000, 140_000], k=rng.randint(1, 3))
    lines = [any_line(rng, size) for size in sizes]
    keys = "".join(rng.choice(["", "", "\x1b[D", "x\x7f"]) + line + "\r" for line in lines)
    piece_size = rng.choice([len(keys), 4000, 1000])
    press(terminal, paste(*FRESH), "a mask of", PROMPT)
    before = processor_seconds(pid)
    for at in range(0, len(keys), piece_size):
        press(terminal, keys[at : at + piece_size])
        time.sleep(0.002)
    state = between_markers(press(terminal, paste(*DUMP_ALL), MARKER, MARKER, PROMPT))
    assert state == state_after(lines), [line[:20] for line in lines]
    assert processor_seconds(pid) - before < 1 + len(keys) / 200_000


signal.alarm(300)

rng = random.Random(0)
pid, terminal = start()
for _ in range(20):
    paste_at_the_prompt(pid, terminal, rng)
press(terminal, "quit\r")
assert exit_code(pid) == 0
