#!/usr/bin/env python3
"""Pastes long lines at a real pseudo-terminal, and compares random ones with a piped run."""
import os, random, signal, sys, time

sys.dont_write_bytecode = True
import piped
from pty_session import *
from state import *

FRESH = ["screen 64 8 4", "mask m 1"]
DUMP_ALL = with_markers("show", "mask m", "clip")
LIMIT = 4094
TOO_LONG = "the line is too long"
WITHOUT_EDITOR = ['TERM=dumb "$0"', 'set -o pipefail; "$0" | cat']


def is_refused(seen):
    return TOO_LONG.encode() in seen


def a_long_line_is_quick_and_can_be_recalled():
    pid, terminal = start()
    began = time.monotonic()
    press(terminal, unmarked(ones(200, 200)), "a mask of 200 by 200 pixels", PROMPT)
    assert time.monotonic() - began < 2, time.monotonic() - began
    press(terminal, UP + "\r", "a mask of 200 by 200 pixels", PROMPT)
    leave(pid, terminal)


def it_runs_whole_or_is_refused_and_at_a_prompt_it_always_runs():
    pid, terminal = start_busy()
    seen = press(terminal, unmarked(ones(46, 100), "show 0,0,1,1"), "0  00000000", PROMPT)
    if b"a mask of 46 by 100 pixels" not in seen:
        assert is_refused(seen), seen[-1000:]
        press(terminal, UP * 2 + "\r", TOO_LONG, PROMPT)  # Recalling it doesn't get it through.
        press(terminal, "mask m\r", "there's no mask named `m`", PROMPT)
    for keys in [unmarked(ones(46, 100)), paste(ones(46, 100), "")]:
        press(terminal, keys, "a mask of 46 by 100 pixels", PROMPT)
    leave(pid, terminal)


def the_terminal_also_cuts_it_while_the_program_is_suspended():
    pid, terminal = spawn_in_shell('"$0"; echo stopped; sleep 2; fg', options="-mc")
    press(terminal, "", PROMPT)
    press(terminal, CTRL_Z, "stopped")
    keys = unmarked(ones(46, 100), "mask k 01/10")
    seen = press(terminal, keys, "a mask of 2 by 2 pixels", PROMPT)
    assert is_refused(seen) or b"a mask of 46 by 100 pixels" in seen, seen[-1000:]
    press(terminal, unmarked(ones(46, 100)), "a mask of 46 by 100 pixels", PROMPT)
    leave(pid, terminal)


def a_terminal_with_no_editor_always_cuts_it_and_a_pipe_never_does():
    masks = [ones(46, 100), ones(64, 64), "mask k 01/10"]
    for launch in WITHOUT_EDITOR:
        pid, terminal = spawn_in_shell(launch)
        seen = press(terminal, unmarked(*masks), "a mask of 2 by 2 pixels")
        assert seen.count(b"a mask of") == 1, seen[-1000:]
        assert f"line 1: {TOO_LONG}".encode() in seen and f"line 2: {TOO_LONG}".encode() in seen
        leave(pid, terminal, expected_code=1)

    sizes = ["46 by 100", "64 by 64", "2 by 2"]
    assert piped.run(masks).decode() == "".join(f"a mask of {size} pixels\n" for size in sizes)


def any_line(rng, size):
    """Returns a line of exactly this many bytes, which would do something else if it were cut."""
    width, bits = rng.randint(8, 200), lambda count: "".join(rng.choices("01", k=count))
    rects = (f" plus {rng.randrange(64)},{rng.randrange(8)},1,1" for _ in range(size // 14 - 3))
    head, tail = rng.choice([
        ("mask m", "/".join(bits(width) for _ in range(size // (width + 1) - 1))),
        ("clip 0,0,1,1" + "".join(rects), "minus 0,0,1,8"),
        ("fill all", "15"),
        ("# " + "é漢" * (size // 5 - 2), "end"),
    ])
    return head + " " * (size - len((head + tail).encode())) + tail


def processor_seconds(pid):
    """A busy machine doesn't add much to these."""
    fields = open(f"/proc/{pid}/stat").read().rsplit(")")[-1].split()
    return (int(fields[11]) + int(fields[12])) / os.sysconf("SC_CLK_TCK")


def paste_at_the_prompt(pid, terminal, rng):
    """However it arrives, and whatever keys it follows, its time grows only with its size."""
    sizes = rng.choices([500, 5000, 40_000, 140_000], k=rng.randint(1, 3))
    lines = [any_line(rng, size) for size in sizes]
    keys = "".join(rng.choice(["", "", "\x1b[D", "x\x7f"]) + line + "\r" for line in lines)
    piece_size = rng.choice([len(keys), 4000, 1000])
    press(terminal, paste(*FRESH), "a mask of", PROMPT)
    before = processor_seconds(pid)
    for at in range(0, len(keys), piece_size):
        press(terminal, keys[at : at + piece_size])
        time.sleep(0.002)
    state = state_at(terminal, DUMP_ALL)
    assert state == state_after(FRESH + lines, DUMP_ALL), [line[:20] for line in lines]
    assert processor_seconds(pid) - before < 1 + len(keys) / 200_000


def any_size(rng):
    return rng.choice([500, rng.randint(LIMIT - 2, LIMIT + 3), rng.randint(LIMIT, 3 * LIMIT), 40_000])


def paste_during_a_command(terminal, rng):
    """A line runs whole or is refused, and the lines around it run either way."""
    before, line = rng.choice([[], [], [""], ["fill all 3"]]), any_line(rng, any_size(rng))
    after = rng.choice([[], ["fill 1,1,1,1 9"]])
    lines = before + [line] + after
    keys = rng.choice([unmarked(*lines), unmarked(*lines), paste(*lines, ""), paste(*lines)])

    # The dump waits for the terminal to be read, so it ends at any point of the paste.
    press(terminal, paste("screen 256 128 32", "show", *FRESH), "00000000")
    at = rng.choice([len(keys), len(keys) - 1, rng.randrange(len(keys))])
    seen = press(terminal, keys[:at], PROMPT) + press(terminal, keys[at:])
    seen += press(terminal, paste(*DUMP_ALL), MARKER, MARKER, PROMPT)
    if is_refused(seen):
        assert max(map(len, keys.encode().split(b"\r"))) > LIMIT
        lines = before + after
    assert between_markers(seen) == state_after(FRESH + lines, DUMP_ALL), line[:20]


def paste_without_the_editor(launch, rng):
    """Just the lines that are over the limit are refused, and one of those never answers."""
    pid, terminal = spawn_in_shell(f"stty -echo; echo ready; {launch}")
    press(terminal, "", "ready")  # An echo could land in the middle of a dump.
    seen = press(terminal, unmarked("\ufeff#" + " " * LIMIT, *FRESH), "a mask of")
    assert is_refused(seen)

    lines = []
    for _ in range(30):
        line = any_line(rng, any_size(rng))
        seen = press(terminal, unmarked(line, *DUMP_ALL), MARKER, MARKER)
        assert is_refused(seen) == (len(line.encode()) > LIMIT)
        lines += [] if is_refused(seen) else [line]
        assert between_markers(seen) == state_after(FRESH + lines, DUMP_ALL), line[:20]

    keys = unmarked("clip off", "fill all 0", "blit set all all", "y" + " " * LIMIT + "et", "show")
    press(terminal, keys, "skipped", TOO_LONG, "7  0 0 0")
    leave(pid, terminal, expected_code=1)


signal.alarm(300)

a_long_line_is_quick_and_can_be_recalled()
it_runs_whole_or_is_refused_and_at_a_prompt_it_always_runs()
the_terminal_also_cuts_it_while_the_program_is_suspended()
a_terminal_with_no_editor_always_cuts_it_and_a_pipe_never_does()

rng = random.Random(0)
pid, terminal = start()
for _ in range(20):
    paste_at_the_prompt(pid, terminal, rng)
for _ in range(50):
    paste_during_a_command(terminal, rng)
leave(pid, terminal)

for launch in WITHOUT_EDITOR:
    paste_without_the_editor(launch, rng)
