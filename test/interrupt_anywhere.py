#!/usr/bin/env python3
"""Presses Ctrl-C at random points of random pastes, and compares what's left with piped runs."""
import random, signal, sys, time

sys.dont_write_bytecode = True
from pty_session import *
from state import state_after, state_at, with_markers

FRESH = ["mask m 1", "screen 512 256 32"]
COMMANDS = [
    "screen 400 300 24",
    "fill all noise",
    "fill 3,3,500,250 count",
    "mask m 600,400 circle",
    "mask m",
    "blit xor all 1,1",
    "blit invert all 0,-1 m",
    "blit invert all all\ny",
    "show",
]

# Through a clip, `blit invert all all` may not ask, so it's left out of these.
CLIPPED_COMMANDS = [command for command in COMMANDS if "\ny" not in command] + [
    "clip all minus 100,50,200,100 plus 150,0,9,300",
    "clip " + " plus ".join(f"{8 * i},{2 * i},4,130" for i in range(60)),
    "clip all" + "".join(f" minus {8 * i},{3 * i},5,130" for i in range(40)),
    "clip off",
    "fill exposed count",
]

# With the clip off, a repaint lists every exposed box.
DUMP_ALL = with_markers("show", "mask m", "clip", "clip off", "fill exposed 0")


def interrupt_a_paste(terminal, rng, commands):
    lines = rng.choices(commands, k=rng.randint(1, 4))

    # The terminal can't hold the last dump, so the fill is still to come at the first Ctrl-C.
    keys = paste(*FRESH, *lines, "show", "fill all 7")
    press(terminal, keys, "bits each")
    read_on(terminal, rng.choice([0, rng.randrange(600_000)]))
    for _ in range(rng.choice([1, 2, 3, 300])):
        time.sleep(rng.random() * rng.choice([0, 0.0002, 0.002]))
        press(terminal, CTRL_C)
    press(terminal, "", INTERRUPTED, PROMPT)

    # Some of the commands have run to their end, and the rest not at all. No press is left over to
    # cut the next dump short.
    state = state_at(terminal, DUMP_ALL)
    beginnings = [FRESH + lines[:done] for done in range(len(lines) + 1)]
    assert any(state == state_after(beginning, DUMP_ALL) for beginning in beginnings), lines


def interrupt_behind_more_lines(terminal, rng):
    """The press may come before the paste begins, and wait behind more than a terminal holds."""
    press(terminal, paste(*FRESH), "bits each", PROMPT)
    comments = ["# a comment"] * rng.choice([0, 1000])
    press(terminal, paste(*comments, "show", "fill all 7"), rng.choice(["", "00000000"]))
    more_lines = "fill all 7\r" * rng.choice([0, 1, rng.randrange(4000)])
    press(terminal, more_lines + CTRL_C, INTERRUPTED, PROMPT)
    assert state_at(terminal, DUMP_ALL) == state_after(FRESH, DUMP_ALL)


signal.alarm(300)

# `timeout` passes on the Ctrl-C that it gets, so each press reaches the program twice.
for seed, parent in enumerate([[], ["timeout", "--foreground", "300"]]):
    rng = random.Random(seed)
    pid, terminal = start(*parent)
    for _ in range(25):
        interrupt_a_paste(terminal, rng, COMMANDS)
    for _ in range(15):
        interrupt_a_paste(terminal, rng, CLIPPED_COMMANDS)
    for _ in range(15):
        interrupt_behind_more_lines(terminal, rng)
    leave(pid, terminal)
