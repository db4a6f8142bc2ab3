#!/usr/bin/env python3
"""Checks that a clip of 200 rectangles adds less than a second to a command at 1920 by 1080."""
import subprocess, sys

sys.dont_write_bytecode = True
from piped import timed_run

# Tall stripes that each start and end on rows of their own make the most boxes.
CLIPS = [
    "clip " + " plus ".join(f"{9 * i},{2 * i},4,680" for i in range(200)),
    "clip all" + "".join(f" minus {9 * i + 1},{2 * (77 * i % 199) + 1},4,680" for i in range(199)),
]


def seconds(*lines):
    script = ["screen 1920 1080 32", "mask m 1920,1080 checker", *lines]
    return timed_run(script, stdout=subprocess.DEVNULL)[1]


for clip in CLIPS:
    setting = seconds(clip) - seconds()
    assert setting < 1, setting
    for command in ["clip", "fill all count", "blit copy all 0,-1", "blit xor all 5,1 m"]:
        added = seconds(clip, command) - setting - seconds(command)
        assert added < 1, (command, added)

    scroll = "blit copy all 4,0"
    repainting = seconds(clip, scroll, "fill exposed count") - seconds(clip, scroll)
    assert repainting < 1, repainting
