#!/usr/bin/env python3
"""Presses Ctrl-C while the built program is at work, at a real pseudo-terminal."""
import os, signal, sys, time

sys.dont_write_bytecode = True
from pty_session import *

# These 200 stripes make 40,000 boxes, and the last ends at (1794, 1077).
STRIPES = "clip " + " plus ".join(f"{9 * i},{2 * i},4,680" for i in range(200))
STRIPES_LISTED = "a clip of 40000 boxes\r\n0,0,4,2"


def start_with_count(width=1920, height=1080, depth=32):
    pid, terminal = start()
    press(terminal, f"screen {width} {height} {depth}\r", "bits each", PROMPT)
    press(terminal, "fill all count\r", "filled", PROMPT)
    return pid, terminal


def start_with_stripes():
    pid, terminal = start_with_count()
    press(terminal, paste(STRIPES), STRIPES_LISTED, PROMPT)
    return pid, terminal


def interrupt(terminal):
    """The output has to stop soon. The shortest dump or list that's interrupted is 200 KB."""
    seen = press(terminal, CTRL_C, INTERRUPTED, PROMPT)
    assert len(seen) < 150_000, len(seen)


def expect_at_end_of_stripes(terminal, pixels):
    """These are the last pixel that's inside the stripes, and the one to its right."""
    press(terminal, "show 1794,1077,2,1\r", f"1077  {pixels}\r\n", PROMPT)


def it_stops_a_blits_dump_and_keeps_the_screen_the_masks_and_the_history():
    pid, terminal = start_with_count()
    press(terminal, "mask m 01/10\r", "2 by 2", PROMPT)
    press(terminal, "blit copy all 0,-16\r", "00007800")
    seen = press(terminal, CTRL_C * 3, INTERRUPTED, PROMPT)
    assert len(seen) < 200_000, len(seen)  # The whole dump is 18 MB.
    press(terminal, UP, "blit copy all 0,-16")
    press(terminal, CTRL_C + "show 0,0,2,1\r", "0  00007800 00007801\r\n", PROMPT)
    press(terminal, "show 1918,1063,2,2\r", "001fa3fe 001fa3ff", "001f337e 001f337f", PROMPT)
    press(terminal, "mask m\r", "0  . #\r\n1  # .\r\n", PROMPT)
    leave(pid, terminal)


def it_stops_the_other_dumps_and_drops_the_rest_of_a_paste():
    pid, terminal = start()
    press(terminal, paste("screen 1920 1080 32", "mask m 4000,4000 rows"), "a mask of", PROMPT)
    dumps = [("show", "00000000"), ("mask m", "# # #"), ("show 0,0,20,1080", "00000000")]
    for dump, pixels in dumps:
        press(terminal, paste(dump, "fill all 7"), pixels)
        interrupt(terminal)
        press(terminal, "show 0,0,1,1\r", "0  00000000\r\n", PROMPT)
    leave(pid, terminal)


def a_fill_that_has_begun_is_finished_and_says_so():
    pid, terminal = start()
    press(terminal, "screen 8192 8192 32\r", "bits each", PROMPT)
    press(terminal, "fill all count\r", "\r\n")
    wait_until_at_work(terminal)
    press(terminal, CTRL_C, "filled 0,0,8192,8192", INTERRUPTED, PROMPT)
    press(terminal, "show 8190,8191,2,1\r", "03fffffe 03ffffff", PROMPT)
    leave(pid, terminal, CTRL_D)


def it_drops_a_paste_that_is_still_scrolling_by_after_enter():
    pid, terminal = start_with_count(4, 2, 4)
    press(terminal, marked(ones(640, 480), "fill all 7", "show", ""), "fill all 7")
    press(terminal, "\r")
    for _ in range(100):  # This reads 100 KB a second.
        read_on(terminal, 1000)
        time.sleep(0.01)
    seen = press(terminal, CTRL_C, INTERRUPTED, PROMPT)
    seen += press(terminal, "show\r", "0  0 1 2 3\r\n1  4 5 6 7\r\n", PROMPT)
    assert b"^C" not in seen
    press(terminal, "mask m\r", "there's no mask named `m`", PROMPT)
    leave(pid, terminal)


def it_drops_a_paste_whose_enter_arrives_together_with_it():
    pid, terminal = start()
    press(terminal, "screen 1920 1080 32\r", "bits each", PROMPT)
    seen = press(terminal, paste("show", "fill all 7", "") + CTRL_C, INTERRUPTED, PROMPT)
    assert b"00000000" not in seen
    press(terminal, "show 0,0,1,1\r", "0  00000000\r\n", PROMPT)
    leave(pid, terminal)


def it_keeps_a_clipped_scroll_its_clip_and_what_it_exposed():
    pid, terminal = start_with_count()
    press(terminal, "cl\tall m\t100,100,400,300\r", "4 boxes", PROMPT)
    press(terminal, "blit copy all 0,-16\r", "exposed", "00007800")
    press(terminal, CTRL_C, INTERRUPTED, PROMPT)
    press(terminal, "show 99,100,2,1\r", "100  00036663 0002ee64\r\n", PROMPT)
    boxes = "0,0,1920,100\r\n0,100,100,300\r\n500,100,1420,300\r\n0,400,1920,680\r\n"
    press(terminal, "clip\r", "a clip of 4 boxes\r\n" + boxes, PROMPT)
    press(terminal, "fill e\t0\r", "filled 100,84,400,16\r\n", PROMPT)
    press(terminal, "show 99,99,2,1\r", "99  00035ee3 00000000\r\n", PROMPT)
    leave(pid, terminal)


def it_stops_a_list_of_boxes_and_what_follows_but_the_change_is_whole():
    for begin, command, listed, pixels in [
        (start_with_count, STRIPES, STRIPES_LISTED, "001f9482 001f9483"),
        (start_with_stripes, "clip", STRIPES_LISTED, "001f9482 001f9483"),
        (start_with_stripes, "fill all 5", "filled 0,0,4,2", "00000005 001f9483"),
        (start_with_stripes, "blit invert all all", "box 0,0,4,2 to", "ffe06b7d 001f9483"),
    ]:
        pid, terminal = begin()
        press(terminal, paste(command, "clip off"), listed)
        interrupt(terminal)
        expect_at_end_of_stripes(terminal, pixels)
        press(terminal, "clip\r", STRIPES_LISTED, PROMPT)
        leave(pid, terminal)


def exposed_boxes_are_remembered_and_repainted_even_if_they_are_not_listed():
    pid, terminal = start_with_stripes()
    press(terminal, "blit copy all 4,0\r", "\nexposed ")
    interrupt(terminal)
    press(terminal, paste("fill exposed 6", "fill all 7"), "\nfilled ")
    interrupt(terminal)
    expect_at_end_of_stripes(terminal, "00000006 001f9483")
    leave(pid, terminal)


def other_signals_still_end_the_program_even_if_nobody_reads_the_dump():
    for ending in [signal.SIGHUP, signal.SIGTERM]:
        for keys, shown in [("", ""), ("show\r", "00000000")]:
            pid, terminal = start()
            press(terminal, paste("screen 1920 1080 32", "show"), "00000000")
            press(terminal, CTRL_C, INTERRUPTED, PROMPT)
            press(terminal, keys, shown)
            os.kill(pid, ending)
            assert exit_code(pid) == -ending


def without_the_editor_it_ends_the_program():
    lines = "screen 1920 1080 32\nshow\n"
    with open("script", "w") as script:
        script.write(lines)
    for launch, is_typed in [
        ('exec "$0" < script', False),
        ('exec "$0" < <(cat script)', False),
        ('TERM=dumb exec "$0"', True),
        ('exec "$0" > >(cat)', True),
    ]:
        pid, terminal = spawn_in_shell(launch)
        press(terminal, lines if is_typed else "", "00000000")
        press(terminal, CTRL_C)
        assert exit_code(pid) == -signal.SIGINT, launch


signal.alarm(300)

it_stops_a_blits_dump_and_keeps_the_screen_the_masks_and_the_history()
it_stops_the_other_dumps_and_drops_the_rest_of_a_paste()
a_fill_that_has_begun_is_finished_and_says_so()
it_drops_a_paste_that_is_still_scrolling_by_after_enter()
it_drops_a_paste_whose_enter_arrives_together_with_it()
it_keeps_a_clipped_scroll_its_clip_and_what_it_exposed()
it_stops_a_list_of_boxes_and_what_follows_but_the_change_is_whole()
exposed_boxes_are_remembered_and_repainted_even_if_they_are_not_listed()
other_signals_still_end_the_program_even_if_nobody_reads_the_dump()
without_the_editor_it_ends_the_program()
