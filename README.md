# Raster Blitter Workbench

Try blits on an in-memory framebuffer. The workbench clips the rectangles, picks a copy direction that's safe when they overlap, applies one of the sixteen raster operations through an optional one-bit mask, and dumps the pixels that it reached.

    stet build
    tmp/main

```text
blitter> screen 8 3 4
8 by 3 pixels, 4 bits each
blitter> fill all count
filled 0,0,8,3
blitter> blit copy 0,0,6,2 1,1
copy 0,0,6,2 to 1,1,6,2: bottom to top, right to left
   1 2 3 4 5 6
1  0 1 2 3 4 5
2  8 9 a b c d
blitter> mask plus 010/111/010
a mask of 3 by 3 pixels
blitter> blit invert all 6,0 plus
invert 0,0,2,3 to 6,0,2,3 (clipped): bottom to top, right to left
   6 7
0  6 8
1  a 0
2  d 8
```

| Command | What it does |
|-|-|
| `screen WIDTH HEIGHT DEPTH` | Starts a new framebuffer of zeros, up to 16,384 pixels a side and 1 to 32 bits deep |
| `fill RECT VALUE`, `fill RECT PATTERN` | Fills a region, as in `fill 0,0,4,2 0xf` or `fill all checker` |
| `fill exposed VALUE`, `fill exposed PATTERN` | Repaints the boxes that the last blit listed as `exposed` |
| `mask NAME ROWS`, `mask NAME WIDTH,HEIGHT PATTERN` | Defines a mask, as in `mask disc 9,9 circle`. `mask NAME` dumps it |
| `clip RECT [plus\|minus RECT]...` | Sets the clip that fills and blits draw through. `clip` lists it, and `clip off` removes it |
| `blit OPERATION SOURCE DESTINATION [MASK]` | Blits. The mask's top left corner goes at the destination's |
| `show [RECT]` | Dumps a region, or the whole screen |
| `help`, `quit` | `help` also lists the operations and the patterns |

A rectangle is `X,Y,WIDTH,HEIGHT` or `all`, and may reach off the screen. A destination can be just `X,Y`, to take the source's size. Dumps are in hex, or in `.` and `#` at one bit.

When its input and output are both a terminal, Tab completes commands, operations, patterns, mask names, the words of `clip`, and `exposed` after `fill`. Up recalls a command to edit, and Ctrl-R searches for one. A blit that covers the whole screen asks first, and in a paste, a `y` or an `n` on the very next line answers. Ctrl-C stops a dump or a list of boxes, and the rest of a paste, and keeps the screen, the masks, the clip, the exposed boxes and the history.

You can also pipe in a script. A line that starts with `#` is a comment, and the line after a whole-screen blit answers its question with `y` or `n`. A mistake is reported with its line number, the script goes on, and the exit code is 1.

## Pasting
A paste that your terminal doesn't mark, or that you make while a command is at work, can't be told from typing. That gives it two limits:
- **Only whole lines that have already arrived when the question is asked count as the rest of a paste.** They run after your answer, unless the very next one is the answer. Whatever arrives later is taken as typed at the question, so on a link that stalls for over 0.1 s, wait for the prompt and use a terminal that marks pastes.
- **A Linux terminal may cut a line of over 4,094 bytes, unless the editor's prompt is waiting for it.** Such a line is refused as too long if it may have been cut, and that's always so on a terminal with no editor (TERM=dumb, or the output redirected). Don't shorten one with Backspace as it's pasted, since that hides the cut. Lines that are piped in, or pasted at a waiting prompt, have no limit.

## Drawing through a clip
A clip is the visible part of a window that lies under others. It starts from its first rectangle, adds or removes each further one from left to right, and keeps what's on the screen. Fills and blits then draw only inside it, until `clip off` or `screen` removes it. It doesn't move a pattern or a mask, or limit what a blit reads or what `show` shows.

This scrolls a window up by a row, while another covers its middle, and repaints what that exposed:

```text
blitter> screen 6 4 8
6 by 4 pixels, 8 bits each
blitter> fill all count
filled 0,0,6,4
blitter> clip all minus 2,1,2,2
a clip of 4 boxes
0,0,6,1
0,1,2,2
4,1,2,2
0,3,6,1
blitter> blit copy all 0,-1
copy 0,1,6,3 to 0,0,6,3 (clipped): top to bottom, left to right
box 0,1,6,1 to 0,0,6,1
box 0,2,2,2 to 0,1,2,2
box 4,2,2,2 to 4,1,2,2
exposed 2,0,2,1
   0  1  2  3  4  5
0  06 07 08 09 0a 0b
1  0c 0d 08 09 10 11
2  12 13 0e 0f 16 17
blitter> fill exposed 0xff
filled 2,0,2,1
```

- Every list of boxes is banded. Each row is cut into its longest runs, touching rows with the same runs form a band, and each run of a band is a box. Bands go top to bottom, and their boxes left to right.
- The summary line is the same as without the clip, so don't take the boxes' order from it.
- The `box` lines are in an order that a drawing layer can safely follow. Their bands go bottom to top if the destination is lower than the source. Independently, a band's boxes go right to left if the destination is to the right. A box can still overlap its own source, so copy its pixels in the summary's direction.
- An `exposed` box was drawn from outside the clip, so it holds another window's pixels and needs repainting. `invert`, `set`, `clear` and `noop` ignore their source, and list none.
- `fill exposed` fills the last blit's `exposed` boxes with what `fill all` would put there, or says `nothing is exposed`. The boxes last until `screen` or the next blit that isn't refused or skipped, so you can try one background and then another. Like any fill, it draws only inside the clip, which matters if you've changed that since the blit.
- The dump is the smallest rectangle that holds every pixel that was reached. A fill prints `filled` for each of its boxes.
- A blit asks first only if it still reaches every pixel of the screen through the clip.

## What's proved
These hold for every framebuffer, depth, pair of rectangles, mask, operation and clip. They start once a line has been read and parsed, and say nothing about what's printed. With no clip set, every pixel counts as inside the clip.

Drawing:
- A blit gives what reading its whole source from a snapshot would give, however the rectangles overlap. Each operation follows its truth table, bit by bit.
- A blit changes no pixel outside its clipped destination, and none whose mask bit is zero.
- The word-at-a-time path, which every blit uses, always finishes, and leaves exactly the same framebuffer as going a pixel at a time.
- A fill gives each pixel of its rectangle the value or the pattern that you asked for, and changes no other. A pattern, even `noise`, depends only on the depth, the rectangle's size and the pixel's place in it.
- Nothing reads or writes outside the framebuffer or a mask, whether it's a blit, a fill or a dump.

Clips:
- `clip` keeps just the pixels of the screen that its rectangles give, taken from left to right. `clip off` and `screen` remove the clip, and nothing else changes it.
- No fill or blit changes a pixel outside the clip, and each pixel inside it gets exactly what it would get without the clip.
- A blit's boxes hold each pixel that it reaches exactly once, and no other. No box reads a pixel that an earlier one wrote. A fill's boxes hold just the pixels that it reaches.
- A blit exposes just the pixels that it reaches from a source outside the clip, or none if its operation ignores the source.
- Those exposed pixels are remembered until `screen`, or the next blit that isn't refused or skipped. `fill exposed` gives those inside the clip the values that `fill all` would, and changes no other pixel.

The whole-screen question:
- A blit that reaches the whole screen through the clip asks once, unless the workbench has already noticed a Ctrl-C, and no other command asks. It's applied after a yes, and otherwise nothing changes. So no blit changes every pixel without a yes.
- `y` and `yes` mean yes, and nothing else does. In a script, the next line answers: `n`, `no` or a blank line means no, and anything else is no answer, including a line that was found to be too long.
- In a marked paste, the very next line answers if it's `y`, `yes`, `n` or `no`. Otherwise the question waits for the keyboard, and no later line of the paste answers it. Ctrl-C at the question drops the rest of the paste, and any other reply keeps it.

The session:
- `screen` gives a framebuffer of zeros, of the size and depth that you asked for. Only `screen`, `fill` and `blit` change the screen.
- Only defining a mask changes the masks, and it changes only the one that it names.
- A well-formed command is refused just when it lacks its framebuffer or its mask, its value doesn't fit a pixel, or its question gets no answer. A refused line doesn't change the screen, the masks, the clip or the exposed pixels.
- Ctrl-C during a dump or a list of boxes doesn't affect what the command changes. Once the workbench notices the press, the rest of a marked paste is dropped, and an answer in it doesn't count.

The rules about a paste are proved only for the lines of one entry, which the line editor took whole. That needs a terminal that marks pastes, and a prompt that's waiting. Any other paste arrives as typed keys, and what happens to those is only tested.

Start from `Workbench.run` in src/workbench.stet. Its claims rest on src/outcome.stet, src/blit.stet, src/pattern.stet and src/region.stet, which say what each command should do. Those about a blit's boxes are in src/plan.stet.

## What's only tested
- Turning a typed line into a command, which includes what `all` stands for, the operations' names (against X11's numbering) and a mask's bits.
- Everything that's printed, including which pixels a dump shows, the direction that a blit reports, and that `fill exposed` lists the boxes that the blit did.
- That a list of boxes is cut into bands and ordered just as described above, and how quickly it's worked out.
- The values of `noise`, which are pinned at 1, 4 and 32 bits, and how scattered they are at 1 and 32 bits.
- Reading lines, splitting a paste into them and running them in turn, the keys that answer the question at a terminal, line editing and completion.
- Keeping the keys that have arrived for their turn, choosing which of them go to the question, noticing that a line may have been cut, and how quickly a long one is read.
- Noticing Ctrl-C at any time after Enter, catching it so that it doesn't end the program, stopping a dump or a list promptly, and forgetting the presses before the next entry.

Random sessions, with clips and without, run through the real main, and their output is compared with that of a separate plain model (src/model.tests), which has every pattern but `noise`. So do random repaints, with other commands and clips since the scroll, and random pastes, marked or not, with each kind of reply to the question. The scripts in test/ run the built program at the largest size, on long scripts, through clips of 200 rectangles, setting clips of thousands, at a real terminal with its output redirected or not, with long lines pasted at the prompt and during a command, and with Ctrl-C pressed at random moments.

## What's checked at run time
The program's own indexes and arithmetic are proved safe, apart from the count of input lines. Libraries keep their own checks, and nothing is proved about running out of memory.
