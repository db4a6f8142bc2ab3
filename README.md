# Raster Blitter Workbench

Try blits on an in-memory framebuffer. The workbench clips the rectangles, picks a copy direction that's safe when they overlap, applies one of the sixteen raster operations through an optional one-bit mask, and dumps the pixels that it reached.

    stet build
    tmp/main

```text
blitter> screen 8 3 4
8 by 3 pixels, 4 bits each
blitter> fill all count
filled 0,0,8,3
blitter> blit copy 0,0,6,2 1,1
copy 0,0,6,2 to 1,1,6,2: bottom to top, right to left
   1 2 3 4 5 6
1  0 1 2 3 4 5
2  8 9 a b c d
blitter> mask plus 010/111/010
a mask of 3 by 3 pixels
blitter> blit invert all 6,0 plus
invert 0,0,2,3 to 6,0,2,3 (clipped): bottom to top, right to left
   6 7
0  6 8
1  a 0
2  d 8
```

| Command | What it does |
|-|-|
| `screen WIDTH HEIGHT DEPTH` | Starts a new framebuffer of zeros, up to 16,384 pixels a side and 1 to 32 bits deep |
| `fill RECT VALUE`, `fill RECT PATTERN` | Fills a region, as in `fill 0,0,4,2 0xf` or `fill all checker` |
| `mask NAME ROWS`, `mask NAME WIDTH,HEIGHT PATTERN` | Defines a mask, as in `mask disc 9,9 circle`. `mask NAME` dumps it |
| `blit OPERATION SOURCE DESTINATION [MASK]` | Blits. The mask's top left corner goes at the destination's |
| `show [RECT]` | Dumps a region, or the whole screen |
| `help`, `quit` | `help` also lists the operations and the patterns |

A rectangle is `X,Y,WIDTH,HEIGHT` or `all`, and may reach off the screen. A destination can be just `X,Y`, to take the source's size. Dumps are in hex, or in `.` and `#` at one bit.

Tab completes commands, operations, patterns and mask names. Up recalls a command to edit, and Ctrl-R searches for one. A blit that covers the whole screen asks first.

You can also pipe in a script. A line that starts with `#` is a comment, and the line after a whole-screen blit answers its question with `y` or `n`. A mistake is reported with its line number, the script goes on, and the exit code is 1.

## What's proved
These hold for every framebuffer, depth, pair of rectangles, mask and operation.
- A blit gives what reading the whole source from a snapshot would, however the rectangles overlap. Each operation follows its truth table, bit by bit.
- No pixel outside the clipped destination changes, and nor does one whose mask bit is zero.
- Nothing reads or writes outside the framebuffer or a mask, whether it's a blit, a fill or a dump.
- A blit always finishes.
- A fill gives each pixel of its rectangle the value or the pattern that was asked for, and changes no other.
- The word-at-a-time path, which the workbench uses, leaves exactly the same framebuffer as the pixel-at-a-time one.
- A blit that covers the whole screen is applied only if a question asked for that command came back as a yes. Reading the answer is only tested.
- A command that's refused leaves the framebuffer and the masks as they were.

The claims to start from are in src/blit.stet and src/workbench.stet.

## What's only tested
Turning a typed line into a blit, the operations' names (against X11's numbering), the values of `noise` and how scattered they are, the dumps and messages, line editing and completion. Blits are also compared with a separate snapshot model, and the scripts in test/ run the built program at the largest size and at a real terminal.
