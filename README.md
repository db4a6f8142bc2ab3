# Raster Blitter Workbench

This is a workbench for someone who's writing the drawing layer of a window system, and wants to try blits before trusting them. A blit combines one rectangle of a framebuffer with another, by one of the sixteen raster operations and through an optional one-bit mask.

You describe an in-memory framebuffer, fill it with test patterns and enter blits. For each blit, the workbench clips the rectangles, picks a copy direction that's safe when they overlap, applies the operation and dumps the pixels that it reached.

## Running it
Copy this into a shell at the top of the project. It builds the workbench, and pipes in a script that moves a block of pixels onto itself and then inverts a few through a mask.

```sh
stet build
tmp/main <<'END'
screen 8 3 4
fill all count
blit copy 0,0,6,2 1,1
mask plus 010/111/010
blit invert all 6,0 plus
END
```

The workbench prints this:

```text
8 by 3 pixels, 4 bits each
filled 0,0,8,3
copy 0,0,6,2 to 1,1,6,2: bottom to top, right to left
   1 2 3 4 5 6
1  0 1 2 3 4 5
2  8 9 a b c d
a mask of 3 by 3 pixels
invert 0,0,2,3 to 6,0,2,3 (clipped): bottom to top, right to left
   6 7
0  6 8
1  a 0
2  d 8
```

To type the commands yourself, run `tmp/main` with nothing piped in.

## Commands
| Command | What it does |
|-|-|
| `screen WIDTH HEIGHT DEPTH` | Starts a new framebuffer of zeros, up to 16,384 pixels a side and 1 to 32 bits deep |
| `fill RECT VALUE`, `fill RECT PATTERN` | Fills a region, as in `fill 0,0,4,2 0xf` or `fill all checker` |
| `fill exposed VALUE`, `fill exposed PATTERN` | Repaints the boxes that the last blit listed as `exposed` |
| `mask NAME ROWS`, `mask NAME WIDTH,HEIGHT PATTERN` | Defines a mask, as in `mask disc 9,9 circle`. `mask NAME` dumps it |
| `clip RECT [plus\|minus RECT]...` | Sets the clip that fills and blits draw through. `clip` lists it, and `clip off` removes it |
| `blit OPERATION SOURCE DESTINATION [MASK]` | Blits. The mask's top left corner goes at the destination's |
| `show [RECT]` | Dumps a region, or the whole screen |
| `help`, `quit` | `help` also lists the operations and the patterns |

A rectangle is `X,Y,WIDTH,HEIGHT` or `all`, and may reach off the screen. A destination can be just `X,Y`, to take the source's size. A blit dumps the smallest rectangle that holds every pixel that it reached. Dumps are in hex, or in `.` and `#` at one bit.

A blit asks first if it reaches every pixel of the screen, and no clip keeps it from any. Answer `y` or `yes` to apply it, and `n`, `no` or a blank line to skip it.

In a script, a line that starts with `#` is a comment, and the line after a whole-screen blit is its answer. A mistake is reported with its line number, the script goes on, and the exit code is 1.

## Drawing through a clip
A clip is the visible part of a window that lies under others. It starts from its first rectangle, adds or removes each further one from left to right, and keeps what's on the screen. Fills and blits then draw only inside it, until `clip off` or `screen` removes it. It doesn't move a pattern or a mask, or limit what a blit reads or what `show` shows.

This scrolls a window up by a row, while another covers its middle, and repaints what that exposed:

```text
blitter> screen 6 4 8
6 by 4 pixels, 8 bits each
blitter> fill all count
filled 0,0,6,4
blitter> clip all minus 2,1,2,2
a clip of 4 boxes
0,0,6,1
0,1,2,2
4,1,2,2
0,3,6,1
blitter> blit copy all 0,-1
copy 0,1,6,3 to 0,0,6,3 (clipped): top to bottom, left to right
box 0,1,6,1 to 0,0,6,1
box 0,2,2,2 to 0,1,2,2
box 4,2,2,2 to 4,1,2,2
exposed 2,0,2,1
   0  1  2  3  4  5
0  06 07 08 09 0a 0b
1  0c 0d 08 09 10 11
2  12 13 0e 0f 16 17
blitter> fill exposed 0xff
filled 2,0,2,1
```

- Every list of boxes is banded. Each row is cut into its longest runs, touching rows with the same runs form a band, and each run of a band is a box. Bands go top to bottom, and their boxes left to right.
- The summary line is the same as without the clip, so don't take the boxes' order from it.
- The `box` lines are in an order that a drawing layer can safely follow. Their bands go bottom to top if the destination is lower than the source. Independently, a band's boxes go right to left if the destination is to the right. A box can still overlap its own source, so copy its pixels in the summary's direction.
- An `exposed` box was drawn from outside the clip, so it holds another window's pixels and needs repainting. `invert`, `set`, `clear` and `noop` ignore their source, and list none. Nor does a blit with no clip set.
- `fill exposed` fills the last blit's `exposed` boxes with what `fill all` would put there, or says `nothing is exposed`. The boxes last until `screen` or the next blit that isn't refused or skipped, so you can try one background and then another. Like any fill, it draws only inside the clip, which matters if you've changed that since the blit.
- A fill prints `filled` for each of its boxes.

## At a terminal
You get a line editor when the input and the output are both a terminal, unless it's one that can't move its cursor (TERM=dumb).
- Tab completes commands, operations, patterns, mask names, the words of `clip`, and `exposed` after `fill`.
- Up recalls a command to edit, and Ctrl-R searches for one.
- Ctrl-C stops a dump or a list of boxes, and the rest of a paste. It keeps the screen, the masks, the clip, the exposed boxes and the history.
- In a paste, `y`, `yes`, `n` or `no` on the very next line answers the whole-screen question. After any other line, even a blank one, the question waits for the keyboard, and then the rest of the paste runs.

### The limits of pasting
A paste that your terminal doesn't mark, or that you make while a command is at work, can't be told from typing. That gives it two limits:
- **Only whole lines that have already arrived when the question is asked count as the rest of a paste.** They run after your answer, unless the very next one is the answer. Whatever arrives later is taken as typed at the question, so on a link that stalls for over 0.1 s, wait for the prompt and use a terminal that marks pastes.
- **A Linux terminal may cut a line of over 4,094 bytes, unless the editor's prompt is waiting for it.** Such a line is refused as too long if it may have been cut, and that's always so on a terminal with no editor (TERM=dumb, or the output redirected). Don't shorten one with Backspace as it's pasted, since that hides the cut. Lines that are piped in, or pasted at a waiting prompt, have no limit.

## What's proved
The compiler proves these rules for every framebuffer, depth, pair of rectangles, mask, operation and clip. They start once a line has been read and parsed, and say nothing about what's printed. With no clip set, every pixel counts as inside the clip.

### Drawing
- A blit gives what reading its whole source from a snapshot would give, however the rectangles overlap.
- Each operation follows its truth table, bit by bit.
- A blit changes no pixel outside its clipped destination, and none whose mask bit is zero.
- Every blit goes a word at a time. That always finishes, and leaves exactly the same framebuffer as going a pixel at a time.
- A fill gives each pixel of its rectangle the value or the pattern that you asked for, and changes no other.
- A pattern, even `noise`, depends only on the depth, the rectangle's size and the pixel's place in it.
- No blit, fill or dump reads or writes outside the framebuffer or a mask.

### Clips
- `clip` keeps just the pixels of the screen that its rectangles give, taken from left to right.
- `clip off` and `screen` remove the clip, and nothing but `clip` and `screen` changes it.
- No fill or blit changes a pixel outside the clip. Each pixel inside it gets exactly what it would get without the clip.
- A blit's boxes hold each pixel that it reaches exactly once, and no other. No box reads a pixel that an earlier one wrote.
- A fill's boxes hold just the pixels that it reaches.
- A blit exposes just the pixels that it reaches from a source outside the clip, or none if its operation ignores the source.
- The exposed pixels are remembered until `screen`, or the next blit that isn't refused or skipped.
- `fill exposed` gives those that are inside the clip the values that `fill all` would, and changes no other pixel.

### The whole-screen question
- A blit that reaches the whole screen through the clip asks once, unless the workbench has already noticed a Ctrl-C. No other command asks.
- Such a blit is applied after a yes, and otherwise nothing changes. So no blit changes every pixel without a yes.
- `y` and `yes` mean yes, and nothing else does.
- In a script, the next line answers. `n`, `no` and a blank line mean no. Any other line is no answer, and nor is one that was found to be too long.

### Marked pastes
These rules are proved only for a paste that the line editor took whole, as one entry. That needs a terminal that marks pastes, and a prompt that's waiting.
- The very next line answers the question if it's `y`, `yes`, `n` or `no`. Otherwise the question waits for the keyboard, and no later line of the paste answers it.
- Ctrl-C at the question drops the rest of the paste, and any other reply keeps it.
- Once the workbench notices a Ctrl-C at any other time, it drops the rest of the paste, and an answer in it doesn't count.

### The session
- `screen` gives a framebuffer of zeros, of the size and depth that you asked for.
- Only `screen`, `fill` and `blit` change the screen.
- Only defining a mask changes the masks, and it changes only the one that it names.
- A well-formed command is refused just when it lacks its framebuffer or its mask, its value doesn't fit a pixel, or its question gets no answer.
- A refused line doesn't change the screen, the masks, the clip or the exposed pixels.
- Ctrl-C during a dump or a list of boxes doesn't affect what the command changes.

The program's own indexes and arithmetic are also proved safe, apart from the count of input lines, which is checked as it runs. Libraries keep their own checks, and nothing is proved about running out of memory.

## What's only tested
- **Parsing is only tested.** That includes what `all` stands for, a mask's bits and the operations' names, which are checked against X11's numbering.
- **So is everything that's printed.** That includes which pixels a dump shows, the direction that a blit reports, how a list of boxes is banded and ordered, and that `fill exposed` lists the boxes that the blit did.
- **The values of `noise`** are pinned at 1, 4 and 32 bits. How scattered they are is measured at 1 and 32 bits.
- **Reading lines is only tested.** That covers editing and completion, splitting a paste into lines and running them in turn, and noticing that a line may have been cut.
- **So is what happens to typed keys,** including any paste that isn't one entry. Tests check that they're kept for their turn, which of them go to the question, and how they answer it.
- **So is catching Ctrl-C.** Tests check that it's noticed at any time after Enter, doesn't end the program, stops a dump or a list promptly, and is forgotten before the next entry.
- **Speed is only measured,** for large clips, long scripts and long lines.

The tests in src/sessions run the real main on a simulated machine. Random sessions, repaints and pastes there are compared with a separate plain model, src/model.tests, which has every pattern but `noise`.

The scripts in test/ run the built program. They try the largest screen, long scripts and clips of thousands of rectangles. At a real terminal, they also redirect its output, paste long lines and press Ctrl-C at random moments.

## Changing it
Run `stet prove --thorough` and then `stet test --thorough --scripts` to check all of the above. NOTES.md has the rules that must always hold, and the finer ones that this page leaves out.

- To follow a command, start from `Workbench.run` in src/workbench.stet. Its claims rest on src/outcome.stet, src/blit.stet, src/pattern.stet and src/region.stet, which say what each command should do. Those about a blit's boxes are in src/plan.stet.
- To follow a key from the terminal to a command, start from the top of src/user.stet. The whole-screen question and its claims are in src/question.stet.
