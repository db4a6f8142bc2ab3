# Notes

## Rules that must always hold
1. A blit gives what I'd get by reading the whole source from a snapshot taken before it began, however the rectangles overlap.
2. No pixel outside the clipped destination changes.
3. No pixel whose mask bit is zero changes.
4. Nothing is read or written outside the framebuffer, wherever I put the rectangles.
5. The word-at-a-time path leaves exactly the framebuffer that going one pixel at a time would.
6. A blit over the whole screen happens only after a yes that was typed or pasted for that very blit.
7. Only `screen`, `fill` and `blit` change the screen, only defining a mask changes the masks, only `clip` and `screen` change the clip, and only `blit` and `screen` change the remembered exposed boxes. A refused or skipped command changes none of them.
8. Ctrl-C never leaves a command half done: the screen, the masks, the clip and the remembered exposed boxes are either as they were before it, or as they'd be had it not been interrupted.
9. No fill or blit changes a pixel outside the clip, and each pixel inside it gets exactly what it would get without the clip.
10. The boxes that a blit lists hold each reached pixel exactly once, and none reads a pixel that an earlier one wrote.
11. `fill exposed` changes no pixel outside the boxes that the last blit exposed.
12. Each pixel that `fill exposed` fills gets the value that `fill all` would put there.
13. In the line editor, Ctrl-C at any time after Enter drops every pasted line that hasn't begun.
14. A line that I enter runs whole or is refused with a mistake. None is cut short, and none is dropped unless I interrupt or end the session. The one exception is a line that the terminal cuts and that I shorten with Backspace as it's pasted. That hides the cut, so what's left can run.

## Other rules that a user would notice
### Blits
- `invert` flips the destination, and `copy-inverted` writes the flipped source.
- Nothing is stretched or tiled. The top left corners of the two rectangles and any mask are lined up, and the blit covers only what they have in common. That includes the source even if the operation ignores it, so `all` is then the easy choice.
- A mask's size counts in what a blit reaches, but its bits don't. So they make no difference to the `box` and `exposed` lines, or to whether the blit asks first. The operation makes none to whether it asks, either.
- A blit goes backward (bottom to top, right to left) when its destination is lower than its source, or level with it and to the right, whether or not they overlap.
- A blit or a fill that reaches no pixel says only that, and isn't a mistake. A solid value that's too large or a mask that doesn't exist is refused, even through an empty clip or with nothing exposed.

### Fills, masks and screens
- A pattern starts at its rectangle's corner, even if that's off the screen, and keeps the low bits of a value that's too large.
- `noise` gives the same values each time for a rectangle of the same width.
- Coordinates and rectangle sides go up to 1,000,000,000. Coordinates can be as far negative.
- `screen` replaces the framebuffer without asking. Defining a mask again replaces it.
- A mask's name is any word in UTF-8 that doesn't have the replacement character, U+FFFD. A comment can have any bytes.

### Clips
- Any `clip` before there's a screen is a mistake, even `clip off`. After that, `clip off` is allowed with no clip set.
- A clip of the whole screen is still a clip, so a blit lists its box.
- If the clip now hides some of the exposed pixels, `fill exposed` lists just the rest, banded afresh, and says nothing of the hidden ones. If it hides them all, it says `nothing is left after clipping`.

### The whole-screen question
- An answer can be in any case, with any spaces around it. In the line editor, Enter, Ctrl-C and Ctrl-D also mean no, and an answer that was pasted is shown with its question.
- In a script, if the next line isn't an answer, the blit is skipped as a mistake and that line runs as a command.
- Up recalls a marked paste whole, with its answers, and they count again when I enter it. So do those in lines that I join with Alt-Enter.

### The line editor
- Names complete only when I press Tab. Nothing is saved, so history lasts for one session.
- Mistakes don't affect the exit code.
- Ctrl-C drops every line that was entered before it and hasn't begun, whether I typed it or pasted it, and keeps what I type after it. A whole-screen blit that hasn't asked yet is skipped, even if the paste has a yes. Away from the question, the workbench then says `interrupted` on a line of its own. More presses neither end the program nor affect a later command.
- A command that Ctrl-C interrupts stops or skips its lists of boxes and its dump, but still prints its one-line summary, such as `a clip of 4 boxes` or the `filled` of a fill with no clip. `fill exposed` and a fill through a clip have only their lists, so they may print nothing. A terminal holds a press back behind about 4 KB that was pasted during the command, and the dump then runs to its end.
- Lines that I type ahead, or paste without marks, are each shown at a prompt and recalled by themselves, and their Tabs and editing keys work. An unfinished one waits for the prompt if the question comes first, unless it's the only one waiting and could still become an answer. Any that have arrived behind `quit` or Ctrl-D are dropped, and don't reach the shell.
- While a command is at work, Backspace only erases what I've typed since that command began, and Ctrl-D may be lost.
- 64 bytes or more that arrive at once are taken as a paste, which is shown or run once nothing more has come for 0.1 s.
- A paste is taken as the terminal sends it, so a byte-order mark or doubled line ends aren't repaired. Such a script can be piped.
- A line that may have been cut shows `�cut�` at that place. Any line with that sign in it is refused as too long, so recalling it doesn't get it through.

### A terminal with no line editor
- Lines are read like a script, and Ctrl-C ends the program.
- The question shows on the terminal even if the output is redirected, as in `| tee log`. If the mistakes are redirected too, as in `> log 2>&1`, it goes with the output.
