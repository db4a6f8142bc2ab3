# Notes

## Open questions about the spec
None.

## Rules that must always hold
1. A blit gives what I'd get by reading the whole source from a snapshot taken before it began, however the rectangles overlap.
2. No pixel outside the clipped destination changes.
3. No pixel whose mask bit is zero changes.
4. Nothing is read or written outside the framebuffer, wherever I put the rectangles.
5. The word-at-a-time path leaves exactly the framebuffer that going one pixel at a time would.
6. A blit over the whole screen happens only after a yes that was typed or pasted for that very blit.
7. Only `screen`, `fill` and `blit` change the screen, only defining a mask changes the masks, only `clip` and `screen` change the clip, and only `blit` and `screen` change the remembered exposed boxes. A refused or skipped command changes none of them.
8. Ctrl-C never leaves a command half done: the screen, the masks, the clip and the remembered exposed boxes are either as they were before it, or as they'd be had it not been interrupted.
9. No fill or blit changes a pixel outside the clip, and each pixel inside it gets exactly what it would get without the clip.
10. The boxes that a blit lists hold each reached pixel exactly once, and none reads a pixel that an earlier one wrote.
11. `fill exposed` changes no pixel outside the boxes that the last blit exposed.
12. Each pixel that `fill exposed` fills gets the value that `fill all` would put there.
13. In the line editor, Ctrl-C at any time after Enter drops every pasted line that hasn't begun.
14. A line that I enter runs whole or is refused with a mistake. None is cut short, and none is dropped unless I interrupt or end the session.

## Other rules that a user would notice
- `invert` flips the destination and ignores the source's pixels. `copy-inverted` writes the flipped source.
- If the two rectangles, or the mask, differ in size, nothing is stretched or tiled. Their top left corners are lined up, and the blit covers only what they have in common.
- A blit covers the whole screen when it still reaches every pixel after clipping, and through any clip, whatever the mask's bits and the operation are. So scrolling everything by one row doesn't ask.
- A side of the framebuffer is at most 16,384 pixels, and a pixel at most 32 bits.
- Names complete with Tab, and not by themselves.
- The source clips a blit even if the operation ignores it, as `invert`, `set` and `clear` do. A source of `all` is then the easy choice.
- A blit goes backward (bottom to top, right to left) when its destination is lower than its source, or level with it and to the right, whether or not they overlap. A clip doesn't change that summary line, so its direction and its `(clipped)` say nothing about the clip.
- A blit or a fill that reaches no pixel says only that, and isn't a mistake. A value that's too large or a mask that doesn't exist is still refused, even through an empty clip or with nothing exposed.
- A blit dumps the smallest rectangle that holds every pixel that it reached, however large. A fill prints only the boxes that it filled.
- A mask's size shapes a blit's `box` and `exposed` lines, but its bits don't.
- `exposed` lines go top to bottom and left to right, whichever way the blit goes. `invert`, `set`, `clear` and `noop` list none.
- A blit with no clip set exposes nothing, so it leaves no boxes for `fill exposed`.
- If the clip now hides some of the exposed pixels, `fill exposed` fills and lists just the rest, banded afresh, and says nothing of the hidden ones, which are still remembered. If it hides them all, it says `nothing is left after clipping`.
- Any `clip` before there's a screen is a mistake, even `clip off`. After that, `clip off` is allowed with no clip set.
- A clip of the whole screen is still a clip, so a blit lists its box. An empty clip lets nothing be drawn.
- A pattern starts at its rectangle's corner, even if that's off the screen, and keeps the low bits of a value that's too large. A solid value that's too large is refused.
- `noise` gives the same values each time for a rectangle of the same width. A shallower pixel keeps their low bits.
- Coordinates and rectangle sides go up to 1,000,000,000. Coordinates can be as far negative.
- `screen` replaces the framebuffer without asking, and keeps the masks. Defining a mask again replaces it.
- A mask's name is any word in UTF-8 that doesn't have the replacement character, U+FFFD. A comment can have any bytes.
- At the whole-screen question, Enter, Ctrl-C and Ctrl-D mean no in the line editor, and Ctrl-C also drops the pasted lines that haven't run. In a script, a blank line means no. If the next line isn't an answer, the blit is skipped as a mistake and that line runs as a command.
- In the line editor, the pasted line right after a whole-screen blit answers its question if it's `y`, `yes`, `n` or `no`, in any case and with any spaces around it. The question is still shown, with that answer. After any other line, even a blank one, or none, the question waits for the keyboard, and then the rest of the paste runs.
- In the line editor, whole lines that have already arrived when the question is asked count as the rest of a paste, even if I typed them. Each is then shown at a prompt and recalled by itself, and its Tabs and editing keys work. An unfinished line waits for the prompt too, unless it's the only one waiting and could still become an answer.
- The line editor takes 64 bytes or more that arrive at once as a paste, and shows it or runs it once nothing more has come for 0.1 s.
- Up recalls a marked paste whole, with its answers, and they count again when I enter it. So do those in lines that I join with Alt-Enter.
- In the line editor, Ctrl-C during a command stops or skips its lists of boxes and its dump, drops the pasted lines that haven't run, and says `interrupted` on a line of its own. The command still finishes its change, and prints its one-line summary, such as `a clip of 4 boxes`. `fill exposed` and a fill through a clip have only their lists, so they may print nothing. More presses neither end the program nor affect a later command. Without the editor, Ctrl-C ends the program.
- Ctrl-C drops lines that I typed ahead as it does pasted ones, even a single line whose Enter arrived together with it. What I type after it is kept. If it comes before a whole-screen blit has asked, the blit is skipped, even if the paste has a yes.
- A terminal holds a Ctrl-C back behind about 4 KB of lines that were pasted during a command. That command's dump then runs to its end, but no other line begins.
- While a command is at work, Backspace only erases what I've typed ahead since that command began.
- Keys that have already arrived behind `quit` or Ctrl-D are dropped, and don't reach the shell.
- In the line editor, mistakes don't affect the exit code.
- There's no line editor while the output is redirected, as in `| tee log`, or on a terminal that can't move its cursor (TERM=dumb). Lines are then read like a script, and the question still shows on the terminal. If the mistakes are redirected too, as in `> log 2>&1`, the question goes with the output instead.
- In the line editor, a line that may have been cut shows `�cut�` at that place. Any line with that sign in it is refused as too long, so recalling it doesn't get it through. A line that's too long never answers a question.
- Ctrl-D needn't count while a command is at work.
- A paste is taken as the terminal sends it, so a byte-order mark or doubled line ends aren't repaired. Such a script can be piped.
- Nothing is saved, so history lasts for one session.
