# Reviews

## 2027-01-07, at e6f8782

I ran 4,000 random scripts of 80 commands against a model of my own, at every depth, with masks, clips, repaints and coordinates at their limits. Every pixel, list of boxes and exit code agreed. I also tried odd numbers and bytes, CRLF, a script cut short or replaced while it ran, the program piped into itself, the largest screens and masks, and clips of up to 40,000 rectangles. At a real terminal I tried pastes, typing ahead, recall, Tab, Ctrl-C, Ctrl-Z and redirected output. I found nothing wrong with the drawing. The three bugs are all about pasting at a terminal.

### Bugs
1. **A paste made while a command is at work loses its lines after a whole-screen blit.** In the line editor, enter `screen 16384 16384 32` and `fill all count`. While the fill is at work, paste these lines, with a newline at the end, and then answer `n` and type `show`:

       screen 4 2 4
       blit invert all all

       fill all 7
       show

   - Right: rows of `7 7 7 7`. NOTES.md says "After any other line, even a blank one, or none, the question waits for the keyboard, and then the rest of the paste runs." That's what the same paste does at an idle prompt.
   - Seen: `skipped`, and then the prompt. The pasted `fill all 7` and `show` never run and nothing says so, and the typed `show` gives rows of `0 0 0 0`.
   - Without the blank line, the two commands land in the answer, as `[y/N] fill all 7show`. My `n` is refused with `Type y or n.` until I erase them, and they never run.
   - This was in tmux, which marks pastes (`paste-buffer -p`). It also happens during the dump of `blit copy all 0,-16` at 1920 by 1080, and at an idle prompt if the paste isn't marked (`paste-buffer`).

2. **A pasted line of over 4,095 bytes can be cut short, and what's left runs with no warning.** Paste `mask m ROWS` with 100 rows of 46 ones, as printed by `python3 -c "print('mask m ' + '/'.join(['1' * 46] * 100))"`, while a command is at work as above.
   - Right: `a mask of 46 by 100 pixels`, or else a mistake. A mask's sides may go up to 16,384.
   - Seen: `a mask of 46 by 87 pixels`. It's the same at any time on a terminal without the editor (TERM=dumb, or the output redirected), and the exit code is 0.
   - Other widths are usually refused, for the wrong reason: a valid 64 by 64 mask gets `a mask's rows are 0s and 1s of one length`. Piped scripts aren't affected.

3. **A long line that's pasted without marks takes over a minute.** At the editor's prompt, send `mask m ROWS` with 200 rows of 200 ones (40 KB) as plain keys, as a terminal that doesn't mark pastes does.
   - Right: about as fast as the same paste with marks, which takes 0.03 s.
   - Seen: the right mask, after 66 s. A mask of 100 by 100 takes 4 s, so four times the text takes about 16 times as long.

### For the owner to decide
- **Should `fill exposed` say when a changed clip hides some of its boxes?** It fills and lists only the rest, so stale pixels can stay with no word about them. Whether it should obey that clip at all is the open question in NOTES.md.
- **Is a clip of thousands of rectangles fast enough?** 200 rectangles are well within the promised second. A round window of 16,384 one-row rectangles takes 6 s to set, against 0.3 s for 4,096, and Ctrl-C lets a command finish its change.
