# Reviews

The bugs and the slow clips below have since been fixed, and NOTES.md has the answers to the other questions.

## 2027-01-07, at e6f8782

I ran 4,000 random scripts of 80 commands against a model of my own, at every depth, with masks, clips, repaints and coordinates at their limits. Every pixel, list of boxes and exit code agreed. I also tried odd numbers and bytes, CRLF, a script cut short or replaced while it ran, the program piped into itself, the largest screens and masks, and clips of up to 40,000 rectangles. At a real terminal I tried pastes, typing ahead, recall, Tab, Ctrl-C, Ctrl-Z and redirected output. I found nothing wrong with the drawing. The three bugs are all about pasting at a terminal.

### Bugs
1. **A paste made while a command is at work loses its lines after a whole-screen blit.** In the line editor, enter `screen 16384 16384 32` and `fill all count`. While the fill is at work, paste these lines, with a newline at the end, and then answer `n` and type `show`:

       screen 4 2 4
       blit invert all all

       fill all 7
       show

   - Right: rows of `7 7 7 7`. NOTES.md says "After any other line, even a blank one, or none, the question waits for the keyboard, and then the rest of the paste runs." That's what the same paste does at an idle prompt.
   - Seen: `skipped`, and then the prompt. The pasted `fill all 7` and `show` never run and nothing says so, and the typed `show` gives rows of `0 0 0 0`.
   - Without the blank line, the two commands land in the answer, as `[y/N] fill all 7show`. My `n` is refused with `Type y or n.` until I erase them, and they never run.
   - This was in tmux, which marks pastes (`paste-buffer -p`). It also happens during the dump of `blit copy all 0,-16` at 1920 by 1080, and at an idle prompt if the paste isn't marked (`paste-buffer`).

2. **A pasted line of over 4,095 bytes can be cut short, and what's left runs with no warning.** Paste `mask m ROWS` with 100 rows of 46 ones, as printed by `python3 -c "print('mask m ' + '/'.join(['1' * 46] * 100))"`, while a command is at work as above.
   - Right: `a mask of 46 by 100 pixels`, or else a mistake. A mask's sides may go up to 16,384.
   - Seen: `a mask of 46 by 87 pixels`. It's the same at any time on a terminal without the editor (TERM=dumb, or the output redirected), and the exit code is 0.
   - Other widths are usually refused, for the wrong reason: a valid 64 by 64 mask gets `a mask's rows are 0s and 1s of one length`. Piped scripts aren't affected.

3. **A long line that's pasted without marks takes over a minute.** At the editor's prompt, send `mask m ROWS` with 200 rows of 200 ones (40 KB) as plain keys, as a terminal that doesn't mark pastes does.
   - Right: about as fast as the same paste with marks, which takes 0.03 s.
   - Seen: the right mask, after 66 s. A mask of 100 by 100 takes 4 s, so four times the text takes about 16 times as long.

### For the owner to decide
- **Should `fill exposed` say when a changed clip hides some of its boxes?** It fills and lists only the rest, so stale pixels can stay with no word about them. Whether it should obey that clip at all is the open question in NOTES.md.
- **Is a clip of thousands of rectangles fast enough?** 200 rectangles are well within the promised second. A round window of 16,384 one-row rectangles takes 6 s to set, against 0.3 s for 4,096, and Ctrl-C lets a command finish its change.

## 2027-01-07, at c6de955

This second review looked where the first didn't. At a terminal I tried Ctrl-C at each stage of a paste, slow output, pastes of up to 16 MB or with pauses, tabs, CRLF and Latin-1, Ctrl-R, Alt-Enter, resizing, windows of 0 to 65,535 columns, signals, and a closed terminal. With scripts I tried a full disk, closed, non-blocking and socket streams, a byte-order mark, two million lines, and clips with millions of boxes. I read the drawing code and found nothing wrong, but didn't repeat the comparison with a model. I found one bug. The three above are still open, since no code has changed.

### Bugs
1. **Ctrl-C is ignored while a long paste scrolls by after Enter, and the whole paste then runs.** In the line editor, enter `screen 4 2 4` and `fill all count`. Paste what this prints, with marks, and wait until the editor shows it:

       python3 -c "print('mask m ' + '/'.join(['1' * 640] * 480) + '\nfill all 7\nshow')"

   Press Enter, which prints the paste again, and press Ctrl-C while that's scrolling by. I used a pseudo-terminal that's read at 100 KB a second, like a slow link, where the scrolling lasts 3 s. I pressed after 1 s, and in another run after 2 s.
   - Right: `interrupted`, with the screen still `0 1 2 3` and `4 5 6 7`. README.md says that Ctrl-C stops "the rest of a paste", and none of it had run. A press before Enter drops the paste, and a press during its commands drops the rest.
   - Seen: no `interrupted`. The mask is defined, `fill all 7` overwrites the screen, and `show` gives rows of `7 7 7 7`. Only then does `^C` appear, at the next prompt.
   - It happens in a local tmux too, for a shorter time. With 100,000 lines of `fill 0,0,1,1 1` and then `fill all 7`, a press 0.2 s after Enter is ignored, and one after 0.5 s stops the paste.
   - A short paste is affected only if the two keys arrive together. Then `show` and `fill all 7` at 1920 by 1080 print the whole 18 MB dump, and fill the screen.

### For the owner to decide
- **Far fewer rectangles than the first review's 16,384 can make a clip slow.** On `screen 16384 16384 1`, I set `'clip ' + ' plus '.join(f'{8*i},{2*i},4,9000' for i in range(N))`. It takes 0.1 s for 200 stripes, 15 s for 1,000 and 133 s for 2,000, though listing the million boxes of the 1,000 again takes under 0.2 s. At 1920 by 1080, 960 such stripes, a pixel wide, take 7 s. I don't count it as a bug, since the promise is for 200, and 5,000 small scattered windows take only 1 s.
- **Should a script that was saved on Windows paste as it pipes?** tmux's `paste-buffer -p` turns each CRLF into two line ends, so a blank line comes between a whole-screen blit and its `y`, and the question waits for the keyboard. `paste-buffer -p -r` works. A pasted byte-order mark gets the first line refused, as ``unknown command `screen` `` with the mark unseen, and the rest runs on the old screen.
- **Should the question reach the terminal with `> log 2>&1`?** It goes only to the log, so the program waits with nothing shown. NOTES.md says that with the output redirected, "the question still shows on the terminal".
- **Should Ctrl-D count while a command is at work?** Pressed during `fill all count` on the largest screen, it's lost and the prompt comes back. A `quit` that's typed then does end the program.
