# Notes

## Open questions about the spec
- **What does "invert" invert?** Here it flips the destination and ignores the source's pixels, as in X11. `copy-inverted` writes the flipped source.
- **What if the two rectangles, or the mask, differ in size?** Here nothing is stretched or tiled. Their top left corners are lined up, and the blit covers only what they have in common.
- **When does a blit "cover the whole screen"?** Here it's when the destination is still the whole screen after clipping, whatever the mask's bits and the operation are. So scrolling everything by one row doesn't ask.
- **How large may a framebuffer be?** The spec gives no limit. Here a side is at most 16,384 pixels and a pixel at most 32 bits, so that a typo can't ask for more than 1 GiB.

## Rules that must always hold
1. A blit gives what I'd get by reading the whole source from a snapshot taken before it began, however the rectangles overlap.
2. No pixel outside the clipped destination changes.
3. No pixel whose mask bit is zero changes.
4. Nothing is read or written outside the framebuffer, wherever I put the rectangles.
5. The word-at-a-time path leaves exactly the framebuffer that going one pixel at a time would.
6. A blit over the whole screen happens only after I've said yes to it.
