# Notes

## Open questions
None.

## Rules that must always hold
1. Every puzzle can be finished with the slides and turns that I have.
2. A slide or a turn never bends a block or makes it into its four-dimensional mirror image.
3. Blocks that I've set down never overlap, stick out of the box or move by themselves, and I win
   only when the box is full. They come up only one at a time, when I lift one or take it back.
4. A hint is a place that I can reach, and it leads to a full box that keeps what I've set down.
5. I'm told that something has to come out only if that's true. A search that runs out of time says
   just that.
6. The hint on the screen is about the box as it is now.
7. I'm told that a search ran out of time only after it has had five seconds with its puzzle open.
8. While any puzzle has a block set down, no key but Ctrl-C, or y at the question, ends the program.
9. Being asked whether to quit, and going on, leaves every block in every puzzle as it was.

## Other rules
- A turn is never refused. The block is nudged back inside the box, and if it's too long for that,
  it sticks out and can't be set down.
- A block turns about its most central cell. The part that sticks out of the box is drawn outside
  it and marked with `!`, and the picture zooms out if it needs the room.
- A loose block passes through placed ones, so it needs no clear path to its place.
- Setting a block down picks the next loose one. A placed block has to be lifted before it can move.
- A hint is for the block in hand, or for the next loose one if that's placed. It stays while blocks
  hover, and goes as soon as one is set down or lifted.
- The last plan that a hint found is used again for as long as it still works, with no new search.
- A search has five seconds from the h that starts or resumes it, and h while it runs adds nothing.
  Time spent suspended by Ctrl-Z doesn't count.
- Only the search finds dead ends. There's no count of corners, edges and faces, though a few dead
  ends in Eighty-One run out of time without one.
- Keys work while a search runs. It goes on behind the help page and the question about quitting,
  and its time counts.
- Every puzzle is open from the start, and each is kept as it was left until the program ends.
- When q asks first, every key but y, n, Esc and Ctrl-C does nothing, even Y and Ctrl-Z.
- Quitting exits with 0, Ctrl-C with 130, and having no terminal with 1.
