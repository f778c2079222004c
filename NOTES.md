# Notes

## Rules that must always hold
1. Every puzzle can be finished with the slides and turns that I have.
2. A slide or a turn never bends a block or makes it into its four-dimensional mirror image.
3. Blocks that I've set down never overlap, stick out of the box or move by themselves. They come up
   only one at a time, when I lift one or take it back, unless I start again with r and answer y.
4. I win only when the box is full, and that puzzle is then solved for good.
5. Asking for a hint never moves, turns or sets down a block. Being asked whether to quit or start
   again, and going on, also leaves every block in every puzzle as it was.
6. A hint is true of the box as it is now. Its place is one that I can reach, and leads to a full
   box that keeps what I've set down. It says that something has to come out only if that's so.
7. Once a hint has shown me a place, and while I set blocks down only where the newest hint says,
   every hint shows me a place.
8. A search runs out of time only after five seconds with its puzzle open. If it then has no place
   to show, it says just that. If it sends my block elsewhere though it could stay, it admits that
   time ran out. That's about the block and the cells of the h that began the search.
9. I come back to the blocks just as they were last saved. That's a whole position that I really
   had, even after a kill or a power cut during a save, and it's never lost to a failed save, to a
   second copy, or because it couldn't be read. No key but Ctrl-C, or y at a question, throws away
   unsaved progress, which is a block set down or a puzzle solved.
10. Whatever the saved game holds, the program doesn't crash, and rules 1 to 8 still hold.
11. The folder that I start in never decides which game I get.

## Other rules
Playing:
- Every puzzle is open from the start.
- A block turns about its most central cell, and a turn is never refused. The block is nudged back
  inside the box, and if it's too long for that, it sticks out and can't be set down.
- A loose block passes through placed ones, so it needs no clear path to its place.
- Setting a block down picks the next loose one. A placed block has to be lifted before it can move.
- When q or r asks first, every key but y, n, Esc and Ctrl-C does nothing, even Y and Ctrl-Z.

The screen:
- The part of a block that sticks out is drawn outside the box and marked with `!`, and the picture
  zooms out if it needs the room.
- No two blocks' colors are close, and none is red. A cell where blocks overlap is white on red, and
  the status names the overlapped blocks in the order of their letters.
- A terminal that has only sixteen colors gets the nearest of its own, so some blocks share one, and
  their contrast is up to the terminal. With no colors, placed blocks are in reverse video.
- Behind a question, the whole screen is dimmed.
- "The box is full" is said only while the open box is full, even if every puzzle is solved.

Hints:
- A hint is for the block in hand, or for the next loose one if that's placed. It stays while blocks
  hover, and goes as soon as one is set down or lifted.
- Unless the block is found to be able to stay, the newest hint's plan is used again for as long as
  it still works, even after r or in a later sitting. That takes no search if the block overlaps,
  sticks out or is where the plan has it.
- h during a search adds no time, and makes the hint for the block that's now in hand. The search
  still prefers the block and the cells of the h that began it. The next h after its answer takes
  the new ones.
- The ◆ cells aren't shown while a search runs, even if an earlier hint had a place for the block.
- A search has five seconds from the h that starts or resumes it, and keys work meanwhile. It goes
  on behind the help page and either question, where its time counts. Time spent suspended by Ctrl-Z
  doesn't count.

Saving and ending:
- Keys don't wait for a save, except for those that end or suspend the program.
- q always writes the game, even if nothing has changed, and so it may ask if that fails.
- A failed save is also tried again as the program ends, but never on a timer.
- A copy that never saves still counts as running, so one that starts beside it is a second copy.
  A second copy goes on saying that another was running, even once that one has ended.
- A copy that can't make the lock file or take its locks acts as a second copy, but says just "Not
  saved", since it can't tell whether there's another.
- A saved game is damaged if its checksum is wrong, or if it has anything that play can't lead to,
  such as a loose block beyond the walls or a hint's plan that doesn't fill the box.
- The words about damage take the place of the advice until the first key. They're shown only if the
  game was set aside, so a second copy that finds a damaged one just starts a new game.
- A saved game that's a link, a folder or a pipe counts as one that can't be read.
- Quitting and --help exit with 0, having no terminal with 1, an unknown option with 2, and Ctrl-C
  with 130.
