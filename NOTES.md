# Notes

## Open questions
- If I pick another block and press h during a search, the hint is for that block, but the cells
  that count are still the first one's. So it may be sent elsewhere, though it could stay, with no
  word about time. I took it that rule 16 is only about the block of the h that began the search.
  The next h after the answer asks about the new one. Should the hint stay with the first block
  instead?

## Rules that must always hold
1. Every puzzle can be finished with the slides and turns that I have.
2. A slide or a turn never bends a block or makes it into its four-dimensional mirror image.
3. Blocks that I've set down never overlap, stick out of the box or move by themselves, and I win
   only when the box is full. They come up only one at a time, when I lift one or take it back,
   unless I start the puzzle again with r and answer y.
4. A hint is a place that I can reach, and it leads to a full box that keeps what I've set down.
5. I'm told that something has to come out only if that's true. A search that runs out of time with
   no place to show says just that.
6. The hint on the screen is about the box as it is now.
7. I'm told that a search ran out of time only after it has had five seconds with its puzzle open.
8. I come back to the blocks just as they were last saved, and no key but Ctrl-C, or y at a
   question, throws away unsaved progress. Progress is a block set down or a puzzle solved.
9. Being asked whether to quit or start again, and going on, leaves every block in every puzzle as
   it was.
10. Whatever the saved game holds, the program doesn't crash, and rules 1 to 7 still hold.
11. A saved game is never lost to a failed save, to a second copy, or because it couldn't be read.
12. After a kill or a power cut, even during a save, I get a whole position that I really had.
13. A puzzle is solved for good once its box has been full, and not before.
14. Asking for a hint never moves, turns or sets down a block.
15. Once a hint has shown me a place, and while I set blocks down only where the newest hint says,
    every hint shows me a place.
16. If my block could stay but is sent elsewhere, the hint admits that time ran out.
17. The folder that I start in never decides which game I get.

## Other rules
- A turn is never refused. The block is nudged back inside the box, and if it's too long for that,
  it sticks out and can't be set down.
- A block turns about its most central cell. The part that sticks out of the box is drawn outside
  it and marked with `!`, and the picture zooms out if it needs the room.
- A cell where blocks overlap is white on red, whichever blocks they are.
- A terminal that has only sixteen colors gets the nearest of its own, so some blocks share one, and
  their contrast is up to the terminal. Behind a question, the whole screen is dimmed.
- A loose block passes through placed ones, so it needs no clear path to its place.
- Setting a block down picks the next loose one. A placed block has to be lifted before it can move.
- A hint is for the block in hand, or for the next loose one if that's placed. It stays while blocks
  hover, and goes as soon as one is set down or lifted.
- If that block is on free cells when I press h, the hint is those cells, unless no full box has it
  there or five seconds don't find one. In the second case, h on the same cells searches further.
- Otherwise the newest hint's plan is used again for as long as it still works, even after r or in a
  later sitting. That takes no search if the block overlaps, sticks out or is where the plan has it.
- h during a search keeps the cells of the h that began it. The next h after its answer takes the
  new ones.
- The ◆ cells aren't shown while a search runs, even if an earlier hint had a place for the block.
- A search has five seconds from the h that starts or resumes it, and h while it runs adds nothing.
  Time spent suspended by Ctrl-Z doesn't count.
- Only the search finds dead ends. There's no count of corners, edges and faces, though a few dead
  ends in Eighty-One run out of time without one.
- Keys work while a search runs. It goes on behind the help page and either question, and its time
  counts.
- Every puzzle is open from the start.
- When q or r asks first, every key but y, n, Esc and Ctrl-C does nothing, even Y and Ctrl-Z.
- "The box is full" is said only while the open box is full, even if every puzzle is solved.
- Keys don't wait for a save, except for those that end or suspend the program.
- q always writes the game, even if nothing has changed, and so it may ask if that fails.
- A copy that never saves still counts as running, so one that starts beside it is a second copy.
- A second copy goes on saying that another was running, even once that one has ended.
- A failed save is tried again at the next change, at q and as the program ends, and not on a timer.
- A saved game is also damaged if its checksum is wrong, or if it has anything else that play can't
  lead to, such as a loose block beyond the walls or a hint's plan that doesn't fill the box.
- The words about damage take the place of the advice. They're shown only if the game was set
  aside, so a second copy that finds a damaged one just starts a new game that it never saves.
- A saved game that's a link, a folder or a pipe counts as one that can't be read.
- A copy that can't make the lock file or take its locks acts as a second copy, but says just "Not
  saved", since it can't tell whether there's another.
- Quitting exits with 0, Ctrl-C with 130, and having no terminal with 1.
