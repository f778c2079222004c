# Reviews

## 2027-01-06, at d8b26e7
No bug found. Everything below was done on the built program, on a terminal of 80 by 24.

### What I tried
- About 1,750 hints in random play across the puzzles, with 180 restarts. Each plan, set of ◆ cells,
  dead end and block sent elsewhere was checked against a separate solver, and all agreed.
- Every first placement in Eighty-One, up to rotating the box (138). Each had a hint within a second.
  Then about 1,600 random positions in the last three puzzles, with one to five blocks down.
- A search with a key held down, after a pause, across Ctrl-Z, and with another block picked.
- A saved game that's cut short, replaced, moved, deleted or reached through links, three copies at
  once, and 40 kills during play.
- Pasted text, odd keys, 1,800 keys at once, and terminals from 0 by 0 to 1000 by 300.

### For the owner to decide
README.md or NOTES.md allows each of these, but a player could be hurt. Keys are from a new game,
and ␣ is Space. Wait for the answer after each h.

1. **A hint can send a well-placed block away, and not say that time ran out.** Press
   `p N134aw␣ B444s␣ K23215 h`. After five seconds it says "K goes on the ◆ cells. Turn it with
   1 1 3". Press h again, and it says "It's there now, so set it down." The first answer reads just
   like one where K can't stay, so nothing tells the player to ask again. SPEC.md has a search admit
   that it ran out of time. Should this one? (A faster machine may settle it the first time.)
2. **Following two hints can lead to a dead end, and to "ran out of time".** Press `p L4d h` and
   `I2sd h`. Each hint says "It's there now, so set it down." Do so with `L␣ I␣`, and press h: the
   search runs out of time. Both blocks are where hints said, which the ticket promises is safe.
   NOTES.md counts only the newest hint, but nothing on the screen or the help page says that it
   cancels the one before.
3. **Some early dead ends in Eighty-One get no verdict.** The position in 2 still had none after 24
   presses of h, which is two minutes. Counting the box's corners, edges and faces, which NOTES.md
   leaves out, shows in 10 ms that it's hopeless. Time ran out in 5 of 290 random positions with two
   blocks down, and 24 of 263 with three. That count settles 23 of those 29, and the other six were
   answered by the fourth h. No other position that I drew ran out.
4. **A backup that's put back while the game runs is lost without a word.** Start a new game, copy a
   saved one over `game`, and press q. The new game replaces it, and it isn't set aside. README.md
   says to quit first only for wiping the game.
