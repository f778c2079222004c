# Reviews

## 2027-01-06, at d8b26e7
No bug found. Everything below was done on the built program, on a terminal of 80 by 24.

### What I tried
- About 1,750 hints in random play across the puzzles, with 180 restarts. Each plan, set of ◆ cells,
  dead end and block sent elsewhere was checked against a separate solver, and all agreed.
- Every first placement in Eighty-One, up to rotating the box (138). Each had a hint within a second.
  Then about 1,600 random positions in the last three puzzles, with one to five blocks down.
- A search with a key held down, after a pause, across Ctrl-Z, and with another block picked.
- A saved game that's cut short, replaced, moved, deleted or reached through links, three copies at
  once, and 40 kills during play.
- Pasted text, odd keys, 1,800 keys at once, and terminals from 0 by 0 to 1000 by 300.

### For the owner to decide
README.md or NOTES.md allows each of these, but a player could be hurt. Keys are from a new game,
and ␣ is Space. Wait for the answer after each h.

1. **A hint can send a well-placed block away, and not say that time ran out.** Press
   `p N134aw␣ B444s␣ K23215 h`. After five seconds it says "K goes on the ◆ cells. Turn it with
   1 1 3". Press h again, and it says "It's there now, so set it down." The first answer reads just
   like one where K can't stay, so nothing tells the player to ask again. SPEC.md has a search admit
   that it ran out of time. Should this one? (A faster machine may settle it the first time.)
2. **Following two hints can lead to a dead end, and to "ran out of time".** Press `p L4d h` and
   `I2sd h`. Each hint says "It's there now, so set it down." Do so with `L␣ I␣`, and press h: the
   search runs out of time. Both blocks are where hints said, which the ticket promises is safe.
   NOTES.md counts only the newest hint, but nothing on the screen or the help page says that it
   cancels the one before.
3. **Some early dead ends in Eighty-One get no verdict.** The position in 2 still had none after 24
   presses of h, which is two minutes. Counting the box's corners, edges and faces, which NOTES.md
   leaves out, shows in 10 ms that it's hopeless. Time ran out in 5 of 290 random positions with two
   blocks down, and 24 of 263 with three. That count settles 23 of those 29, and the other six were
   answered by the fourth h. No other position that I drew ran out.
4. **A backup that's put back while the game runs is lost without a word.** Start a new game, copy a
   saved one over `game`, and press q. The new game replaces it, and it isn't set aside. README.md
   says to quit first only for wiping the game.

## 2027-01-06, a second review, at db41f65
No bug found. I looked where the first review didn't, and did everything on the built program.

### What I tried
- About 17,800 random keys, on terminals of 80 to 220 columns and 24 to 70 rows that were resized
  during play. After each key, the box on the screen agreed with a separate model. At 80 by 24, the
  box is still drawn however far any block sticks out.
- All twelve puzzles four times over, by typing the keys that 264 hints named, and never f.
- The advice, against a separate solver. Puzzles 1 and 2 need no turn, and all the others do. Puzzle
  4 needs w, and 3 twice works on either block. Puzzle 7's A and D are mirror images that no turn
  makes alike.
- 500 saved games with one part changed and the checksum made right, and four huge or garbled ones.
  Each was set aside or held a legal position, and none crashed. A game saved at 349cf6f, before
  this ticket, opens with the same screen in every puzzle.
- Ctrl-Z in a real shell, followed by fg, bg, kill or a closed terminal. Starting with &, SIGHUP
  ignored, a terminal that stops reading, and a write that fails partway.
- Odd values of TERM, LANG and XDG_STATE_HOME, NO_COLOR, redirected input and output, and keys typed
  behind q or Ctrl-C.
- Memory was 13 MB after two and a half minutes of one search, and 5 MB after 10,000 turns.

### For the owner to decide
An owner could fairly want each of these, but a player could be hurt. They're numbered on from the
first review's.

5. **Ctrl-Z and a fresh start can cost a whole sitting.** Press Ctrl-Z, and run the program again in
   place of `fg`. Solve puzzle 1 with `␣→␣d␣`, and press q. It asks "Quit and lose your progress?",
   and there's no way to keep it. The heading says "Not saved" all along, but never that another
   copy is the reason, and that copy is out of sight. Should it say why?
6. **A key typed ahead hides the news of a damaged game.** Damage `game`, run `sleep 1; tmp/main`,
   and press Enter before the screen appears. The words about damage are drawn and wiped at once,
   so the player finds an empty game with no explanation. They were asked for "until my first key",
   but this key came before they could be read.
7. **Some hints are in colors that suit only a dark terminal.** Open puzzle 7, and press `E h`. The
   hint and E's outline are pale yellow (color 227) on the terminal's own background, which on white
   is a contrast of about 1.1 to 1. NO_COLOR=1 avoids it, but README.md mentions neither.
8. **The open puzzle's dot has one shape, solved or not.** After `␣→␣d␣u`, it's the same ◉ as in a
   new game. Only its color differs, or with NO_COLOR its boldness. README.md says that a solved
   puzzle's dot stays filled, which shows as ● only from another puzzle.
9. **A relative XDG_STATE_HOME gives each working folder its own game.** Set it to `'~/state'`, in
   quotes, press `␣ q`, and start again from another folder. It's a new game, with no warning, and
   each folder gains one named `~`. The XDG convention is to ignore a relative path.
