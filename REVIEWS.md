# Reviews

## 2027-01-07, of e0159ad
One small bug, in saving. None was found in the puzzle, the hints or the stars.

### Bug: no "Not saved." after the save file is deleted or replaced during play
- **Input:** start with `--save bakery`, and type `A 5:10`, which wins three stars. In another
  terminal, `rm bakery`, or `mv` a different saved game over it. Type `show`, `nights` and `quit`,
  and start again with `--save bakery`.
- **Right answer:** the times and stars come back, or else those screens say "Not saved." That's rule
  14 of NOTES.md. For the `mv`, its last rule also says that the screens say so.
- **What it did:** both screens showed the three stars, with no warning. On the next start, night 1
  had no times and no stars. Only a line that changes something makes the game notice: it then saves
  again after the `rm`, and says "Not saved." after the `mv`.

### For the owner to decide
1. **A backup that's copied over the file during play is overwritten, with no warning.** Win night 1
   in `backup`, start `--save bakery 2`, run `cp backup bakery`, and type `A1 5:00`. Night 1's stars
   are gone from `bakery` again. After a `mv`, the file is left alone and the game says "Not saved."
   Should a `cp` be treated the same way?
2. **A hard link stops being the same file at the first save.** After `ln bakery other`, a game on
   `bakery` makes `other` "in use", but only until it saves. Then a second game opens `other`, with
   the old progress, and the two go their own ways. NOTES.md says "A link to a save file is the same
   file", which holds for symbolic links. Should it say just those?
3. **`hint JOB` doesn't always give one range**, as the open question in NOTES.md says. On night 5,
   `hint D3` gives "Try D3 5:15 or 5:30". It did no harm: the ends of every stretch tried did work.

### What was tried
- 526 random games (31,560 boards, 4,735 wins, 3,832 hints about a job) against a separate model of
  the rules, on the first week and on drawn nights. They had odd minutes, shifts, clears, drops,
  restores, changes of night, `undo` and restarts. Clashes, brackets, wins and stars all agreed.
- About 17,000 hints about a job, in search of a slow one. The slowest took half a second (night
  501822, `C4 5:28`, `hint C1`).
- Odd lines: CRLF, huge numbers, `+-5`, wide and control characters, `next` on the last night, and
  the game's own output as its input.
- Save files cut at every byte, doubled or forged, all of which were refused and left as they were.
  Odd names, folders, devices, missing folders, symbolic links, and two games on one file.
- Not tried: a file or folder without write permission, since the review ran as root.
