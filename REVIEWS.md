# Reviews

## 2027-01-07, of e0159ad
One small bug, in saving. None was found in the puzzle, the hints or the stars.

### Bug: no "Not saved." after the save file is deleted or replaced during play
- **Input:** start with `--save bakery`, and type `A 5:10`, which wins three stars. In another
  terminal, `rm bakery`, or `mv` a different saved game over it. Type `show`, `nights` and `quit`,
  and start again with `--save bakery`.
- **Right answer:** the times and stars come back, or else those screens say "Not saved." That's rule
  14 of NOTES.md. For the `mv`, its last rule also says that the screens say so.
- **What it did:** both screens showed the three stars, with no warning. On the next start, night 1
  had no times and no stars. Only a line that changes something makes the game notice: it then saves
  again after the `rm`, and says "Not saved." after the `mv`.

### For the owner to decide
1. **A backup that's copied over the file during play is overwritten, with no warning.** Win night 1
   in `backup`, start `--save bakery 2`, run `cp backup bakery`, and type `A1 5:00`. Night 1's stars
   are gone from `bakery` again. After a `mv`, the file is left alone and the game says "Not saved."
   Should a `cp` be treated the same way?
2. **A hard link stops being the same file at the first save.** After `ln bakery other`, a game on
   `bakery` makes `other` "in use", but only until it saves. Then a second game opens `other`, with
   the old progress, and the two go their own ways. NOTES.md says "A link to a save file is the same
   file", which holds for symbolic links. Should it say just those?
3. **`hint JOB` doesn't always give one range**, as the open question in NOTES.md says. On night 5,
   `hint D3` gives "Try D3 5:15 or 5:30". It did no harm: the ends of every stretch tried did work.

### What was tried
- 526 random games (31,560 boards, 4,735 wins, 3,832 hints about a job) against a separate model of
  the rules, on the first week and on drawn nights. They had odd minutes, shifts, clears, drops,
  restores, changes of night, `undo` and restarts. Clashes, brackets, wins and stars all agreed.
- About 17,000 hints about a job, in search of a slow one. The slowest took half a second (night
  501822, `C4 5:28`, `hint C1`).
- Odd lines: CRLF, huge numbers, `+-5`, wide and control characters, `next` on the last night, and
  the game's own output as its input.
- Save files cut at every byte, doubled or forged, all of which were refused and left as they were.
  Odd names, folders, devices, missing folders, symbolic links, and two games on one file.
- Not tried: a file or folder without write permission, since the review ran as root.

## 2027-01-07, of 517bd0f
A second look at the same code, in the places that the review above left out. No new bug was found.
That review's bug and its three questions are still open.

### For the owner to decide
1. **A game that starts on a read-only save file doesn't make it "in use".** Save a game in
   `bakery`, run `chmod 444 bakery`, start `--save bakery`, and win night 1, which rightly says
   "Not saved." Run `chmod 644 bakery`, and start `--save bakery 2` in another terminal before you
   type anything more. That game opens and saves. From then on the first can't save, even once the
   second has quit, so its three stars are lost. Each of its screens does say "Not saved." README.md
   refuses a file if "another running game has it". Should the second game be refused?
2. **The chart's "Oven heat" row can put "???" well before the heats differ.** On night 7, after
   `B 3:33 E 4:01 F2 5:02`, it's at 4:43, where B3 bakes alone at 220, and the clash begins at 5:02.
   The `!` marks and the clash's words are right. Should the row show 220 until then?

### What was tried
- Plain `hint`: 9,758 games from random boards, with odd minutes and drops, were played by typing
  what each hint said. All were won, in 21 moves at most, and none went back into a dead end. In all
  122,625 hints, each printed link agreed with the cards. In 12,609 dead ends, the blamed times were
  typed in alone: they were still a dead end, and weren't with any one of them cleared.
- What those games printed: the baker, bowl and shelf rows were read back, and each overlap, each
  wait between placed jobs and each early start was compared with a separate model. No line was over
  80 columns.
- Nights 8 to 40,007 all opened, the slowest in a third of a second. They have 1,911 different lists,
  with no new one after night 17,837. On each list, `answer` won, and the cards' brackets on four
  random boards were exactly what the recipes allow.
- `hint JOB` for all 29,614 jobs of those lists, and then a search from the worst for slower or longer
  replies. The slowest took 0.8 seconds on a busy machine (night 19, `C1 3:49 C4 5:34`, `hint C1`).
  The longest line had 51 columns.
- Saving with file modes in force: a read-only or unreadable file, a folder that can't be written,
  listed or entered, and a `chmod` during play. Also a write that fails partway, a folder that's
  renamed, and a link that's pointed elsewhere and back. Each failure was reported, saving went on
  once it could, and the file kept its mode.
- Names of 255 bytes, dangling, chained and circular links, odd arguments, and closed or full
  standard streams. In a real terminal: Ctrl-C, Ctrl-D, an arrow key and a hangup. None hurt the file.
- 20,000 saved moves, in 6 MB of memory, and then as many `undo`s.
- The gaps that are named: a file with 1,000 started nights took 11 seconds to open, and a chain that
  ends "where you put it" can have slack (night 2, `drop B`, `A3 5:25`). Neither did any harm.

## Since these reviews
The owner has decided every point above, and the bug is fixed. README.md and NOTES.md have the rules.
