# Notes

## Open questions about the spec
None.

## Rules that must always hold
1. No baker does two jobs in the same minute, and no bowl holds two doughs.
2. The oven never holds more trays than it has shelves, or trays that need different heats.
3. Every wait stays within its recipe's limits, so everything is ready and still warm at six.
4. Any working schedule is accepted, and no other is.
5. Each order list has a working schedule.
6. A hint never leads me into a dead end, and its chain really has no slack.
7. A dead end that a hint reports is real, and the hint names each of my times that it gives up.
8. I'm told that I've won when my schedule works, and never otherwise.
9. If a card says "(no time fits)", a clash says why. After "No clashes so far", each order's
   remaining steps have times that fit its recipe.
10. I'm never told of a clash if some working schedule keeps all my times.
11. A dough has a bowl in every minute of its mixing, or I'm told "No bowl".
12. With orders dropped, every rule above holds for the orders that are left.
13. A night's stars are the most that any working schedule of mine has earned there. They never go
    down, and nothing else gives them.
14. When a reply doesn't say "Not saved.", my file at that moment gives back all my times, drops and
    stars. If the game is killed at any moment, the file still opens, and only an unanswered line
    can be lost.
15. No working schedule that keeps my other times starts a job before the earliest time that a hint
    about it gives, or after the latest.
16. Asking for a hint changes nothing: my times, drops and stars are as they were, and so is what
    `undo` takes back.
17. The game never overwrites something else that was in my file when I typed the line. A file is
    left alone unless it's empty or holds just what this game last read or saved.
18. Every heat on the chart is whole and true, and `?` marks just the clashes of heat.

## Other rules
- Either baker can do any job. The program hands out bakers, bowls and shelves.
- An order's last wait ends at 6:00, and has limits like any other.
- The oven changes heat at once, and needs no hands to load.
- A job that ends at 4:10 and one that starts at 4:10 don't overlap.
- A start time can be any minute from 0:00 to 6:00. The chart rounds it down to a column.
- The bakers come in at the last five-minute mark that leaves a working schedule, and never before
  3:20, so that the chart fits in 80 columns. Starting a job before they come is a clash.
- Jobs that overlap before the bakers come or after 6:00 clash like any others. The chart doesn't
  reach there, so it only has a mark in its first or last column.
- An order's times are also judged across its jobs that have no time yet: from the bakers' arrival
  to its first placed job, from each placed job to the next, and from the last to the opening. Each
  such job counts for its minutes, and each wait for its least or its most. Other orders play no
  part, and a job that's exactly on the limit doesn't clash.
- A job that starts before the bakers come gets "Nobody's in" in place of a clash with the steps
  before it. Mistimed jobs are listed in order, each one's start before what follows it.
- A clash across jobs with no time puts one `!` where the job that "can't start" starts, or in the
  nearest column of the chart.
- In the heat row, trays that overlap at one heat share a spell, and a tray that goes in as the last
  comes out starts a new one. A spell's heat is given again after each clash that interrupts it.
- A dough keeps its bowl from the start of its mixing until its next job starts, and at least until
  the mixing ends.
- Until a dough's next job has a time, its bowl counts as taken for the shortest wait.
- A move that clashes is made and explained. A line with a mistake in it changes nothing.
- A card's times in brackets go only by that order's recipe and its other times.
- A hint's chain belongs to one way of finishing. A way that starts some other job sooner may have
  slack there.
- A hint's chain needn't reach the opening. It may stop at a job that the player placed, which could
  have slack of its own, or in a circle.
- A hint about one job sets that job's own time aside. If my other times are a dead end, the reply
  is the plain hint for the whole board, with that job's time back in it.
- After `hint`, only a dropped order's job, by itself, is refused as dropped. The order's letter gets
  "Give one job", like anything else that isn't one job.
- A night's number always gives the same order list, and a list may come up twice. Any night can be
  played at any time.
- With orders dropped, `answer` gives its usual times for the orders that are left.
- `drop` and `restore` leave an order that's already as asked. A word that isn't one of tonight's
  letters is refused before the drops are counted.
- A move or `clear` that names a dropped order or its job is refused.
- Only the schedule that a whole line leaves on the board earns stars. The victory screen gives that
  schedule's stars, even if the night's best is higher.
- A night with a time or a drop opens as `show` prints it. One with only stars opens like a new one.
- A starting NIGHT is saved at once, unless the file is a saved game on that night already, and
  can't be undone. Without one, nothing is saved until the first change.
- After a save fails, every line tries again, unless the saved game in the file is up to date once
  more, as after an `undo`. "Not saved." follows each reply and the opening night, but not the
  welcome.
- I have something to keep if I have a time, a drop or a star, or am on any night but the first.
- A missing save file is made at the start or the next line, empty if there's nothing to keep, so
  that a second game finds it in use.
- A file that can no longer be read is left alone, and every reply says "Not saved."
- Only a symbolic link to a save file stays the same file. A folder, a pipe or a device isn't a
  saved game.
- A saved game that can be read but not written is played, with "Not saved." from the first change.
- If two games are playing a read-only file when it's made writable, both have it, so neither saves
  until the other has quit.
- A file is a saved game only if it's byte for byte what the game would write, with times, drops and
  stars that can be had on those nights.
- If the file's name comes to lead to another file during play, as when a missing folder turns up,
  the game takes that over only if no other game has it and rule 17 allows. Otherwise the screens
  say "Not saved."
- A save that fails at its very end may still have reached the file, so the game counts what it
  wrote as its own until a save works.
