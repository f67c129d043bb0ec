# Notes

## Rules that must always hold
With orders dropped, these hold for the orders that are left.

1. No baker does two jobs in the same minute.
2. No bowl holds two doughs. A dough has a bowl from the start of its mixing until its next job
   starts, and at least until the mixing ends, or else I'm told "No bowl".
3. The oven never holds more trays than it has shelves, or trays that need different heats.
4. Every wait stays within its recipe's limits, so everything is ready and still warm at six.
5. Each order list has a working schedule.
6. Any working schedule is accepted, and no other is. I'm told that I've won then, and only then.
7. I'm never told of a clash if some working schedule keeps all my times.
8. If a card says "(no time fits)", a clash says why. After "No clashes so far", each order's
   remaining steps have times that fit its recipe.
9. A hint never leads me into a dead end, and its chain really has no slack. A dead end that it
   reports is real, and it names each of my times that it gives up.
10. No working schedule that keeps my other times starts a job before the earliest time that a hint
    about it gives, or after the latest.
11. Neither a hint nor a line with a mistake in it changes my times, drops or stars, or what `undo`
    takes back.
12. Every heat on the chart is whole and true, and `?` marks just the clashes of heat.
13. A night's stars are the most that any working schedule of mine has earned there. They never go
    down, and nothing else gives them.
14. When a reply doesn't say "Not saved.", my file at that moment gives back all my times, drops and
    stars. If the game is killed at any moment, the file still opens, and only an unanswered line
    can be lost.
15. The game never overwrites something else that was in my file when I typed the line. A file is
    left alone unless it's empty or holds just what this game last read or saved.

## Other rules

### Nights
- A night's number always gives the same order list, and a list may come up twice.
- The bakers come in at the last five-minute mark that leaves a working schedule, and never before
  3:20, so that the chart fits in 80 columns.
- A night with a time or a drop opens as `show` prints it. One with only stars opens like a new one.
- `nights` lists a night after the first week only if it has stars, a time or a drop.

### Times and clashes
- Either baker can do any job. The oven changes heat at once, and needs no hands to load.
- A start time can be any minute from 0:00 to 6:00. A job that ends at 4:10 and one that starts at
  4:10 don't overlap.
- Until the next job has a time, a wait counts as its shortest, both for the bowl and on the chart.
- An order's times are also judged across its jobs that have no time yet: from the bakers' arrival
  to its first placed job, from each placed job to the next, and from the last to the opening. Each
  such job counts for its minutes, and each wait for its least or its most. Other orders play no
  part, and a job that's exactly on the limit doesn't clash.
- A job that starts before the bakers come gets "Nobody's in" in place of a clash with the steps
  before it. Mistimed jobs are listed in order, each one's start before what follows it.

### The chart
- A time is rounded down to a column. Jobs can clash before the bakers come or after 6:00, where the
  chart doesn't reach, so it then has a mark in its first or last column.
- A clash across jobs with no time puts one `!` where the job that "can't start" starts.
- In the heat row, trays that overlap at one heat share a spell, and a tray that goes in as the last
  comes out starts a new one. The row has `?` where a "Two heats" clash has its `!`. Each piece of a
  spell that's left is drawn as its heat and then dashes, or just dashes if it has fewer than three
  columns.

### Hints
- A hint's chain belongs to one way of finishing, which is as late as it can be. A way that starts
  some other job sooner may have slack there.
- A chain needn't reach the opening. It may stop at a job that I placed, or in a circle.
- The job to try is in the chain, at a time that I haven't given it. A dead end blames no more of my
  times than it has to.

### Drops and stars
- A dropped order has no part in the chart, clashes, hints, `answer` or victory. The letters, the
  arrival, the kitchen and the times in `answer` all come from the whole list.
- `drop` and `restore` take several letters, and pass over an order that's already as asked. A word
  that isn't one of tonight's letters is refused before the drops are counted.
- A move or `clear` that names a dropped order or its job is refused as dropped, and so is `hint`
  with just such a job. Anything else after `hint` that isn't one job gets "Give one job".
- Only the schedule that a whole line leaves on the board earns stars. The victory screen gives that
  schedule's stars, even if the night's best is higher.

### Saving
- A file is a saved game only if it's byte for byte what the game would write, with times, drops and
  stars that can be had on those nights. A folder, a pipe or a device isn't one.
- A missing file is made at the start or the next line, so that a second game finds it in use. It
  stays empty until I have something to keep: a time, a drop, a star or any night but the first. A
  starting NIGHT counts too, and so does a save that failed, until the file is next up to date.
- A starting NIGHT can't be undone.
- "Not saved." can follow a reply or the opening night, but not the welcome. A read-only saved game
  gets it from the first change. After a failed save, taking the change back ends it, if the saved
  game in the file is then up to date.
- During play, a file that can no longer be read or that another game has is left alone, with
  "Not saved." If the name comes to lead to any other file, the game takes it if rule 15 allows.
- A save that fails at its very end may still have reached the file, so the game counts what it
  wrote as its own, and keeps trying, until a save works.
