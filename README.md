# Everything Warm at Six

A scheduling puzzle for the terminal. Ana and Ben have a list of loaves and pastries, a bowl or two
and one oven. You give each job a start time, so that no dough spoils and everything is warm when
the shop opens at six. There's a week of order lists, and one is drawn for each night after that.

    stet build              # writes tmp/main
    tmp/main                # starts on night 1
    tmp/main 2              # starts on night 2
    tmp/main --save bakery  # keeps your progress in that file, and starts where you left off

`A1 4:55` starts a job, `A 4:55` starts a whole order with its shortest waits, and `A1 +5` moves a
job. `hint` shows a chain of jobs with no slack left, and says if your times are a dead end. `help`
has the rest. On night 2, `A 5:00 B 5:00` draws this, below the two recipe cards:

                  5:00  5:15  5:30  5:45  6:00
    A Muffins  |  A1====A2==A3######~~~~~~|
    B Scones   |  B1==~~B2====B3####~~~~~~|
               |--------------------------|
    Ana        |  A1====A2==  .     .     |
    Ben        |  B1==  B2====.     .     |
    Bowl 1     |  A1====.     .     .     |
    No bowl!   |  B1==~~.     .     .     |
    Shelf 1    |  .     .   A3######.     |
    Shelf 2    |  .     .     B3####.     |
    Oven heat  |  .     .   --??????.     |
    Clashes    |  !!!!!!.     !!!!!!.     |
    = hands   # oven   ~ waiting   ! clash   (two columns are five minutes)

    ! No bowl: from 5:00 to 5:15, A1 and B1 each need one, and the kitchen has 1.
    ! Two heats: from 5:30 to 5:45, A3 needs 180 and B3 needs 220.

"Oven heat" has `?` just where a "Two heats" clash has its `!`. In the columns that are left, each
spell at one heat is drawn as its heat and then dashes, or just dashes if it has fewer than three.

## A hint about one job
`hint A1` gives the earliest and the latest minute at which A1 starts in any working schedule that
keeps your other times. Unlike a card's brackets, it goes by all the orders that are left.

    Try A1 from 3:25 to 3:40
    Try A2 4:25
    Try C3 4:55-5:00 or 5:15-5:20

Every time that it offers works. If some minutes between the earliest and the latest don't, it lists
those that do, as in the last line. The job's own time is set aside, so you can ask how far a job can
move, even once you've won. If no working schedule keeps your other times, you get what `hint` alone
would print. Asking changes nothing.

## Drops and stars
`drop C` takes an order off tonight's list and forgets its times, and `restore C` brings it back,
unplaced. Both take several letters. You can drop two orders at most, and must keep one. A dropped
order has no part in the chart, clashes, hints, `answer` or victory, and its jobs can't be moved.
Letters, the arrival and the kitchen don't change. `undo` takes a drop or a restore back, and
`clear` alone leaves drops.

A working schedule earns three stars, less one for each dropped order. Each night keeps its best,
even through `undo`. `nights` shows those, or "(started)" for a night with just a time or a drop,
and lists the later nights that have either mark.

## Coming back
Each night keeps its times and drops when you leave it. `undo` goes back through moves and changes
of night, within this run only.

`--save FILE` keeps every night's times, drops and stars, and the night that you're on. The game
opens on that night unless you give another. A missing or empty file is a new game. Without the
option, no file is read or written.

Each change is saved before its screen is printed, so a kill can lose only a line that wasn't
answered. If saving fails, play goes on, and each screen ends with "Not saved." until the file is up
to date again.

The game looks at the file before every reply, even to a line that changes nothing or is refused.
- If it's missing or empty, and you have anything to keep, it's saved again.
- If it's up to date, it isn't written.
- If it holds anything but what this game last read or saved, such as a backup that you've restored,
  it's left alone. Play goes on with your own board, and every reply ends with "Not saved." until
  the file is gone, empty or as it was.

`quit` doesn't look, so the game can't protect a file that's lost after its last reply. Nor can it
protect one that you put there in the instant that a line is being saved.

In two cases the game prints only an error, exits with 1, and leaves the file as it is:
- `FILE isn't a saved game`: it can't be read, is cut short, or holds something that the game
  couldn't have saved. Checking takes about a second for every 130 drawn nights in it.
- `FILE is in use`: another running game has it. A game has its file from the start, even if it can
  only read it, and saves at its next line once it can write. Two games that can only read a file
  may both play, but neither can save while the other is running.

A symbolic link to the file stays the same file. A hard link becomes a separate copy at the first
save.

## What's proved
The proofs cover what the game works out from a board, which is a night's list and your times for
it. With orders dropped, they hold for the orders that are left. Three things around every rule
below are only tested:
- That your line is read as you meant it, and the answer is for that job and the board that you see.
- That the printed words and the chart say what was worked out.
- That an answer comes at all, with no crash and no endless search. Just two parts are proved never
  to crash: deciding whether you've won, and following a hint's chain from job to job.

**The rules**
- The game accepts every working schedule, and no other. In a working schedule (src/rules.stet),
  every job has a time, no minute needs more than two bakers or more bowls or shelves than there
  are, the trays in the oven all want one heat, and every wait is within its recipe's limits.
- In such a schedule, each order's steps come in turn, after the bakers arrive, and end by six.
- A night's jobs are its recipes' steps, all of them and in order. A dropped order has none.
- Two orders are dropped at most, and never all of them.
- There's a clash exactly when your times so far break one of those rules, or leave too little or
  too much room for the jobs of an order that you haven't placed yet.
- Each clash is real: the jobs that it names break that rule, and its minutes and limits are true.
- There's never a clash if some working schedule keeps all your times.
- If nothing clashes so far, each order's remaining steps have times that fit its recipe, and no
  card says "(no time fits)". The orders may still get in each other's way.
- Each minute with too few bakers, bowls or shelves is in a clash that says so.

**Bakers, bowls and shelves**
- Each job that needs one is handed one, once, for just the minutes that it needs it.
- A dough has one of the kitchen's bowls in every minute of its mixing, or "No bowl" names it.
- No baker, bowl or shelf is handed two jobs in the same minute.
- Unless your times clash, jobs get only what the kitchen has, so there's no third baker.

**Winning**
- Whatever you type, the game shows neither the victory screen nor "Your schedule works" unless the
  times on the board work. The proof covers the two places in the code that make those messages, and
  wouldn't notice a third.
- When a line of moves, drops or restores leaves a working schedule, the reply has the line that
  says you've won. So do the replies to `chart` and `show`.
- A line that the game refuses changes nothing.

**Stars and progress**
- If a line leaves a working schedule on the board, that night's stars rise to three less its drops,
  unless they're higher already. Nothing else that you type changes any night's stars, so they never
  go down.
- A line changes no times or drops but those of the night that it leaves you on.
- What the game tries to save is up to date: it has the night that you're on, that night's times and
  drops, and at least the stars that those earn. Getting it to the file and back is only tested.

**Hints**
- `hint` alone reports a dead end exactly when no working schedule keeps your times.
- A card's brackets never leave out a time that could work with your other times.
- The times that a dead end blames can't all be in one working schedule. The hint's way to finish
  gives up the times that it says it does, and keeps all your others.
- The time to try after a chain isn't one that you already have for that job. If you could finish
  before taking it, you still can.
- Starting any one job of a chain a minute later would break the rule that's given under it. The
  next job in the chain, or the opening, is what holds it there, to the minute.
- The hint's way to finish is as late as it can be: the jobs whose times it chose can't start later,
  alone or together, unless another starts sooner.
- A chain has no job twice, unless it ends by coming back to one of its own. If it ends at a job
  "where you put it", that job is at your time, and may have slack.
- A hint about one job offers, in order, just the minutes at which that job starts in some working
  schedule that keeps your other times. So none is a dead end, and no such schedule starts the job
  before the first or after the last. You get the plain hint exactly when there's no such schedule.
- Asking for either kind of hint changes no times, drops or stars, and nothing that `undo` takes back.

## What's checked on every call
It's proved that these checks can't be skipped.
- The game judges each schedule that it finds, just as it would judge yours. So each night that's
  offered has a working schedule, and a hint's times come from one.
- The schedule that `answer` gives still works once orders are dropped, so a shorter list can be won.
- The job that a hint says to try is in the chain that's shown.

## What's only tested
- That a night's number yields an order list, with the bakers coming in as late as they can.
- That following the hints wins, and that a dead end blames no more times than it has to.
- That a hint about one job comes within two seconds. The slowest that was found takes about half a
  second (test/run.sh).
- That every broken rule gets a clash of its own, and that an overlap is timed from start to end.
- That when a card says "(no time fits)", one of the clashes is about that card's order.
- That a card's brackets are no wider than its order allows.
- Reading your commands, making their moves, drops and restores, and `undo`.
- That a night opens with the times and drops that you left there.
- Saving: that a saved game reads back, that other files are refused or left alone, that a lost file
  is saved again, and that one game has a file at a time. It's tried with kills, power cuts, failing
  disks and a second game, on a simulated machine (src/main.tests), with random deletions, moves and
  copies (src/save_file.tests), and with kills, second games and lost files on a real disk
  (test/save.sh).
- All the printed words and the chart. Schedules at odd minutes are typed in and judged by a plain
  model (src/model.tests), their charts are read back, and the times in printed hints are added up.
  The heat row of random boards is compared with a minute-by-minute model (src/chart.tests).
