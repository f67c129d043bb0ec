# Everything Warm at Six

This is a scheduling puzzle for the terminal. Two bakers, Ana and Ben, have a list of loaves and
pastries, a bowl or two and one oven. You give each job a start time, so that no dough spoils and
everything is warm when the shop opens at six. There's a week of order lists, and one is drawn for
each night after that.

## Win a night
Build the game, and then start night 2 with the muffins (A) at 4:55 and the scones (B) at 5:10:

    stet build
    echo 'A 4:55 B 5:10' | tmp/main 2

The game prints a recipe card for each order, and ends with this:

                  5:00  5:15  5:30  5:45  6:00
    A Muffins  |A1====A2==A3######~~~~~~~~|
    B Scones   |  .   B1==~~B2====B3####~~|
               |--------------------------|
    Ana        |A1====A2==  B2====  .     |
    Ben        |  .   B1==    .     .     |
    Bowl 1     |A1====B1==~~  .     .     |
    Shelf 1    |  .     . A3######B3####  |
    Shelf 2    |  .     .     .     .     |
    Oven heat  |  .     . 180-----220---  |
    = hands   # oven   ~ waiting   ! clash   (two columns are five minutes)

         (   )   (   )
          )  (    )  (        Six o'clock, and everything is warm!
        (_/_/_/_/_/_/_/_)

    Ben puts out the muffins and scones, and Ana opens the door. Type next for
    another night.
    Stars: 3 of 3.

The scones take the bowl as the muffins leave it, and go into the oven as the muffins come out.

## How to play
Run `tmp/main` to start on night 1, and type one line at a time. Each order is a row of jobs, such
as A1, A2 and A3, with a wait after each. You win with a *working schedule*, which gives every job a
time and keeps these rules:
- No job starts before the bakers come in, and each baker does one job at a time.
- Every wait is within its recipe's limits. An order's last wait ends at 6:00.
- There are enough bowls for the doughs, and enough oven shelves for the trays.
- Trays that share the oven need the same heat.

The game hands out the bakers, bowls and shelves. If a move breaks a rule, the game still makes it,
marks the *clash* on the chart with `!`, and explains it below.

| Type | To |
|-|-|
| `A1 4:55` | start a job at that time |
| `A 4:55` | start a whole order, with its shortest waits |
| `A1 +5` | move a job later, or sooner with `-5` |
| `clear A1` | take back a job's time. `clear` alone takes back all the times, but leaves drops |
| `undo` | take back a move, a drop, a restore or a change of night, within this run |
| `hint`, `hint A1` | get help with the whole night, or with one job |
| `answer` | see a working schedule |
| `drop C`, `restore C` | take orders off the list, or bring them back with no times |
| `nights`, `night 3`, `next` | list the nights, or go to any of them |
| `help`, `quit` | see all the commands, or leave |

### Hints
`hint` shows a chain of jobs with no slack left, and a time to try. It also tells you if your times
are a *dead end*, which means that no working schedule keeps them all.

`hint A1` lists the minutes at which A1 can start in a working schedule that keeps your other times,
as in "Try A1 from 3:25 to 3:40" or "Try C3 4:55-5:00 or 5:15-5:20". It goes by all the orders,
whereas the times in a card's brackets go by that order alone. It sets the job's own time aside, so
you can ask how far a job can move, even once you've won. If your other times are a dead end, you
get what `hint` alone would print.

### Drops and stars
A working schedule earns three stars, less one for each order that you've dropped. You can drop two
orders at most, and must keep one. Each night keeps its best stars, even through `undo`, and keeps
its times and drops when you leave it. `nights` shows the stars, or "(started)" for a night with
just a time or a drop.

## Saving
`tmp/main --save bakery` keeps every night's times, drops and stars in the file `bakery`. The game
opens on the night that you left, unless you give another. A missing or empty file is a new game.
Without `--save`, no file is read or written.

Each change is saved before its reply is printed, so a kill can lose only a line that wasn't
answered. The game looks at the file before every reply, even to a line that changes nothing.
- If the file is missing or empty, and you have anything to keep, the game saves.
- If it holds what this game last read or saved, the game saves unless it's up to date.
- If it holds anything else, such as a backup that you've restored, the game leaves it alone until
  it's gone, empty or as it was.

If the file has to be left alone, or saving fails, play goes on. Each reply then ends with
"Not saved." until the file is up to date again.

In two cases the game won't start. It prints an error, exits with 1, and leaves the file as it is.
- "FILE isn't a saved game" means that the file can't be read, is cut short, or holds something that
  the game couldn't have saved. Checking takes about a second for every 130 drawn nights in it.
- "FILE is in use" means that another running game has it. A game has its file from the start, even
  if it can only read it, and saves at its next line once it can write.

Saving has these limits:
- `quit` doesn't look at the file, so the game can't protect one that's lost after its last reply.
- A file that you put there in the instant that a line is being saved can be overwritten.
- Two games that can only read a file may both play. If it's then made writable, neither can save
  until the other has quit.
- A symbolic link to the file stays the same file, but a hard link becomes a separate copy at the
  first save.

## What's proved
Stet's compiler proves these things about what the game works out, for every night and any times,
with or without drops. The rules that it goes by are in src/rules.stet.
- The game accepts every working schedule, and no other. Its two messages that say you've won come
  only when your schedule works.
- No baker, bowl or shelf is handed two jobs in the same minute.
- If your times break a rule, there's a clash. Each clash is real, and there's none if some working
  schedule keeps all your times.
- `hint` finds a dead end exactly when there is one. If you could finish before taking its advice,
  you still can.
- No job in a hint's chain can start a minute later by itself, except perhaps a last one that's
  "where you put it".
- A hint about one job offers all the minutes that can work with your other times, and no others.
- Only a working schedule earns stars, and nothing that you type takes them away.
- A hint changes nothing, and nor does a line that the game refuses.

That each night can be won is checked on every call. The game finds a schedule and judges it as it
would yours before it offers the night, and judges it again when you drop an order.

## What's only tested
The tests check these things, but no proof covers them:
- Your line is read and carried out as you meant it, and the words and the chart that you see say
  what the game worked out.
- The game answers, with no crash or endless search. A hint about one job takes under two seconds.
- Every broken rule gets a clash of its own, and following the hints wins the night.
- A night opens as you left it, and saving works as described above, even with kills, power cuts,
  failing disks and a second game.

## Working on the code
Start at src/game.stet, which answers each line. The referee finds clashes, the solver finds
schedules, and `keep` in src/save_file.stet decides when to save. Claims sit in the functions that
they're about, and their longer terms and lemmas are in src/proofs/. NOTES.md has the finer rules.

    stet prove --thorough           # add --list-claims to see all that's proved
    stet test --thorough --scripts

src/rules.stet, the other spec functions and the tests' plain models resemble the code on purpose.
Never merge them with what they check, since one slip would then change both.
