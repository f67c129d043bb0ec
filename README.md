# Everything Warm at Six

A scheduling puzzle for the terminal. Ana and Ben have a list of loaves and pastries, a bowl or two
and one oven. You give each job a start time, so that no dough spoils and everything is warm when
the shop opens at six. There's a week of order lists, and a new one for every night after that.

    stet build      # writes tmp/main
    tmp/main        # starts on night 1
    tmp/main 2      # starts on night 2

`A1 4:55` starts a job, `A 4:55` starts a whole order with its shortest waits, and `A1 +5` moves a
job. `hint` shows a chain of jobs with no slack left, and says if your times are a dead end. `help`
has the rest. On night 2, `A 5:00 B 5:00` draws this, below the two recipe cards:

                  5:00  5:15  5:30  5:45  6:00
    A Muffins  |  A1====A2==A3######~~~~~~|
    B Scones   |  B1==~~B2====B3####~~~~~~|
               |--------------------------|
    Ana        |  A1====A2==  .     .     |
    Ben        |  B1==  B2====.     .     |
    Bowl 1     |  A1====.     .     .     |
    No bowl!   |  B1==~~.     .     .     |
    Shelf 1    |  .     .   A3######.     |
    Shelf 2    |  .     .     B3####.     |
    Oven heat  |  .     .   ???-----.     |
    Clashes    |  !!!!!!.     !!!!!!.     |
    = hands   # oven   ~ waiting   ! clash   (two columns are five minutes)

    ! No bowl: from 5:00 to 5:15, A1 and B1 each need one, and the kitchen has 1.
    ! Two heats: from 5:30 to 5:45, A3 needs 180 and B3 needs 220.

## What's proved
- The referee accepts every working schedule, and no other. In a working schedule (src/rules.stet),
  every job has a time, no minute needs more than two bakers or more bowls or shelves than there
  are, the trays in the oven all want one heat, and every wait is within its recipe's limits.
- In such a schedule, each order's steps come in turn, after the bakers arrive, and end by six.
- The referee reports a clash exactly when the times so far break one of those rules.
- No baker, bowl or shelf is handed two jobs in the same minute.

## What's checked on every call
It's proved that these checks can't be skipped.
- A night is offered only once the referee has accepted a schedule for it.
- A hint's times come from a schedule that the referee has accepted, and that keeps all of yours
  unless the hint reports a dead end. Starting any one job of its chain a minute later would break
  a rule. (That leaves out a job that you placed, where the chain ends at one.)

## What's only tested
- That the search finds a schedule whenever there is one, and so that a dead end is real. It's
  compared with trying every minute, on small nights.
- That a night's number yields an order list, and that following the hints wins.
- That in a working schedule each job is handed a baker, bowl or shelf that the kitchen has.
- Which jobs a clash or a hint names, reading your commands, and all that's printed, including the
  chart and the news that you've won.
