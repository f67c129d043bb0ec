// How the game words each kind of clash, and where it marks it on the chart.
import ./game { Game, judge, say, victory }

// One order's times

test "a dough that waits a minute too long is marked where it spoils" {
  var game = Game(6)
  for line in ["A3 5:30 B3 5:15 D3 5:41", "clear"] { _ = say(edit game, line) }
  expect say(edit game, "D1 4:40 D2 5:06") == """
    D Scones
      D1 mix    10 min  hands, bowl  then rest 5-15 min    at 4:40
      D2 cut    15 min  hands        then stand 0-10 min   at 5:06
      D3 bake   15 min  oven 220     then cool 5-25 min    (no time fits)

                    3:45  4:00  4:15  4:30  4:45  5:00  5:15  5:30  5:45  6:00
    A Baguettes|    .     .     .     .     .     .     .     .     .     |
    B Cottage  |    .     .     .     .     .     .     .     .     .     |
    C Pretzels |    .     .     .     .     .     .     .     .     .     |
    D Scones   |    .     .     .     .   D1==~~~~~~D2====    .     .     |
    E Turnovers|    .     .     .     .     .     .     .     .     .     |
               |----------------------------------------------------------|
    Ana        |    .     .     .     .   D1==    . D2====    .     .     |
    Ben        |    .     .     .     .     .     .     .     .     .     |
    Bowl 1     |    .     .     .     .   D1==~~~~~~    .     .     .     |
    Bowl 2     |    .     .     .     .     .     .     .     .     .     |
    Shelf 1    |    .     .     .     .     .     .     .     .     .     |
    Shelf 2    |    .     .     .     .     .     .     .     .     .     |
    Oven heat  |    .     .     .     .     .     .     .     .     .     |
    Clashes    |    .     .     .     .     .     . !   .     .     .     |
    = hands   # oven   ~ waiting   ! clash   (two columns are five minutes)

    ! Spoiled: after D1 (mix the scones), the limit is 15 min to rest, but D2 leaves
      it for 16 min, until 5:06.
    Still to place: A1 A2 A3 B1 B2 B3 C1 C2 C3 C4 D3 E1 E2 E3
    """
}

test "baking before mixing clashes, though the job between has no time" {
  var game = Game(1)
  expect judge(edit game, "A1 5:40 A3 5:20") == """
    Clashes    |  . !   .     .     |
    ! Too soon: A1 (mix the scones) starts at 5:40. With the steps between, A3 can't
      start before 6:10.
    Still to place: A2
    """
  expect say(edit game, "hint")
    .starts_with("Dead end: no working schedule has A1 at 5:40. What follows also moves A3.")
}

test "two placed jobs are judged across the steps between, to the minute" {
  var game = Game(3)
  expect judge(edit game, "B3 5:35") == "No clashes so far. Still to place: A1 A2 A3 B1 B2 C1 C2 C3"
  expect judge(edit game, "B1 3:45") == """
    Clashes    |.     .     .     .     .     .     .     . !   .     |
    ! Spoiled: B1 (mix the focaccia) starts at 3:45. With the steps between, B3
      can't start after 5:15.
    Still to place: A1 A2 A3 B2 C1 C2 C3
    """
  expect judge(edit game, "B3 5:15") == "No clashes so far. Still to place: A1 A2 A3 B2 C1 C2 C3"
  expect judge(edit game, "B3 +1") == """
    Clashes    |.     .     .     .     .     .     !     .     .     |
    ! Spoiled: B1 (mix the focaccia) starts at 3:45. With the steps between, B3
      can't start after 5:15.
    Still to place: A1 A2 A3 B2 C1 C2 C3
    """
  expect judge(edit game, "B1 3:55 B3 4:55")
    == "No clashes so far. Still to place: A1 A2 A3 B2 C1 C2 C3"
  expect judge(edit game, "B1 +1") == """
    Clashes    |.     .     .     .     .   ! .     .     .     .     |
    ! Too soon: B1 (mix the focaccia) starts at 3:56. With the steps between, B3
      can't start before 4:56.
    Still to place: A1 A2 A3 B2 C1 C2 C3
    """
}

test "a job has to leave time for the steps that follow" {
  var game = Game(1)
  expect judge(edit game, "A1 6:00") == """
    Clashes    |  .     .     .    !|
    ! Not ready: A1 (mix the scones) starts at 6:00. With the steps that follow, it
      can't start after 5:10.
    Still to place: A2 A3
    """
  expect judge(edit game, "A1 5:11") == """
    Clashes    |! .     .     .     |
    ! Not ready: A1 (mix the scones) starts at 5:11. With the steps that follow, it
      can't start after 5:10.
    Still to place: A2 A3
    """
  expect judge(edit game, "A1 5:10") == "No clashes so far. Still to place: A2 A3"
}

test "a job can't be so early that the steps that follow end too long before six" {
  var game = Game(3)
  expect judge(edit game, "C1 4:29") == """
    Clashes    |.     .     .    !.     .     .     .     .     .     |
    ! Cold by six: C1 (mix the scones) starts at 4:29. With the steps that follow,
      it can't start before 4:30.
    Still to place: A1 A2 A3 B1 B2 B3 C2 C3
    """
  expect judge(edit game, "C1 4:30") == "No clashes so far. Still to place: A1 A2 A3 B1 B2 B3 C2 C3"
  expect judge(edit game, "C1 3:40") == """
    Clashes    |!     .     .     .     .     .     .     .     .     |
    ! Nobody's in: C1 (mix the scones) starts at 3:40, and the bakers come at 3:45.
    ! Cold by six: C1 (mix the scones) starts at 3:40. With the steps that follow,
      it can't start before 4:30.
    Still to place: A1 A2 A3 B1 B2 B3 C2 C3
    """
}

test "a job has to leave time for the steps before it, once the bakers are in" {
  var game = Game(1)
  expect judge(edit game, "A3 5:39") == """
    Clashes    |  .     .  !  .     |
    ! Too soon: the bakers come at 5:10. With the steps before it, A3 can't start
      before 5:40.
    Still to place: A1 A2
    """
  expect judge(edit game, "A3 5:05") == """
    Clashes    |! .     .     !!!!!!|
    ! Nobody's in: A3 (bake the scones) starts at 5:05, and the bakers come at 5:10.
    ! Cold by six: after A3 (bake the scones), the limit is 25 min to cool, but it's
      40 min until opening.
    Still to place: A1 A2
    """
  expect judge(edit game, "A3 5:40") == "No clashes so far. Still to place: A1 A2"
  expect judge(edit game, "A1 5:10") == "No clashes so far. Still to place: A2"
  won = say(edit game, "A2 5:25")
  expect won.contains(victory) and won.ends_with("Type next for another night.\nStars: 3 of 3.")
}

test "clashes across jobs with no time are listed by job, before the overlaps" {
  var game = Game(91)
  expect judge(edit game, "A2 3:50 C1 4:10 C4 5:05 E2 5:10 B3 5:10") == """
    Clashes    |  .     . !   .     .     .     .     . ! !!!!    .     .     |
    ! Too soon: the bakers come at 3:25. With the steps before it, A2 can't start
      before 4:10.
    ! Cold by six: A2 (shape the cottage loaf) starts at 3:50. With the steps that
      follow, it can't start before 3:55.
    ! Too soon: C1 (line the custard tarts) starts at 4:10. With the steps between,
      C4 can't start before 5:10.
    ! Not ready: E2 (twist the pretzels) starts at 5:10. With the steps that follow,
      it can't start after 5:00.
    ! Two heats: from 5:10 to 5:20, B3 needs 200 and C4 needs 180.
    Still to place: A1 A3 B1 B2 C2 C3 D1 D2 D3 E1 E3 E4
    """
}

// Too few bakers, bowls or shelves

test "three jobs at six are short of a baker, though that's off the chart" {
  var game = Game(3)
  reply = say(edit game, "A1 6:00 B1 6:00 C1 6:00")
  expect reply.contains("! No baker: from 6:00 to 6:10, A1, B1 and C1 each need one")
  expect not reply.contains("No clashes")
}

test "a dough keeps its bowl until its mixing ends, though its next job is put sooner" {
  var game = Game(2)
  expect judge(edit game, "A1 5:10 A2 5:00 B1 5:10") == """
    Clashes    |  !!!!!!!!!!  .     .     |
    ! Too soon: A1 (mix the muffins) ends at 5:25. A2 can't start before 5:25.
    ! No bowl: from 5:10 to 5:25, A1 and B1 each need one, and the kitchen has 1.
    Still to place: A3 B2 B3
    """
  expect say(edit game, "chart").contains("""
    Bowl 1     |  .   A1====  .     .     |
    No bowl!   |  .   B1==~~  .     .     |
    """)
  expect judge(edit game, "A2 5:15 B1 5:20") == """
    Clashes    |  .     !!!!  .     .     |
    ! Too soon: A1 (mix the muffins) ends at 5:25. A2 can't start before 5:25.
    ! Not ready: B1 (mix the scones) starts at 5:20. With the steps that follow, it
      can't start after 5:10.
    ! No baker: from 5:20 to 5:25, A1, A2 and B1 each need one, and the kitchen has
      2.
    ! No bowl: from 5:20 to 5:25, A1 and B1 each need one, and the kitchen has 1.
    Still to place: A3 B2 B3
    """
  expect say(edit game, "chart").contains("""
    Bowl 1     |  .   A1====  .     .     |
    No bowl!   |  .     . B1==~~    .     |
    """)
}

test "a tray with no shelf gets a row of its own, and one that can't cool by six is marked there" {
  var game = Game(6)
  expect say(edit game, "A3 5:30 B3 5:15 D3 5:41").ends_with("""
                    3:45  4:00  4:15  4:30  4:45  5:00  5:15  5:30  5:45  6:00
    A Baguettes|    .     .     .     .     .     .     .     A3######~~~~|
    B Cottage  |    .     .     .     .     .     .     B3##########~~~~~~|
    C Pretzels |    .     .     .     .     .     .     .     .     .     |
    D Scones   |    .     .     .     .     .     .     .     .   D3####~~|
    E Turnovers|    .     .     .     .     .     .     .     .     .     |
               |----------------------------------------------------------|
    Ana        |    .     .     .     .     .     .     .     .     .     |
    Ben        |    .     .     .     .     .     .     .     .     .     |
    Bowl 1     |    .     .     .     .     .     .     .     .     .     |
    Bowl 2     |    .     .     .     .     .     .     .     .     .     |
    Shelf 1    |    .     .     .     .     .     .     B3##########.     |
    Shelf 2    |    .     .     .     .     .     .     .     A3######    |
    No shelf!  |    .     .     .     .     .     .     .     .   D3####  |
    Oven heat  |    .     .     .     .     .     .     220-------------  |
    Clashes    |    .     .     .     .     .     .     .     .   !!.    !|
    = hands   # oven   ~ waiting   ! clash   (two columns are five minutes)

    ! Not ready: D3 (bake the scones) ends at 5:56, then needs 5 min to cool. The
      shop opens at 6:00.
    ! No shelf: from 5:41 to 5:45, A3, B3 and D3 each need one, and the kitchen has
      2.
    Still to place: A1 A2 B1 B2 C1 C2 C3 C4 D1 D2 E1 E2 E3
    """)
}
