// What the game says when it's asked for a hint.
import ./game { Game, judge, listed_night, puzzle_of, say, victory }

// A hint about the whole board

test "a hint shows a chain with no slack" {
  var game = Game(2)
  expect say(edit game, "hint") == """
    Nothing's placed yet. One way to finish has this chain, with no slack left:

      4:55  A1 (mix the muffins)
       |      takes 15 min, and ends just in time for
      5:10  A2 (spoon the muffins)
       |      takes 10 min, and ends just in time for
      5:20  A3 (bake the muffins)
       |      takes 20 min, and comes out just in time to change the heat for
      5:40  B3 (bake the scones)
       |      takes 15 min, then needs 5 min to cool
      6:00  opening time

    Try A1 4:55
    """
  _ = say(edit game, "A3 5:20 B 5:10")
  expect say(edit game, "hint") == """
    All your times can stay. One way to finish has this chain, with no slack left:

      4:55  A1 (mix the muffins)
       |      takes 15 min, and ends just in time for
      5:10  A2 (spoon the muffins)
       |      takes 10 min, and ends just in time for
      5:20  A3 (bake the muffins), where you put it

    Try A1 4:55
    """
  _ = say(edit game, "B3 5:25")
  expect say(edit game, "hint").starts_with("Dead end: no working schedule has B3 at 5:25. One way")
}

test "a dead end's hint names the times that can't go together" {
  var game = Game(5)
  expect judge(edit game, "C2 4:30 B2 4:30")
    == "No clashes so far. Still to place: A1 A2 A3 B1 B3 B4 C1 C3 C4 D1 D2 D3"
  expect say(edit game, "hint") == """
    Dead end: no working schedule has C2 at 4:30 along with B2 at 4:30. One way to
    finish has this chain, with no slack left:

      4:15  C1 (line the custard tarts)
       |      takes 20 min, then needs 10 min to chill
      4:45  C2 (bake the custard tarts)
       |      takes 10 min, and comes out just in time to change the heat for
      4:55  A3 (bake the focaccia)
       |      takes 20 min, and comes out just in time to change the heat for
      5:15  D3 (bake the apple turnovers)
       |      takes 20 min, and comes out just in time to change the heat for
      5:35  C4 (bake the custard tarts)
       |      takes 15 min, then needs 10 min to cool
      6:00  opening time

    Try C2 4:45
    """
}

test "a dead end's chain can run back to a dough that can't wait, and on through its bowl" {
  var game = Game(4)
  expect judge(edit game, "B3 5:15")
    == "No clashes so far. Still to place: A1 A2 A3 B1 B2 B4 C1 C2 C3 D1 D2 D3"
  expect say(edit game, "hint") == """
    Dead end: no working schedule has B3 at 5:15. One way to finish has this chain,
    with no slack left:

      5:10  B3 (bake the cinnamon buns)
       |      can't wait, having had its full 20 min to prove since
      4:35  B2 (roll the cinnamon buns)
       |      empties its bowl just in time for
      4:35  C1 (mix the focaccia)
       |      takes 10 min, then needs 30 min to rise
      5:15  C2 (dimple the focaccia)
       |      takes 10 min, then needs 10 min to prove
      5:35  C3 (bake the focaccia)
       |      takes 20 min, then needs 5 min to cool
      6:00  opening time

    Try B3 5:10
    """
}

test "typing what each hint says to try wins" {
  var game = Game(each(1..9))
  for _ in puzzle_of(game).answer {
    advice = say(edit game, "hint").lines().last() else panic("the hint is empty")
    _ = say(edit game, advice.trim_prefix("Try "))
  }

  expect say(edit game, "chart").contains(victory)
  expect say(edit game, "hint") == "Your schedule works. Type next for another night."
}

// A hint about one job

test "a hint about a job gives its earliest and latest start, going by all the orders" {
  var game = Game(7)
  expect say(edit game, "hint A1") == "Try A1 from 3:25 to 3:40"
  expect say(edit game, "hint A2") == "Try A2 4:25"
  expect say(edit game, "hint f1") == "Try F1 from 3:35 to 3:55"
  expect game == Game(7)
}

test "a hint about a job keeps the other times, to the minute" {
  var game = Game(4)
  expect say(edit game, "hint B4") == "Try B4 from 5:25 to 5:50"
  expect say(edit game, "hint B3") == "Try B3 from 5:00 to 5:10"
  _ = say(edit game, "B3 5:07")
  expect say(edit game, "hint B4") == "Try B4 from 5:32 to 5:47"
  _ = say(edit game, "B4 5:33")
  expect say(edit game, "hint B3") == "Try B3 from 5:00 to 5:08"

  _ = say(edit game, "night 6")
  expect say(edit game, "hint E1") == "Try E1 from 3:55 to 4:05"
  _ = say(edit game, "C1 3:50")
  expect say(edit game, "hint E1") == "Try E1 from 3:55 to 4:05"
  _ = say(edit game, "E2 4:40")
  expect say(edit game, "hint E1") == "Try E1 from 4:00 to 4:05"
}

test "a hint about a job leaves out the dead ends between its earliest and latest start" {
  var game = Game(5)
  expect say(edit game, "hint D3") == "Try D3 5:15 or 5:30"
  expect say(edit game, "hint C3") == "Try C3 4:55-5:00 or 5:15-5:20"
  _ = say(edit game, "D3 5:20")
  expect say(edit game, "hint").starts_with("Dead end: no working schedule has D3 at 5:20.")

  _ = say(edit game, "night 622")
  expect say(edit game, "hint E1") == "Try E1 3:35, 3:50, 4:00, 4:15 or 4:25-4:35"
}

test "four stretches of time fit on a line" {
  var game = Game(70)
  _ = say(edit game, "drop C")
  expect say(edit game, "hint D2") == "Try D2 4:40-4:50, 4:55-5:00, 5:05-5:10 or 5:15-5:20"
}

test "if the other times are a dead end, a hint about a job is the plain hint" {
  var game = Game(2)
  _ = say(edit game, "A1 5:00")
  expect say(edit game, "hint A1") == "Try A1 4:55"
  expect say(edit game, "hint B2")
    .starts_with("Dead end: no working schedule has A1 at 5:00. One way")
  expect say(edit game, "hint B2") == say(edit game, "hint")
  expect say(edit game, "undo").ends_with("Still to place: A1 A2 A3 B1 B2 B3")
  expect say(edit game, "hint B2") == "Try B2 5:25"
  expect say(edit game, "undo") == "There's nothing to undo."

  _ = say(edit game, "A1 5:00 B2 4:00")
  expect say(edit game, "hint B2").contains("What follows also moves B2.")
  expect say(edit game, "hint B2") == say(edit game, "hint")
}

test "after a win, a hint says how far a job can move, and changes nothing" {
  var game = Game(3)
  _ = say(edit game, "A1 3:45 A2 4:30 A3 5:10 B1 4:30 B2 5:10 B3 5:35 C1 5:10 C2 5:25 C3 5:40")
  won = copy game
  expect say(edit game, "hint A3") == "Try A3 from 5:00 to 5:10"
  expect say(edit game, "hint C1") == "Try C1 5:10"
  expect game == won and listed_night(edit game, 3).ends_with("  ***")
  expect say(edit game, "undo").ends_with("Still to place: A1 A2 A3 B1 B2 B3 C1 C2 C3")
}

test "dropped orders play no part in a hint about a job" {
  var game = Game(3)
  expect say(edit game, "hint B1") == "Try B1 4:30"
  _ = say(edit game, "drop A C")
  expect say(edit game, "hint B1") == "Try B1 from 3:45 to 4:35"
  expect say(edit game, "hint A2") == "A is dropped. Type restore A first."
  expect say(edit game, "hint A") == "Give one job, as in hint A1."
  _ = say(edit game, "B2 5:03")
  expect say(edit game, "hint B1") == "Try B1 from 4:03 to 4:23"
  expect say(edit game, "hint B3") == "Try B3 from 5:23 to 5:33"
}

test "a hint needs just one of tonight's jobs" {
  var game = Game(2)
  rest = each("A", "A1 B1", "C1", "A4", "A1 4:55", "please")
  expect say(edit game, "hint {rest}") == "Give one job, as in hint A1."
}
