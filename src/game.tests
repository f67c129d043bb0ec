import random
import ./chart
import ./model

pub const victory = "Six o'clock, and everything is warm!"

// Types a line, and returns its reply.
pub fn say(edit game: Game, line: Str) -> Text {
  (game.reply(line) else panic("the game ended")).join("\n")
}

// A reply's Clashes row, if it has one, and all that's below the chart.
pub fn judge(edit game: Game, line: Str) -> Text {
  reply = say(edit game, line)
  (above, some(below)) = reply.cut_text("{chart.legend}\n\n") else panic("there's no chart")
  (above.lines().filter(row => row.starts_with("Clashes")) + [below]).join("\n")
}

// A night's line in the list of nights, or "" if it isn't there.
pub fn listed_night(edit game: Game, number: Int) -> Text {
  lines = say(edit game, "nights").lines()
  lines.first_where(line => line.starts_with("  night {number} ")) else ""
}

pub fn type_in(edit game: Game, schedule: Plan) -> Text {
  var line = ""
  for index, job in game.board.puzzle.night.jobs {
    line.add("{job.label} {clock.format(schedule[index] else panic("the schedule has a gap"))} ")
  }

  say(edit game, line)
}

test "a night is won only when every job has a time and nothing clashes" {
  var game = Game(2)
  expect say(edit game, "A 4:55").ends_with("No clashes so far. Still to place: B1 B2 B3")
  clashing = say(edit game, "B 5:05")
  expect clashing.contains("! No bowl: from 5:05 to 5:10") and not clashing.contains(victory)
  expect say(edit game, "B +5").contains(victory)
}

test "a working schedule wins, though it isn't the game's own" {
  var game = Game(4)
  expect say(edit game, "B1 4:00 A1 4:10 B2 4:35 A2 4:50 D1 4:51 D2 5:06").contains("No clashes")
  expect say(edit game, "C1 4:36 C2 5:16")
    .contains("! Not ready: C2 (dimple the focaccia) starts at 5:16.")
  expect say(edit game, "B3 5:07 D3 5:16 A3 5:35").contains("Two heats")
  expect say(edit game, "D1 4:50 D2 5:05 D3 5:15 C1 4:35 C2 5:15 C3 5:35 B4 5:44").contains(victory)
  expect game.board.plan != game.board.puzzle.answer
}

test "a schedule that's typed in wins just when a plain judge says that it works" {
  set_time_limit(120s)
  var game = Game(each(2..11)), wins = 0
  puzzle = Puzzle(game.board.puzzle.number)
  var rng = random.new(puzzle.number)
  working = model.odd_schedule(puzzle, edit rng)
  expect type_in(edit game, working).contains(victory)
  for _ in 0..120 {
    schedule = model.nudged(working, edit rng)
    works = model.works(puzzle.night, schedule)
    reply = type_in(edit game, schedule)
    expect game.board.plan == schedule
    expect reply.contains(victory) == works
    expect reply.contains("\n! ") == not works
    if works { wins += 1 }
  }

  expect 5 <= wins <= 115  // Both answers have to come up.
}

test "the news of a win follows the board, through undo and a change of night" {
  var game = Game(1)
  expect not say(edit game, "answer").contains(victory)
  expect say(edit game, "A 5:10").contains(victory) and say(edit game, "show").contains(victory)
  expect not say(edit game, "A3 +1").contains(victory)
  expect say(edit game, "hint").starts_with("Dead end")
  expect say(edit game, "undo").contains(victory)
  expect not say(edit game, "next").contains(victory)
    and not say(edit game, "chart").contains(victory)
  expect say(edit game, "undo").contains(victory)
  expect not say(edit game, "clear A2").contains(victory)
}

test "three jobs at six are short of a baker, though that's off the chart" {
  var game = Game(3)
  reply = say(edit game, "A1 6:00 B1 6:00 C1 6:00")
  expect reply.contains("! No baker: from 6:00 to 6:10, A1, B1 and C1 each need one")
  expect not reply.contains("No clashes")
}

test "typing in the answer wins" {
  var game = Game(each(1..11))
  moves = say(edit game, "answer").lines().filter(line => line.starts_with("  ") and line[2] != ' ')
  expect game.board.plan.all(start => start is none)
  expect say(edit game, moves.join(" ")).contains(victory)
}

test "? is help, a time can be typed in several ways, and an empty line draws the chart" {
  var game = Game(1)
  expect say(edit game, "?") == screens.help
  won = say(edit game, "a1 510, A2 5.25 A3 05:40")
  drawn = say(edit game, "")
  expect drawn == say(edit game, "chart") and drawn.contains(victory)
  expect won == """
    A Scones
      A1 mix    10 min  hands, bowl  then rest 5-15 min    at 5:10
      A2 cut    15 min  hands        then stand 0-10 min   at 5:25
      A3 bake   15 min  oven 220     then cool 5-25 min    at 5:40

    {drawn}
    """
  expect say(edit game, "hint") == "Your schedule works. Type next for another night."
}

test "each mistake is named, and leaves nothing to undo" {
  var game = Game(2)
  expect say(edit game, "a1") == "Give it a time, as in A1 4:55."
  expect say(edit game, "A1 6:01") == "\"6:01\" isn't a time from 0:00 to 6:00."
  expect say(edit game, "A1 +x") == "\"+x\" isn't a number of minutes, such as +5."
  expect say(edit game, "A1 +5") == "A1 has no time to move yet."
  expect say(edit game, "A 5:36") == "A3 would start after 6:00."
  expect say(edit game, "A1 0:00 A1 -1") == "A1 would start before midnight."
  expect say(edit game, "A1 4:55 C1 5:00")
    == "\"c1\" isn't one of tonight's jobs or orders. Type help to see the commands."
  expect say(edit game, "night 0") == "Give a night's number, as in night 3."
  expect say(edit game, "undo 2") == "Type undo by itself."
  expect say(edit game, "undo") == "There's nothing to undo."
}

test "a line with a mistake changes nothing" {
  var game = Game(1)
  _ = say(edit game, each("A1 5:10 A9 5:00", "A1 5:10 A2 +5"))
  expect game == Game(1)
}

test "undo takes back a line at a time, and a change of night" {
  var game = Game(1)
  for line in ["A1 5:10 A2 5:25", "A2 5:25", "clear", "next"] { _ = say(edit game, line) }
  expect say(edit game, "undo").starts_with("Night 1: Just the scones")
  expect say(edit game, "undo").ends_with("Still to place: A3")
  expect say(edit game, "undo").ends_with("Still to place: A1 A2 A3")
  expect say(edit game, "undo") == "There's nothing to undo."
}

test "nothing follows the last night" {
  var game = Game(Int.max_value())
  expect say(edit game, "next") == "That was the last night."
}

type Target = a | a1 | a2 | a3 | b | b1 | b2 | b3 | c3 | z

type Line =
  | place(Target, clock.Minute)
  | shift(Target, i8)
  | clear(Target)
  | drop(Target)
  | restore(Target)
  | hint(Target)
  | word(commands.Word)
  | noise(Text)

test "whatever is played, the reply fits in 80 columns" (lines: [Line; 8]) {
  var game = Game(3)
  for line in lines {
    reply = game.reply(match line {
      :place(target, minute) => "{target.name} {clock.format(minute)}"
      :shift(target, minutes) => "{target.name} {if minutes < 0 { "" } else { "+" }}{minutes}"
      :clear(target) => "clear {target.name}"
      :drop(target) => "drop {target.name}"
      :restore(target) => "restore {target.name}"
      :hint(target) => "hint {target.name}"
      :word(word) => "{word.name}"
      :noise(text) => text
    }) else return

    expect reply.all(row => row.char_count() <= 80)
  }
}

test "a hint shows a chain with no slack" {
  var game = Game(2)
  expect say(edit game, "hint") == """
    Nothing's placed yet. One way to finish has this chain, with no slack left:

      4:55  A1 (mix the muffins)
       |      takes 15 min, and ends just in time for
      5:10  A2 (spoon the muffins)
       |      takes 10 min, and ends just in time for
      5:20  A3 (bake the muffins)
       |      takes 20 min, and comes out just in time to change the heat for
      5:40  B3 (bake the scones)
       |      takes 15 min, then needs 5 min to cool
      6:00  opening time

    Try A1 4:55
    """
  _ = say(edit game, "A3 5:20 B 5:10")
  expect say(edit game, "hint") == """
    All your times can stay. One way to finish has this chain, with no slack left:

      4:55  A1 (mix the muffins)
       |      takes 15 min, and ends just in time for
      5:10  A2 (spoon the muffins)
       |      takes 10 min, and ends just in time for
      5:20  A3 (bake the muffins), where you put it

    Try A1 4:55
    """
  _ = say(edit game, "B3 5:25")
  expect say(edit game, "hint").starts_with("Dead end: no working schedule has B3 at 5:25. One way")
}

test "a dead end's hint names the times that can't go together" {
  var game = Game(5)
  expect judge(edit game, "C2 4:30 B2 4:30")
    == "No clashes so far. Still to place: A1 A2 A3 B1 B3 B4 C1 C3 C4 D1 D2 D3"
  expect say(edit game, "hint") == """
    Dead end: no working schedule has C2 at 4:30 along with B2 at 4:30. One way to
    finish has this chain, with no slack left:

      4:15  C1 (line the custard tarts)
       |      takes 20 min, then needs 10 min to chill
      4:45  C2 (bake the custard tarts)
       |      takes 10 min, and comes out just in time to change the heat for
      4:55  A3 (bake the focaccia)
       |      takes 20 min, and comes out just in time to change the heat for
      5:15  D3 (bake the apple turnovers)
       |      takes 20 min, and comes out just in time to change the heat for
      5:35  C4 (bake the custard tarts)
       |      takes 15 min, then needs 10 min to cool
      6:00  opening time

    Try C2 4:45
    """
}

test "a dead end's chain can run back to a dough that can't wait, and on through its bowl" {
  var game = Game(4)
  expect judge(edit game, "B3 5:15")
    == "No clashes so far. Still to place: A1 A2 A3 B1 B2 B4 C1 C2 C3 D1 D2 D3"
  expect say(edit game, "hint") == """
    Dead end: no working schedule has B3 at 5:15. One way to finish has this chain,
    with no slack left:

      5:10  B3 (bake the cinnamon buns)
       |      can't wait, having had its full 20 min to prove since
      4:35  B2 (roll the cinnamon buns)
       |      empties its bowl just in time for
      4:35  C1 (mix the focaccia)
       |      takes 10 min, then needs 30 min to rise
      5:15  C2 (dimple the focaccia)
       |      takes 10 min, then needs 10 min to prove
      5:35  C3 (bake the focaccia)
       |      takes 20 min, then needs 5 min to cool
      6:00  opening time

    Try B3 5:10
    """
}

test "typing what each hint says to try wins" {
  var game = Game(each(1..9))
  for _ in game.board.puzzle.answer {
    advice = say(edit game, "hint").lines().last() else panic("the hint is empty")
    _ = say(edit game, advice.trim_prefix("Try "))
  }

  expect say(edit game, "chart").contains(victory)
  expect say(edit game, "hint") == "Your schedule works. Type next for another night."
}

test "a hint about a job gives its earliest and latest start, going by all the orders" {
  var game = Game(7)
  expect say(edit game, "hint A1") == "Try A1 from 3:25 to 3:40"
  expect say(edit game, "hint A2") == "Try A2 4:25"
  expect say(edit game, "hint f1") == "Try F1 from 3:35 to 3:55"
  expect game == Game(7)
}

test "a hint about a job keeps the other times, to the minute" {
  var game = Game(4)
  expect say(edit game, "hint B4") == "Try B4 from 5:25 to 5:50"
  expect say(edit game, "hint B3") == "Try B3 from 5:00 to 5:10"
  _ = say(edit game, "B3 5:07")
  expect say(edit game, "hint B4") == "Try B4 from 5:32 to 5:47"
  _ = say(edit game, "B4 5:33")
  expect say(edit game, "hint B3") == "Try B3 from 5:00 to 5:08"

  _ = say(edit game, "night 6")
  expect say(edit game, "hint E1") == "Try E1 from 3:55 to 4:05"
  _ = say(edit game, "C1 3:50")
  expect say(edit game, "hint E1") == "Try E1 from 3:55 to 4:05"
  _ = say(edit game, "E2 4:40")
  expect say(edit game, "hint E1") == "Try E1 from 4:00 to 4:05"
}

test "a hint about a job leaves out the dead ends between its earliest and latest start" {
  var game = Game(5)
  expect say(edit game, "hint D3") == "Try D3 5:15 or 5:30"
  expect say(edit game, "hint C3") == "Try C3 4:55-5:00 or 5:15-5:20"
  _ = say(edit game, "D3 5:20")
  expect say(edit game, "hint").starts_with("Dead end: no working schedule has D3 at 5:20.")

  _ = say(edit game, "night 622")
  expect say(edit game, "hint E1") == "Try E1 3:35, 3:50, 4:00, 4:15 or 4:25-4:35"
}

test "four stretches of time fit on a line" {
  var game = Game(70)
  _ = say(edit game, "drop C")
  expect say(edit game, "hint D2") == "Try D2 4:40-4:50, 4:55-5:00, 5:05-5:10 or 5:15-5:20"
}

test "if the other times are a dead end, a hint about a job is the plain hint" {
  var game = Game(2)
  _ = say(edit game, "A1 5:00")
  expect say(edit game, "hint A1") == "Try A1 4:55"
  expect say(edit game, "hint B2")
    .starts_with("Dead end: no working schedule has A1 at 5:00. One way")
  expect say(edit game, "hint B2") == say(edit game, "hint")
  expect say(edit game, "undo").ends_with("Still to place: A1 A2 A3 B1 B2 B3")
  expect say(edit game, "hint B2") == "Try B2 5:25"
  expect say(edit game, "undo") == "There's nothing to undo."

  _ = say(edit game, "A1 5:00 B2 4:00")
  expect say(edit game, "hint B2").contains("What follows also moves B2.")
  expect say(edit game, "hint B2") == say(edit game, "hint")
}

test "after a win, a hint says how far a job can move, and changes nothing" {
  var game = Game(3)
  _ = say(edit game, "A1 3:45 A2 4:30 A3 5:10 B1 4:30 B2 5:10 B3 5:35 C1 5:10 C2 5:25 C3 5:40")
  won = copy game
  expect say(edit game, "hint A3") == "Try A3 from 5:00 to 5:10"
  expect say(edit game, "hint C1") == "Try C1 5:10"
  expect game == won and listed_night(edit game, 3).ends_with("  ***")
  expect say(edit game, "undo").ends_with("Still to place: A1 A2 A3 B1 B2 B3 C1 C2 C3")
}

test "dropped orders play no part in a hint about a job" {
  var game = Game(3)
  expect say(edit game, "hint B1") == "Try B1 4:30"
  _ = say(edit game, "drop A C")
  expect say(edit game, "hint B1") == "Try B1 from 3:45 to 4:35"
  expect say(edit game, "hint A2") == "A is dropped. Type restore A first."
  expect say(edit game, "hint A") == "Give one job, as in hint A1."
  _ = say(edit game, "B2 5:03")
  expect say(edit game, "hint B1") == "Try B1 from 4:03 to 4:23"
  expect say(edit game, "hint B3") == "Try B3 from 5:23 to 5:33"
}

test "a hint needs just one of tonight's jobs" {
  var game = Game(2)
  rest = each("A", "A1 B1", "C1", "A4", "A1 4:55", "please")
  expect say(edit game, "hint {rest}") == "Give one job, as in hint A1."
}

test "a tray with no shelf gets a row of its own, and one that can't cool by six is marked there" {
  var game = Game(6)
  expect say(edit game, "A3 5:30 B3 5:15 D3 5:41").ends_with("""
                    3:45  4:00  4:15  4:30  4:45  5:00  5:15  5:30  5:45  6:00
    A Baguettes|    .     .     .     .     .     .     .     A3######~~~~|
    B Cottage  |    .     .     .     .     .     .     B3##########~~~~~~|
    C Pretzels |    .     .     .     .     .     .     .     .     .     |
    D Scones   |    .     .     .     .     .     .     .     .   D3####~~|
    E Turnovers|    .     .     .     .     .     .     .     .     .     |
               |----------------------------------------------------------|
    Ana        |    .     .     .     .     .     .     .     .     .     |
    Ben        |    .     .     .     .     .     .     .     .     .     |
    Bowl 1     |    .     .     .     .     .     .     .     .     .     |
    Bowl 2     |    .     .     .     .     .     .     .     .     .     |
    Shelf 1    |    .     .     .     .     .     .     B3##########.     |
    Shelf 2    |    .     .     .     .     .     .     .     A3######    |
    No shelf!  |    .     .     .     .     .     .     .     .   D3####  |
    Oven heat  |    .     .     .     .     .     .     220-------------  |
    Clashes    |    .     .     .     .     .     .     .     .   !!.    !|
    = hands   # oven   ~ waiting   ! clash   (two columns are five minutes)

    ! Not ready: D3 (bake the scones) ends at 5:56, then needs 5 min to cool. The
      shop opens at 6:00.
    ! No shelf: from 5:41 to 5:45, A3, B3 and D3 each need one, and the kitchen has
      2.
    Still to place: A1 A2 B1 B2 C1 C2 C3 C4 D1 D2 E1 E2 E3
    """)
}

test "a dough that waits a minute too long is marked where it spoils" {
  var game = Game(6)
  for line in ["A3 5:30 B3 5:15 D3 5:41", "clear"] { _ = say(edit game, line) }
  expect say(edit game, "D1 4:40 D2 5:06") == """
    D Scones
      D1 mix    10 min  hands, bowl  then rest 5-15 min    at 4:40
      D2 cut    15 min  hands        then stand 0-10 min   at 5:06
      D3 bake   15 min  oven 220     then cool 5-25 min    (no time fits)

                    3:45  4:00  4:15  4:30  4:45  5:00  5:15  5:30  5:45  6:00
    A Baguettes|    .     .     .     .     .     .     .     .     .     |
    B Cottage  |    .     .     .     .     .     .     .     .     .     |
    C Pretzels |    .     .     .     .     .     .     .     .     .     |
    D Scones   |    .     .     .     .   D1==~~~~~~D2====    .     .     |
    E Turnovers|    .     .     .     .     .     .     .     .     .     |
               |----------------------------------------------------------|
    Ana        |    .     .     .     .   D1==    . D2====    .     .     |
    Ben        |    .     .     .     .     .     .     .     .     .     |
    Bowl 1     |    .     .     .     .   D1==~~~~~~    .     .     .     |
    Bowl 2     |    .     .     .     .     .     .     .     .     .     |
    Shelf 1    |    .     .     .     .     .     .     .     .     .     |
    Shelf 2    |    .     .     .     .     .     .     .     .     .     |
    Oven heat  |    .     .     .     .     .     .     .     .     .     |
    Clashes    |    .     .     .     .     .     . !   .     .     .     |
    = hands   # oven   ~ waiting   ! clash   (two columns are five minutes)

    ! Spoiled: after D1 (mix the scones), the limit is 15 min to rest, but D2 leaves
      it for 16 min, until 5:06.
    Still to place: A1 A2 A3 B1 B2 B3 C1 C2 C3 C4 D3 E1 E2 E3
    """
}

test "baking before mixing clashes, though the job between has no time" {
  var game = Game(1)
  expect judge(edit game, "A1 5:40 A3 5:20") == """
    Clashes    |  . !   .     .     |
    ! Too soon: A1 (mix the scones) starts at 5:40. With the steps between, A3 can't
      start before 6:10.
    Still to place: A2
    """
  expect say(edit game, "hint")
    .starts_with("Dead end: no working schedule has A1 at 5:40. What follows also moves A3.")
}

test "two placed jobs are judged across the steps between, to the minute" {
  var game = Game(3)
  expect judge(edit game, "B3 5:35") == "No clashes so far. Still to place: A1 A2 A3 B1 B2 C1 C2 C3"
  expect judge(edit game, "B1 3:45") == """
    Clashes    |.     .     .     .     .     .     .     . !   .     |
    ! Spoiled: B1 (mix the focaccia) starts at 3:45. With the steps between, B3
      can't start after 5:15.
    Still to place: A1 A2 A3 B2 C1 C2 C3
    """
  expect judge(edit game, "B3 5:15") == "No clashes so far. Still to place: A1 A2 A3 B2 C1 C2 C3"
  expect judge(edit game, "B3 +1") == """
    Clashes    |.     .     .     .     .     .     !     .     .     |
    ! Spoiled: B1 (mix the focaccia) starts at 3:45. With the steps between, B3
      can't start after 5:15.
    Still to place: A1 A2 A3 B2 C1 C2 C3
    """
  expect judge(edit game, "B1 3:55 B3 4:55")
    == "No clashes so far. Still to place: A1 A2 A3 B2 C1 C2 C3"
  expect judge(edit game, "B1 +1") == """
    Clashes    |.     .     .     .     .   ! .     .     .     .     |
    ! Too soon: B1 (mix the focaccia) starts at 3:56. With the steps between, B3
      can't start before 4:56.
    Still to place: A1 A2 A3 B2 C1 C2 C3
    """
}

test "a job has to leave time for the steps that follow" {
  var game = Game(1)
  expect judge(edit game, "A1 6:00") == """
    Clashes    |  .     .     .    !|
    ! Not ready: A1 (mix the scones) starts at 6:00. With the steps that follow, it
      can't start after 5:10.
    Still to place: A2 A3
    """
  expect judge(edit game, "A1 5:11") == """
    Clashes    |! .     .     .     |
    ! Not ready: A1 (mix the scones) starts at 5:11. With the steps that follow, it
      can't start after 5:10.
    Still to place: A2 A3
    """
  expect judge(edit game, "A1 5:10") == "No clashes so far. Still to place: A2 A3"
}

test "a job can't be so early that the steps that follow end too long before six" {
  var game = Game(3)
  expect judge(edit game, "C1 4:29") == """
    Clashes    |.     .     .    !.     .     .     .     .     .     |
    ! Cold by six: C1 (mix the scones) starts at 4:29. With the steps that follow,
      it can't start before 4:30.
    Still to place: A1 A2 A3 B1 B2 B3 C2 C3
    """
  expect judge(edit game, "C1 4:30") == "No clashes so far. Still to place: A1 A2 A3 B1 B2 B3 C2 C3"
  expect judge(edit game, "C1 3:40") == """
    Clashes    |!     .     .     .     .     .     .     .     .     |
    ! Nobody's in: C1 (mix the scones) starts at 3:40, and the bakers come at 3:45.
    ! Cold by six: C1 (mix the scones) starts at 3:40. With the steps that follow,
      it can't start before 4:30.
    Still to place: A1 A2 A3 B1 B2 B3 C2 C3
    """
}

test "a job has to leave time for the steps before it, once the bakers are in" {
  var game = Game(1)
  expect judge(edit game, "A3 5:39") == """
    Clashes    |  .     .  !  .     |
    ! Too soon: the bakers come at 5:10. With the steps before it, A3 can't start
      before 5:40.
    Still to place: A1 A2
    """
  expect judge(edit game, "A3 5:05") == """
    Clashes    |! .     .     !!!!!!|
    ! Nobody's in: A3 (bake the scones) starts at 5:05, and the bakers come at 5:10.
    ! Cold by six: after A3 (bake the scones), the limit is 25 min to cool, but it's
      40 min until opening.
    Still to place: A1 A2
    """
  expect judge(edit game, "A3 5:40") == "No clashes so far. Still to place: A1 A2"
  expect judge(edit game, "A1 5:10") == "No clashes so far. Still to place: A2"
  won = say(edit game, "A2 5:25")
  expect won.contains(victory) and won.ends_with("Type next for another night.\nStars: 3 of 3.")
}

test "clashes across jobs with no time are listed by job, before the overlaps" {
  var game = Game(91)
  expect judge(edit game, "A2 3:50 C1 4:10 C4 5:05 E2 5:10 B3 5:10") == """
    Clashes    |  .     . !   .     .     .     .     . ! !!!!    .     .     |
    ! Too soon: the bakers come at 3:25. With the steps before it, A2 can't start
      before 4:10.
    ! Cold by six: A2 (shape the cottage loaf) starts at 3:50. With the steps that
      follow, it can't start before 3:55.
    ! Too soon: C1 (line the custard tarts) starts at 4:10. With the steps between,
      C4 can't start before 5:10.
    ! Not ready: E2 (twist the pretzels) starts at 5:10. With the steps that follow,
      it can't start after 5:00.
    ! Two heats: from 5:10 to 5:20, B3 needs 200 and C4 needs 180.
    Still to place: A1 A3 B1 B2 C2 C3 D1 D2 D3 E1 E3 E4
    """
}

test "a dough keeps its bowl until its mixing ends, though its next job is put sooner" {
  var game = Game(2)
  expect judge(edit game, "A1 5:10 A2 5:00 B1 5:10") == """
    Clashes    |  !!!!!!!!!!  .     .     |
    ! Too soon: A1 (mix the muffins) ends at 5:25. A2 can't start before 5:25.
    ! No bowl: from 5:10 to 5:25, A1 and B1 each need one, and the kitchen has 1.
    Still to place: A3 B2 B3
    """
  expect say(edit game, "chart").contains("""
    Bowl 1     |  .   A1====  .     .     |
    No bowl!   |  .   B1==~~  .     .     |
    """)
  expect judge(edit game, "A2 5:15 B1 5:20") == """
    Clashes    |  .     !!!!  .     .     |
    ! Too soon: A1 (mix the muffins) ends at 5:25. A2 can't start before 5:25.
    ! Not ready: B1 (mix the scones) starts at 5:20. With the steps that follow, it
      can't start after 5:10.
    ! No baker: from 5:20 to 5:25, A1, A2 and B1 each need one, and the kitchen has
      2.
    ! No bowl: from 5:20 to 5:25, A1 and B1 each need one, and the kitchen has 1.
    Still to place: A3 B2 B3
    """
  expect say(edit game, "chart").contains("""
    Bowl 1     |  .   A1====  .     .     |
    No bowl!   |  .     . B1==~~    .     |
    """)
}

test "a drop can win, and undo brings the order back with its times" {
  var game = Game(2)
  clashing = say(edit game, "A 5:00 B 5:00")
  expect say(edit game, "drop A").starts_with("""
    A Muffins (dropped)

                  5:00  5:15  5:30  5:45  6:00
    B Scones   |  B1==~~B2====B3####~~~~~~|
               |--------------------------|
    Ana        |  B1==  B2====.     .     |
    Ben        |  .     .     .     .     |
    Bowl 1     |  B1==~~.     .     .     |
    Shelf 1    |  .     .     B3####.     |
    Shelf 2    |  .     .     .     .     |
    Oven heat  |  .     .     220---.     |
    {chart.legend}

         (   )   (   )
          )  (    )  (        {victory}
        (_/_/_/_/_/_/_/_)

    Ben puts out the scones, and Ana opens the door. Type next for another night.
    Stars: 2 of 3.
    """)
  expect say(edit game, "hint") == "Your schedule works. Type next for another night."
  expect say(edit game, "drop B") == "You can drop two orders at most, and must keep one."

  rows = clashing.lines()
  expect say(edit game, "undo").lines() == rows[..4] + rows[8..]  // B's card hasn't changed.
}

test "a restored order is unplaced, and a drop or a restore that changes nothing isn't undone" {
  var game = Game(2)
  _ = say(edit game, "A 5:00 B 5:00")
  expect say(edit game, "drop b b").starts_with("B Scones (dropped)\n\n")
  expect say(edit game, each("restore A", "drop B")) == say(edit game, "chart")

  restored = say(edit game, "restore B")
  expect restored.starts_with("B Scones\n  B1 mix") and restored.contains("(4:55 to 5:10)")
  expect restored.ends_with("No clashes so far. Still to place: B1 B2 B3")
  expect say(edit game, "undo").starts_with("B Scones (dropped)\n\n")
  expect say(edit game, "undo").contains("! Two heats")
}

test "clear alone leaves drops" {
  var game = Game(3)
  expect say(edit game, "drop C A").starts_with("A Brioche (dropped)\nC Scones (dropped)\n\n")
  expect say(edit game, "B 4:00 C1 5:10") == "C is dropped. Type restore C first."
  expect say(edit game, "clear a") == "A is dropped. Type restore A first."
  expect say(edit game, "B 4:00").contains("Ben puts out the focaccia, and Ana")
  expect say(edit game, "restore C").ends_with("No clashes so far. Still to place: C1 C2 C3")
  expect say(edit game, "C 5:00").contains("Ben puts out the focaccia and scones, and Ana")
  expect say(edit game, "clear").ends_with("No clashes so far. Still to place: B1 B2 B3 C1 C2 C3")
}

test "a drop ends the clashes that its order was in" {
  var game = Game(4)
  expect say(edit game, "B1 4:00 C1 4:00 D1 4:15")
    .contains("! No bowl: from 4:15 to 4:30, B1, C1 and D1")
  expect judge(edit game, "drop B") == "No clashes so far. Still to place: A1 A2 A3 C2 C3 D2 D3"
  expect say(edit game, "drop A D") == "You can drop two orders at most, and must keep one."
  expect say(edit game, "undo").contains("! No bowl: from 4:15 to 4:30, B1, C1 and D1")
}

test "with orders dropped, hints lead from bad times to a win, and name no dropped job" {
  var game = Game(each(3..9))
  dropped = each("A", "B", "A C", "B C")
  _ = say(edit game, "A 4:30 B 4:30 C 4:30")
  _ = say(edit game, "drop {dropped}")
  for _ in 0..=game.board.plan.size {
    hint = say(edit game, "hint")
    expect not dropped.words()
      .any(letter => ["1", "2", "3", "4"].any(step => hint.contains(letter + step)))
    (_, some(advice)) = hint.cut_text("\nTry ") else break
    _ = say(edit game, advice)
  }

  expect say(edit game, "chart").contains(victory)
  expect model.works(game.board.puzzle.night, game.board.plan)
}

test "each night keeps its times and drops, and opens as show prints it" {
  var game = Game(1)
  _ = say(edit game, "A1 5:10")
  first = say(edit game, "show")
  expect say(edit game, "night 12").ends_with("Type a job and its start time, as in A1 4:10.")
  _ = say(edit game, "drop A")
  twelfth = say(edit game, "show")
  expect twelfth.contains("A Apple turnovers (dropped)\nB Custard tarts\n")

  expect say(edit game, "night 1") == first
  _ = say(edit game, "night 11")
  expect say(edit game, "next") == twelfth
  expect say(edit game, "night 12") == twelfth
  expect say(edit game, "undo").starts_with("Night 11")
  expect say(edit game, "undo") == first
}

test "a night whose times and drops are all taken back opens as a new one" {
  var game = Game(2)
  fresh = game.introduction().join("\n")
  for line in each("A1 5:00; clear", "A1 5:00; undo", "drop A; restore A").split(';') {
    _ = say(edit game, line)
  }

  _ = say(edit game, "night 3")
  expect say(edit game, "night 2") == fresh
}

test "the victory gives the stars of the schedule on the board, and a night keeps its best" {
  var game = Game(3)
  _ = say(edit game, "drop A C")
  expect listed_night(edit game, 3) == "  night 3  Who has the bowl?  (started)"
  expect say(edit game, "B 4:00").ends_with("\nStars: 1 of 3.")
  expect listed_night(edit game, 3) == "  night 3  Who has the bowl?  *"
  _ = say(edit game, "restore C")
  expect say(edit game, "C 5:00").ends_with("\nStars: 2 of 3.")
  expect say(edit game, "drop B").ends_with("\nStars: 1 of 3.")
  expect listed_night(edit game, 3) == "  night 3  Who has the bowl?  **"
  while say(edit game, "undo") != "There's nothing to undo." {}
  expect listed_night(edit game, 3) == "  night 3  Who has the bowl?  **"
}

test "the answer, a hint, and a schedule that only works partway through a line earn no stars" {
  var game = Game(1)
  for line in ["answer", "hint", "A 5:10 A9 5:00", "A 5:10 A3 +1", "undo"] {
    _ = say(edit game, line)
  }

  expect listed_night(edit game, 1) == "  night 1  Just the scones"
}

test "later nights are listed in order if they have a mark" {
  var game = Game(1)
  lines = [
    "A1 5:10", "night 12", "drop A", "night 10", "night 9", "B1 4:00", "night 1", "night 12",
    "undo", "A 5:10", "clear", "next",
  ]
  for line in lines { _ = say(edit game, line) }

  expect say(edit game, "nights") == """
      night 1  Just the scones  ***
      night 2  One oven, two heats
      night 3  Who has the bowl?
      night 4  Room for two
      night 5  Only four hands
      night 6  Market day
      night 7  The wedding breakfast
      night 9  Whatever they order  (started)
      night 12  Whatever they order  (started)
    From night 8 on, four to six orders are drawn, so a list can come up again.
    """
  _ = say(edit game, "night 12")
  _ = type_in(edit game, game.board.puzzle.answer)
  _ = say(edit game, "night 9")
  _ = say(edit game, "clear")
  expect say(edit game, "nights")
    .contains("breakfast\n  night 12  Whatever they order  **\nFrom night 8")
}

test "a game goes on from what was saved, with nothing to undo" {
  var game = Game(3)
  for line in ["drop A C", "B 4:00", "night 2", "drop A", "B1 5:07"] { _ = say(edit game, line) }
  saved = progress.decode(game.progress.encode()) else panic("the saved game was refused")

  var resumed = Game(saved.night, saved)
  expect resumed.introduction().join("\n") == say(edit game, "show")
  expect say(edit resumed, "undo") == "There's nothing to undo."
  for line in ["nights", "night 3", "restore A"] {
    expect say(edit resumed, line) == say(edit game, line)
  }
}

test "no damage to one byte of a saved game makes a game that can't be played" {
  var game = Game(3)
  for line in ["drop A C", "B 4:00", "night 2", "drop A", "B1 5:07"] { _ = say(edit game, line) }
  var bytes = game.progress.encode().into_bytes()
  bytes[each(0..bytes.size)] = each("0129,-".bytes)
  saved = progress.decode(bytes) else return
  for number in saved.marked_nights() {
    var resumed = Game(number, saved)
    expect say(edit resumed, "show").starts_with("Night {number}: ")
  }
}

// Mostly moves that help, so that nights are won with and without drops.
fn random_line(game: Game, edit rng: random.Rng) -> Text {
  order = rng.below(game.board.puzzle.night.dishes.size)
  name = night.letter(order)
  match rng.below(16) {
    0 | 1 => "drop {name}"
    2 | 3 => "restore {name}"
    4 => "night {rng.between(1, 4)}"
    5 | 6 => "undo"
    7 => "clear {name}"
    8 => "{name} +{rng.between(1, 9)}"
    else => {
      whole = game.board.whole
      whole.night.jobs_of(order)
        .map(job => {
          "{whole.night.jobs[job].label} {clock.format(whole.answer[job] else panic("the answer has a gap"))}"
        })
        .join(" ")
    }
  }
}

test "in a long game, each night keeps its board and its best stars, and what's saved reads back" {
  set_time_limit(120s)
  var rng = random.new(each(0..4)), game = Game(3)
  var best = Map<Int, Int>(), boards = Map<Int, Board>(), wins = Set<Int>()
  for turn in 0..400 {
    line = random_line(game, edit rng)
    left = game.board.puzzle.number
    reply = say(edit game, line)
    number = game.board.puzzle.number
    if number != left and boards.get(number) is some(board) { expect game.board == board }
    boards[number] = game.board

    if model.works(game.board.puzzle.night, game.board.plan) {
      stars = 3 - say(edit game, "show").count("(dropped)")
      if reply.contains(chart.legend) { expect reply.ends_with("\nStars: {stars} of 3.") }
      best[number] = max(best.get(number) else 0, stars)
      wins.add(stars)
    } else {
      expect not reply.contains("Stars")
    }

    for listed in 1..=4 {
      expect listed_night(edit game, listed).count("*") == (best.get(listed) else 0)
    }

    saved = progress.decode(game.progress.encode()) else panic("a saved game was refused")
    expect Game(saved.night, saved) == Game { ..game, past: [] }
    if turn % 50 == 49 { game = Game(saved.night, saved) }
  }

  expect wins.size == 3  // Each number of stars has to come up.
}
