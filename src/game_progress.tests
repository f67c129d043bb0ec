// What a game remembers of each night.
import ./game { Game, listed_night, puzzle_of, say, type_in }
import ./progress

// Times and drops

test "each night keeps its times and drops, and opens as show prints it" {
  var game = Game(1)
  _ = say(edit game, "A1 5:10")
  first = say(edit game, "show")
  expect say(edit game, "night 12").ends_with("Type a job and its start time, as in A1 4:10.")
  _ = say(edit game, "drop A")
  twelfth = say(edit game, "show")
  expect twelfth.contains("A Apple turnovers (dropped)\nB Custard tarts\n")

  expect say(edit game, "night 1") == first
  _ = say(edit game, "night 11")
  expect say(edit game, "next") == twelfth
  expect say(edit game, "night 12") == twelfth
  expect say(edit game, "undo").starts_with("Night 11")
  expect say(edit game, "undo") == first
}

test "a night whose times and drops are all taken back opens as a new one" {
  var game = Game(2)
  fresh = game.introduction().join("\n")
  for line in each("A1 5:00; clear", "A1 5:00; undo", "drop A; restore A").split(';') {
    _ = say(edit game, line)
  }

  _ = say(edit game, "night 3")
  expect say(edit game, "night 2") == fresh
}

// Stars

test "the victory gives the stars of the schedule on the board, and a night keeps its best" {
  var game = Game(3)
  _ = say(edit game, "drop A C")
  expect listed_night(edit game, 3) == "  night 3  Who has the bowl?  (started)"
  expect say(edit game, "B 4:00").ends_with("\nStars: 1 of 3.")
  expect listed_night(edit game, 3) == "  night 3  Who has the bowl?  *"
  _ = say(edit game, "restore C")
  expect say(edit game, "C 5:00").ends_with("\nStars: 2 of 3.")
  expect say(edit game, "drop B").ends_with("\nStars: 1 of 3.")
  expect listed_night(edit game, 3) == "  night 3  Who has the bowl?  **"
  while say(edit game, "undo") != "There's nothing to undo." {}
  expect listed_night(edit game, 3) == "  night 3  Who has the bowl?  **"
}

test "the answer, a hint, and a schedule that only works partway through a line earn no stars" {
  var game = Game(1)
  for line in ["answer", "hint", "A 5:10 A9 5:00", "A 5:10 A3 +1", "undo"] {
    _ = say(edit game, line)
  }

  expect listed_night(edit game, 1) == "  night 1  Just the scones"
}

test "later nights are listed in order if they have a mark" {
  var game = Game(1)
  lines = [
    "A1 5:10", "night 12", "drop A", "night 10", "night 9", "B1 4:00", "night 1", "night 12",
    "undo", "A 5:10", "clear", "next",
  ]
  for line in lines { _ = say(edit game, line) }

  expect say(edit game, "nights") == """
      night 1  Just the scones  ***
      night 2  One oven, two heats
      night 3  Who has the bowl?
      night 4  Room for two
      night 5  Only four hands
      night 6  Market day
      night 7  The wedding breakfast
      night 9  Whatever they order  (started)
      night 12  Whatever they order  (started)
    From night 8 on, four to six orders are drawn, so a list can come up again.
    """
  _ = say(edit game, "night 12")
  _ = type_in(edit game, puzzle_of(game).answer)
  _ = say(edit game, "night 9")
  _ = say(edit game, "clear")
  expect say(edit game, "nights")
    .contains("breakfast\n  night 12  Whatever they order  **\nFrom night 8")
}

// Going on from what was saved

test "a game goes on from what was saved, with nothing to undo" {
  var game = Game(3)
  for line in ["drop A C", "B 4:00", "night 2", "drop A", "B1 5:07"] { _ = say(edit game, line) }
  saved = progress.decode(game.progress.encode()) else panic("the saved game was refused")

  var resumed = Game(saved.night, saved)
  expect resumed.introduction().join("\n") == say(edit game, "show")
  expect say(edit resumed, "undo") == "There's nothing to undo."
  for line in ["nights", "night 3", "restore A"] {
    expect say(edit resumed, line) == say(edit game, line)
  }
}

test "no damage to one byte of a saved game makes a game that can't be played" {
  var game = Game(3)
  for line in ["drop A C", "B 4:00", "night 2", "drop A", "B1 5:07"] { _ = say(edit game, line) }
  var bytes = game.progress.encode().into_bytes()
  bytes[each(0..bytes.size)] = each("0129,-".bytes)
  saved = progress.decode(bytes) else return
  for number in saved.marked_nights() {
    var resumed = Game(number, saved)
    expect say(edit resumed, "show").starts_with("Night {number}: ")
  }
}
