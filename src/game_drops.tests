// Dropping and restoring orders during a game.
import ./chart
import ./game { Game, judge, puzzle_of, say, times_of, victory }
import ./model

test "a drop can win, and undo brings the order back with its times" {
  var game = Game(2)
  clashing = say(edit game, "A 5:00 B 5:00")
  expect say(edit game, "drop A").starts_with("""
    A Muffins (dropped)

                  5:00  5:15  5:30  5:45  6:00
    B Scones   |  B1==~~B2====B3####~~~~~~|
               |--------------------------|
    Ana        |  B1==  B2====.     .     |
    Ben        |  .     .     .     .     |
    Bowl 1     |  B1==~~.     .     .     |
    Shelf 1    |  .     .     B3####.     |
    Shelf 2    |  .     .     .     .     |
    Oven heat  |  .     .     220---.     |
    {chart.legend}

         (   )   (   )
          )  (    )  (        {victory}
        (_/_/_/_/_/_/_/_)

    Ben puts out the scones, and Ana opens the door. Type next for another night.
    Stars: 2 of 3.
    """)
  expect say(edit game, "hint") == "Your schedule works. Type next for another night."
  expect say(edit game, "drop B") == "You can drop two orders at most, and must keep one."

  rows = clashing.lines()
  expect say(edit game, "undo").lines() == rows[..4] + rows[8..]  // B's card hasn't changed.
}

test "a restored order is unplaced, and a drop or a restore that changes nothing isn't undone" {
  var game = Game(2)
  _ = say(edit game, "A 5:00 B 5:00")
  expect say(edit game, "drop b b").starts_with("B Scones (dropped)\n\n")
  expect say(edit game, each("restore A", "drop B")) == say(edit game, "chart")

  restored = say(edit game, "restore B")
  expect restored.starts_with("B Scones\n  B1 mix") and restored.contains("(4:55 to 5:10)")
  expect restored.ends_with("No clashes so far. Still to place: B1 B2 B3")
  expect say(edit game, "undo").starts_with("B Scones (dropped)\n\n")
  expect say(edit game, "undo").contains("! Two heats")
}

test "clear alone leaves drops" {
  var game = Game(3)
  expect say(edit game, "drop C A").starts_with("A Brioche (dropped)\nC Scones (dropped)\n\n")
  expect say(edit game, "B 4:00 C1 5:10") == "C is dropped. Type restore C first."
  expect say(edit game, "clear a") == "A is dropped. Type restore A first."
  expect say(edit game, "B 4:00").contains("Ben puts out the focaccia, and Ana")
  expect say(edit game, "restore C").ends_with("No clashes so far. Still to place: C1 C2 C3")
  expect say(edit game, "C 5:00").contains("Ben puts out the focaccia and scones, and Ana")
  expect say(edit game, "clear").ends_with("No clashes so far. Still to place: B1 B2 B3 C1 C2 C3")
}

test "a drop ends the clashes that its order was in" {
  var game = Game(4)
  expect say(edit game, "B1 4:00 C1 4:00 D1 4:15")
    .contains("! No bowl: from 4:15 to 4:30, B1, C1 and D1")
  expect judge(edit game, "drop B") == "No clashes so far. Still to place: A1 A2 A3 C2 C3 D2 D3"
  expect say(edit game, "drop A D") == "You can drop two orders at most, and must keep one."
  expect say(edit game, "undo").contains("! No bowl: from 4:15 to 4:30, B1, C1 and D1")
}

test "with orders dropped, hints lead from bad times to a win, and name no dropped job" {
  var game = Game(each(3..9))
  dropped = each("A", "B", "A C", "B C")
  _ = say(edit game, "A 4:30 B 4:30 C 4:30")
  _ = say(edit game, "drop {dropped}")
  for _ in 0..=times_of(game).size {
    hint = say(edit game, "hint")
    expect not dropped.words()
      .any(letter => ["1", "2", "3", "4"].any(step => hint.contains(letter + step)))
    (_, some(advice)) = hint.cut_text("\nTry ") else break
    _ = say(edit game, advice)
  }

  expect say(edit game, "chart").contains(victory)
  expect model.works(puzzle_of(game).night, times_of(game))
}
