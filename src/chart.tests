import ./puzzles { Puzzle }
import ./samples { plan_of }

test "a working night" {
  expect draw(Puzzle(2).night, plan_of("4:55 5:10 5:20 5:10 5:25 5:40")).join("\n") == """
                  5:00  5:15  5:30  5:45  6:00
    A Muffins  |A1====A2==A3######~~~~~~~~|
    B Scones   |  .   B1==~~B2====B3####~~|
               |--------------------------|
    Ana        |A1====A2==  B2====  .     |
    Ben        |  .   B1==    .     .     |
    Bowl 1     |A1====B1==~~  .     .     |
    Shelf 1    |  .     . A3######B3####  |
    Shelf 2    |  .     .     .     .     |
    Oven heat  |  .     . 180-----220---  |
    """
}

test "a night with too few bowls and two heats" {
  expect draw(Puzzle(2).night, plan_of("5:00 5:15 5:30 5:05 5:20 5:35")).join("\n") == """
                  5:00  5:15  5:30  5:45  6:00
    A Muffins  |  A1====A2==~~A3######~~~~|
    B Scones   |  . B1==~~B2====B3####~~~~|
               |--------------------------|
    Ana        |  A1====A2==  .     .     |
    Ben        |  . B1==. B2====    .     |
    Bowl 1     |  A1====.     .     .     |
    No bowl!   |  . B1==~~    .     .     |
    Shelf 1    |  .     .     A3######    |
    Shelf 2    |  .     .     . B3####    |
    Oven heat  |  .     .     ???-----    |
    Clashes    |  . !!!!.     . !!!!!!    |
    """
}

test "a clash of one minute, or outside the night, is still marked" {
  night = Puzzle(1).night
  expect draw(night, plan_of("5:10 5:24 -")).last() == "Clashes    |  .  !  .     .     |"
  expect draw(night, plan_of("0:00 - -")).last() == "Clashes    |! .     .     .     |"
  expect draw(night, plan_of("- - 6:00")).last() == "Clashes    |  .     .     .    !|"
}

test "any plan for the longest night fits in 80 columns" (starts: [Minute?; 7]) {
  night = Night([:croissants, :tarts], 3 * 60 + 20, bowls: 1, shelves: 1)
  expect draw(night, starts).all(line => line.size <= 80)
}
