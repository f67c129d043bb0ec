import ./model

test "the first week grows from one order to six" {
  puzzles = List.filled_by(7, index => Puzzle(index + 1))
  expect puzzles.map(puzzle => puzzle.night.dishes.size) == [1, 2, 3, 4, 4, 5, 6]
  expect puzzles.map(puzzle => clock.format(puzzle.night.arrival))
    == ["5:10", "4:55", "3:45", "4:00", "3:55", "3:35", "3:25"]
}

test "a night has a working schedule, but not if the bakers are a minute late" {
  puzzle = Puzzle(each(1..31))
  night = puzzle.night
  expect referee.accepts(night, puzzle.answer)
  expect solver.finish(Night { ..night, arrival: night.arrival + 1 }, night.blank_plan()) is none
}

test "the last night has a puzzle too, and always the same one" {
  expect Puzzle(Int.max_value()) == Puzzle(Int.max_value())
}

test "whichever orders are dropped, the answer's other times still work" {
  whole = Puzzle(each(2..31))
  for first in whole.night.orders() {
    for second in 0..=first {
      dropped: Orders = Set.of([first, second])
      if dropped.size == whole.night.dishes.size { continue }

      puzzle = whole.without(dropped)
      expect model.works(puzzle.night, puzzle.answer)
      for order in puzzle.night.orders_left() {
        expect puzzle.night.jobs_of(order).map(job => puzzle.answer[job])
          == whole.night.jobs_of(order).map(job => whole.answer[job])
      }
    }
  }
}
