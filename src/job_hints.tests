import random
import ./model
import ./puzzles { Puzzle }
import ./samples { at, plan_of }

fn stretch(first: Str, last: Str) -> Stretch { Stretch { first: at(first), last: at(last) } }

test "a job's starts go by the other orders too, and not by its own time" {
  night = Puzzle(2).night
  plan = plan_of("- - - - {each("-", "0:00", "5:10", "5:25", "6:00")} -")
  expect working_starts(night, plan, 4) == [stretch("5:25", "5:25")]
  expect working_starts(night, plan_of("5:00 - - - - -"), 4) == []
}

test "a tray can bake before or after another, but not in the minutes between" {
  night = Night([:focaccia, :scones], at("3:00"), bowls: 2, shelves: 1)
  expect working_starts(night, plan_of("- - - - - 5:20"), 2)
    == [stretch("4:55", "5:00"), stretch("5:35", "5:35")]
}

test "in a working schedule, a job's starts are just those that a plain judge accepts" {
  set_time_limit(120s)
  puzzle = Puzzle(each(2..9))
  var rng = random.new(puzzle.number)
  schedule = model.odd_schedule(puzzle, edit rng)
  for job in 0..schedule.size {
    stretches = working_starts(puzzle.night, schedule, job)
    var moved = copy schedule
    for minute in 0..=360 {
      moved[job] = minute
      expect stretches.any(found => found.first <= minute <= found.last)
        == model.works(puzzle.night, moved)
    }
  }
}
