import random
import ./model
import ./puzzles { Puzzle }
import ./samples { at, plan_of }

test "a job goes to the first baker who's free, or to one who isn't there" {
  night = Night([:scones, :scones, :scones], at("4:30"), bowls: 3, shelves: 3)
  booked = bookings(night, plan_of("5:05 5:20 - 5:00 - - 5:07 - -"), :baker)
  expect booked.map(booking => (booking.job, booking.unit)) == [(3, 0), (0, 1), (6, 2), (1, 0)]
}

test "in a working schedule, every job gets what it needs from what the kitchen has" {
  puzzle = Puzzle(each(1..21))
  night = puzzle.night
  var rng = random.new(puzzle.number)
  schedule = if each(false, true) { model.odd_schedule(puzzle, edit rng) } else { puzzle.answer }
  for resource in Resource.all {
    booked = bookings(night, schedule, resource)
    expect booked.all(booking => booking.unit < resource.supply(night))
    for index, job in night.jobs {
      is_needed = match resource {
        :baker => job.step.need is not :oven(_)
        :bowl => job.step.need is :bowl
        :shelf => job.step.need is :oven(_)
      }

      expect booked.count(booking => booking.job == index) == if is_needed { 1 } else { 0 }
    }
  }
}

test "a baker can take a job in the minute that another ends, but not the minute before" {
  night = Night([:scones, :scones], at("4:30"), bowls: 2, shelves: 2)
  expect bookings(night, plan_of("5:01 - - 5:11 - -"), :baker).map(booking => booking.unit)
    == [0, 0]
  expect bookings(night, plan_of("5:01 - - 5:10 - -"), :baker).map(booking => booking.unit)
    == [0, 1]
}
