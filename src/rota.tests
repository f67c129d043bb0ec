import ./puzzles { Puzzle }
import ./samples { at, plan_of }

test "a job goes to the first baker who's free, or to one who isn't there" {
  night = Night([:scones, :scones, :scones], at("4:30"), bowls: 3, shelves: 3)
  booked = bookings(night, plan_of("5:05 5:20 - 5:00 - - 5:07 - -"), :baker)
  expect booked.map(booking => (booking.job, booking.unit)) == [(3, 0), (0, 1), (6, 2), (1, 0)]
}

test "in a working schedule, every job gets what it needs from what the kitchen has" {
  puzzle = Puzzle(each(1..21))
  night = puzzle.night
  for resource in Resource.all {
    booked = bookings(night, puzzle.answer, resource)
    expect booked.all(booking => booking.unit < resource.supply(night))
    for index, job in night.jobs {
      is_needed = match resource {
        :baker => job.step.need is not :oven(_)
        :bowl => job.step.need is :bowl
        :shelf => job.step.need is :oven(_)
      }

      expect booked.count(booking => booking.job == index) == if is_needed { 1 } else { 0 }
    }
  }
}
