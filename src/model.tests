// A plain judge of schedules, for tests. It works from the recipe book and not from a night's jobs,
// and shares nothing with the referee or with rules.stet.
import random
import ./clock { Minute }
import ./night { Night, Plan }
import ./puzzles { Puzzle }
import ./recipes { Dish }

data Usage { bakers: Int = 0, bowls: Int = 0, trays: Int = 0, heat: Int? = none }

pub fn works(night: Night, plan: [Minute?]) -> Bool {
  starts = plan.filter_map(start => start)
  if starts.size < plan.size { return false }

  var usage = List.filled(360, Usage {}), first = 0
  for order, dish in night.dishes {
    if night.dropped.has(order) { continue }
    steps = dish.steps()
    for index, step in steps {
      start = starts[first + index]
      next = if index + 1 < steps.size { starts[first + index + 1] } else { 360 }
      done = start + step.minutes
      if start < night.arrival or not (step.wait.least <= next - done <= step.wait.most) {
        return false
      }

      if step.need is :bowl {
        for minute in start..next { usage[minute].bowls += 1 }
      }

      for edit used in usage[start..done] {
        if step.need is :oven(heat) {
          if used.trays > 0 and used.heat != heat { return false }
          used.trays += 1
          used.heat = heat
        } else {
          used.bakers += 1
        }
      }
    }

    first += steps.size
  }

  usage.all(used => used.bakers <= 2 and used.bowls <= night.bowls and used.trays <= night.shelves)
}

// Whether some times fit a recipe and keep the starts that it has. It tries every minute.
pub fn has_times(dish: Dish, arrival: Minute, starts: [Minute?]) -> Bool {
  var can_start = List.filled_by(361, minute => minute >= arrival)
  for index, step in dish.steps() {
    var can_follow = List.filled(361, false)
    for start in 0..=360 {
      if not can_start[start] or (starts[index] is some(given) and given != start) { continue }
      done = start + step.minutes
      for next in done + step.wait.least..=min(done + step.wait.most, 360) {
        can_follow[next] = true
      }
    }

    can_start = can_follow
  }

  can_start[360]
}

// Moves one job of a schedule by a few minutes, whether or not that works.
pub fn nudged(schedule: [Minute?], edit rng: random.Rng) -> Plan {
  var moved = copy schedule
  job = rng.below(moved.size)
  moved[job] = Minute((moved[job] else panic("the schedule has a gap")) + rng.between(-4, 4))
  moved
}

// A working schedule that isn't the game's own, and needn't keep to five-minute marks.
pub fn odd_schedule(puzzle: Puzzle, edit rng: random.Rng) -> Plan {
  var schedule = copy puzzle.answer
  for _ in 0..20 * schedule.size {
    moved = nudged(schedule, edit rng)
    if works(puzzle.night, moved) { schedule = moved }
  }

  schedule
}

test "an odd schedule has times between the five-minute marks" {
  puzzle = Puzzle(each(3..11))
  var rng = random.new(puzzle.number)
  expect odd_schedule(puzzle, edit rng).any(start => start is some(minute) and minute % 5 != 0)
}
