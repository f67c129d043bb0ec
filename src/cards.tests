import random
import ./puzzles { Puzzle }
import ./samples { at, plan_of }

fn scones_card(times: Str) -> Text {
  card(Night([:scones], at("4:50"), bowls: 1, shelves: 1), plan_of(times), 0).join("\n")
}

test "a card shows the times that the rest of the order leaves open" {
  expect scones_card("- - -") == """
    A Scones
      A1 mix    10 min  hands, bowl  then rest 5-15 min    (4:50 to 5:10)
      A2 cut    15 min  hands        then stand 0-10 min   (5:05 to 5:25)
      A3 bake   15 min  oven 220     then cool 5-25 min    (5:20 to 5:40)
    """
  expect scones_card("- - 5:20") == """
    A Scones
      A1 mix    10 min  hands, bowl  then rest 5-15 min    (only 4:50)
      A2 cut    15 min  hands        then stand 0-10 min   (only 5:05)
      A3 bake   15 min  oven 220     then cool 5-25 min    at 5:20
    """
  expect scones_card("5:11 - -").count("(no time fits)") == 2
}

test "among other orders, a card says that no time fits just when its own order is mistimed" {
  puzzle = Puzzle(each(2..11))
  night = puzzle.night
  var rng = random.new(puzzle.number), stuck = 0
  for _ in 0..60 {
    var plan = puzzle.answer.map(start => {
      error = rng.between(-15, 5)
      if rng.chance(0.4) { start.map(minute => Minute(minute + error)) } else { none }
    })

    job = rng.below(plan.size)
    plan[job] = none
    is_explained = referee.clashes(night, plan).any(clash => match clash {
      :before_arrival(named)
        | :short_wait(named, _)
        | :long_wait(named, _)
        | :misfit(named, _, _) => night.jobs[named].order == night.jobs[job].order
      :overlap(_, _, _) => false
    })

    expect (start_text(night, plan, job) == "(no time fits)") == is_explained
    if is_explained { stuck += 1 }
  }

  expect 5 <= stuck <= 55  // Both answers have to come up.
}
