import random
import ./chains
import ./model
import ./night { Job, Plan }
import ./recipes { Dish, Pause, Step, Wait }
import ./samples { at, plan_of, scones }

fn chain_text(night: Night, plan: [Minute?]) -> Text {
  chain_lines(night, hints.hint(night, plan) else panic("there's no hint")).join("\n")
}

fn job_labeled(night: Night, label: Str) -> Size {
  night.jobs.find_where(job => job.label == label) else panic("no job has that label")
}

test "a chain names the bowl, the baker or the shelf that's handed over" {
  one_bowl = scones(2, bowls: 1, shelves: 2, arrival: "4:00")
  expect chain_text(one_bowl, plan_of("4:50 - 5:30 5:07 5:22 5:40")) == """
      5:07  A2 (cut the scones)
       |      empties its bowl just in time for
      5:07  B1 (mix the scones), where you put it
    """
  crowded = plan_of("- 5:20 5:40 4:53 5:08 5:30 4:43 5:03 5:25")
  roomy = scones(3, bowls: 3, shelves: 3, arrival: "4:00")
  expect chain_text(roomy, crowded) == """
      4:58  A1 (mix the scones)
       |      takes 10 min, and frees a baker just in time for
      5:08  B2 (cut the scones), where you put it
    """
  one_shelf = scones(2, bowls: 2, shelves: 1, arrival: "4:00")
  expect chain_text(one_shelf, plan_of("4:45 5:00 - 5:05 5:20 5:38")) == """
      5:23  A3 (bake the scones)
       |      takes 15 min, and frees a shelf just in time for
      5:38  B3 (bake the scones), where you put it
    """
}

test "a chain runs back to a dough that can't wait" {
  night = scones(1, bowls: 1, shelves: 1, arrival: "4:00")
  expect chain_text(night, plan_of("4:41 - 5:31")) == """
      5:06  A2 (cut the scones)
       |      can't wait, having had its full 15 min to rest since
      4:41  A1 (mix the scones), where you put it
    """
}

fn bake(order: Size, label: Str, heat: Int, most: Pause) -> Job {
  wait = Wait { verb: "cool", least: 0, most }
  Job { order, label, step: Step { verb: "bake", need: :oven(heat), minutes: 10, wait } }
}

test "a chain can run in a circle" {
  jobs: List<Job> = [bake(0, "A1", 200, 10), bake(0, "A2", 200, 60), bake(1, "B1", 220, 60)]
  night = Night { arrival: at("4:00"), bowls: 1, shelves: 2, dishes: [:tarts, :scones], jobs }
  schedule = plan_of("5:00 5:20 5:10")
  chain = chains.follow(night, night.blank_plan(), schedule, 0)
  expect chain_lines(night, Hint { schedule, chain, dead_end: none }).join("\n") == """
      5:00  A1 (bake the custard tarts)
       |      takes 10 min, and comes out just in time to change the heat for
      5:10  B1 (bake the scones)
       |      takes 10 min, and comes out just in time to change the heat for
      5:20  A2 (bake the custard tarts)
       |      can't wait, having had its full 10 min to cool since
      5:00  A1 again, so none of these can slip alone
    """
}

test "a dead end's hint names each time that it gives up" {
  expect hint(Puzzle(2).night, plan_of("4:00 5:10 - 4:00 - 6:00")).join("\n") == """
    Dead end: no working schedule has A1 at 4:00. What follows also moves B1 and B3.
    One way to finish has this chain, with no slack left:

      4:55  A1 (mix the muffins)
       |      takes 15 min, and ends just in time for
      5:10  A2 (spoon the muffins), where you put it

    Try A1 4:55
    """
}

// Adds up the minutes in a link's words, as a player would who's checking them.
fn minutes_in(reason: Str) -> Int { reason.words().filter_map(word => word.to_int()).sum() }

test "the times that a hint prints add up, and what it says to try is a new time in its chain" {
  set_time_limit(120s)
  puzzle = Puzzle(each(2..11))
  night = puzzle.night
  var rng = random.new(puzzle.number)
  schedule = model.odd_schedule(puzzle, edit rng)
  for round in 0..6 {
    var plan = schedule.map(start => if rng.chance(0.5) { start } else { none })
    if round % 2 == 1 { plan[rng.below(plan.size)] = rng.between(night.arrival, 360) }
    if model.works(night, plan) { continue }

    [outlook, chain, advice] =
      hint(night, plan).split_where(line => line.is_empty()) else panic("a hint has three parts")
    if round % 2 == 0 { expect not outlook[0].starts_with("Dead end") }

    for row in 1..chain.size by 2 {
      gap = at(chain[row + 1][2..6]) - at(chain[row - 1][2..6])
      if chain[row].contains("can't wait") {
        earlier = job_labeled(night, chain[row + 1][8..10])
        expect -gap == night.jobs[earlier].step.minutes + minutes_in(chain[row])
      } else {
        expect gap == minutes_in(chain[row])
      }
    }

    ["Try", label, time] = advice[0].words().list() else panic("the hint has no advice")
    expect plan[job_labeled(night, label)] != at(time)
    expect chain.any(line => line.starts_with("  {time}  {label} ("))
  }
}

// Reads back each minute that a hint about a job offers.
fn minutes_offered(line: Str) -> List<Int> {
  plain = line.replace("from ", "").replace(" to ", "-").replace(" or ", " ").replace(",", "")
  var minutes = List<Int>()
  for word in plain.words().list()[2..] {
    (first, last) = word.cut('-')
    for minute in at(first)..=at(last else first) { minutes.push(minute) }
  }

  minutes
}

test "a hint about a job offers a working schedule's own time, and none that's a dead end" {
  set_time_limit(120s)
  puzzle = Puzzle(each(2..11))
  night = puzzle.night
  var rng = random.new(puzzle.number)
  schedule = model.odd_schedule(puzzle, edit rng)
  for _ in 0..4 {
    var plan = schedule.map(start => if rng.chance(0.2) { start } else { none })
    job = rng.below(plan.size)
    plan[job] = rng.below(361)
    [line] = hint_about(night, plan, job) else panic("the hint isn't one line")
    expect line.starts_with("Try {night.jobs[job].label} ")

    offered = minutes_offered(line)
    expect offered.is_sorted() and offered.any(minute => schedule[job] == minute)
    for minute in offered {
      plan[job] = minute
      finished = solver.finish(night, plan) else panic("the hint led to a dead end")
      expect model.works(night, finished)
    }
  }
}

test "parts are stacked with one blank line between them, and empty ones are left out" {
  expect stack([[], ["a", "b"], [], ["c"], []]) == ["a", "b", "", "c"]
}

test "the list of nights doesn't promise each its own orders, since a drawn list can come up again" {
  expect Puzzle(18).night == Puzzle(24).night
  expect nights(Progress {}).last()
    == "From night 8 on, four to six orders are drawn, so a list can come up again."
}

// Times one order back from six, with each wait on a limit or a minute to either side of it.
fn near_limits(dish: Dish, edit rng: random.Rng) -> List<Minute> {
  var starts = List<Minute>(), next = 360
  for step in dish.steps().reversed() {
    limit = if rng.chance(0.5) { step.wait.least } else { step.wait.most }
    next -= step.minutes + limit + rng.between(-1, 1)
    starts.insert(0, next)
  }

  starts
}

test "an order has no clashes just when times fit its recipe, and else its card says none do" {
  dish = each(Dish.all)
  var rng = random.new(Int(dish)), fitting = 0
  for _ in 0..200 {
    starts = near_limits(dish, edit rng)
    night = Night([dish], starts[0] + rng.between(-2, 1), bowls: 1, shelves: 1)
    plan: Plan = starts.map(start => if rng.chance(0.5) { some(start) } else { none })
    if plan.all(start => start is none) or plan.all(start => start is not none) { continue }

    fits = model.has_times(dish, night.arrival, plan)
    expect verdict(night, plan)[0].starts_with(if fits { "No clashes so far" } else { "! " })
    expect cards_of(night, plan, [0]).any(line => line.ends_with("(no time fits)")) == not fits
    if fits { fitting += 1 }
  }

  expect 30 <= fitting <= 130  // Both answers have to come up.
}

test "no part of a working schedule is said to clash" {
  puzzle = Puzzle(each(1..11))
  var rng = random.new(puzzle.number)
  schedule = model.odd_schedule(puzzle, edit rng)
  for _ in 0..50 {
    share = rng.float()
    plan = schedule.map(start => if rng.chance(share) { start } else { none })
    expect not verdict(puzzle.night, plan).any(line => line.starts_with("! "))
  }
}

test "whatever the times, all of a mixing is drawn in a bowl, or the verdict says there's none" {
  night = Night([:muffins, :scones, :focaccia], at("4:00"), bowls: each(1, 2), shelves: 1)
  var rng = random.new(night.bowls), short = 0
  for _ in 0..100 {
    plan: Plan = night.jobs.map(_ => some(Minute(at("4:30") + 5 * rng.below(12))))
    lines = chart_and_verdict(night, plan)
    for job in night.jobs.filter(job => job.step.need is :bowl) {
      mixing = job.label.pad_end(job.step.minutes * 2 / 5, '=')
      if lines.any(line => line.starts_with("Bowl") and line.contains(mixing)) { continue }

      expect lines.any(line => line.starts_with("No bowl!") and line.contains(mixing))
      expect lines.any(line => line.starts_with("! No bowl:") and line.contains(job.label))
      short += 1
    }
  }

  expect 5 <= short <= 200  // Both answers have to come up.
}

test "a dropped order has a one-line card, and no part in the answer, the chart or the victory" {
  puzzle = Puzzle(4).without(Set.of([1]))
  expect cards_of(puzzle.night, puzzle.answer, [1]) == ["B Cinnamon buns (dropped)"]
  expect answer(puzzle).join("\n") == """
    Here's one schedule that works. Yours is as you left it.
      A1 4:10  A2 4:50  A3 5:35
      C1 4:35  C2 5:15  C3 5:35
      D1 4:50  D2 5:05  D3 5:15

                4:00  4:15  4:30  4:45  5:00  5:15  5:30  5:45  6:00
    A Baguettes|.   A1====~~~~~~~~~~A2======~~~~~~~~~~A3######~~|
    C Focaccia |.     .     . C1==~~~~~~~~~~~~C2==~~~~C3######~~|
    D Muffins  |.     .     .     . D1====D2==D3######~~~~~~~~~~|
               |------------------------------------------------|
    Ana        |.   A1====  . C1==. A2======  C2==  .     .     |
    Ben        |.     .     .     . D1====D2==.     .     .     |
    Bowl 1     |.   A1====~~~~~~~~~~D1====    .     .     .     |
    Bowl 2     |.     .     . C1==~~~~~~~~~~~~.     .     .     |
    Shelf 1    |.     .     .     .     .     D3######A3######  |
    Shelf 2    |.     .     .     .     .     .     . C3######  |
    Oven heat  |.     .     .     .     .     180-----220-----  |
    """
  expect verdict(puzzle.night, puzzle.answer)
    .any(line => line.starts_with("Ben puts out the baguettes, focaccia and muffins, and Ana"))
}

test "the help fits in 80 columns, and explains drops, stars, saving and a hint about a job" {
  expect help.lines().all(line => line.size <= 80)
  expect help.contains(each("drop C", "restore C", "three stars", "(started)", "--save FILE"))
  expect help.contains("hint A1")
}
