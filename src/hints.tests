import random
import ./model
import ./puzzles { Puzzle }
import ./samples { at, plan_of }

fn dead_end_of(night: Night, times: Str) -> DeadEnd? { hint(night, plan_of(times))?.dead_end }

test "a working schedule needs no hint" {
  puzzle = Puzzle(3)
  expect hint(puzzle.night, puzzle.answer) is none
}

test "a time that no schedule has is blamed by itself, though nothing clashes yet" {
  expect dead_end_of(Puzzle(2).night, "4:55 - - - - 5:25")
    == DeadEnd { job: 5, rivals: [], others: [] }
}

test "times that each work, but not together, are blamed together" {
  night = Night([:scones, :scones], 240, bowls: 2, shelves: 1)
  expect dead_end_of(night, "- 5:00 - - - 5:20") == DeadEnd { job: 5, rivals: [1], others: [] }
}

test "several bad times are all named" {
  expect dead_end_of(Puzzle(2).night, "4:00 5:10 - 4:00 - 6:00")
    == DeadEnd { job: 0, rivals: [], others: [3, 5] }
}

test "a job that's too early gets the chain that leads up to it" {
  given = hint(Puzzle(2).night, plan_of("- - - - - 5:25")) else panic("there's no hint")
  expect given.job_to_try() == 5
  expect given.chain.links.map(link => link.job) == [0, 1, 2, 5]
}

test "a night's first hint runs to the opening" {
  night = Puzzle(each(1..8)).night
  expect hint(night, night.blank_plan())?.chain.end == :opening
}

test "a chain's jobs can't all start a minute later together" {
  night = Puzzle(480).night
  plan = plan_of("- - - - - - - - - - - - - 5:10 - - - -")
  given = hint(night, plan) else panic("there's no hint")
  var later = copy given.schedule
  for link in given.chain.links {
    later[link.job] = later[link.job].map(start => Minute(start + 1))
  }

  expect model.works(night, given.schedule)
  expect not model.works(night, later)
}

// Gives some jobs a time that's at or near the answer's.
fn muddle(puzzle: Puzzle, edit rng: random.Rng) -> Plan {
  share = rng.float()
  puzzle.answer.map(start => {
    error = if rng.chance(0.7) { 0 } else { rng.between(-20, 10) }
    if rng.chance(share) { start.map(minute => Minute(minute + error)) } else { none }
  })
}

fn expect_fair_blame(night: Night, plan: Plan, dead_end: DeadEnd) {
  var blamed = night.blank_plan()
  for job in dead_end.rivals + [dead_end.job] { blamed[job] = plan[job] }
  expect not can_finish(night, blamed)
  expect dead_end.rivals.all(job => can_finish(night, without(blamed, job)))
}

test "following hints wins from any muddle" {
  set_time_limit(120s)
  puzzle = Puzzle(each(1..11))
  var rng = random.new(puzzle.number)
  for _ in 0..3 {
    var plan = muddle(puzzle, edit rng), moves = 0
    while hint(puzzle.night, plan) is some(given) {
      if given.dead_end is some(dead_end) { expect_fair_blame(puzzle.night, plan, dead_end) }
      job = given.job_to_try()
      expect given.chain.links.any(link => link.job == job)
      plan[job] = given.schedule[job]

      // Each job moves once, but the move that ends a dead end may be some job's second.
      moves += 1
      expect moves <= plan.size + 1
    }

    expect referee.accepts(puzzle.night, plan)
  }
}
