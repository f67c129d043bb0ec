import random
import ./night { Job }
import ./recipes { Need, Step, Wait }
import ./samples { at, plan_of }

test "one order is made as late as it can be" {
  night = Night([:scones], at("4:00"), bowls: 1, shelves: 1)
  expect finish(night, night.blank_plan()) == plan_of("5:10 5:25 5:40")
  expect finish(night, plan_of("4:41 - -")) == plan_of("4:41 5:06 5:31")
  expect finish(night, plan_of("4:29 - -")) is none
}

test "three batches of scones can't all be warm from one shelf" {
  night = Night([:scones, :scones, :scones], at("3:00"), bowls: 3, shelves: 1)
  expect finish(night, night.blank_plan()) is none
  expect finish(Night { ..night, shelves: 2 }, night.blank_plan()) is not none
}

// A night of made-up steps, so short that every schedule can be tried.
fn tiny_night(edit rng: random.Rng) -> Night {
  needs: List<Need> = [:hands, :hands, :bowl, :oven(180), :oven(220)]
  var jobs = List<Job>()
  for order in 0..rng.between(2, 4) {
    for _ in 0..rng.between(1, 2) {
      least = rng.below(2)
      wait = Wait { verb: "wait", least, most: least + rng.below(5) }
      step = Step { verb: "work", need: needs[rng.below(5)], minutes: rng.between(1, 3), wait }
      jobs.push(Job { order, label: "", step })
    }
  }

  arrival = opening - rng.between(6, 10)
  Night { arrival, bowls: rng.between(1, 2), shelves: rng.between(1, 2), dishes: [], jobs }
}

// Tries every minute for each job that has no time, from the last job back.
fn can_finish_slowly(night: Night, plan: Plan) -> Bool {
  if not referee.clashes(night, plan).is_empty() { return false }
  job = plan.find_last_where(start => start is none) else return true
  var next = copy plan
  for minute in night.arrival..opening {
    next[job] = minute
    if can_finish_slowly(night, next) { return true }
  }

  false
}

test "it finds a schedule whenever trying every minute does" {
  set_time_limit(120s)
  var rng = random.new(1), solved = 0
  for _ in 0..600 {
    night = tiny_night(edit rng)
    var plan = night.blank_plan()
    if rng.chance(0.5) {
      plan[rng.below(plan.size)] = rng.between(night.arrival, opening - 1)
    }

    is_solved = finish(night, plan) is not none
    expect is_solved == can_finish_slowly(night, plan)
    if is_solved { solved += 1 }
  }

  expect 150 <= solved <= 450  // Both answers have to come up often.
}
