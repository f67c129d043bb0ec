// What makes a schedule work, in the spec's words. None of this runs: it's what the referee is
// proved against, so it calls none of the referee's helpers, and has its own numbers.
import ./night { Night, Plan }
import ./clock { Minute }

pub const six = 360
pub const two_bakers = 2

// When the wait after a job is over, if that's known yet.
pub spec fn wait_ends(night: Night, plan: [Minute?], job: Int) -> Int? {
  if job + 1 < night.jobs.size and night.jobs[job + 1].order == night.jobs[job].order {
    if plan[job + 1] is some(next) { Int(next) } else { none }
  } else {
    six
  }
}

pub spec fn is_on_time(night: Night, plan: [Minute?], job: Int) -> Bool {
  start = plan[job] else return true
  if start < night.arrival { return false }
  over = wait_ends(night, plan, job) else return true
  step = night.jobs[job].step
  step.wait.least <= over - (start + step.minutes) <= step.wait.most
}

pub spec fn is_under_way(night: Night, plan: [Minute?], job: Int, minute: Int) -> Bool {
  plan[job] is some(start) and start <= minute < start + night.jobs[job].step.minutes
}

pub spec fn needs_baker(night: Night, plan: [Minute?], job: Int, minute: Int) -> Bool {
  night.jobs[job].step.need is :hands | :bowl and is_under_way(night, plan, job, minute)
}

pub spec fn is_in_oven(night: Night, plan: [Minute?], job: Int, minute: Int) -> Bool {
  night.jobs[job].step.need is :oven(_) and is_under_way(night, plan, job, minute)
}

// While the next job has no time, the dough is taken to stay for its shortest wait.
pub spec fn is_in_bowl(night: Night, plan: [Minute?], job: Int, minute: Int) -> Bool {
  start = plan[job] else return false
  step = night.jobs[job].step
  emptied = wait_ends(night, plan, job) else (start + step.minutes + step.wait.least)
  step.need is :bowl and start <= minute < emptied
}

pub spec fn has_enough_bakers(night: Night, plan: [Minute?], minute: Int) -> Bool {
  range_list(0, plan.size).count(job => needs_baker(night, plan, job, minute)) <= two_bakers
}

pub spec fn has_enough_bowls(night: Night, plan: [Minute?], minute: Int) -> Bool {
  range_list(0, plan.size).count(job => is_in_bowl(night, plan, job, minute)) <= night.bowls
}

pub spec fn has_enough_shelves(night: Night, plan: [Minute?], minute: Int) -> Bool {
  range_list(0, plan.size).count(job => is_in_oven(night, plan, job, minute)) <= night.shelves
}

pub spec fn has_one_heat(night: Night, plan: [Minute?], minute: Int) -> Bool {
  every a in 0..plan.size {
    every b in 0..plan.size {
      if is_in_oven(night, plan, a, minute) and is_in_oven(night, plan, b, minute) {
        night.jobs[a].step.need == night.jobs[b].step.need
      }
    }
  }
}

pub spec fn kitchen_copes(night: Night, plan: [Minute?], minute: Int) -> Bool {
  has_enough_bakers(night, plan, minute)
    and has_enough_bowls(night, plan, minute)
    and has_enough_shelves(night, plan, minute)
    and has_one_heat(night, plan, minute)
}

// The jobs that have times so far break no rule.
pub spec fn breaks_no_rule(night: Night, plan: [Minute?]) -> Bool {
  plan.size == night.jobs.size
    and every job in 0..plan.size { is_on_time(night, plan, job) }
    and every minute: Int { kitchen_copes(night, plan, minute) }
}

pub spec fn works(night: Night, plan: [Minute?]) -> Bool {
  breaks_no_rule(night, plan) and every start in plan { start is not none }
}

pub spec fn keeps(schedule: [Minute?], plan: [Minute?]) -> Bool {
  schedule.size == plan.size
    and every job in 0..plan.size { plan[job] is none or schedule[job] == plan[job] }
}

pub spec fn can_be_won(night: Night) -> Bool {
  any schedule: Plan { works(night, schedule) }
}

// The schedule keeps the plan's times, and gives each other job one that fits its order's recipe.
// The orders may still get in each other's way.
pub spec fn fills_in(night: Night, plan: [Minute?], schedule: [Minute?]) -> Bool {
  plan.size == night.jobs.size
    and keeps(schedule, plan)
    and every job in 0..plan.size { schedule[job] is not none and is_on_time(night, schedule, job) }
}

// Whenever a job of a working schedule runs, the bakers are in and the shop is still shut.
pub proof fn nothing_is_late(night: Night, plan: [Minute?], job: Size) {
  require works(night, plan), job < plan.size
  claim plan[job] is some(start)
    and night.arrival <= start
    and start + night.jobs[job].step.minutes <= six
}

// No dough is worked on before its previous step has ended.
pub proof fn steps_keep_their_order(night: Night, plan: [Minute?], job: Size, minute: Int) {
  require works(night, plan),
    job + 1 < plan.size,
    night.jobs[job].order == night.jobs[job + 1].order
  claim if is_under_way(night, plan, job + 1, minute) {
    plan[job] is some(start) and start + night.jobs[job].step.minutes <= minute
  }
}
