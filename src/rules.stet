// What makes a schedule work, in the spec's words. None of this runs: it's what the referee is
// proved against, so it calls none of the referee's helpers, and has its own numbers.
import ./night { Night, Plan }
import ./clock { Minute }

part proofs/rules

pub const six = 360
pub const two_bakers = 2

// When the wait after a job is over, if that's known yet.
pub spec fn wait_ends(night: Night, plan: [Minute?], job: Int) -> Int? {
  if job + 1 < night.jobs.size and night.jobs[job + 1].order == night.jobs[job].order {
    if plan[job + 1] is some(next) { Int(next) } else { none }
  } else {
    six
  }
}

pub spec fn is_on_time(night: Night, plan: [Minute?], job: Int) -> Bool {
  start = plan[job] else return true
  if start < night.arrival { return false }
  over = wait_ends(night, plan, job) else return true
  step = night.jobs[job].step
  step.wait.least <= over - (start + step.minutes) <= step.wait.most
}

pub spec fn is_first_step(night: Night, job: Int) -> Bool {
  job == 0 or night.jobs[job - 1].order != night.jobs[job].order
}

pub spec fn is_last_step(night: Night, job: Int) -> Bool {
  job + 1 == night.jobs.size or is_first_step(night, job + 1)
}

// A job is open if it has no time yet. This is the first of the open jobs that come straight before
// a job in its order, or the job itself if there are none.
pub spec fn first_open(night: Night, plan: [Minute?], job: Int) -> Int {
  require 0 <= job < plan.size == night.jobs.size
  claim 0 <= result <= job
  claim is_first_step(night, result) or plan[result - 1] is not none
  claim every other in result..job { plan[other] is none and not is_last_step(night, other) }

  if is_first_step(night, job) or plan[job - 1] is not none { return job }
  first_open(night, plan, job - 1)
}

// The last of the open jobs that come straight after a job in its order, or else the job itself.
pub spec fn last_open(night: Night, plan: [Minute?], job: Int) -> Int {
  require 0 <= job < plan.size == night.jobs.size
  decreases plan.size - job
  claim job <= result < plan.size and wait_ends(night, plan, result) is not none
  claim every other in job..result { wait_ends(night, plan, other) is none }

  if wait_ends(night, plan, job) is not none { return job }
  last_open(night, plan, job + 1)
}

// How long some jobs take in all, with each wait at its least.
pub spec fn least_time(night: Night, from: Int, until: Int) -> Int {
  night.jobs[from..until].sum(job => job.step.minutes + job.step.wait.least)
}

pub spec fn most_time(night: Night, from: Int, until: Int) -> Int {
  night.jobs[from..until].sum(job => job.step.minutes + job.step.wait.most)
}

// If only open jobs of its order come before a job, the bakers are in soon enough to do them.
pub spec fn has_room_before(night: Night, plan: [Minute?], job: Int) -> Bool {
  start = plan[job] else return true
  first = first_open(night, plan, job)
  if first < job and is_first_step(night, first) {
    night.arrival + least_time(night, first, job) <= start
  }
}

// If open jobs follow a job, they can fill the time until the next placed one, or the opening.
pub spec fn has_room_after(night: Night, plan: [Minute?], job: Int) -> Bool {
  start = plan[job] else return true
  last = last_open(night, plan, job)
  if last > job and wait_ends(night, plan, last) is some(over) {
    least_time(night, job, last + 1) <= over - start <= most_time(night, job, last + 1)
  }
}

pub spec fn is_well_timed(night: Night, plan: [Minute?], job: Int) -> Bool {
  is_on_time(night, plan, job)
    and has_room_before(night, plan, job)
    and has_room_after(night, plan, job)
}

pub spec fn is_under_way(night: Night, plan: [Minute?], job: Int, minute: Int) -> Bool {
  plan[job] is some(start) and start <= minute < start + night.jobs[job].step.minutes
}

pub spec fn needs_baker(night: Night, plan: [Minute?], job: Int, minute: Int) -> Bool {
  night.jobs[job].step.need is :hands | :bowl and is_under_way(night, plan, job, minute)
}

pub spec fn is_in_oven(night: Night, plan: [Minute?], job: Int, minute: Int) -> Bool {
  night.jobs[job].step.need is :oven(_) and is_under_way(night, plan, job, minute)
}

// While the next job has no time, the dough is taken to stay for its shortest wait. It stays until
// its mixing ends, even if the next job is put sooner.
pub spec fn is_in_bowl(night: Night, plan: [Minute?], job: Int, minute: Int) -> Bool {
  start = plan[job] else return false
  step = night.jobs[job].step
  emptied = wait_ends(night, plan, job) else (start + step.minutes + step.wait.least)
  step.need is :bowl and start <= minute < max(emptied, start + step.minutes)
}

pub spec fn has_enough_bakers(night: Night, plan: [Minute?], minute: Int) -> Bool {
  range_list(0, plan.size).count(job => needs_baker(night, plan, job, minute)) <= two_bakers
}

pub spec fn has_enough_bowls(night: Night, plan: [Minute?], minute: Int) -> Bool {
  range_list(0, plan.size).count(job => is_in_bowl(night, plan, job, minute)) <= night.bowls
}

pub spec fn has_enough_shelves(night: Night, plan: [Minute?], minute: Int) -> Bool {
  range_list(0, plan.size).count(job => is_in_oven(night, plan, job, minute)) <= night.shelves
}

pub spec fn has_one_heat(night: Night, plan: [Minute?], minute: Int) -> Bool {
  every a in 0..plan.size {
    every b in 0..plan.size {
      if is_in_oven(night, plan, a, minute) and is_in_oven(night, plan, b, minute) {
        night.jobs[a].step.need == night.jobs[b].step.need
      }
    }
  }
}

pub spec fn kitchen_copes(night: Night, plan: [Minute?], minute: Int) -> Bool {
  has_enough_bakers(night, plan, minute)
    and has_enough_bowls(night, plan, minute)
    and has_enough_shelves(night, plan, minute)
    and has_one_heat(night, plan, minute)
}

// The jobs that have times so far break no rule.
pub spec fn breaks_no_rule(night: Night, plan: [Minute?]) -> Bool {
  plan.size == night.jobs.size
    and every job in 0..plan.size { is_well_timed(night, plan, job) }
    and every minute: Int { kitchen_copes(night, plan, minute) }
}

pub spec fn works(night: Night, plan: [Minute?]) -> Bool {
  breaks_no_rule(night, plan) and every start in plan { start is not none }
}

// The rules about open jobs have no say in which schedules work.
pub proof fn complete_plans_have_room(night: Night, plan: [Minute?], job: Size) {
  require job < plan.size == night.jobs.size, every start in plan { start is not none }
  claim has_room_before(night, plan, job) and has_room_after(night, plan, job)
}

pub spec fn keeps(schedule: [Minute?], plan: [Minute?]) -> Bool {
  schedule.size == plan.size
    and every job in 0..plan.size { plan[job] is none or schedule[job] == plan[job] }
}

pub spec fn can_be_won(night: Night) -> Bool {
  any schedule: Plan { works(night, schedule) }
}

// The schedule keeps the plan's times, and gives each other job one that fits its order's recipe.
// The orders may still get in each other's way.
pub spec fn fills_in(night: Night, plan: [Minute?], schedule: [Minute?]) -> Bool {
  plan.size == night.jobs.size and keeps(schedule, plan) and every job in 0..plan.size {
    schedule[job] is not none and is_on_time(night, schedule, job)
  }
}

// Whenever a job of a working schedule runs, the bakers are in and the shop is still shut.
pub proof fn nothing_is_late(night: Night, plan: [Minute?], job: Size) {
  require works(night, plan), job < plan.size
  claim plan[job] is some(start)
    and night.arrival <= start
    and start + night.jobs[job].step.minutes <= six
}

// No dough is worked on before its previous step has ended.
pub proof fn steps_keep_their_order(night: Night, plan: [Minute?], job: Size, minute: Int) {
  require works(night, plan),
    job + 1 < plan.size,
    night.jobs[job].order == night.jobs[job + 1].order
  claim if is_under_way(night, plan, job + 1, minute) {
    plan[job] is some(start) and start + night.jobs[job].step.minutes <= minute
  }
}
