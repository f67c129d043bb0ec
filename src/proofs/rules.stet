// Why the rules for a plan with open jobs are neither too strict nor too lax.
part of rules

// In a working schedule, a row of one order's steps takes from its least time to its most.
proof fn steps_add_up(night: Night, schedule: [Minute?], first: Int, last: Int) {
  require works(night, schedule),
    0 <= first <= last < schedule.size,
    every job in first..last { not is_last_step(night, job) }
  decreases last - first
  claim schedule[first] is some(start)
    and wait_ends(night, schedule, last) is some(over)
    and least_time(night, first, last + 1) <= over - start <= most_time(night, first, last + 1)

  if first < last { steps_add_up(night, schedule, first, last - 1) }
}

proof fn kept_job_is_well_timed(night: Night, plan: [Minute?], schedule: [Minute?], job: Int) {
  require works(night, schedule), keeps(schedule, plan), 0 <= job < plan.size
  claim is_well_timed(night, plan, job)

  first = first_open(night, plan, job)
  if first < job { steps_add_up(night, schedule, first, job - 1) }
  steps_add_up(night, schedule, job, last_open(night, plan, job))
}

proof fn kept_jobs_fit(night: Night, plan: [Minute?], schedule: [Minute?], minute: Int) {
  require works(night, schedule), keeps(schedule, plan)
  claim kitchen_copes(night, plan, minute)

  prove kitchen_copes(night, schedule, minute)
  prove every job in 0..plan.size {
    if is_in_bowl(night, plan, job, minute) { is_in_bowl(night, schedule, job, minute) }
  }

  prove every job in 0..plan.size {
    if is_under_way(night, plan, job, minute) { is_under_way(night, schedule, job, minute) }
  }

  jobs = range_list(0, plan.size)
  prove jobs.count(job => needs_baker(night, plan, job, minute))
    <= jobs.count(job => needs_baker(night, schedule, job, minute))
  prove jobs.count(job => is_in_bowl(night, plan, job, minute))
    <= jobs.count(job => is_in_bowl(night, schedule, job, minute))
  prove jobs.count(job => is_in_oven(night, plan, job, minute))
    <= jobs.count(job => is_in_oven(night, schedule, job, minute))
}

pub proof fn kept_times_break_no_rule(night: Night, plan: [Minute?], schedule: [Minute?]) {
  require works(night, schedule), keeps(schedule, plan)
  claim breaks_no_rule(night, plan)

  prove every job in 0..plan.size { is_well_timed(night, plan, job) } by {
    kept_job_is_well_timed(night, plan, schedule, job)
  }

  prove every minute: Int { kitchen_copes(night, plan, minute) } by {
    kept_jobs_fit(night, plan, schedule, minute)
  }
}

// An open job can't start before this, or the steps before it wouldn't be done.
spec fn ready_at(night: Night, plan: [Minute?], job: Int) -> Int {
  require 0 <= job < plan.size == night.jobs.size

  first = first_open(night, plan, job)
  if not is_first_step(night, first) and plan[first - 1] is some(start) {
    start + least_time(night, first - 1, job)
  } else {
    night.arrival + least_time(night, first, job)
  }
}

// Nor before this, or some wait after it would be too long.
spec fn lasts_from(night: Night, plan: [Minute?], job: Int) -> Int {
  require 0 <= job < plan.size == night.jobs.size

  last = last_open(night, plan, job)
  (wait_ends(night, plan, last) else six) - most_time(night, job, last + 1)
}

spec fn soonest(night: Night, plan: [Minute?], job: Int) -> Int {
  if not (0 <= job < plan.size == night.jobs.size) { return 0 }
  if plan[job] is some(start) { return start }
  max(ready_at(night, plan, job), lasts_from(night, plan, job))
}

// `answer` only serves to show that an order with no times yet fits in the night.
proof fn soonest_fits(night: Night, plan: [Minute?], answer: [Minute?], job: Int) {
  require breaks_no_rule(night, plan), works(night, answer), 0 <= job < plan.size
  decreases plan.size - job

  spec step = night.jobs[job].step
  spec over = if is_last_step(night, job) { six } else { soonest(night, plan, job + 1) }
  claim step.wait.least <= over - (soonest(night, plan, job) + step.minutes) <= step.wait.most
  claim night.arrival <= soonest(night, plan, job) <= six

  first = first_open(night, plan, job)
  prove is_well_timed(night, plan, job)
  prove is_first_step(night, first) or is_well_timed(night, plan, first - 1)
  prove ready_at(night, plan, job) >= night.arrival
  if not is_last_step(night, job) {
    soonest_fits(night, plan, answer, job + 1)
    prove ready_at(night, plan, job + 1)
      == (plan[job] else ready_at(night, plan, job)) + step.minutes + step.wait.least
  }

  if wait_ends(night, plan, job) is none {
    // From job to job, one bound moves on by the least wait, and the other by the most.
    prove lasts_from(night, plan, job + 1)
      == lasts_from(night, plan, job) + step.minutes + step.wait.most
  } else if plan[job] is none {
    if is_first_step(night, first) { steps_add_up(night, answer, first, job) }

    // This is the last of a row of open jobs, and the rules leave room for the whole row.
    prove ready_at(night, plan, job) + step.minutes + step.wait.least <= over
  }
}

proof fn is_one_way(night: Night, plan: [Minute?], filled: Plan) {
  require fills_in(night, plan, filled)
  claim any schedule: Plan { fills_in(night, plan, schedule) }
}

// Each open job can start at its soonest.
proof fn soonest_fills_in(night: Night, plan: [Minute?], answer: [Minute?]) {
  require breaks_no_rule(night, plan), works(night, answer)
  claim any schedule: Plan { fills_in(night, plan, schedule) }

  filled = range_list(0, plan.size).map(job => Minute.of(soonest(night, plan, job)))
  prove every job in 0..plan.size {
    filled[job] is some(start) and start == soonest(night, plan, job)
  } by {
    soonest_fits(night, plan, answer, job)
  }

  prove every job in 0..plan.size { is_on_time(night, filled, job) } by {
    soonest_fits(night, plan, answer, job)
  }

  is_one_way(night, plan, filled)
}

pub proof fn open_jobs_have_times(night: Night, plan: [Minute?]) {
  require breaks_no_rule(night, plan), can_be_won(night)
  claim any schedule: Plan { fills_in(night, plan, schedule) }

  prove every answer: Plan {
    if works(night, answer) {
      any schedule: Plan { fills_in(night, plan, schedule) }
    }
  } by {
    soonest_fills_in(night, plan, answer)
  }
}
