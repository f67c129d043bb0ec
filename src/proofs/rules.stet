// Why the rules for a plan with open jobs are neither too strict nor too lax.
part of rules

// In a working schedule, a row of one order's steps takes from its least time to its most.
proof fn steps_add_up(night: Night, schedule: [Minute?], first: Int, last: Int) {
  require works(night, schedule),
    0 <= first <= last < schedule.size,
    every job in first..last { not is_last_step(night, job) }
  decreases last - first
  claim schedule[first] is some(start)
    and wait_ends(night, schedule, last) is some(over)
    and least_time(night, first, last + 1) <= over - start <= most_time(night, first, last + 1)

  prove is_on_time(night, schedule, last)

  if first < last { steps_add_up(night, schedule, first, last - 1) }
}

proof fn kept_job_is_well_timed(night: Night, plan: [Minute?], schedule: [Minute?], job: Int) {
  require works(night, schedule), keeps(schedule, plan), 0 <= job < plan.size
  claim is_well_timed(night, plan, job)

  first = first_open(night, plan, job)
  prove is_on_time(night, schedule, job)
  prove is_on_time(night, schedule, first)
  if first < job { steps_add_up(night, schedule, first, job - 1) }
  steps_add_up(night, schedule, job, last_open(night, plan, job))
}

proof fn kept_jobs_fit(night: Night, plan: [Minute?], schedule: [Minute?], minute: Int) {
  require works(night, schedule), keeps(schedule, plan)
  claim kitchen_copes(night, plan, minute)

  prove kitchen_copes(night, schedule, minute)
  prove every job in 0..plan.size {
    if is_in_bowl(night, plan, job, minute) { is_in_bowl(night, schedule, job, minute) }
  }

  prove every job in 0..plan.size {
    if is_under_way(night, plan, job, minute) { is_under_way(night, schedule, job, minute) }
  }

  jobs = range_list(0, plan.size)
  prove jobs.count(job => needs_baker(night, plan, job, minute))
    <= jobs.count(job => needs_baker(night, schedule, job, minute))
  prove jobs.count(job => is_in_bowl(night, plan, job, minute))
    <= jobs.count(job => is_in_bowl(night, schedule, job, minute))
  prove jobs.count(job => is_in_oven(night, plan, job, minute))
    <= jobs.count(job => is_in_oven(night, schedule, job, minute))
}

pub proof fn kept_times_break_no_rule(night: Night, plan: [Minute?], schedule: [Minute?]) {
  require works(night, schedule), keeps(schedule, plan)
  claim breaks_no_rule(night, plan)

  prove every job in 0..plan.size { is_well_timed(night, plan, job) } by {
    kept_job_is_well_timed(night, plan, schedule, job)
  }

  prove every minute: Int { kitchen_copes(night, plan, minute) } by {
    kept_jobs_fit(night, plan, schedule, minute)
  }
}
