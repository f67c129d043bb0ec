// Why a link's clash is the fault of its own job: the schedule worked until that job was delayed.
part of chains

// This is the one minute in which delaying a job has its order hold a resource for longer.
spec fn overruns(
  night: Night,
  schedule: [Minute?],
  job: Size,
  resource: referee.Resource,
  minute: Int,
) -> Bool {
  need = night.jobs[job].step.need
  match resource {
    :baker => need is :hands | :bowl and minute == end_of(night, schedule, job)
    :shelf => need is :oven(_) and minute == end_of(night, schedule, job)
    :bowl => is_next_step(night, job - 1, job)
      and night.jobs[job - 1].step.need is :bowl
      and minute == time_of(schedule, job)
  }
}

// There's no overlap in a minute of `plan` whose jobs all fit together in a working schedule.
proof fn fewer_jobs_fit(
  night: Night,
  plan: [Minute?],
  shortage: Shortage,
  jobs: [Size],
  minute: Int,
  schedule: [Minute?],
  fitted: Int,
) {
  require rules.works(night, schedule),
    plan.size == schedule.size,
    every job in 0..plan.size {
      if needs(night, plan, job, shortage.resource(), minute) {
        needs(night, schedule, job, shortage.resource(), fitted)
      }
    }

  claim not referee.is_overlap(night, plan, shortage, jobs, minute)

  prove rules.kitchen_copes(night, schedule, fitted)

  if shortage is :too_few(resource) {
    prove range_list(0, plan.size).count(job => needs(night, plan, job, resource, minute))
      <= range_list(0, plan.size).count(job => needs(night, schedule, job, resource, fitted))
  } else {
    prove every job in 0..plan.size {
      if rules.is_in_oven(night, plan, job, minute) {
        rules.is_in_oven(night, schedule, job, fitted)
      }
    }

    prove rules.has_one_heat(night, plan, minute)
  }
}

proof fn delay_is_to_blame(
  night: Night,
  schedule: [Minute?],
  job: Size,
  shortage: Shortage,
  jobs: [Size],
  minute: Int,
) {
  require rules.works(night, schedule),
    job < schedule.size,
    referee.is_overlap(night, a_minute_later(schedule, job), shortage, jobs, minute),
    not referee.is_cut_short(night, a_minute_later(schedule, job), job)
  claim overruns(night, schedule, job, shortage.resource(), minute)
  claim if shortage is :two_heats {
    every other in jobs {
      other == job or night.jobs[other].step.need != night.jobs[job].step.need
    }
  }

  later = a_minute_later(schedule, job)
  prove every other in 0..schedule.size {
    other == job
      or rules.is_in_oven(night, later, other, minute)
        == rules.is_in_oven(night, schedule, other, minute)
  }

  if not overruns(night, schedule, job, shortage.resource(), minute) {
    fewer_jobs_fit(night, later, shortage, jobs, minute, schedule, minute)
  }
}

// If no other job started in the overlap's minute, it would have been there the minute before.
proof fn another_job_starts(
  night: Night,
  schedule: [Minute?],
  job: Size,
  shortage: Shortage,
  jobs: [Size],
  minute: Int,
) {
  require rules.works(night, schedule),
    job < schedule.size,
    referee.is_overlap(night, a_minute_later(schedule, job), shortage, jobs, minute)
  claim any other in jobs { other != job and time_of(schedule, other) == minute }

  if every other in jobs { other == job or time_of(schedule, other) != minute } {
    fewer_jobs_fit(
      night,
      a_minute_later(schedule, job),
      shortage,
      jobs,
      minute,
      schedule,
      minute - 1,
    )
  }
}
