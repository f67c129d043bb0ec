// What it means for a chain to have no slack, and why each link's clash is its own job's fault.
part of chains

spec fn a_minute_later(schedule: [Minute?], job: Size) -> [Minute?] {
  if job < schedule.size and schedule[job] is some(start) and start < rules.six {
    schedule.with_item_at(job, some(start + 1))
  } else {
    schedule
  }
}

spec fn has_no_slack(night: Night, schedule: [Minute?], job: Size) -> Bool {
  job < schedule.size and not rules.breaks_no_rule(night, a_minute_later(schedule, job))
}

// A way to finish the plan in which no open job has any slack.
pub spec fn is_tight(night: Night, plan: [Minute?], schedule: [Minute?]) -> Bool {
  solver.finishes(night, plan, schedule) and every job in 0..plan.size {
    if plan[job] is none { has_no_slack(night, schedule, job) }
  }
}

// Starting the link's job a minute later would break a rule, in just the way that the link says. A
// mixing that ran into its own next step would keep its bowl longer too, but the bowl isn't blamed.
spec fn is_held(night: Night, schedule: [Minute?], link: Link) -> Bool {
  later = a_minute_later(schedule, link.job)
  has_no_slack(night, schedule, link.job)
    and referee.is_real(night, later, link.clash)
    and if referee.is_cut_short(night, later, link.job) { link.clash is :short_wait(_, _) }
}

spec fn end_of(night: Night, schedule: [Minute?], job: Int) -> Int {
  time_of(schedule, job) + night.jobs[job].step.minutes
}

spec fn is_next_step(night: Night, job: Int, next: Int) -> Bool {
  0 <= job
    and next == job + 1
    and next < night.jobs.size
    and night.jobs[job].order == night.jobs[next].order
}

// The link's job gives up what's short in the very minute that `next` takes it.
spec fn hands_over(
  night: Night,
  schedule: [Minute?],
  job: Size,
  shortage: Shortage,
  next: Size,
) -> Bool {
  need = night.jobs[job].step.need
  wanted = night.jobs[next].step.need
  ends_as_it_starts = end_of(night, schedule, job) == time_of(schedule, next)
  match shortage {
    :too_few(:baker) => need is :hands | :bowl and wanted is :hands | :bowl and ends_as_it_starts
    :too_few(:shelf) => need is :oven(_) and wanted is :oven(_) and ends_as_it_starts
    :two_heats => need is :oven(_) and wanted is :oven(_) and need != wanted and ends_as_it_starts
    :too_few(:bowl) => is_next_step(night, job - 1, job)
      and night.jobs[job - 1].step.need is :bowl
      and wanted is :bowl
      and time_of(schedule, job) == time_of(schedule, next)
  }
}

// What `explain.link` says of a link is true, to the minute, of the job that's printed below it.
// `next` is none if that's the opening.
spec fn leads_to(night: Night, schedule: [Minute?], link: Link, next: Size?) -> Bool {
  match link.clash {
    :short_wait(job, _) => {
      if job != link.job { return false }
      ready = end_of(night, schedule, job) + night.jobs[job].step.wait.least
      if next is some(other) {
        is_next_step(night, job, other) and ready == time_of(schedule, other)
      } else {
        not is_next_step(night, job, job + 1) and ready == rules.six
      }
    }
    :long_wait(job, _) => next == job
      and is_next_step(night, job, link.job)
      and end_of(night, schedule, job) + night.jobs[job].step.wait.most
        == time_of(schedule, link.job)
    :overlap(shortage, _, span) => next is some(other)
      and other != link.job
      and other < night.jobs.size
      and span.from == time_of(schedule, other)
      and hands_over(night, schedule, link.job, shortage, other)
    :before_arrival(_) | :misfit(_, _, _) => false
  }
}

// Each of these jobs is there once, has no slack, and is held up by the one after it.
spec fn are_joined(night: Night, schedule: [Minute?], links: [Link]) -> Bool {
  links.size > 0
    and schedule.size == night.jobs.size
    and links.all_distinct(link => link.job)
    and every link in links { is_held(night, schedule, link) }
    and every at in 1..links.size { leads_to(night, schedule, links[at - 1], links[at].job) }
}

pub spec fn is_taut(night: Night, schedule: [Minute?], chain: Chain) -> Bool {
  if not are_joined(night, schedule, chain.links) { return false }
  last = chain.links[chain.links.size - 1]
  match chain.end {
    :opening => leads_to(night, schedule, last, none)
    :placed(job) => leads_to(night, schedule, last, job)
    :circle(job) => leads_to(night, schedule, last, job)
      and any link in chain.links { link.job == job }
  }
}

// The plan has no time for any link's job, but it has one for a placed job at the end.
pub spec fn is_open(plan: [Minute?], chain: Chain) -> Bool {
  every link in chain.links { link.job < plan.size and plan[link.job] is none }
    and if chain.end is :placed(job) { job < plan.size and plan[job] is not none }
}

// This is the one minute in which delaying a job has its order hold a resource for longer.
spec fn overruns(
  night: Night,
  schedule: [Minute?],
  job: Size,
  resource: referee.Resource,
  minute: Int,
) -> Bool {
  need = night.jobs[job].step.need
  match resource {
    :baker => need is :hands | :bowl and minute == end_of(night, schedule, job)
    :shelf => need is :oven(_) and minute == end_of(night, schedule, job)
    :bowl => is_next_step(night, job - 1, job)
      and night.jobs[job - 1].step.need is :bowl
      and minute == time_of(schedule, job)
  }
}

// There's no overlap in a minute of `plan` whose jobs all fit together in a working schedule.
proof fn fewer_jobs_fit(
  night: Night,
  plan: [Minute?],
  shortage: Shortage,
  jobs: [Size],
  minute: Int,
  schedule: [Minute?],
  fitted: Int,
) {
  require rules.works(night, schedule),
    plan.size == schedule.size,
    every job in 0..plan.size {
      if needs(night, plan, job, shortage.resource(), minute) {
        needs(night, schedule, job, shortage.resource(), fitted)
      }
    }

  claim not referee.is_overlap(night, plan, shortage, jobs, minute)

  prove rules.kitchen_copes(night, schedule, fitted)

  if shortage is :too_few(resource) {
    prove range_list(0, plan.size).count(job => needs(night, plan, job, resource, minute))
      <= range_list(0, plan.size).count(job => needs(night, schedule, job, resource, fitted))
  } else {
    prove every job in 0..plan.size {
      if rules.is_in_oven(night, plan, job, minute) {
        rules.is_in_oven(night, schedule, job, fitted)
      }
    }

    prove rules.has_one_heat(night, plan, minute)
  }
}

// The overlap is the job's own fault, since the schedule worked until that job was delayed.
proof fn delay_is_to_blame(
  night: Night,
  schedule: [Minute?],
  job: Size,
  shortage: Shortage,
  jobs: [Size],
  minute: Int,
) {
  require rules.works(night, schedule),
    job < schedule.size,
    referee.is_overlap(night, a_minute_later(schedule, job), shortage, jobs, minute),
    not referee.is_cut_short(night, a_minute_later(schedule, job), job)
  claim overruns(night, schedule, job, shortage.resource(), minute)
  claim if shortage is :two_heats {
    every other in jobs {
      other == job or night.jobs[other].step.need != night.jobs[job].step.need
    }
  }

  later = a_minute_later(schedule, job)
  prove every other in 0..schedule.size {
    other == job
      or rules.is_in_oven(night, later, other, minute)
        == rules.is_in_oven(night, schedule, other, minute)
  }

  if not overruns(night, schedule, job, shortage.resource(), minute) {
    fewer_jobs_fit(night, later, shortage, jobs, minute, schedule, minute)
  }
}

// If no other job started in the overlap's minute, it would have been there the minute before.
proof fn another_job_starts(
  night: Night,
  schedule: [Minute?],
  job: Size,
  shortage: Shortage,
  jobs: [Size],
  minute: Int,
) {
  require rules.works(night, schedule),
    job < schedule.size,
    referee.is_overlap(night, a_minute_later(schedule, job), shortage, jobs, minute)
  claim any other in jobs { other != job and time_of(schedule, other) == minute }

  if every other in jobs { other == job or time_of(schedule, other) != minute } {
    fewer_jobs_fit(
      night,
      a_minute_later(schedule, job),
      shortage,
      jobs,
      minute,
      schedule,
      minute - 1,
    )
  }
}
