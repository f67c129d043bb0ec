// Why the search misses no schedule: of the jobs in a clash, one has to make way for another.
part of solver

spec fn uses(night: Night, job: Size, resource: Resource) -> Bool {
  job < night.jobs.size and match resource {
    :baker => night.jobs[job].step.need is :hands | :bowl
    :bowl => night.jobs[job].step.need is :bowl
    :shelf => night.jobs[job].step.need is :oven(_)
  }
}

// There are too many of these jobs for the resource, or they're two trays that can't share.
spec fn are_rivals(night: Night, jobs: [Size], resource: Resource) -> Bool {
  jobs.all_distinct(job => job)
    and every job in jobs { uses(night, job, resource) }
    and (jobs.size > resource.supply(night)
      or (resource is :shelf
        and jobs.size == 2
        and night.jobs[jobs[0]].step.need != night.jobs[jobs[1]].step.need))
}

spec fn makes_way(
  night: Night,
  schedule: [Minute?],
  first: Size,
  second: Size,
  resource: Resource,
) -> Bool {
  first < schedule.size == night.jobs.size
    and if resource is :bowl {
      rules.wait_ends(night, schedule, first) is some(emptied)
        and emptied <= time_of(schedule, second)
    } else {
      time_of(schedule, first) + night.jobs[first].step.minutes <= time_of(schedule, second)
    }
}

spec fn one_makes_way(
  night: Night,
  schedule: [Minute?],
  rivals: [Size],
  resource: Resource,
) -> Bool {
  any first in rivals {
    any second in rivals {
      first != second and makes_way(night, schedule, first, second, resource)
    }
  }
}

// If none made way for the last to start, they'd all hold the resource in that minute.
proof fn rivals_take_turns(night: Night, schedule: [Minute?], rivals: [Size], resource: Resource) {
  require rules.works(night, schedule), are_rivals(night, rivals, resource)
  claim one_makes_way(night, schedule, rivals, resource)

  last = last_to_start(schedule, rivals)
  minute = time_of(schedule, last)
  prove rules.kitchen_copes(night, schedule, minute)
  if every first in rivals {
    first == last or not makes_way(night, schedule, first, last, resource)
  } {
    prove every job in rivals { referee.needs(night, schedule, job, resource, minute) }
    in_need = range_list(0, schedule.size)
      .filter(job => referee.needs(night, schedule, job, resource, minute))
    prove in_need.size <= resource.supply(night)
    prove every job in 0..schedule.size {
      if referee.needs(night, schedule, job, resource, minute) { in_need.has(job) }
    }

    prove every job in rivals { in_need.has(job) }
    pigeonhole(rivals, job => Int(job), in_need)
    prove rules.is_in_oven(night, schedule, rivals[0], minute)
      and rules.is_in_oven(night, schedule, rivals[1], minute)
  }
}

spec fn last_to_start(schedule: [Minute?], jobs: [Size]) -> Size {
  claim jobs.size == 0 or jobs.has(result)
  claim every job in jobs { time_of(schedule, job) <= time_of(schedule, result) }

  if jobs.size <= 1 { return jobs.first() else 0 }
  other = last_to_start(schedule, jobs[1..])
  if time_of(schedule, other) > time_of(schedule, jobs[0]) { other } else { jobs[0] }
}
