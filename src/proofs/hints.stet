// The terms of the claims about a hint: what a dead end may blame, and which times must be kept.
part of hints

// No working schedule has the blamed job and its rivals where the player put them.
spec fn is_to_blame(night: Night, plan: [Minute?], dead_end: DeadEnd) -> Bool {
  dead_end.job < plan.size
    and every rival in dead_end.rivals {
      rival < plan.size and rival != dead_end.job and plan[rival] is not none
    }
    and every schedule: Plan {
      not (rules.works(night, schedule)
        and schedule.size == plan.size
        and schedule[dead_end.job] == plan[dead_end.job]
        and every rival in dead_end.rivals { schedule[rival] == plan[rival] })
    }
}

// Of the player's times, the schedule gives up all that the dead end names, and no others.
spec fn names_what_moves(plan: [Minute?], schedule: [Minute?], dead_end: DeadEnd) -> Bool {
  schedule.size == plan.size
    and every job in dead_end.others { job < plan.size and job != dead_end.job }
    and every job in 0..plan.size {
      (plan[job] is not none and schedule[job] != plan[job])
        == (job == dead_end.job or dead_end.others.has(job))
    }
}

// While the player's times that it keeps stay put, no jobs of the schedule can start later, alone
// or together, unless another starts sooner.
spec fn has_no_slack_left(night: Night, plan: [Minute?], schedule: [Minute?]) -> Bool {
  every other: Plan {
    if rules.works(night, other) and every job in 0..plan.size {
      time_of(other, job) >= time_of(schedule, job)
        and if plan[job] is some(start) and start == time_of(schedule, job) {
          time_of(other, job) == start
        }
    } {
      every job in 0..plan.size { time_of(other, job) == time_of(schedule, job) }
    }
  }
}

// `kept` has some of the plan's times, and no working schedule has both those and any of the rest.
spec fn has_all_that_fit(night: Night, plan: [Minute?], kept: [Minute?], until: Int) -> Bool {
  rules.keeps(plan, kept) and every job in 0..min(until, plan.size) {
    if kept[job] != plan[job] {
      every schedule: Plan {
        if solver.finishes(night, kept, schedule) { schedule[job] != plan[job] }
      }
    }
  }
}
