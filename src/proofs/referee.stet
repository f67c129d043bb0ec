// The terms of the referee's claims: what makes a clash real, and which clashes must be reported.
part of referee

pub spec fn needs(
  night: Night,
  plan: [Minute?],
  job: Int,
  resource: Resource,
  minute: Int,
) -> Bool {
  match resource {
    :baker => rules.needs_baker(night, plan, job, minute)
    :bowl => rules.is_in_bowl(night, plan, job, minute)
    :shelf => rules.is_in_oven(night, plan, job, minute)
  }
}

// `jobs` lists each job that needs the resource in that minute, once, and no others.
pub spec fn are_holders(
  night: Night,
  plan: [Minute?],
  jobs: [Size],
  resource: Resource,
  minute: Int,
) -> Bool {
  jobs.all_distinct(job => job)
    and every job in jobs {
      job < plan.size and needs(night, plan, job, resource, minute)
    }
    and every job in 0..plan.size {
      if needs(night, plan, job, resource, minute) { jobs.has(job) }
    }
}

pub spec fn has_enough(night: Night, plan: [Minute?], resource: Resource, minute: Int) -> Bool {
  match resource {
    :baker => rules.has_enough_bakers(night, plan, minute)
    :bowl => rules.has_enough_bowls(night, plan, minute)
    :shelf => rules.has_enough_shelves(night, plan, minute)
  }
}

pub spec fn Shortage.resource(self) -> Resource {
  match self {
    :too_few(resource) => resource
    :two_heats => :shelf
  }
}

pub spec fn is_overlap(
  night: Night,
  plan: [Minute?],
  shortage: Shortage,
  jobs: [Size],
  minute: Int,
) -> Bool {
  match shortage {
    :too_few(resource) => are_holders(night, plan, jobs, resource, minute)
      and not has_enough(night, plan, resource, minute)
    :two_heats =>
      are_holders(night, plan, jobs, :shelf, minute) and not rules.has_one_heat(night, plan, minute)
  }
}

spec fn has_waited(night: Night, plan: [Minute?], job: Size, waited: Int) -> Bool {
  job < plan.size
    and plan[job] is some(start)
    and rules.wait_ends(night, plan, job) is some(over)
    and start + night.jobs[job].step.minutes + waited == over
}

spec fn is_misfit(night: Night, plan: [Minute?], job: Size, why: Misfit, limit: Int) -> Bool {
  if not (job < plan.size == night.jobs.size) { return false }
  start = plan[job] else return false
  first = rules.first_open(night, plan, job)
  last = rules.last_open(night, plan, job)
  match why {
    :soon_after_arrival => rules.is_first_step(night, first)
      and night.arrival <= start < limit == night.arrival + rules.least_time(night, first, job)
    :soon_after(earlier) | :long_after(earlier) => earlier + 1 < job
      and rules.last_open(night, plan, earlier) == job - 1
      and not rules.is_first_step(night, job)
      and plan[earlier] is some(from)
      and if why is :soon_after(_) {
        start < limit == from + rules.least_time(night, earlier, job)
      } else {
        start > limit == from + rules.most_time(night, earlier, job)
      }
    :near_opening | :long_before_opening => last > job
      and rules.is_last_step(night, last)
      and if why is :near_opening {
        start > limit == rules.six - rules.least_time(night, job, last + 1)
      } else {
        start < limit == rules.six - rules.most_time(night, job, last + 1)
      }
  }
}

// All that a clash says is so: the rule that's broken, by which jobs, and in which minutes.
pub spec fn is_real(night: Night, plan: [Minute?], clash: Clash) -> Bool {
  match clash {
    :before_arrival(job) => job < plan.size and plan[job] is some(start) and start < night.arrival
    :short_wait(job, waited) =>
      has_waited(night, plan, job, waited) and waited < night.jobs[job].step.wait.least
    :long_wait(job, waited) =>
      has_waited(night, plan, job, waited) and waited > night.jobs[job].step.wait.most
    :misfit(job, why, limit) => is_misfit(night, plan, job, why, limit)
    :overlap(shortage, jobs, span) => span.from < span.until
      and every minute in span.from..span.until { is_overlap(night, plan, shortage, jobs, minute) }
  }
}

spec fn are_real(night: Night, plan: [Minute?], found: [Clash]) -> Bool {
  plan.size == night.jobs.size and every clash in found { is_real(night, plan, clash) }
}

// A wait that's cut short is the one mistiming that's claimed to get a clash of its own, because
// the chains need that. A job that's delayed into its next step may cause an overlap too, and
// `chains.link_from` has to find the short wait there, so that it can blame that instead.
pub spec fn is_cut_short(night: Night, plan: [Minute?], job: Int) -> Bool {
  step = night.jobs[job].step
  plan[job] is some(start)
    and rules.wait_ends(night, plan, job) is some(over)
    and over < start + step.minutes + step.wait.least
}

pub spec fn has_short_wait(found: [Clash], job: Int) -> Bool {
  any clash in found { clash is :short_wait(named, _) and named == job }
}

pub spec fn has_overlap(found: [Clash], shortage: Shortage, minute: Int) -> Bool {
  any clash in found {
    clash is :overlap(kind, _, span) and kind == shortage and span.from <= minute < span.until
  }
}

// Nothing that was reported before has been lost.
spec fn says_as_much(found: [Clash], before: [Clash]) -> Bool {
  every job: Int {
    if has_short_wait(before, job) { has_short_wait(found, job) }
  }
    and every shortage: Shortage {
      every minute: Int {
        if has_overlap(before, shortage, minute) { has_overlap(found, shortage, minute) }
      }
    }
}

// If bakers, bowls or shelves run short in that minute, a clash says so.
pub spec fn reports_crowding(night: Night, plan: [Minute?], found: [Clash], minute: Int) -> Bool {
  every resource: Resource {
    has_enough(night, plan, resource, minute) or has_overlap(found, :too_few(resource), minute)
  }
}
