// Finds a working schedule that keeps the times in a plan.
//
// It starts every job as late as the recipes allow, and asks the referee what clashes. Some job in
// a clash has to make way for another, so it tries each way of ordering two of them, and goes on
// from there. It never guesses a time, so odd minutes cost it nothing.
import ./clock { Minute, opening }
import ./gaps { Gap, Gaps, time_of }
import ./night { Night, Plan, start_of }
import ./referee { Clash, Resource }
import ./rules

part proofs/solver

pub spec fn finishes(night: Night, plan: [Minute?], schedule: [Minute?]) -> Bool {
  rules.works(night, schedule) and rules.keeps(schedule, plan)
}

// No working schedule keeps the plan's times.
pub spec fn is_dead_end(night: Night, plan: [Minute?]) -> Bool {
  every schedule: Plan { not finishes(night, plan, schedule) }
}

spec fn is_no_sooner(other: [Minute?], schedule: [Minute?]) -> Bool {
  every job in 0..schedule.size { time_of(other, job) >= time_of(schedule, job) }
}

// No way to finish the plan starts a job later than the schedule does, unless another is sooner.
pub spec fn is_latest(night: Night, plan: [Minute?], schedule: [Minute?]) -> Bool {
  every other: Plan {
    if finishes(night, plan, other) and is_no_sooner(other, schedule) {
      is_no_sooner(schedule, other)
    }
  }
}

// The events are the jobs' starts, and then this one, which clock times are measured from.
fn midnight(night: Night) -> Size { night.jobs.size }

// The event that ends a job's wait, and how long after that event it does so.
fn event_ending_wait(night: Night, job: Size) -> (Size, Int) {
  if night.is_last(job) { (midnight(night), opening) } else { (job + 1, 0) }
}

// What one job's recipe and its time in the plan demand.
fn job_gaps(night: Night, plan: [Minute?], job: Size) -> List<Gap> {
  claim every schedule: Plan {
    if rules.fills_in(night, plan, schedule) {
      every gap in result { gap.holds(schedule) }
    }
  }

  step = night.jobs[job].step
  (next, offset) = event_ending_wait(night, job)
  [
    Gap { earlier: midnight(night), later: job, minutes: night.arrival },
    Gap { earlier: job, later: next, minutes: step.minutes + step.wait.least - offset },
    Gap { earlier: next, later: job, minutes: offset - step.minutes - step.wait.most },
    Gap { earlier: midnight(night), later: job, minutes: plan[job] else 0 },
    Gap { earlier: job, later: midnight(night), minutes: -(plan[job] else opening) },
  ]
}

// What the recipes and the plan's times demand, or none if they contradict each other.
fn recipe_gaps(night: Night, plan: [Minute?]) -> Gaps? {
  claim every schedule: Plan {
    if rules.fills_in(night, plan, schedule) { result is some(gaps) and gaps.allows(schedule) }
  }

  var gaps = Gaps(night.jobs.size + 1)
  for job in 0..plan.size {
    invariant every schedule: Plan {
      if rules.fills_in(night, plan, schedule) { gaps.allows(schedule) }
    }

    for gap in job_gaps(night, plan, job) {
      if not gaps.add(gap) { return none }
    }
  }

  gaps
}

// The earliest and latest that a job could start, going only by the rest of its own order.
pub fn window(night: Night, plan: [Minute?], job: Size) -> (Minute, Minute)? {
  // It never steers the player away from a time that would have worked, or that just fits the
  // recipes.
  claim every schedule: Plan {
    if finishes(night, plan, schedule) or rules.fills_in(night, plan, schedule) {
      result is some((earliest, latest)) and earliest <= time_of(schedule, job) <= latest
    }
  }

  var own = night.blank_plan()
  for other in night.jobs_of(night.jobs[job].order) {
    if other != job { own[other] = plan[other] }
  }

  prove every schedule: Plan {
    if rules.fills_in(night, plan, schedule) { rules.fills_in(night, own, schedule) }
  }

  gaps = try recipe_gaps(night, own)
  (-gaps.most(job, midnight(night)), latest_start(night, gaps, job))
}

// Has `first` give up a resource before `second` takes it.
fn make_way(night: Night, first: Size, second: Size, resource: Resource) -> Gap {
  claim every schedule: Plan {
    if makes_way(night, schedule, first, second, resource) { result.holds(schedule) }
  }

  (earlier, minutes) = match resource {
    :bowl => event_ending_wait(night, first)
    :baker | :shelf => (first, Int(night.jobs[first].step.minutes))
  }

  Gap { earlier, later: second, minutes }
}

// Picks two trays that need different heats out of a `two_heats` overlap.
fn at_odds(night: Night, trays: [Size]) -> [Size; 2] {
  other = trays.first_where(tray => night.jobs[tray].step.need != night.jobs[trays[0]].step.need)
  [trays[0], other else panic("the trays all need the same heat")]
}

// Jobs of a clash that can't all hold a resource at once, whatever their times.
fn rivals_in(night: Night, clash: Clash) -> (Resource, List<Size>) {
  claim every plan: Plan {
    if plan.size == night.jobs.size and referee.is_real(night, plan, clash) {
      are_rivals(night, result.1, result.0)
    }
  }

  :overlap(shortage, jobs, _) = clash else panic("the recipes' gaps rule out a mistimed job")
  match shortage {
    :too_few(resource) => (resource, copy jobs[..=resource.supply(night)])
    :two_heats => (Resource.shelf, copy at_odds(night, jobs)[..])
  }
}

// Each way for one rival to make way for another.
fn orderings(night: Night, rivals: [Size], resource: Resource) -> List<Gap> {
  claim every schedule: Plan {
    every first in rivals {
      every second in rivals {
        if first != second and makes_way(night, schedule, first, second, resource) {
          any gap in result { gap.holds(schedule) }
        }
      }
    }
  }

  rivals.flat_map(first => {
    rivals.filter(job => job != first).map(second => make_way(night, first, second, resource))
  })
}

// Every working schedule has at least one of these gaps.
fn remedies(night: Night, plan: [Minute?], clash: Clash) -> List<Gap> {
  proved require plan.size == night.jobs.size and referee.is_real(night, plan, clash)
  claim every schedule: Plan {
    if rules.works(night, schedule) {
      any gap in result { gap.holds(schedule) }
    }
  }

  (resource, rivals) = rivals_in(night, clash)
  prove every schedule: Plan {
    if rules.works(night, schedule) { one_makes_way(night, schedule, rivals, resource) }
  } by {
    rivals_take_turns(night, schedule, rivals, resource)
  }

  orderings(night, rivals, resource)
}

// The remedies that are still open for some clash of the plan, or none if it has no clash. The
// clash with the fewest is the quickest to show a dead end, and the roomiest remedy comes first.
fn ways_out(night: Night, plan: [Minute?], gaps: Gaps) -> List<Gap>? {
  require plan.size == night.jobs.size
  claim (result is none) == rules.breaks_no_rule(night, plan)
  claim if result is some(ways) {
    every schedule: Plan {
      if rules.works(night, schedule) and gaps.allows(schedule) {
        any gap in ways { gap.holds(schedule) }
      }
    }
  }

  choices = referee.clashes(night, plan).map(clash => {
    remedies(night, plan, clash).filter(gap => gaps.slack(gap) >= 0)
  })

  fewest = try choices.min_by(choice => choice.size)
  fewest.sorted_by(gap => -gaps.slack(gap))
}

fn latest_start(night: Night, gaps: Gaps, job: Size) -> Minute { gaps.most(midnight(night), job) }

fn search(night: Night, plan: [Minute?], take gaps: Gaps) -> Plan? {
  require plan.size == night.jobs.size
  claim if result is some(found) { finishes(night, plan, found) }
  claim if result is none {
    every schedule: Plan {
      not (finishes(night, plan, schedule) and (old gaps).allows(schedule))
    }
  }

  latest: Plan =
    List.filled_by(plan.size, job => some(plan[job] else latest_start(night, gaps, job)))
  ways = ways_out(night, latest, gaps) else return latest
  for at, gap in ways {
    invariant every schedule: Plan {
      if finishes(night, plan, schedule) and (old gaps).allows(schedule) {
        gaps.allows(schedule) and every failed in ways[..at] { not failed.holds(schedule) }
      }
    }

    var tried = copy gaps
    if tried.add(gap) and search(night, plan, tried) is some(found) { return found }
    if not gaps.add(gap.opposite()) { break }
  }

  none
}

pub fn finish(night: Night, plan: [Minute?]) -> Plan? {
  require plan.size == night.jobs.size
  claim if result is some(found) { finishes(night, plan, found) }
  claim (result is none) == is_dead_end(night, plan)

  search(night, plan, try recipe_gaps(night, plan))
}

pub fn can_finish(night: Night, plan: [Minute?]) -> Bool {
  claim result == not is_dead_end(night, plan)

  finish(night, plan) is not none
}

// Has a job start at least this many minutes later than it does in a schedule.
fn later_by(night: Night, schedule: [Minute?], job: Size, minutes: Size) -> Gap {
  Gap { earlier: midnight(night), later: job, minutes: start_of(schedule, job) + minutes }
}

// Finds a way to finish that starts some job later than the schedule does, and none sooner.
pub fn finish_later(night: Night, plan: [Minute?], schedule: [Minute?]) -> Plan? {
  proved require finishes(night, plan, schedule)
  claim if result is some(found) { finishes(night, plan, found) }
  claim if result is none { is_latest(night, plan, schedule) }

  var gaps = recipe_gaps(night, plan) else panic("a working schedule follows the recipes")
  for job in 0..plan.size {
    invariant every other: Plan {
      if finishes(night, plan, other) and is_no_sooner(other, schedule) { gaps.allows(other) }
    }

    if not gaps.add(later_by(night, schedule, job, 0)) { panic("a schedule fits its own times") }
  }

  for job in 0..plan.size {
    invariant every other: Plan {
      if finishes(night, plan, other) and is_no_sooner(other, schedule) {
        every tried in 0..job { time_of(other, tried) <= time_of(schedule, tried) }
      }
    }

    var later = copy gaps
    if later.add(later_by(night, schedule, job, 1)) and search(night, plan, later) is some(found) {
      return found
    }
  }

  none
}
