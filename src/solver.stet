// Finds a working schedule that keeps the times in a plan.
//
// It starts every job as late as the recipes allow, and asks the referee what clashes. Some job in
// a clash has to make way for another, so it tries each way of ordering two of them, and goes on
// from there. It never guesses a time, so odd minutes cost it nothing.
import ./clock { Minute, opening }
import ./gaps { Gap, Gaps }
import ./night { Night, Plan }
import ./referee { Clash, Resource }
import ./rules

// The events are the jobs' starts, and then this one, which clock times are measured from.
fn midnight(night: Night) -> Size { night.jobs.size }

// The event that ends a job's wait, and how long after that event it does so.
fn wait_end(night: Night, job: Size) -> (Size, Int) {
  if night.is_last(job) { (midnight(night), opening) } else { (job + 1, 0) }
}

// What the recipes and the plan's times demand, or none if they contradict each other.
fn recipe_gaps(night: Night, plan: [Minute?]) -> Gaps? {
  var gaps = Gaps(night.jobs.size + 1)
  for job, start in plan {
    step = night.jobs[job].step
    (next, offset) = wait_end(night, job)
    needed = [
      Gap { earlier: midnight(night), later: job, minutes: night.arrival },
      Gap { earlier: job, later: next, minutes: step.minutes + step.wait.least - offset },
      Gap { earlier: next, later: job, minutes: offset - step.minutes - step.wait.most },
      Gap { earlier: midnight(night), later: job, minutes: start else 0 },
      Gap { earlier: job, later: midnight(night), minutes: -(start else opening) },
    ]

    for gap in needed {
      if not gaps.add(gap) { return none }
    }
  }

  gaps
}

// The earliest and latest that a job could start, going only by the rest of its own order.
pub fn window(night: Night, plan: [Minute?], job: Size) -> (Minute, Minute)? {
  var own = night.blank_plan()
  for other in night.jobs_of(night.jobs[job].order) {
    if other != job { own[other] = plan[other] }
  }

  gaps = try recipe_gaps(night, own)
  (-gaps.most(job, midnight(night)), latest_start(night, gaps, job))
}

// Has `first` give up a resource before `second` takes it.
fn make_way(night: Night, first: Size, second: Size, resource: Resource) -> Gap {
  (earlier, minutes) = match resource {
    :bowl => wait_end(night, first)
    :baker | :shelf => (first, Int(night.jobs[first].step.minutes))
  }

  Gap { earlier, later: second, minutes }
}

// Every working schedule has at least one of these gaps.
fn remedies(night: Night, clash: Clash) -> List<Gap> {
  :overlap(shortage, jobs, _) = clash else panic("the recipes' gaps rule out a mistimed job")
  (resource, rivals) = match shortage {
    :too_few(resource) => (resource, copy jobs[..=resource.supply(night)])
    :two_heats => (Resource.shelf, copy referee.at_odds(night, jobs)[..])
  }

  rivals.flat_map(first => {
    rivals.filter(job => job != first).map(second => make_way(night, first, second, resource))
  })
}

fn latest_start(night: Night, gaps: Gaps, job: Size) -> Minute { gaps.most(midnight(night), job) }

fn search(night: Night, plan: [Minute?], take gaps: Gaps) -> Plan? {
  require plan.size == night.jobs.size
  claim if result is some(found) { rules.works(night, found) and keeps(found, plan) }

  latest: Plan =
    List.filled_by(plan.size, job => some(plan[job] else latest_start(night, gaps, job)))
  choices = referee.clashes(night, latest)
    .map(clash => { remedies(night, clash).filter(gap => gaps.slack(gap) >= 0) })

  // The clash with the fewest ways out is the quickest to show a dead end.
  fewest = choices.min_by(choice => choice.size) else return latest
  for gap in fewest.sorted_by(gap => -gaps.slack(gap)) {
    var tried = copy gaps
    if tried.add(gap) and search(night, plan, tried) is some(found) { return found }
    if not gaps.add(gap.opposite()) { break }
  }

  none
}

pub spec fn keeps(schedule: [Minute?], plan: [Minute?]) -> Bool {
  schedule.size == plan.size
    and every job in 0..plan.size { plan[job] is none or schedule[job] == plan[job] }
}

// Returns none only if no working schedule keeps the plan's times.
pub fn finish(night: Night, plan: [Minute?]) -> Plan? {
  require plan.size == night.jobs.size
  claim if result is some(found) { rules.works(night, found) and keeps(found, plan) }

  search(night, plan, try recipe_gaps(night, plan))
}
