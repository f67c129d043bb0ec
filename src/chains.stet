// Finds chains of jobs with no slack in a working schedule. The referee decides what that means: a
// job has no slack if starting it a minute later would clash, and that clash names the next job.
import ./clock { Minute }
import ./night { Night, Plan }
import ./referee { Clash }
import ./rules
import ./solver

// The clash is the one that a minute's delay to the job would cause.
pub data Link { job: Size, clash: Clash }

pub type End =
  | opening
  | placed(job: Size)  // the player has fixed this job's time
  | circle(job: Size)  // this job is already in the chain

pub data Chain { links: List<Link>, end: End }

spec fn has_no_slack(night: Night, schedule: [Minute?], job: Size) -> Bool {
  job < schedule.size and not rules.breaks_no_rule(night, delayed(schedule, job))
}

pub spec fn is_taut(night: Night, schedule: [Minute?], chain: Chain) -> Bool {
  chain.links.size > 0 and every link in chain.links { has_no_slack(night, schedule, link.job) }
}

fn delayed(schedule: [Minute?], job: Size) -> Plan {
  claim result.size == schedule.size
  claim every other in 0..schedule.size {
    if other == job {
      schedule[job] is some(start) and result[job] is some(later) and later == start + 1
    } else {
      result[other] == schedule[other]
    }
  }

  var later = copy schedule
  later[job] = (schedule[job] else panic("a working schedule is complete")) + 1
  later
}

// Delays each job that the plan leaves open until it has no slack.
pub fn tighten(night: Night, plan: [Minute?], take schedule: Plan) -> Plan {
  proved require rules.works(night, schedule) and solver.keeps(schedule, plan)
  claim rules.works(night, result) and solver.keeps(result, plan)

  loop {
    job = loose_job(night, plan, schedule) else return schedule
    schedule = delayed(schedule, job)
  }
}

fn loose_job(night: Night, plan: [Minute?], schedule: [Minute?]) -> Size? {
  claim if result is some(job) {
    job < plan.size and plan[job] is none and rules.works(night, delayed(schedule, job))
  }

  for job, start in plan {
    if start is none and referee.accepts(night, delayed(schedule, job)) { return job }
  }

  none
}

// A chain reads best when it follows its recipe, and worst when it runs back in time.
table awkwardness(clash: Clash) -> Int {
  :short_wait(_, _)                      => 0
  :overlap(_, _, _)                      => 1
  :long_wait(_, _) or :before_arrival(_) => 2
}

fn link_from(night: Night, schedule: [Minute?], job: Size) -> Link {
  claim result.job == job and has_no_slack(night, schedule, job)

  clashes = referee.clashes(night, delayed(schedule, job))
  clash = clashes.min_by(awkwardness) else panic("a tightened schedule has no slack")
  Link { job, clash }
}

// The job that would have to move too, or none if it's the opening that's in the way. Of several,
// it's the one whose own link would read best.
fn Link.pushes(self, night: Night, schedule: [Minute?]) -> Size? {
  match @clash {
    :short_wait(job, _) => if night.is_last(job) { none } else { job + 1 }
    :long_wait(job, _) => job
    :overlap(_, jobs, span) => {
      jobs
          .filter(job => job != @job and schedule[job] is some(start) and start == span.from)
          .min_by(
            job => referee.clashes(night, delayed(schedule, job)).map(awkwardness).min() else 0
          )
        else panic("a new overlap begins when some job starts")
    }
    :before_arrival(_) => panic("a delay can't make a job too early")
  }
}

// Follows a job that the plan leaves open, through a schedule that `tighten` returned.
pub fn follow(night: Night, plan: [Minute?], schedule: [Minute?], first: Size) -> Chain {
  claim is_taut(night, schedule, result) and result.links[0].job == first

  var links: List<Link> = [link_from(night, schedule, first)]
  loop {
    next = links[links.size - 1].pushes(night, schedule) else return Chain { links, end: :opening }
    if plan[next] is not none { return Chain { links, end: :placed(next) } }
    if links.any(earlier => earlier.job == next) { return Chain { links, end: :circle(next) } }
    links.push(link_from(night, schedule, next))
  }
}
