// Finds chains of jobs with no slack in a working schedule. The referee decides what that means: a
// job has no slack if starting it a minute later would clash, and that clash names the next job.
import ./clock { Minute }
import ./gaps { time_of }
import ./night { Night, Plan, start_of }
import ./referee { Clash, Shortage, needs }
import ./rules
import ./solver

part proofs/chains

// The clash is the one that a minute's delay to the job would cause.
pub data Link { job: Size, clash: Clash }

pub type End =
  | opening
  | placed(job: Size)  // the player has fixed this job's time
  | circle(job: Size)  // this job is already in the chain

pub data Chain { links: List<Link>, end: End }

fn delayed(schedule: [Minute?], job: Size) -> Plan {
  claim result == a_minute_later(schedule, job)

  var later = copy schedule
  later[job] = start_of(schedule, job) + 1
  later
}

// Delays the jobs that the plan leaves open until none has any slack. Moving one at a time wouldn't
// do, since jobs that hold each other up in a circle can only move together.
pub fn tighten(night: Night, plan: [Minute?], take schedule: Plan) -> Plan {
  proved require solver.finishes(night, plan, schedule)
  claim is_tight(night, plan, result) and solver.is_latest(night, plan, result)

  while solver.finish_later(night, plan, schedule) is some(later) { schedule = later }
  schedule
}

// A chain reads best when it follows its recipe, and worst when it runs back in time.
table awkwardness(clash: Clash) -> Int {
  :short_wait(_, _) => 0
  :overlap(_, _, _) => 1
  :long_wait(_, _) or :before_arrival(_) or :misfit(_, _, _) => 2
}

fn link_from(night: Night, schedule: [Minute?], job: Size) -> Link {
  claim result.job == job and is_held(night, schedule, result)

  clashes = referee.clashes(night, delayed(schedule, job))
  clash = clashes.min_by(awkwardness) else panic("a tightened schedule has no slack")
  Link { job, clash }
}

// The job that would have to move too, or none if it's the opening that's in the way. Of several,
// it's the one whose own link would read best.
fn Link.pushes(self, night: Night, schedule: [Minute?]) -> Size? {
  proved require rules.works(night, schedule) and is_held(night, schedule, self)
  claim leads_to(night, schedule, self, result)
  claim never panics

  match @clash {
    :short_wait(job, _) => if night.is_last(job) { none } else { job + 1 }
    :long_wait(job, _) => job
    :overlap(shortage, jobs, span) => {
      proof delay_is_to_blame(night, schedule, @job, shortage, jobs, span.from)
      proof another_job_starts(night, schedule, @job, shortage, jobs, span.from)
      jobs
          .filter(job => job != @job and schedule[job] is some(start) and start == span.from)
          .min_by(
            job => referee.clashes(night, delayed(schedule, job)).map(awkwardness).min() else 0
          )
        else panic("a new overlap begins when some job starts")
    }
    :before_arrival(_) => panic("a delay can't make a job too early")
    :misfit(_, _, _) => panic("a working schedule is complete")
  }
}

// Follows a job that the plan leaves open, through a schedule that `tighten` returned.
pub fn follow(night: Night, plan: [Minute?], schedule: [Minute?], first: Size) -> Chain {
  proved require is_tight(night, plan, schedule) and first < plan.size and plan[first] is none
  claim never panics
  claim is_taut(night, schedule, result) and result.links[0].job == first
  claim is_open(plan, result)

  var links: List<Link> = [link_from(night, schedule, first)]
  loop {
    invariant are_joined(night, schedule, links) and links[0].job == first
    invariant every link in links { link.job < plan.size and plan[link.job] is none }

    next = links[links.size - 1].pushes(night, schedule) else return Chain { links, end: :opening }
    if plan[next] is not none { return Chain { links, end: :placed(next) } }
    if links.any(earlier => earlier.job == next) { return Chain { links, end: :circle(next) } }
    links.push(link_from(night, schedule, next))
  }
}
