// Finds chains of jobs with no slack in a working schedule. The referee decides what that means: a
// job has no slack if starting it a minute later would clash, and that clash names the next job.
import ./clock { Minute }
import ./gaps { time_of }
import ./night { Night, Plan }
import ./referee { Clash, Shortage, needs }
import ./rules
import ./solver

part proofs/chains

// The clash is the one that a minute's delay to the job would cause.
pub data Link { job: Size, clash: Clash }

pub type End =
  | opening
  | placed(job: Size)  // the player has fixed this job's time
  | circle(job: Size)  // this job is already in the chain

pub data Chain { links: List<Link>, end: End }

spec fn a_minute_later(schedule: [Minute?], job: Size) -> [Minute?] {
  if job < schedule.size and schedule[job] is some(start) and start < rules.six {
    schedule.with_item_at(job, some(start + 1))
  } else {
    schedule
  }
}

spec fn has_no_slack(night: Night, schedule: [Minute?], job: Size) -> Bool {
  job < schedule.size and not rules.breaks_no_rule(night, a_minute_later(schedule, job))
}

// A way to finish the plan in which no open job has any slack.
pub spec fn is_tight(night: Night, plan: [Minute?], schedule: [Minute?]) -> Bool {
  solver.finishes(night, plan, schedule) and every job in 0..plan.size {
    if plan[job] is none { has_no_slack(night, schedule, job) }
  }
}

// Starting the link's job a minute later would break a rule, in just the way that the link says. A
// mixing that ran into its own next step would keep its bowl longer too, but the bowl isn't blamed.
spec fn is_held(night: Night, schedule: [Minute?], link: Link) -> Bool {
  later = a_minute_later(schedule, link.job)
  has_no_slack(night, schedule, link.job)
    and referee.is_real(night, later, link.clash)
    and if referee.is_cut_short(night, later, link.job) { link.clash is :short_wait(_, _) }
}

spec fn end_of(night: Night, schedule: [Minute?], job: Int) -> Int {
  time_of(schedule, job) + night.jobs[job].step.minutes
}

spec fn is_next_step(night: Night, job: Int, next: Int) -> Bool {
  0 <= job
    and next == job + 1
    and next < night.jobs.size
    and night.jobs[job].order == night.jobs[next].order
}

// The link's job gives up what's short in the very minute that `next` takes it.
spec fn hands_over(
  night: Night,
  schedule: [Minute?],
  job: Size,
  shortage: Shortage,
  next: Size,
) -> Bool {
  need = night.jobs[job].step.need
  wanted = night.jobs[next].step.need
  ends_as_it_starts = end_of(night, schedule, job) == time_of(schedule, next)
  match shortage {
    :too_few(:baker) => need is :hands | :bowl and wanted is :hands | :bowl and ends_as_it_starts
    :too_few(:shelf) => need is :oven(_) and wanted is :oven(_) and ends_as_it_starts
    :two_heats => need is :oven(_) and wanted is :oven(_) and need != wanted and ends_as_it_starts
    :too_few(:bowl) => is_next_step(night, job - 1, job)
      and night.jobs[job - 1].step.need is :bowl
      and wanted is :bowl
      and time_of(schedule, job) == time_of(schedule, next)
  }
}

// What `explain.link` says of a link is true, to the minute, of the job that's printed below it.
// `next` is none if that's the opening.
spec fn leads_to(night: Night, schedule: [Minute?], link: Link, next: Size?) -> Bool {
  match link.clash {
    :short_wait(job, _) => {
      if job != link.job { return false }
      ready = end_of(night, schedule, job) + night.jobs[job].step.wait.least
      if next is some(other) {
        is_next_step(night, job, other) and ready == time_of(schedule, other)
      } else {
        not is_next_step(night, job, job + 1) and ready == rules.six
      }
    }
    :long_wait(job, _) => next == job
      and is_next_step(night, job, link.job)
      and end_of(night, schedule, job) + night.jobs[job].step.wait.most
        == time_of(schedule, link.job)
    :overlap(shortage, _, span) => next is some(other)
      and other != link.job
      and other < night.jobs.size
      and span.from == time_of(schedule, other)
      and hands_over(night, schedule, link.job, shortage, other)
    :before_arrival(_) | :misfit(_, _, _) => false
  }
}

// Each of these jobs is there once, has no slack, and is held up by the one after it.
spec fn are_joined(night: Night, schedule: [Minute?], links: [Link]) -> Bool {
  links.size > 0
    and schedule.size == night.jobs.size
    and links.all_distinct(link => link.job)
    and every link in links { is_held(night, schedule, link) }
    and every at in 1..links.size { leads_to(night, schedule, links[at - 1], links[at].job) }
}

pub spec fn is_taut(night: Night, schedule: [Minute?], chain: Chain) -> Bool {
  if not are_joined(night, schedule, chain.links) { return false }
  last = chain.links[chain.links.size - 1]
  match chain.end {
    :opening => leads_to(night, schedule, last, none)
    :placed(job) => leads_to(night, schedule, last, job)
    :circle(job) => leads_to(night, schedule, last, job)
      and any link in chain.links { link.job == job }
  }
}

// The plan has no time for any link's job, but it has one for a placed job at the end.
pub spec fn is_open(plan: [Minute?], chain: Chain) -> Bool {
  every link in chain.links { link.job < plan.size and plan[link.job] is none }
    and if chain.end is :placed(job) { job < plan.size and plan[job] is not none }
}

fn delayed(schedule: [Minute?], job: Size) -> Plan {
  claim result == a_minute_later(schedule, job)

  var later = copy schedule
  later[job] = (schedule[job] else panic("a working schedule is complete")) + 1
  later
}

// Delays the jobs that the plan leaves open until none has any slack. Moving one at a time wouldn't
// do, since jobs that hold each other up in a circle can only move together.
pub fn tighten(night: Night, plan: [Minute?], take schedule: Plan) -> Plan {
  proved require solver.finishes(night, plan, schedule)
  claim is_tight(night, plan, result) and solver.is_latest(night, plan, result)

  while solver.finish_later(night, plan, schedule) is some(later) { schedule = later }
  schedule
}

// A chain reads best when it follows its recipe, and worst when it runs back in time.
table awkwardness(clash: Clash) -> Int {
  :short_wait(_, _) => 0
  :overlap(_, _, _) => 1
  :long_wait(_, _) or :before_arrival(_) or :misfit(_, _, _) => 2
}

fn link_from(night: Night, schedule: [Minute?], job: Size) -> Link {
  claim result.job == job and is_held(night, schedule, result)

  clashes = referee.clashes(night, delayed(schedule, job))
  clash = clashes.min_by(awkwardness) else panic("a tightened schedule has no slack")
  Link { job, clash }
}

// The job that would have to move too, or none if it's the opening that's in the way. Of several,
// it's the one whose own link would read best.
fn Link.pushes(self, night: Night, schedule: [Minute?]) -> Size? {
  proved require rules.works(night, schedule) and is_held(night, schedule, self)
  claim leads_to(night, schedule, self, result)
  claim never panics

  match @clash {
    :short_wait(job, _) => if night.is_last(job) { none } else { job + 1 }
    :long_wait(job, _) => job
    :overlap(shortage, jobs, span) => {
      proof delay_is_to_blame(night, schedule, @job, shortage, jobs, span.from)
      proof another_job_starts(night, schedule, @job, shortage, jobs, span.from)
      jobs
          .filter(job => job != @job and schedule[job] is some(start) and start == span.from)
          .min_by(
            job => referee.clashes(night, delayed(schedule, job)).map(awkwardness).min() else 0
          )
        else panic("a new overlap begins when some job starts")
    }
    :before_arrival(_) => panic("a delay can't make a job too early")
    :misfit(_, _, _) => panic("a working schedule is complete")
  }
}

// Follows a job that the plan leaves open, through a schedule that `tighten` returned.
pub fn follow(night: Night, plan: [Minute?], schedule: [Minute?], first: Size) -> Chain {
  proved require is_tight(night, plan, schedule) and first < plan.size and plan[first] is none
  claim never panics
  claim is_taut(night, schedule, result) and result.links[0].job == first
  claim is_open(plan, result)

  var links: List<Link> = [link_from(night, schedule, first)]
  loop {
    invariant are_joined(night, schedule, links) and links[0].job == first
    invariant every link in links { link.job < plan.size and plan[link.job] is none }

    next = links[links.size - 1].pushes(night, schedule) else return Chain { links, end: :opening }
    if plan[next] is not none { return Chain { links, end: :placed(next) } }
    if links.any(earlier => earlier.job == next) { return Chain { links, end: :circle(next) } }
    links.push(link_from(night, schedule, next))
  }
}
