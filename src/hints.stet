// Chooses what to tell a player who's stuck.
import ./chains { Chain }
import ./clock { Minute }
import ./gaps { time_of }
import ./night { Night, Plan }
import ./referee
import ./rules
import ./solver { can_finish }

part proofs/hints

// Why a plan can't be finished.
pub data DeadEnd {
  job: Size,           // no working schedule has this job at its time...
  rivals: List<Size>,  // ...while all of these keep theirs
  others: List<Size>,  // the hint's schedule does without these jobs' times too
}

// The chain is part of the schedule, and includes the job to place or move.
pub data Hint { schedule: Plan, chain: Chain, dead_end: DeadEnd? }

pub fn Hint.job_to_try(self) -> Size { @dead_end?.job else @chain.links[0].job }

fn jobs_where(night: Night, test: fn(Size) -> Bool) -> List<Size> {
  List.filled_by(night.jobs.size, job => Size(job)).filter(test)
}

fn without(plan: [Minute?], job: Size) -> Plan {
  claim result == plan.with_item_at(job, none)

  var rest = copy plan
  rest[job] = none
  rest
}

// Keeps all of a failed plan's times but one if it can, and otherwise each that fits with those
// before it.
fn salvage(night: Night, plan: [Minute?]) -> Plan {
  proved require plan.size == night.jobs.size and solver.is_dead_end(night, plan)
  claim has_all_that_fit(night, plan, result, plan.size)

  placed = jobs_where(night, job => plan[job] is not none)
  if placed.last_where(job => can_finish(night, without(plan, job))) is some(job) {
    return without(plan, job)
  }

  var kept = night.blank_plan()
  for job, start in plan {
    // A time that doesn't fit now won't fit later, when more are kept.
    invariant has_all_that_fit(night, plan, kept, job)
    invariant every later in job..plan.size { kept[later] is none }

    if start is none { continue }
    kept[job] = start
    if not can_finish(night, kept) { kept[job] = none }
  }

  kept
}

// Blames the first time that wasn't kept, along with the kept ones that have a part in its trouble.
fn diagnose(night: Night, plan: [Minute?], kept: [Minute?]) -> DeadEnd {
  proved require plan.size == night.jobs.size and has_all_that_fit(night, plan, kept, plan.size)
  claim is_to_blame(night, plan, result) and names_what_moves(plan, kept, result)

  given_up = jobs_where(night, job => plan[job] != kept[job])
  culprit = given_up[0]
  var stuck = copy kept
  stuck[culprit] = plan[culprit]
  for job in jobs_where(night, job => kept[job] is not none) {
    invariant rules.keeps(plan, stuck) and solver.is_dead_end(night, stuck)

    if not can_finish(night, without(stuck, job)) { stuck[job] = none }
  }

  rivals = jobs_where(night, job => job != culprit and stuck[job] is not none)
  DeadEnd { job: culprit, rivals, others: given_up[1..] }
}

// A long chain tells the player most, unless it's a circle or keeps running back in time.
fn merit(chain: Chain) -> (Bool, Int) {
  reversals = chain.links.count(link => link.clash is :long_wait(_, _))
  (chain.end is not :circle(_), chain.links.size - 3 * reversals)
}

// What leads up to a job shows why it isn't sooner, so a chain can start before the one it's about.
fn best_chain(night: Night, plan: [Minute?], schedule: [Minute?], about: Size?) -> Chain {
  proved require chains.is_tight(night, plan, schedule)
  claim chains.is_taut(night, schedule, result) and chains.is_open(plan, result)
  claim if about is some(job) {
    any link in result.links { link.job == job }
  }

  jobs_where(night, job => plan[job] is none)
      .map(job => chains.follow(night, plan, schedule, job))
      .filter(chain => about is none or chain.links.any(link => link.job == about))
      .max_by(merit)
    else panic("a plan that can be finished, but doesn't work yet, has an open job")
}

// The night has to have a working schedule.
pub fn hint(night: Night, plan: [Minute?]) -> Hint? {
  require plan.size == night.jobs.size
  claim (result is none) == rules.works(night, plan)

  // It reports a dead end just when there is one, and otherwise keeps all the player's times.
  claim if result is some(given) {
    rules.works(night, given.schedule)
      and if given.dead_end is some(dead_end) {
        solver.is_dead_end(night, plan)
          and is_to_blame(night, plan, dead_end)
          and names_what_moves(plan, given.schedule, dead_end)
      } else {
        rules.keeps(given.schedule, plan)
      }
  }

  // There's no slack in the chain, or in any other jobs of its schedule, even if they all move.
  claim if result is some(given) { has_no_slack_left(night, plan, given.schedule) }

  // A chain that ends at a job "where you put it" has that job at the player's time.
  claim if result is some(given) {
    chains.is_taut(night, given.schedule, given.chain)
      and if given.chain.end is :placed(job) { plan[job] == given.schedule[job] }
  }

  // The job to try is in the chain, and the player doesn't already have it at that time.
  claim if result is some(given) {
    any link in given.chain.links { link.job == given.job_to_try() }
      and plan[given.job_to_try()] != given.schedule[given.job_to_try()]
  }

  // A player who could have finished still can, after doing as the hint says.
  claim if result is some(given) and not solver.is_dead_end(night, plan) {
    solver.finishes(
      night,
      plan.with_item_at(given.job_to_try(), given.schedule[given.job_to_try()]),
      given.schedule,
    )
  }

  if referee.accepts(night, plan) { return none }

  if solver.finish(night, plan) is some(found) {
    schedule = chains.tighten(night, plan, found)
    return Hint { chain: best_chain(night, plan, schedule, about: none), schedule, dead_end: none }
  }

  kept = salvage(night, plan)
  dead_end = diagnose(night, plan, kept)
  found = solver.finish(night, kept) else panic("the night has no working schedule")
  schedule = chains.tighten(night, kept, found)
  Hint { chain: best_chain(night, kept, schedule, about: dead_end.job), schedule, dead_end }
}
