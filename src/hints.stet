// Chooses what to tell a player who's stuck.
import ./chains { Chain }
import ./clock { Minute }
import ./night { Night, Plan }
import ./referee
import ./rules
import ./solver

// Why a plan can't be finished.
pub data DeadEnd {
  job: Size,           // no working schedule has this job at its time...
  rivals: List<Size>,  // ...while all of these keep theirs
  others: List<Size>,  // the hint's schedule does without these jobs' times too
}

// The chain is part of the schedule, and includes the job to place or move.
pub data Hint { schedule: Plan, chain: Chain, dead_end: DeadEnd? }

pub fn Hint.job_to_try(self) -> Size { @dead_end?.job else @chain.links[0].job }

fn can_finish(night: Night, plan: [Minute?]) -> Bool { solver.finish(night, plan) is not none }

fn jobs_where(night: Night, test: fn(Size) -> Bool) -> List<Size> {
  List.filled_by(night.jobs.size, job => Size(job)).filter(test)
}

fn without(plan: [Minute?], job: Size) -> Plan {
  var rest = copy plan
  rest[job] = none
  rest
}

// Keeps all of a failed plan's times but one if it can, and otherwise each that fits with those
// before it.
fn salvage(night: Night, plan: [Minute?]) -> Plan {
  placed = jobs_where(night, job => plan[job] is not none)
  if placed.last_where(job => can_finish(night, without(plan, job))) is some(job) {
    return without(plan, job)
  }

  var kept = night.blank_plan()
  for job in placed {
    kept[job] = plan[job]
    if not can_finish(night, kept) { kept[job] = none }
  }

  kept
}

// Blames the first time that wasn't kept, and drops each kept one that has no part in its trouble.
fn diagnose(night: Night, plan: [Minute?], kept: [Minute?]) -> DeadEnd {
  dropped = jobs_where(night, job => plan[job] != kept[job])
  culprit = dropped[0]
  var stuck = copy kept
  stuck[culprit] = plan[culprit]
  for job in jobs_where(night, job => kept[job] is not none) {
    if not can_finish(night, without(stuck, job)) { stuck[job] = none }
  }

  rivals = jobs_where(night, job => job != culprit and stuck[job] is not none)
  DeadEnd { job: culprit, rivals, others: dropped[1..] }
}

// A long chain tells the player most, unless it's a circle or keeps running back in time.
fn merit(chain: Chain) -> (Bool, Int) {
  reversals = chain.links.count(link => link.clash is :long_wait(_, _))
  (chain.end is not :circle(_), chain.links.size - 3 * reversals)
}

// What leads up to a job shows why it isn't sooner, so a chain can start before the one it's about.
fn best_chain(night: Night, plan: [Minute?], schedule: [Minute?], about: Size?) -> Chain {
  proved require chains.is_tight(night, plan, schedule)
  claim chains.is_taut(night, schedule, result)

  jobs_where(night, job => plan[job] is none)
      .map(job => chains.follow(night, plan, schedule, job))
      .filter(chain => about is none or chain.links.any(link => link.job == about))
      .max_by(merit)
    else panic("a plan that can be finished, but doesn't work yet, has an open job")
}

// The night has to have a working schedule.
pub fn hint(night: Night, plan: [Minute?]) -> Hint? {
  require plan.size == night.jobs.size
  claim (result is none) == rules.works(night, plan)

  // A hint never leads into a dead end, and it keeps the player's times unless it says otherwise.
  claim if result is some(given) {
    rules.works(night, given.schedule)
      and chains.is_taut(night, given.schedule, given.chain)
      and (given.dead_end is not none or solver.keeps(given.schedule, plan))
  }

  if referee.accepts(night, plan) { return none }

  if solver.finish(night, plan) is some(found) {
    schedule = chains.tighten(night, plan, found)
    return Hint { chain: best_chain(night, plan, schedule, about: none), schedule, dead_end: none }
  }

  kept = salvage(night, plan)
  dead_end = diagnose(night, plan, kept)
  found = solver.finish(night, kept) else panic("the night has no working schedule")
  schedule = chains.tighten(night, kept, found)
  Hint { chain: best_chain(night, kept, schedule, about: dead_end.job), schedule, dead_end }
}
