// Finds everything that's wrong with a plan, whether or not it's complete.
import ./clock { Minute, opening }
import ./night { Job, Night, Plan, bakers }
import ./rules

part proofs/referee

pub type Resource = baker | bowl | shelf

// The minutes from `from` up to, but not including, `until`.
pub data Span { from: Int, until: Int }

pub type Shortage = too_few(Resource) | two_heats

// Why a job's time doesn't fit, once its order's jobs that have no time yet are counted.
pub type Misfit =
  | soon_after_arrival
  | soon_after(earlier: Size)
  | long_after(earlier: Size)
  | near_opening
  | long_before_opening

pub type Clash =
  | before_arrival(job: Size)
  | short_wait(job: Size, waited: Int)  // negative if what follows doesn't even let the job end
  | long_wait(job: Size, waited: Int)
  | misfit(job: Size, why: Misfit, limit: Int)  // the limit is its earliest or latest start
  | overlap(shortage: Shortage, jobs: List<Size>, span: Span)

pub fn Resource.supply(self, night: Night) -> Size {
  claim result == match self {
    :baker => rules.two_bakers
    :bowl => night.bowls
    :shelf => night.shelves
  }

  match self {
    :baker => bakers.size
    :bowl => night.bowls
    :shelf => night.shelves
  }
}

// When the wait after a job is over, if that's known yet.
pub fn wait_end(night: Night, plan: [Minute?], job: Size) -> Minute? {
  if night.is_last(job) { opening } else { plan[job + 1] }
}

// The wait after a job that ends at `done`. It counts as its shortest until the next job has a
// time, and is empty if that's put before this one ends. It's inline for the solver's speed.
pub inline fn waiting(night: Night, plan: [Minute?], job: Size, done: Int) -> Span {
  over = wait_end(night, plan, job) else (done + night.jobs[job].step.wait.least)
  Span { from: done, until: max(done, over) }
}

// When a job holds a resource. It's none if the job has no time, or doesn't need that resource.
pub fn holding(night: Night, plan: [Minute?], job: Size, resource: Resource) -> Span? {
  from = try plan[job]
  step = night.jobs[job].step
  done = from + step.minutes
  match (resource, step.need) {
    (:baker, :hands | :bowl) | (:shelf, :oven(_)) => Span { from, until: done }
    (:bowl, :bowl) => Span { from, until: waiting(night, plan, job, done).until }
    else => none
  }
}

fn holders(night: Night, plan: [Minute?], resource: Resource, minute: Int) -> List<Size> {
  require plan.size == night.jobs.size
  claim result.size
    == range_list(0, plan.size).count(job => needs(night, plan, job, resource, minute))
  claim are_holders(night, plan, result, resource, minute)

  var found = List<Size>()
  for job in 0..plan.size {
    // The jobs are found in order, so none is found twice.
    invariant found.all_distinct(held => held)
      and every held in found { held < job and needs(night, plan, held, resource, minute) }

    if holding(night, plan, job, resource) is some(span) and span.from <= minute < span.until {
      found.push(job)
    }
  }

  found
}

// Records a minute's overlap, as part of the minute before's if that had the same jobs.
fn add_overlap(edit found: List<Clash>, shortage: Shortage, jobs: [Size], minute: Size) {
  claim not found.is_empty() and says_as_much(found, old found)
  claim every night: Night {
    every plan: Plan {
      if are_real(night, plan, old found) and is_overlap(night, plan, shortage, jobs, minute) {
        are_real(night, plan, found) and has_overlap(found, shortage, minute)
      }
    }
  }

  for edit clash in found {
    if edit clash is :overlap(kind, others, span) {
      if kind == shortage and others == jobs and span.until == minute {
        span.until = minute + 1
        return
      }
    }
  }

  found.push(:overlap(shortage, jobs, Span { from: minute, until: minute + 1 }))
}

fn add_crowding(
  edit found: List<Clash>,
  night: Night,
  plan: [Minute?],
  resource: Resource,
  minute: Size,
) {
  require plan.size == night.jobs.size
  claim found.is_empty() == ((old found).is_empty() and has_enough(night, plan, resource, minute))
  claim if are_real(night, plan, old found) { are_real(night, plan, found) }
  claim says_as_much(found, old found)
  claim if are_real(night, plan, old found) and not has_enough(night, plan, resource, minute) {
    has_overlap(found, :too_few(resource), minute)
  }

  jobs = holders(night, plan, resource, minute)
  if jobs.size > resource.supply(night) {
    add_overlap(edit found, :too_few(resource), jobs, minute)
  }
}

fn add_mixed_heats(edit found: List<Clash>, night: Night, plan: [Minute?], minute: Size) {
  require plan.size == night.jobs.size
  claim found.is_empty() == ((old found).is_empty() and rules.has_one_heat(night, plan, minute))
  claim if are_real(night, plan, old found) { are_real(night, plan, found) }
  claim says_as_much(found, old found)

  trays = holders(night, plan, :shelf, minute)
  if trays.any(tray => night.jobs[tray].step.need != night.jobs[trays[0]].step.need) {
    add_overlap(edit found, :two_heats, trays, minute)
  }
}

fn add_overlaps(edit found: List<Clash>, night: Night, plan: [Minute?], minute: Size) {
  require plan.size == night.jobs.size
  claim found.is_empty() == ((old found).is_empty() and rules.kitchen_copes(night, plan, minute))
  claim if are_real(night, plan, old found) { are_real(night, plan, found) }
  claim says_as_much(found, old found)
  claim if are_real(night, plan, old found) { reports_crowding(night, plan, found, minute) }

  add_crowding(edit found, night, plan, :baker, minute)
  add_crowding(edit found, night, plan, :bowl, minute)
  add_crowding(edit found, night, plan, :shelf, minute)
  add_mixed_heats(edit found, night, plan, minute)
}

fn least_time(jobs: [Job]) -> Int { jobs.sum(job => job.step.minutes + job.step.wait.least) }

fn most_time(jobs: [Job]) -> Int { jobs.sum(job => job.step.minutes + job.step.wait.most) }

// Judges the time from the bakers' arrival to a job, if it's the first of its order to be placed.
fn misfit_before(night: Night, plan: [Minute?], job: Size, start: Minute) -> Clash? {
  require job < plan.size == night.jobs.size, plan[job] == start, start >= night.arrival
  claim (result is none) == rules.has_room_before(night, plan, job)
  claim if result is some(clash) { is_real(night, plan, clash) }

  var first = job
  while first > 0 and not night.is_last(first - 1) {
    first -= 1
    if plan[first] is not none { return none }
  }

  earliest = night.arrival + least_time(night.jobs[first..job])
  if start < earliest { :misfit(job, :soon_after_arrival, earliest) } else { none }
}

// Judges the time from a job, across the unplaced ones after it, to a placed one or the opening.
fn misfit_after(night: Night, plan: [Minute?], job: Size, start: Minute) -> Clash? {
  require job < plan.size == night.jobs.size, plan[job] == start, wait_end(night, plan, job) is none
  claim (result is none) == rules.has_room_after(night, plan, job)
  claim if result is some(clash) { is_real(night, plan, clash) }

  var last = job
  while wait_end(night, plan, last) is none { last += 1 }

  least = least_time(night.jobs[job..=last])
  most = most_time(night.jobs[job..=last])
  if night.is_last(last) {
    if start > opening - least { return :misfit(job, :near_opening, opening - least) }
    if start < opening - most { return :misfit(job, :long_before_opening, opening - most) }
  } else if plan[last + 1] is some(next) {
    if next < start + least { return :misfit(last + 1, :soon_after(job), start + least) }
    if next > start + most { return :misfit(last + 1, :long_after(job), start + most) }
  }

  none
}

fn add_mistimings(edit found: List<Clash>, night: Night, plan: [Minute?], job: Size) {
  require job < plan.size == night.jobs.size
  claim found.is_empty() == ((old found).is_empty() and rules.is_well_timed(night, plan, job))
  claim if are_real(night, plan, old found) { are_real(night, plan, found) }
  claim says_as_much(found, old found)
  claim if is_cut_short(night, plan, job) { has_short_wait(found, job) }

  start = plan[job] else return
  if start < night.arrival {
    found.push(:before_arrival(job))
  } else if misfit_before(night, plan, job, start) is some(clash) {
    found.push(clash)
  }

  over = wait_end(night, plan, job) else {
    if misfit_after(night, plan, job, start) is some(clash) { found.push(clash) }
    return
  }

  step = night.jobs[job].step
  waited = over - (start + step.minutes)
  if waited < step.wait.least { found.push(:short_wait(job, waited)) }
  if waited > step.wait.most { found.push(:long_wait(job, waited)) }
}

// A time by which nothing is held any more. A badly placed job makes it later than the opening.
fn all_clear(night: Night, plan: [Minute?]) -> Size {
  require plan.size == night.jobs.size
  claim every minute: Int {
    if minute < 0 or minute >= result { rules.kitchen_copes(night, plan, minute) }
  }

  var latest: Size = opening
  for job, start in plan {
    step = night.jobs[job].step
    if start is some(from) { latest = max(latest, from + step.minutes + step.wait.least) }
  }

  latest
}

// Lists the mistimed jobs, and then the overlaps in the order that they begin.
pub fn clashes(night: Night, plan: [Minute?]) -> List<Clash> {
  require plan.size == night.jobs.size
  claim result.is_empty() == rules.breaks_no_rule(night, plan)
  claim every clash in result { is_real(night, plan, clash) }
  claim every minute: Int { reports_crowding(night, plan, result, minute) }

  // The chains rely on this, to blame a delay on the job's own next step if that's in the way.
  claim every job in 0..plan.size {
    if is_cut_short(night, plan, job) { has_short_wait(result, job) }
  }

  // If nothing clashes so far, each order's remaining steps have times that fit its recipe.
  claim if result.is_empty() and rules.can_be_won(night) {
    any schedule: Plan { rules.fills_in(night, plan, schedule) }
  } by {
    rules.open_jobs_have_times(night, plan)
  }

  // Nothing clashes if some working schedule keeps all the plan's times.
  claim every schedule: Plan {
    if rules.works(night, schedule) and rules.keeps(schedule, plan) { result.is_empty() }
  } by {
    rules.kept_times_break_no_rule(night, plan, schedule)
  }

  var found = List<Clash>()
  for job in 0..plan.size { add_mistimings(edit found, night, plan, job) }

  spec is_punctual = found.is_empty()
  prove is_punctual == every job in 0..plan.size { rules.is_well_timed(night, plan, job) }
  end = all_clear(night, plan)
  for minute in 0..end {
    invariant found.is_empty()
      == (is_punctual and every past in 0..minute { rules.kitchen_copes(night, plan, past) })
    invariant every past in 0..minute { reports_crowding(night, plan, found, past) }

    add_overlaps(edit found, night, plan, minute)
  }

  found
}

pub fn accepts(night: Night, plan: [Minute?]) -> Bool {
  require plan.size == night.jobs.size

  // Any working schedule is accepted, and no other is.
  claim result == rules.works(night, plan)
  claim never panics

  plan.all(start => start is not none) and clashes(night, plan).is_empty()
}
