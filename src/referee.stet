// Finds everything that's wrong with a plan, whether or not it's complete.
import ./clock { Minute, opening }
import ./night { Night, Plan, bakers }
import ./rules

pub type Resource = baker | bowl | shelf

// The minutes from `from` up to, but not including, `until`.
pub data Span { from: Int, until: Int }

pub type Shortage = too_few(Resource) | two_heats

pub type Clash =
  | before_arrival(job: Size)
  | short_wait(job: Size, waited: Int)  // negative if what follows doesn't even let the job end
  | long_wait(job: Size, waited: Int)
  | overlap(shortage: Shortage, jobs: List<Size>, span: Span)

pub fn Resource.supply(self, night: Night) -> Size {
  claim result == match self {
    :baker => rules.two_bakers
    :bowl => night.bowls
    :shelf => night.shelves
  }

  match self {
    :baker => bakers.size
    :bowl => night.bowls
    :shelf => night.shelves
  }
}

// When the wait after a job is over, if that's known yet.
pub fn wait_end(night: Night, plan: [Minute?], job: Size) -> Minute? {
  if night.is_last(job) { opening } else { plan[job + 1] }
}

// When a job holds a resource. It's none if the job has no time, or doesn't need that resource.
pub fn holding(night: Night, plan: [Minute?], job: Size, resource: Resource) -> Span? {
  from = try plan[job]
  step = night.jobs[job].step
  done = from + step.minutes
  match (resource, step.need) {
    (:baker, :hands | :bowl) | (:shelf, :oven(_)) => Span { from, until: done }
    (:bowl, :bowl) => Span { from, until: wait_end(night, plan, job) else (done + step.wait.least) }
    else => none
  }
}

pub spec fn needs(
  night: Night,
  plan: [Minute?],
  job: Int,
  resource: Resource,
  minute: Int,
) -> Bool {
  match resource {
    :baker => rules.needs_baker(night, plan, job, minute)
    :bowl => rules.is_in_bowl(night, plan, job, minute)
    :shelf => rules.is_in_oven(night, plan, job, minute)
  }
}

// `jobs` lists each job that needs the resource in that minute, once, and no others.
pub spec fn are_holders(
  night: Night,
  plan: [Minute?],
  jobs: [Size],
  resource: Resource,
  minute: Int,
) -> Bool {
  jobs.all_distinct(job => job)
    and every job in jobs {
      job < plan.size and needs(night, plan, job, resource, minute)
    }
    and every job in 0..plan.size {
      if needs(night, plan, job, resource, minute) { jobs.has(job) }
    }
}

pub spec fn has_enough(night: Night, plan: [Minute?], resource: Resource, minute: Int) -> Bool {
  match resource {
    :baker => rules.has_enough_bakers(night, plan, minute)
    :bowl => rules.has_enough_bowls(night, plan, minute)
    :shelf => rules.has_enough_shelves(night, plan, minute)
  }
}

pub spec fn Shortage.resource(self) -> Resource {
  match self {
    :too_few(resource) => resource
    :two_heats => :shelf
  }
}

pub spec fn is_overlap(
  night: Night,
  plan: [Minute?],
  shortage: Shortage,
  jobs: [Size],
  minute: Int,
) -> Bool {
  match shortage {
    :too_few(resource) => are_holders(night, plan, jobs, resource, minute)
      and not has_enough(night, plan, resource, minute)
    :two_heats =>
      are_holders(night, plan, jobs, :shelf, minute) and not rules.has_one_heat(night, plan, minute)
  }
}

spec fn has_waited(night: Night, plan: [Minute?], job: Size, waited: Int) -> Bool {
  job < plan.size
    and plan[job] is some(start)
    and rules.wait_ends(night, plan, job) is some(over)
    and start + night.jobs[job].step.minutes + waited == over
}

// All that a clash says is so: the rule that's broken, by which jobs, and in which minutes.
pub spec fn is_real(night: Night, plan: [Minute?], clash: Clash) -> Bool {
  match clash {
    :before_arrival(job) => job < plan.size and plan[job] is some(start) and start < night.arrival
    :short_wait(job, waited) =>
      has_waited(night, plan, job, waited) and waited < night.jobs[job].step.wait.least
    :long_wait(job, waited) =>
      has_waited(night, plan, job, waited) and waited > night.jobs[job].step.wait.most
    :overlap(shortage, jobs, span) => span.from < span.until
      and every minute in span.from..span.until { is_overlap(night, plan, shortage, jobs, minute) }
  }
}

spec fn are_real(night: Night, plan: [Minute?], found: [Clash]) -> Bool {
  plan.size == night.jobs.size and every clash in found { is_real(night, plan, clash) }
}

fn holders(night: Night, plan: [Minute?], resource: Resource, minute: Int) -> List<Size> {
  require plan.size == night.jobs.size
  claim result.size
    == range_list(0, plan.size).count(job => needs(night, plan, job, resource, minute))
  claim are_holders(night, plan, result, resource, minute)

  var found = List<Size>()
  for job in 0..plan.size {
    if holding(night, plan, job, resource) is some(span) and span.from <= minute < span.until {
      found.push(job)
    }
  }

  found
}

// Records a minute's overlap, as part of the minute before's if that had the same jobs.
fn add_overlap(edit found: List<Clash>, shortage: Shortage, jobs: [Size], minute: Size) {
  claim not found.is_empty()
  claim every night: Night {
    every plan: Plan {
      if are_real(night, plan, old found) and is_overlap(night, plan, shortage, jobs, minute) {
        are_real(night, plan, found)
      }
    }
  }

  for edit clash in found {
    if edit clash is :overlap(kind, others, span) {
      if kind == shortage and others == jobs and span.until == minute {
        span.until = minute + 1
        return
      }
    }
  }

  found.push(:overlap(shortage, jobs, Span { from: minute, until: minute + 1 }))
}

fn add_crowding(
  edit found: List<Clash>,
  night: Night,
  plan: [Minute?],
  resource: Resource,
  minute: Size,
) {
  require plan.size == night.jobs.size
  claim found.is_empty() == ((old found).is_empty() and has_enough(night, plan, resource, minute))
  claim if are_real(night, plan, old found) { are_real(night, plan, found) }

  jobs = holders(night, plan, resource, minute)
  if jobs.size > resource.supply(night) {
    add_overlap(edit found, :too_few(resource), jobs, minute)
  }
}

fn add_mixed_heats(edit found: List<Clash>, night: Night, plan: [Minute?], minute: Size) {
  require plan.size == night.jobs.size
  claim found.is_empty() == ((old found).is_empty() and rules.has_one_heat(night, plan, minute))
  claim if are_real(night, plan, old found) { are_real(night, plan, found) }

  trays = holders(night, plan, :shelf, minute)
  if trays.any(tray => night.jobs[tray].step.need != night.jobs[trays[0]].step.need) {
    add_overlap(edit found, :two_heats, trays, minute)
  }
}

fn add_overlaps(edit found: List<Clash>, night: Night, plan: [Minute?], minute: Size) {
  require plan.size == night.jobs.size
  claim found.is_empty() == ((old found).is_empty() and rules.kitchen_copes(night, plan, minute))
  claim if are_real(night, plan, old found) { are_real(night, plan, found) }

  add_crowding(edit found, night, plan, :baker, minute)
  add_crowding(edit found, night, plan, :bowl, minute)
  add_crowding(edit found, night, plan, :shelf, minute)
  add_mixed_heats(edit found, night, plan, minute)
}

fn add_mistimings(edit found: List<Clash>, night: Night, plan: [Minute?], job: Size) {
  require job < plan.size == night.jobs.size
  claim found.is_empty() == ((old found).is_empty() and rules.is_on_time(night, plan, job))
  claim if are_real(night, plan, old found) { are_real(night, plan, found) }

  start = plan[job] else return
  if start < night.arrival { found.push(:before_arrival(job)) }

  over = wait_end(night, plan, job) else return
  step = night.jobs[job].step
  waited = over - (start + step.minutes)
  if waited < step.wait.least { found.push(:short_wait(job, waited)) }
  if waited > step.wait.most { found.push(:long_wait(job, waited)) }
}

// Picks two trays that need different heats out of a `two_heats` overlap.
pub fn at_odds(night: Night, trays: [Size]) -> [Size; 2] {
  other = trays.first_where(tray => night.jobs[tray].step.need != night.jobs[trays[0]].step.need)
  [trays[0], other else panic("the trays all need the same heat")]
}

// A time by which nothing is held any more. A badly placed job makes it later than the opening.
fn all_clear(night: Night, plan: [Minute?]) -> Size {
  require plan.size == night.jobs.size
  claim every minute: Int {
    if minute < 0 or minute >= result { rules.kitchen_copes(night, plan, minute) }
  }

  var latest: Size = opening
  for job, start in plan {
    step = night.jobs[job].step
    if start is some(from) { latest = max(latest, from + step.minutes + step.wait.least) }
  }

  latest
}

// Lists the mistimed jobs, and then the overlaps in the order that they begin.
pub fn clashes(night: Night, plan: [Minute?]) -> List<Clash> {
  require plan.size == night.jobs.size
  claim result.is_empty() == rules.breaks_no_rule(night, plan)
  claim every clash in result { is_real(night, plan, clash) }

  // If nothing clashes so far, each order's remaining steps have times that fit its recipe.
  claim if result.is_empty() and rules.can_be_won(night) {
    any schedule: Plan { rules.fills_in(night, plan, schedule) }
  }

  // Nothing clashes if some working schedule keeps all the plan's times.
  claim every schedule: Plan {
    if rules.works(night, schedule) and rules.keeps(schedule, plan) { result.is_empty() }
  }

  var found = List<Clash>()
  for job in 0..plan.size { add_mistimings(edit found, night, plan, job) }

  spec is_punctual = found.is_empty()
  prove is_punctual == every job in 0..plan.size { rules.is_on_time(night, plan, job) }
  end = all_clear(night, plan)
  for minute in 0..end {
    invariant found.is_empty()
      == (is_punctual and every past in 0..minute { rules.kitchen_copes(night, plan, past) })

    add_overlaps(edit found, night, plan, minute)
  }

  found
}

pub fn accepts(night: Night, plan: [Minute?]) -> Bool {
  require plan.size == night.jobs.size

  // Any working schedule is accepted, and no other is.
  claim result == rules.works(night, plan)
  claim never panics

  plan.all(start => start is not none) and clashes(night, plan).is_empty()
}
