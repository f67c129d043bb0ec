// Says which baker, bowl or shelf each job gets, since the player only chooses times.
import ./clock { Minute }
import ./night { Night }
import ./referee { Clash, Resource, Span, has_enough, needs }
import ./rules

// A unit is one baker, bowl or shelf, counting from 0. If a plan has clashes, it may be one that
// the kitchen doesn't have.
pub data Booking { job: Size, span: Span, unit: Size }

spec fn is_double_booked(a: Booking, b: Booking) -> Bool {
  a.unit == b.unit and max(a.span.from, b.span.from) < min(a.span.until, b.span.until)
}

// The booking is for just the minutes in which its job needs the resource.
spec fn fits_its_job(
  night: Night,
  plan: [Minute?],
  resource: Resource,
  job: Size,
  span: Span,
) -> Bool {
  job < plan.size and span.from < span.until and every minute: Int {
    (span.from <= minute < span.until) == needs(night, plan, job, resource, minute)
  }
}

// The jobs that need a resource, and when, in the order that they start.
fn demands(night: Night, plan: [Minute?], resource: Resource) -> List<(Size, Span)> {
  require plan.size == night.jobs.size
  claim every (job, span) in result { fits_its_job(night, plan, resource, job, span) }
  claim result.all_distinct(demand => demand.0)
  claim every job in 0..plan.size {
    every minute: Int {
      if needs(night, plan, job, resource, minute) {
        any demand in result { demand.0 == job }
      }
    }
  }

  claim every a in 0..result.size {
    every b in 0..a { result[b].1.from <= result[a].1.from }
  }

  var wanted = List<(Size, Span)>()
  for job in 0..plan.size {
    invariant wanted.all_distinct(demand => demand.0) and every demand in wanted { demand.0 < job }

    if referee.holding(night, plan, job, resource) is some(span) and span.from < span.until {
      wanted.push((job, span))
    }
  }

  wanted.sorted_by(((_, span)) => span.from)
}

fn is_free(booked: [Booking], unit: Size, from: Int) -> Bool {
  booked.all(booking => booking.unit != unit or booking.span.until <= from)
}

// Every unit below this one is in use, so there are at least that many jobs under way.
fn first_free(booked: [Booking], from: Int) -> Size {
  claim is_free(booked, result, from)
  claim result <= booked.count(booking => booking.span.until > from)

  var unit: Size = 0
  while not is_free(booked, unit, from) {
    invariant unit <= booked.count(booking => booking.span.until > from and booking.unit < unit)

    unit += 1
  }

  unit
}

// If nothing's short when a job starts, it and those that are under way then fit in the kitchen.
proof fn there_is_room(
  night: Night,
  plan: [Minute?],
  resource: Resource,
  booked: [Booking],
  job: Size,
  span: Span,
) {
  require plan.size == night.jobs.size,
    has_enough(night, plan, resource, span.from),
    fits_its_job(night, plan, resource, job, span),
    booked.all_distinct(booking => booking.job),
    every booking in booked {
      booking.job != job
        and booking.span.from <= span.from
        and fits_its_job(night, plan, resource, booking.job, booking.span)
    }

  claim booked.count(booking => booking.span.until > span.from) < resource.supply(night)

  under_way =
    booked.filter(booking => booking.span.until > span.from).map(booking => Int(booking.job))
  in_need = range_list(0, plan.size).filter(other => needs(night, plan, other, resource, span.from))
  prove in_need.size <= resource.supply(night)
  prove booked
    .filter(booking => booking.span.until > span.from)
    .all_distinct(booking => booking.job)
  prove under_way.all_distinct(other => other)
  prove every other in under_way {
    other != job and 0 <= other < plan.size and needs(night, plan, other, resource, span.from)
  }

  prove every other in 0..plan.size {
    if needs(night, plan, other, resource, span.from) { in_need.has(other) }
  }

  prove needs(night, plan, job, resource, span.from)
  prove (under_way + [Int(job)]).all_distinct(other => other)
  prove every other in under_way + [Int(job)] { in_need.has(other) }
  pigeonhole(under_way + [Int(job)], other => other, in_need)
}

pub fn bookings(night: Night, plan: [Minute?], resource: Resource) -> List<Booking> {
  require plan.size == night.jobs.size

  // No baker is given two jobs in the same minute, and nor is a bowl or a shelf.
  claim every a in 0..result.size {
    every b in 0..a { not is_double_booked(result[a], result[b]) }
  }

  // Each job that needs one is given one, once, for just the minutes that it needs it.
  claim every job in 0..plan.size {
    every minute: Int {
      if needs(night, plan, job, resource, minute) {
        any booking in result { booking.job == job }
      }
    }
  }

  claim result.all_distinct(booking => booking.job)
  claim every booking in result {
    fits_its_job(night, plan, resource, booking.job, booking.span)
  }

  // Unless the plan has a clash, it's one that the kitchen has.
  claim if rules.breaks_no_rule(night, plan) {
    every booking in result { booking.unit < resource.supply(night) }
  }

  // Whatever clashes, a job only goes without if there are too few in the minute that it starts.
  claim every booking in result {
    if has_enough(night, plan, resource, booking.span.from) {
      booking.unit < resource.supply(night)
    }
  }

  // Taking the jobs in the order that they start uses no more units than the busiest minute needs.
  wanted = demands(night, plan, resource)
  var booked = List<Booking>()
  for at, (job, span) in wanted {
    invariant booked.size == at and every i in 0..at {
      booked[i].job == wanted[i].0 and booked[i].span == wanted[i].1
    }

    unit = first_free(booked, span.from)
    prove if has_enough(night, plan, resource, span.from) { unit < resource.supply(night) } by {
      there_is_room(night, plan, resource, booked, job, span)
    }

    booked.push(Booking { job, span, unit })
  }

  booked
}

spec fn has_bowl(night: Night, booked: [Booking], job: Size, minute: Int) -> Bool {
  any booking in booked {
    booking.job == job
      and booking.span.from <= minute < booking.span.until
      and booking.unit < night.bowls
  }
}

spec fn says_no_bowl(found: [Clash], job: Size) -> Bool {
  any clash in found {
    clash is :overlap(:too_few(:bowl), jobs, _) and jobs.has(job)
  }
}

// A dough has a bowl in every minute of its mixing, or there's a "No bowl" clash that names it.
pub proof fn mixing_has_a_bowl(night: Night, plan: [Minute?], job: Size, minute: Int) {
  require job < plan.size == night.jobs.size,
    night.jobs[job].step.need is :bowl,
    rules.is_under_way(night, plan, job, minute)
  claim has_bowl(night, bookings(night, plan, :bowl), job, minute)
    or says_no_bowl(referee.clashes(night, plan), job)

  prove needs(night, plan, job, :bowl, minute)

  if referee.clashes(night, plan) returns found
      and bookings(night, plan, :bowl).first_where(booking => booking.job == job) is some(booking) {
    prove needs(night, plan, job, :bowl, booking.span.from)
    prove referee.reports_crowding(night, plan, found, booking.span.from)
    prove booking.unit < night.bowls
      or referee.has_overlap(found, :too_few(:bowl), booking.span.from)
  }
}
