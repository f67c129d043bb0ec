// Says which baker, bowl or shelf each job gets, since the player only chooses times.
import ./clock { Minute }
import ./night { Night }
import ./referee { Clash, Resource, Span, has_enough, needs }
import ./rules

part proofs/rota

// A unit is one baker, bowl or shelf, counting from 0. If a plan has clashes, it may be one that
// the kitchen doesn't have.
pub data Booking { job: Size, span: Span, unit: Size }

// The jobs that need a resource, and when, in the order that they start.
fn demands(night: Night, plan: [Minute?], resource: Resource) -> List<(Size, Span)> {
  require plan.size == night.jobs.size
  claim every (job, span) in result { fits_its_job(night, plan, resource, job, span) }
  claim result.all_distinct(demand => demand.0)
  claim every job in 0..plan.size {
    every minute: Int {
      if needs(night, plan, job, resource, minute) {
        any demand in result { demand.0 == job }
      }
    }
  }

  claim every a in 0..result.size {
    every b in 0..a { result[b].1.from <= result[a].1.from }
  }

  var wanted = List<(Size, Span)>()
  for job in 0..plan.size {
    invariant wanted.all_distinct(demand => demand.0) and every demand in wanted { demand.0 < job }

    if referee.holding(night, plan, job, resource) is some(span) and span.from < span.until {
      wanted.push((job, span))
    }
  }

  wanted.sorted_by(((_, span)) => span.from)
}

fn is_free(booked: [Booking], unit: Size, from: Int) -> Bool {
  booked.all(booking => booking.unit != unit or booking.span.until <= from)
}

// Every unit below this one is in use, so there are at least that many jobs under way.
fn first_free(booked: [Booking], from: Int) -> Size {
  claim is_free(booked, result, from)
  claim result <= booked.count(booking => booking.span.until > from)

  var unit: Size = 0
  while not is_free(booked, unit, from) {
    invariant unit <= booked.count(booking => booking.span.until > from and booking.unit < unit)

    unit += 1
  }

  unit
}

pub fn bookings(night: Night, plan: [Minute?], resource: Resource) -> List<Booking> {
  require plan.size == night.jobs.size

  // No baker is given two jobs in the same minute, and nor is a bowl or a shelf.
  claim every a in 0..result.size {
    every b in 0..a { not is_double_booked(result[a], result[b]) }
  }

  // Each job that needs one is given one, once, for just the minutes that it needs it.
  claim every job in 0..plan.size {
    every minute: Int {
      if needs(night, plan, job, resource, minute) {
        any booking in result { booking.job == job }
      }
    }
  }

  claim result.all_distinct(booking => booking.job)
  claim every booking in result {
    fits_its_job(night, plan, resource, booking.job, booking.span)
  }

  // Unless the plan has a clash, it's one that the kitchen has.
  claim if rules.breaks_no_rule(night, plan) {
    every booking in result { booking.unit < resource.supply(night) }
  }

  // Whatever clashes, a job only goes without if there are too few in the minute that it starts.
  claim every booking in result {
    if has_enough(night, plan, resource, booking.span.from) {
      booking.unit < resource.supply(night)
    }
  }

  // Taking the jobs in the order that they start uses no more units than the busiest minute needs.
  wanted = demands(night, plan, resource)
  var booked = List<Booking>()
  for at, (job, span) in wanted {
    invariant booked.size == at and every i in 0..at {
      booked[i].job == wanted[i].0 and booked[i].span == wanted[i].1
    }

    unit = first_free(booked, span.from)
    prove if has_enough(night, plan, resource, span.from) { unit < resource.supply(night) } by {
      there_is_room(night, plan, resource, booked, job, span)
    }

    booked.push(Booking { job, span, unit })
  }

  booked
}
