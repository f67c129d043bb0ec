// What makes a booking right, and why the kitchen has room for each unless the plan has a clash.
part of rota

spec fn is_double_booked(a: Booking, b: Booking) -> Bool {
  a.unit == b.unit and max(a.span.from, b.span.from) < min(a.span.until, b.span.until)
}

// The booking is for just the minutes in which its job needs the resource.
spec fn fits_its_job(
  night: Night,
  plan: [Minute?],
  resource: Resource,
  job: Size,
  span: Span,
) -> Bool {
  job < plan.size and span.from < span.until and every minute: Int {
    (span.from <= minute < span.until) == needs(night, plan, job, resource, minute)
  }
}

// If nothing's short when a job starts, it and those that are under way then fit in the kitchen.
proof fn there_is_room(
  night: Night,
  plan: [Minute?],
  resource: Resource,
  booked: [Booking],
  job: Size,
  span: Span,
) {
  require plan.size == night.jobs.size,
    has_enough(night, plan, resource, span.from),
    fits_its_job(night, plan, resource, job, span),
    booked.all_distinct(booking => booking.job),
    every booking in booked {
      booking.job != job
        and booking.span.from <= span.from
        and fits_its_job(night, plan, resource, booking.job, booking.span)
    }

  claim booked.count(booking => booking.span.until > span.from) < resource.supply(night)

  under_way =
    booked.filter(booking => booking.span.until > span.from).map(booking => Int(booking.job))
  in_need = range_list(0, plan.size).filter(other => needs(night, plan, other, resource, span.from))
  prove in_need.size <= resource.supply(night)
  prove booked
    .filter(booking => booking.span.until > span.from)
    .all_distinct(booking => booking.job)
  prove under_way.all_distinct(other => other)
  prove every other in under_way {
    other != job and 0 <= other < plan.size and needs(night, plan, other, resource, span.from)
  }

  prove every other in 0..plan.size {
    if needs(night, plan, other, resource, span.from) { in_need.has(other) }
  }

  prove needs(night, plan, job, resource, span.from)
  prove (under_way + [Int(job)]).all_distinct(other => other)
  prove every other in under_way + [Int(job)] { in_need.has(other) }
  pigeonhole(under_way + [Int(job)], other => other, in_need)
}

spec fn has_bowl(night: Night, booked: [Booking], job: Size, minute: Int) -> Bool {
  any booking in booked {
    booking.job == job
      and booking.span.from <= minute < booking.span.until
      and booking.unit < night.bowls
  }
}

spec fn says_no_bowl(found: [Clash], job: Size) -> Bool {
  any clash in found {
    clash is :overlap(:too_few(:bowl), jobs, _) and jobs.has(job)
  }
}

// A dough has a bowl in every minute of its mixing, or there's a "No bowl" clash that names it.
pub proof fn mixing_has_a_bowl(night: Night, plan: [Minute?], job: Size, minute: Int) {
  require job < plan.size == night.jobs.size,
    night.jobs[job].step.need is :bowl,
    rules.is_under_way(night, plan, job, minute)
  claim has_bowl(night, bookings(night, plan, :bowl), job, minute)
    or says_no_bowl(referee.clashes(night, plan), job)

  prove needs(night, plan, job, :bowl, minute)

  if referee.clashes(night, plan) returns found
      and bookings(night, plan, :bowl).first_where(booking => booking.job == job) is some(booking) {
    prove needs(night, plan, job, :bowl, booking.span.from)
    prove referee.reports_crowding(night, plan, found, booking.span.from)
    prove booking.unit < night.bowls
      or referee.has_overlap(found, :too_few(:bowl), booking.span.from)
  }
}
