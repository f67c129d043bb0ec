// Says which baker, bowl or shelf each job gets, since the player only chooses times.
import ./clock { Minute }
import ./night { Night }
import ./referee { Resource, Span }

// A unit is one baker, bowl or shelf, counting from 0. If a plan has clashes, it may be one that
// the kitchen doesn't have.
pub data Booking { job: Size, span: Span, unit: Size }

spec fn is_double_booked(a: Booking, b: Booking) -> Bool {
  a.unit == b.unit and max(a.span.from, b.span.from) < min(a.span.until, b.span.until)
}

fn is_free(booked: [Booking], unit: Size, from: Int) -> Bool {
  booked.all(booking => booking.unit != unit or booking.span.until <= from)
}

pub fn bookings(night: Night, plan: [Minute?], resource: Resource) -> List<Booking> {
  // No baker is given two jobs in the same minute, and nor is a bowl or a shelf.
  claim every a in 0..result.size {
    every b in 0..a { not is_double_booked(result[a], result[b]) }
  }

  var wanted = List<(Size, Span)>()
  for job in 0..plan.size {
    if referee.holding(night, plan, job, resource) is some(span) and span.from < span.until {
      wanted.push((job, span))
    }
  }

  // Taking the jobs in the order that they start uses no more units than the busiest minute needs.
  var booked = List<Booking>()
  for (job, span) in wanted.sorted_by(((_, span)) => span.from) {
    var unit: Size = 0
    while not is_free(booked, unit, span.from) { unit += 1 }
    booked.push(Booking { job, span, unit })
  }

  booked
}
