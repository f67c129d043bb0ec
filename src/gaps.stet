// What's known about how far apart some events of one night are: a simple temporal network, kept
// closed so that any gap can be read at once.
import ./clock { Minute, opening }

// `later` comes at least this long after `earlier`. Negative minutes say how much sooner it may be.
pub data Gap { earlier: Size, later: Size, minutes: Int }

// The claims here say that no times are wrongly ruled out. An event with no time is at midnight.
pub spec fn time_of(times: [Minute?], event: Int) -> Int {
  if 0 <= event < times.size and times[event] is some(time) { time } else { 0 }
}

pub spec fn Gap.holds(self, times: [Minute?]) -> Bool {
  time_of(times, @later) - time_of(times, @earlier) >= @minutes
}

pub fn Gap.opposite(self) -> Gap {
  claim every times: List<Minute?> { result.holds(times) != @holds(times) }

  Gap { earlier: @later, later: @earlier, minutes: 1 - @minutes }
}

pub type Gaps { events: Size, least_gaps: List<Int> }
  claim @least_gaps.size == @events * @events

spec fn fits(least_gaps: [Int], events: Size, times: [Minute?]) -> Bool {
  least_gaps.size == events * events and every cell in 0..least_gaps.size {
    time_of(times, cell % events) - time_of(times, cell / events) >= least_gaps[cell]
  }
}

pub spec fn Gaps.allows(self, times: [Minute?]) -> Bool { fits(@least_gaps, @events, times) }

pub fn Gaps.new(events: Size) -> Gaps {
  claim every times: List<Minute?> { result.allows(times) }

  var least_gaps = List.filled(events * events, -opening)
  for event in 0..events { least_gaps[event * events + event] = 0 }
  Gaps { events, least_gaps }
}

fn Gaps.least(self, earlier: Size, later: Size) -> Int {
  require earlier < @events, later < @events
  claim every times: List<Minute?> {
    if @allows(times) { time_of(times, later) - time_of(times, earlier) >= result }
  }

  @least_gaps[earlier * @events + later]
}

pub fn Gaps.most(self, earlier: Size, later: Size) -> Int {
  claim every times: List<Minute?> {
    if @allows(times) { time_of(times, later) - time_of(times, earlier) <= result }
  }

  -@least(later, earlier)
}

// How many minutes a gap would leave to spare. It's negative if the gap can't be had.
pub fn Gaps.slack(self, gap: Gap) -> Int {
  claim every times: List<Minute?> {
    if @allows(times) and gap.holds(times) { result >= 0 }
  }

  @most(gap.earlier, gap.later) - gap.minutes
}

fn Gaps.raise(edit self, gap: Gap) {
  require gap.earlier < @events, gap.later < @events
  claim every times: List<Minute?> {
    if (old self).allows(times) and gap.holds(times) { @allows(times) }
  }

  edit least = @least_gaps[gap.earlier * @events + gap.later]
  least = max(least, gap.minutes)
}

// Adds a gap and all that follows from it. Returns false, and adds nothing, if it can't be had.
pub fn Gaps.add(edit self, gap: Gap) -> Bool {
  claim every times: List<Minute?> {
    if (old self).allows(times) and gap.holds(times) { result and @allows(times) }
  }

  if @slack(gap) < 0 { return false }

  for from in 0..@events {
    reach = @least(from, gap.earlier) + gap.minutes
    if reach <= @least(from, gap.later) { continue }
    for to in 0..@events {
      @raise(Gap { earlier: from, later: to, minutes: reach + @least(gap.later, to) })
    }
  }

  true
}

test "gaps add up, and one that contradicts them is refused" {
  var gaps = Gaps(3)
  expect gaps.add(Gap { earlier: 0, later: 1, minutes: 10 })
  expect gaps.add(Gap { earlier: 1, later: 2, minutes: 5 })
  expect gaps.least(0, 2) == 15
  expect not gaps.add(Gap { earlier: 0, later: 2, minutes: 15 }.opposite())
  expect gaps.add(Gap { earlier: 0, later: 2, minutes: 16 }.opposite())
  expect gaps.most(0, 1) == 10
}
