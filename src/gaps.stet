// What's known about how far apart some events of one night are: a simple temporal network, kept
// closed so that any gap can be read at once.
import ./clock { opening }

// `later` comes at least this long after `earlier`. Negative minutes say how much sooner it may be.
pub data Gap { earlier: Size, later: Size, minutes: Int }

// The gap that holds exactly when this one doesn't.
pub fn Gap.opposite(self) -> Gap {
  Gap { earlier: @later, later: @earlier, minutes: 1 - @minutes }
}

pub type Gaps { events: Size, least_gaps: List<Int> }

pub fn Gaps.new(events: Size) -> Gaps {
  var least_gaps = List.filled(events * events, -opening)
  for event in 0..events { least_gaps[event * events + event] = 0 }
  Gaps { events, least_gaps }
}

fn Gaps.least(self, earlier: Size, later: Size) -> Int { @least_gaps[earlier * @events + later] }

pub fn Gaps.most(self, earlier: Size, later: Size) -> Int { -@least(later, earlier) }

// How many minutes a gap would leave to spare. It's negative if the gap can't be had.
pub fn Gaps.slack(self, gap: Gap) -> Int { @most(gap.earlier, gap.later) - gap.minutes }

// Adds a gap and all that follows from it. Returns false, and adds nothing, if it can't be had.
pub fn Gaps.add(edit self, gap: Gap) -> Bool {
  if @slack(gap) < 0 { return false }

  for from in 0..@events {
    reach = @least(from, gap.earlier) + gap.minutes
    if reach <= @least(from, gap.later) { continue }
    for to in 0..@events {
      @least_gaps[from * @events + to] = max(@least(from, to), reach + @least(gap.later, to))
    }
  }

  true
}

test "gaps add up, and one that contradicts them is refused" {
  var gaps = Gaps(3)
  expect gaps.add(Gap { earlier: 0, later: 1, minutes: 10 })
  expect gaps.add(Gap { earlier: 1, later: 2, minutes: 5 })
  expect gaps.least(0, 2) == 15
  expect not gaps.add(Gap { earlier: 0, later: 2, minutes: 15 }.opposite())
  expect gaps.add(Gap { earlier: 0, later: 2, minutes: 16 }.opposite())
  expect gaps.most(0, 1) == 10
}
