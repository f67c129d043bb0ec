// What the player has done on every night.
import ./night { Orders, Plan }
import ./puzzles { Number }

// A night's drops, and the times of the jobs that are left.
pub data Attempt { dropped: Orders, plan: Plan }

pub data Progress {
  attempts: Map<Number, Attempt> = Map(),  // only the nights that have a time or a drop
}

pub fn Attempt.is_started(self) -> Bool {
  not @dropped.is_empty() or @plan.any(start => start is not none)
}

pub fn Progress.record(edit self, night: Number, take attempt: Attempt) {
  if attempt.is_started() { @attempts[night] = attempt } else { _ = @attempts.swap_remove(night) }
}
