// What the player has done on every night.
import ./clock { Minute }
import ./night { Night, Orders, Plan }
import ./puzzles { Number }
import ./referee

pub const full_stars = 3

pub type Stars = Int where 1 <= it <= full_stars

// A night's drops, and the times of the jobs that are left.
pub data Attempt { dropped: Orders, plan: Plan }

pub data Progress {
  attempts: Map<Number, Attempt> = Map(),  // only the nights that have a time or a drop
  stars: Map<Number, Stars> = Map(),       // each night's best, once it has been won
}

// What a working schedule earns.
pub fn stars_for(night: Night) -> Stars { full_stars - night.dropped.size }

pub fn stars_earned(night: Night, plan: [Minute?]) -> Int {
  if referee.accepts(night, plan) { stars_for(night) } else { 0 }
}

pub fn Attempt.is_started(self) -> Bool {
  not @dropped.is_empty() or @plan.any(start => start is not none)
}

pub fn Progress.stars_of(self, number: Number) -> Int { @stars.get(number) else 0 }

pub fn Progress.record(edit self, number: Number, night: Night, plan: [Minute?]) {
  attempt = Attempt { dropped: night.dropped, plan }
  if attempt.is_started() { @attempts[number] = attempt } else { _ = @attempts.swap_remove(number) }

  earned = stars_earned(night, plan)
  if earned > @stars_of(number) { @stars[number] = earned }
}
