// What the player has done on every night.
import json { Json }
import ./clock { Minute }
import ./night { Night, Orders, Plan }
import ./puzzles { Number, Puzzle }
import ./referee
import ./rules

pub const full_stars = 3

pub type Stars = Int where 1 <= it <= full_stars

// A night's drops, and the times of the jobs that are left.
pub data Attempt { dropped: Orders, plan: Plan }

pub data Progress {
  night: Number = 1,                       // the one that's being played
  attempts: Map<Number, Attempt> = Map(),  // only the nights that have a time or a drop
  stars: Map<Number, Stars> = Map(),       // each night's best, once it has been won
}

pub Progress is Json { is_saved = true }

// What a working schedule earns.
pub fn stars_for(night: Night) -> Stars { full_stars - night.dropped.size }

// Three stars for a working schedule, less one for each dropped order.
pub spec fn stars_due(night: Night, plan: [Minute?]) -> Int {
  if rules.works(night, plan) { 3 - night.dropped.size } else { 0 }
}

fn stars_earned(night: Night, plan: [Minute?]) -> Int {
  claim result == stars_due(night, plan)

  if referee.accepts(night, plan) { stars_for(night) } else { 0 }
}

pub fn Attempt.is_started(self) -> Bool {
  not @dropped.is_empty() or @plan.any(start => start is not none)
}

// A time, a drop or a star, or a night other than the first.
pub fn Progress.has_anything_to_keep(self) -> Bool { self != Progress {} }

pub fn Progress.stars_of(self, number: Number) -> Int { @stars.get(number) else 0 }

// The nights that have stars, a time or a drop.
pub fn Progress.marked_nights(self) -> Set<Number> { Set.of(@stars.keys() + @attempts.keys()) }

// This is the night that's being played, and its times, drops and stars are all here.
pub spec fn Progress.is_at(self, number: Number, night: Night, plan: [Minute?]) -> Bool {
  @night == number
    and @stars_of(number) >= stars_due(night, plan)
    and if @attempts.get(number) is some(attempt) {
      attempt.plan == plan and identical(attempt.dropped, night.dropped)
    } else {
      night.dropped.is_empty() and every start in plan { start is none }
    }
}

// Nothing has changed but one night, whose stars have risen just as far as this plan takes them.
pub spec fn Progress.follows(self, before: Progress, night: Night, plan: [Minute?]) -> Bool {
  @stars_of(@night) == max(before.stars_of(@night), stars_due(night, plan))
    and every other: Number {
      if other != @night {
        @stars_of(other) == before.stars_of(other)
          and identical(@attempts.get(other), before.attempts.get(other))
      }
    }
}

pub fn Progress.record(edit self, number: Number, night: Night, plan: [Minute?]) {
  claim @is_at(number, night, plan) and @follows(old self, night, plan)

  @night = number
  attempt = Attempt { dropped: night.dropped, plan }
  if attempt.is_started() { @attempts[number] = attempt } else { _ = @attempts.swap_remove(number) }

  earned = stars_earned(night, plan)
  if earned > @stars_of(number) { @stars[number] = earned }
}

// Whether some play could have left this night's times, drops and stars.
fn Progress.is_possible(self, number: Number) -> Bool {
  whole = Puzzle(number)
  if @stars.get(number) is some(stars) and full_stars - stars >= whole.night.dishes.size {
    return false
  }

  attempt = @attempts.get(number) else return true
  if not attempt.is_started() or not whole.night.can_drop(attempt.dropped) { return false }
  night = whole.without(attempt.dropped).night
  attempt.plan.size == night.jobs.size and stars_earned(night, attempt.plan) <= @stars_of(number)
}

pub fn Progress.encode(self) -> Text { "{json.encode(self)}\n" }

// Returns none for anything that the game couldn't have saved.
pub fn decode(saved: [u8]) -> Progress? {
  if saved.is_empty() { return Progress {} }

  found = try json.try_decode<Progress>(try saved.utf8())

  // This refuses what the reader would pass over, such as a missing, repeated or unknown field.
  if found.encode().bytes != saved { return none }
  if not found.marked_nights().all(number => found.is_possible(number)) { return none }
  found
}
