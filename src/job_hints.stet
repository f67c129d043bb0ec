// Works out the hint about one job: the minutes at which it can start.
import ./clock { Minute, opening }
import ./gaps { time_of }
import ./night { Night, Plan }
import ./solver { can_finish }

part proofs/job_hints

// Every minute from `first` to `last`, including both.
pub data Stretch { first: Minute, last: Minute }

// The minutes at which a job can start, in order, if the plan's other times stay. There can be
// several stretches, as when a tray can bake before or after another.
pub fn working_starts(night: Night, plan: [Minute?], job: Size) -> List<Stretch> {
  require job < plan.size == night.jobs.size
  claim are_apart(result)

  // A player who takes any time that's offered can finish, and one who takes any other can't.
  claim every start: Minute {
    offers(result, start) == not solver.is_dead_end(night, plan.with_item_at(job, start))
  }

  // No way to finish with the other times starts the job before the first or after the last.
  claim every schedule: Plan {
    if solver.finishes(night, plan.with_item_at(job, none), schedule) {
      result.size > 0 and result[0].first <= time_of(schedule, job) <= result[result.size - 1].last
    }
  }

  claim result.is_empty() == solver.is_dead_end(night, plan.with_item_at(job, none))

  var stretches = List<Stretch>(), tried = copy plan
  for minute in 0..opening + 1 {
    invariant are_apart(stretches) and every stretch in stretches { stretch.last < minute }
    invariant every start: Minute {
      if start < minute {
        offers(stretches, start) == not solver.is_dead_end(night, plan.with_item_at(job, start))
      }
    }

    tried[job] = minute
    if not can_finish(night, tried) { continue }

    if edit stretches.last() is some(stretch) and stretch.last + 1 == minute {
      stretch.last = minute
    } else {
      stretches.push(Stretch { first: minute, last: minute })
    }
  }

  stretches
}
