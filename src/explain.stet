// Puts clashes and hints into words.
import ./chains { Link }
import ./clock { Minute, format }
import ./hints { DeadEnd }
import ./job_hints { Stretch }
import ./night { Night, start_of }
import ./referee { Clash, Misfit, Shortage }

// Joins words as in "a, b and c".
pub fn listing(words: [Text], conjunction: Str = "and") -> Text {
  if words.size < 2 { return words.join("") }
  "{words[..words.size - 1].join(", ")} {conjunction} {words[words.size - 1]}"
}

pub fn labels(night: Night, jobs: [Size]) -> Text {
  listing(jobs.map(job => night.jobs[job].label))
}

fn dish(night: Night, job: Size) -> Text {
  "the {night.dishes[night.jobs[job].order].title.lower_ascii()}"
}

// As in "A1 (mix the scones)".
pub fn job_name(night: Night, job: Size) -> Text {
  "{night.jobs[job].label} ({night.jobs[job].step.verb} {dish(night, job)})"
}

pub fn time_in(plan: [Minute?], job: Size) -> Text { format(start_of(plan, job)) }

fn short_wait(night: Night, plan: [Minute?], job: Size) -> Text {
  step = night.jobs[job].step
  done = start_of(plan, job) + step.minutes
  wait = if step.wait.least == 0 {
    ""
  } else {
    ", then needs {step.wait.least} min to {step.wait.verb}"
  }

  facts = "{job_name(night, job)} ends at {format(done)}{wait}."
  if night.is_last(job) { return "Not ready: {facts} The shop opens at 6:00." }

  next = night.jobs[job + 1].label
  "Too soon: {facts} {next} can't start before {format(done + step.wait.least)}."
}

fn long_wait(night: Night, plan: [Minute?], job: Size, waited: Int) -> Text {
  step = night.jobs[job].step
  facts = "after {job_name(night, job)}, the limit is {step.wait.most} min to {step.wait.verb}, but"
  if night.is_last(job) {
    return "Cold by six: {facts} it's {waited} min until opening."
  }

  next = night.jobs[job + 1].label
  "Spoiled: {facts} {next} leaves it for {waited} min, until {time_in(plan, job + 1)}."
}

fn starts_at(night: Night, plan: [Minute?], job: Size) -> Text {
  "{job_name(night, job)} starts at {time_in(plan, job)}"
}

fn misfit(night: Night, plan: [Minute?], job: Size, why: Misfit, limit: Int) -> Text {
  label = night.jobs[job].label
  too_soon = "can't start before {format(limit)}"
  too_late = "can't start after {format(limit)}"
  match why {
    :soon_after_arrival => {
      facts = "the bakers come at {format(night.arrival)}"
      "Too soon: {facts}. With the steps before it, {label} {too_soon}."
    }
    :soon_after(earlier) =>
      "Too soon: {starts_at(night, plan, earlier)}. With the steps between, {label} {too_soon}."
    :long_after(earlier) =>
      "Spoiled: {starts_at(night, plan, earlier)}. With the steps between, {label} {too_late}."
    :near_opening =>
      "Not ready: {starts_at(night, plan, job)}. With the steps that follow, it {too_late}."
    :long_before_opening =>
      "Cold by six: {starts_at(night, plan, job)}. With the steps that follow, it {too_soon}."
  }
}

fn tray(night: Night, job: Size) -> Text { "{night.jobs[job].label} needs {night.heat_of(job)}" }

fn overlap(night: Night, shortage: Shortage, jobs: [Size], during: Str) -> Text {
  :too_few(resource) =
    shortage else return "Two heats: {during}, {listing(jobs.map(job => tray(night, job)))}."

  facts =
    "{during}, {labels(night, jobs)} each need one, and the kitchen has {resource.supply(night)}."
  "No {resource.name}: {facts}"
}

pub fn clash(night: Night, plan: [Minute?], found: Clash) -> Text {
  match found {
    :before_arrival(job) => {
      "Nobody's in: {starts_at(night, plan, job)}, and the bakers come at {format(night.arrival)}."
    }
    :short_wait(job, _) => short_wait(night, plan, job)
    :long_wait(job, waited) => long_wait(night, plan, job, waited)
    :misfit(job, why, limit) => misfit(night, plan, job, why, limit)
    :overlap(shortage, jobs, span) => {
      overlap(night, shortage, jobs, "from {format(span.from)} to {format(span.until)}")
    }
  }
}

// Says why a job in a chain can't start any later.
pub fn link(night: Night, held: Link) -> Text {
  step = night.jobs[held.job].step
  work = "takes {step.minutes} min"
  match held.clash {
    :short_wait(_, _) if step.wait.least == 0 => "{work}, and ends just in time for"
    :short_wait(_, _) => "{work}, then needs {step.wait.least} min to {step.wait.verb}"
    :long_wait(job, _) => {
      wait = night.jobs[job].step.wait
      "can't wait, having had its full {wait.most} min to {wait.verb} since"
    }
    :overlap(:too_few(:bowl), _, _) => "empties its bowl just in time for"
    :overlap(:too_few(resource), _, _) => "{work}, and frees a {resource.name} just in time for"
    :overlap(:two_heats, _, _) => "{work}, and comes out just in time to change the heat for"
    :before_arrival(_) => panic("a delay can't make a job too early")
    :misfit(_, _, _) => panic("a working schedule is complete")
  }
}

pub fn dead_end(night: Night, plan: [Minute?], found: DeadEnd) -> Text {
  timed = ([found.job] + found.rivals).map(job => "{night.jobs[job].label} at {time_in(plan, job)}")
  var text = "Dead end: no working schedule has {timed[0]}"
  if timed.size > 1 { text += " along with {listing(timed[1..])}" }
  text += "."
  if not found.others.is_empty() {
    text += " What follows also moves {labels(night, found.others)}."
  }

  text
}

// As in "4:25", "from 3:25 to 3:40" or "4:25-4:35 or 5:05". One range over several stretches would
// take in the minutes between them, which are dead ends.
pub fn starts(stretches: [Stretch]) -> Text {
  times = stretches.map(stretch => {
    (first, last) = (format(stretch.first), format(stretch.last))
    if first == last { return first }
    if stretches.size == 1 { "from {first} to {last}" } else { "{first}-{last}" }
  })

  listing(times, conjunction: "or")
}
