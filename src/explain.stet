// Puts clashes into words.
import ./clock { Minute, format }
import ./night { Night }
import ./referee { Clash, Shortage }

// Joins words as in "a, b and c".
pub fn listing(words: [Text]) -> Text {
  if words.size < 2 { return words.join("") }
  "{words[..words.size - 1].join(", ")} and {words[words.size - 1]}"
}

pub fn labels(night: Night, jobs: [Size]) -> Text {
  listing(jobs.map(job => night.jobs[job].label))
}

fn dish(night: Night, job: Size) -> Text {
  "the {night.dishes[night.jobs[job].order].title.lower_ascii()}"
}

// As in "A1 (mix the scones)".
pub fn job_name(night: Night, job: Size) -> Text {
  "{night.jobs[job].label} ({night.jobs[job].step.verb} {dish(night, job)})"
}

fn start_of(plan: [Minute?], job: Size) -> Minute {
  plan[job] else panic("a job that clashes has a time")
}

fn short_wait(night: Night, plan: [Minute?], job: Size) -> Text {
  step = night.jobs[job].step
  done = start_of(plan, job) + step.minutes
  wait = if step.wait.least == 0 {
    ""
  } else {
    ", then needs {step.wait.least} min to {step.wait.verb}"
  }

  facts = "{job_name(night, job)} ends at {format(done)}{wait}."
  if night.is_last(job) { return "Not ready: {facts} The shop opens at 6:00." }

  next = night.jobs[job + 1].label
  "Too soon: {facts} {next} can't start before {format(done + step.wait.least)}."
}

fn long_wait(night: Night, plan: [Minute?], job: Size, waited: Int) -> Text {
  step = night.jobs[job].step
  facts = "after {job_name(night, job)}, the limit is {step.wait.most} min to {step.wait.verb}, but"
  if night.is_last(job) {
    return "Cold by six: {facts} it's {waited} min until opening."
  }

  next = night.jobs[job + 1].label
  "Spoiled: {facts} {next} leaves it for {waited} min, until {format(start_of(plan, job + 1))}."
}

fn tray(night: Night, job: Size) -> Text {
  :oven(heat) = night.jobs[job].step.need else panic("only baking takes a shelf")
  "{night.jobs[job].label} needs {heat}"
}

fn overlap(night: Night, shortage: Shortage, jobs: [Size], during: Str) -> Text {
  :too_few(resource) =
    shortage else return "Two heats: {during}, {listing(jobs.map(job => tray(night, job)))}."

  facts =
    "{during}, {labels(night, jobs)} each need one, and the kitchen has {resource.supply(night)}."
  "No {resource.name}: {facts}"
}

pub fn clash(night: Night, plan: [Minute?], found: Clash) -> Text {
  match found {
    :before_arrival(job) => {
      facts = "{job_name(night, job)} starts at {format(start_of(plan, job))}"
      "Nobody's in: {facts}, and the bakers come at {format(night.arrival)}."
    }
    :short_wait(job, _) => short_wait(night, plan, job)
    :long_wait(job, waited) => long_wait(night, plan, job, waited)
    :overlap(shortage, jobs, span) => {
      overlap(night, shortage, jobs, "from {format(span.from)} to {format(span.until)}")
    }
  }
}
