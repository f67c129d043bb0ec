// An order's card shows its recipe, and when each of its jobs starts or could start.
import ./clock { Minute }
import ./night { Night, letter }
import ./recipes { Need }
import ./referee
import ./rules
import ./solver

const no_time_fits = "(no time fits)"

fn need_text(need: Need) -> Text {
  match need {
    :hands => "hands"
    :bowl => "hands, bowl"
    :oven(heat) => "oven {heat}"
  }
}

fn start_text(night: Night, plan: [Minute?], job: Size) -> Text {
  require job < plan.size == night.jobs.size

  // A card never says that no time fits while nothing clashes.
  claim if result == no_time_fits and rules.can_be_won(night) {
    not referee.clashes(night, plan).is_empty()
  }

  if plan[job] is some(start) { return "at {clock.format(start)}" }
  (earliest, latest) = solver.window(night, plan, job) else return no_time_fits
  if earliest == latest { return "(only {clock.format(latest)})" }
  "({clock.format(earliest)} to {clock.format(latest)})"
}

fn job_line(night: Night, plan: [Minute?], job: Size) -> Text {
  step = night.jobs[job].step
  work = "{night.jobs[job].label} {step.verb.pad_end(6)} {step.minutes} min"
  wait = "then {step.wait.verb} {step.wait.least}-{step.wait.most} min"
  "  {work}  {need_text(step.need).pad_end(11)}  {wait.pad_end(20)}  {start_text(night, plan, job)}"
}

pub fn card(night: Night, plan: [Minute?], order: Size) -> List<Text> {
  heading = "{letter(order)} {night.dishes[order].title}"
  if night.dropped.has(order) { return ["{heading} (dropped)"] }

  var lines: List<Text> = [heading]
  for job in night.jobs_of(order) { lines.push(job_line(night, plan, job)) }
  lines
}
