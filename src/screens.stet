// What the game prints, as lines of at most 80 columns.
import unicode/wrapping
import ./cards
import ./chart
import ./clock { Minute, format }
import ./explain { time_in }
import ./hints { Hint }
import ./job_hints
import ./night { Night, bakers, start_of }
import ./progress { Progress, full_stars, stars_for }
import ./puzzles { Puzzle }
import ./referee
import ./rules
import ./solver

pub type Lines = List<Text>

const width = 80

pub const welcome = """
  EVERYTHING WARM AT SIX
  Give every job a start time, so that nothing spoils and it's all warm when the
  shop opens. Type help for the rules and the commands.
  """

pub const help = """
  The rules
    Ana and Ben can each do one job at a time. Whoever's free takes the next.
    A dough keeps its bowl from the start of its mixing until its next job.
    The oven takes a tray on each shelf, and they must all want the same heat.
    Each wait has limits. An order's last wait ends when the shop opens at 6:00.
    A card's times in brackets go by that order alone, and ignore the others.
    A working schedule earns three stars, less one for each dropped order.
  The commands
    A1 4:30     start job A1 at 4:30. A line can have several: A1 430 B2 515
    A 4:30      start order A at 4:30, with every wait as short as it can be
    A1 +5       move a job later, or sooner with -5. A +5 moves the whole order
    clear A1    take back the time of a job or an order. clear alone takes all,
                but leaves drops
    drop C      take an order off the list, and forget its times. You can drop
                two at most, as in drop A C, and must keep one
    restore C   bring back a dropped order, with no times
    undo        take back your last line that changed times, drops or the night
    chart       draw the night. So does an empty line
    show        draw the night, with all the cards
    hint        see a chain of jobs with no slack, or why you're stuck
    hint A1     see the earliest and latest that A1 can start, if your other
                times stay. If some minutes between don't work, it lists those
                that do. If none works, you get the hint above
    answer      give up, and see a working schedule
    nights      list the nights, with their best stars or (started). Choose with
                night 3, or next. A night keeps its times and drops if you leave
    quit        go home
  Coming back
    Start the game with --save FILE, and each change is saved as you make it:
    every night's times, drops and stars, and the night that you're on. It opens
    on that night unless you give another. undo only goes back through this run.
    If saving fails, play goes on, and each screen says so until it works again.
    The game won't start if the file isn't a saved game, or another game has it.
  """

pub const not_saved = "Not saved."

// Wraps a sentence or two. `lead` goes before the first line, and the rest line up with it.
pub fn paragraph(text: Str, lead: Str = "") -> Lines {
  rows = wrapping.at_spaces(text, F64(width - lead.size), word => F64(word.char_count()))
  List.filled_by(
    rows.size,
    row => "{if row == 0 { lead } else { " ".repeat(lead.size) }}{rows[row]}",
  )
}

// Puts a blank line between the parts.
pub fn stack(parts: [Lines]) -> Lines {
  claim every part in parts {
    every line in part { result.has(line) }
  }

  var lines = Lines()
  for part in parts {
    if not lines.is_empty() and not part.is_empty() { lines.push("") }
    lines.extend(part)
  }

  lines
}

pub fn cards_of(night: Night, plan: [Minute?], orders: [Size]) -> Lines {
  orders.flat_map(order => cards.card(night, plan, order))
}

pub fn order_list(puzzle: Puzzle, plan: [Minute?]) -> Lines {
  night = puzzle.night
  kitchen = "{night.bowls.with_noun("bowl", "bowls")} and {night.shelves.with_noun("oven shelf", "oven shelves")}"
  heading: Lines = [
    "Night {puzzle.number}: {puzzle.title}",
    "{explain.listing(bakers)} come in at {format(night.arrival)}. They have {kitchen}.",
  ]

  stack([heading, cards_of(night, plan, night.orders())])
}

pub const good_news = "      )  (    )  (        Six o'clock, and everything is warm!"

// The claims about winning name this function and the next, so any news of a win belongs in them.
fn victory(night: Night) -> Lines {
  claim result.has(good_news)

  dishes =
    explain.listing(night.orders_left().map(order => night.dishes[order].title.lower_ascii()))
  ["     (   )   (   )", good_news, "    (_/_/_/_/_/_/_/_)", ""]
    + paragraph("Ben puts out the {dishes}, and Ana opens the door. Type next for another night.")
    + ["Stars: {stars_for(night)} of {full_stars}."]
}

fn no_hint_needed() -> Lines { ["Your schedule works. Type next for another night."] }

// Says that the plan works, or else what's wrong with it and what it lacks.
fn verdict(night: Night, plan: [Minute?]) -> Lines {
  claim (victory called) == rules.works(night, plan)
  claim if rules.works(night, plan) { result.has(good_news) }

  if referee.accepts(night, plan) { return victory(night) }

  var lines = referee.clashes(night, plan)
    .flat_map(clash => { paragraph(explain.clash(night, plan, clash), lead: "! ") })

  var unplaced = List<Text>()
  for job, start in plan {
    if start is none { unplaced.push(night.jobs[job].label) }
  }

  if not unplaced.is_empty() {
    prefix = if lines.is_empty() { "No clashes so far. " } else { "" }
    lines += paragraph("{prefix}Still to place: {unplaced.join(" ")}")
  }

  lines
}

pub fn chart_and_verdict(night: Night, plan: [Minute?]) -> Lines {
  claim if rules.works(night, plan) { result.has(good_news) }

  stack([chart.draw(night, plan) + [chart.legend], verdict(night, plan)])
}

fn chain_lines(night: Night, given: Hint) -> Lines {
  var lines = Lines()
  for link in given.chain.links {
    lines.push("  {time_in(given.schedule, link.job)}  {explain.job_name(night, link.job)}")
    lines.push("   |      {explain.link(night, link)}")
  }

  lines.push(match given.chain.end {
    :opening => "  6:00  opening time"
    :placed(job) =>
      "  {time_in(given.schedule, job)}  {explain.job_name(night, job)}, where you put it"
    :circle(job) => "  {time_in(given.schedule, job)}  {night.jobs[job].label} again, so none of these can slip alone"
  })

  lines
}

pub fn hint(night: Night, plan: [Minute?]) -> Lines {
  claim (no_hint_needed called) == rules.works(night, plan)

  given = hints.hint(night, plan) else return no_hint_needed()
  outlook = match given.dead_end {
    some(dead_end) => explain.dead_end(night, plan, dead_end)
    none if plan.all(start => start is none) => "Nothing's placed yet."
    none => "All your times can stay."
  }

  job = given.job_to_try()
  stack([
    paragraph("{outlook} One way to finish has this chain, with no slack left:"),
    chain_lines(night, given),
    ["Try {night.jobs[job].label} {time_in(given.schedule, job)}"],
  ])
}

pub fn hint_about(night: Night, plan: [Minute?], job: Size) -> Lines {
  // It falls back on the plain hint just when no working schedule keeps the other times.
  claim (hint called) == solver.is_dead_end(night, plan.with_item_at(job, none))
  claim no_hint_needed never called

  stretches = job_hints.working_starts(night, plan, job)
  if stretches.is_empty() { return hint(night, plan) }

  ["Try {night.jobs[job].label} {explain.starts(stretches)}"]
}

pub fn answer(puzzle: Puzzle) -> Lines {
  night = puzzle.night
  var lines: Lines = ["Here's one schedule that works. Yours is as you left it."]
  for order in night.orders_left() {
    moves = night.jobs_of(order).map(job => "{night.jobs[job].label} {time_in(puzzle.answer, job)}")
    lines.push("  {moves.join("  ")}")
  }

  stack([lines, chart.draw(night, puzzle.answer)])
}

fn night_line(done: Progress, number: puzzles.Number) -> Text {
  line = "  night {number}  {puzzles.title_of(number)}"
  if done.stars.get(number) is some(stars) { return "{line}  {"*".repeat(stars)}" }
  if done.attempts.has(number) { "{line}  (started)" } else { line }
}

pub fn nights(done: Progress) -> Lines {
  week = puzzles.first_week_size
  later = done.marked_nights().keys().filter(number => number > week).sorted()
  numbers = List.filled_by(week, index => puzzles.Number(index + 1)) + later
  numbers.map(number => night_line(done, number))
    + ["From night {week + 1} on, four to six orders are drawn, so a list can come up again."]
}
