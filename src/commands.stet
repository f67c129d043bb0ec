// Reads what the player types, and works out the plan that a line of moves makes.
import printf
import ./clock { Minute }
import ./night { Night, Orders, Plan, label, letter }
import ./puzzles

pub type Change = start_at(Minute) | shift(Int) | clear

// A change to one job, or to all of an order's.
pub data Move { jobs: List<Size>, change: Change }

pub type Command =
  | moves(List<Move>)
  | set_drops(Orders)  // every order that's dropped, once the line's drops or restores are made
  | go_to(puzzles.Number)
  | hint_about(Size)  // a job
  | simple(Word)

// The commands that are just one word.
pub type Word = show | chart | undo | hint | answer | nights | next | help | quit

pub data Refusal { reason: Text }

pub fn refuse(reason: Str) -> never { fail Refusal { reason } }

// Echoes enough of a word to recognize it, safely and on one line.
fn quoted(word: Str) -> Text {
  shown = word.first_bytes(24)
  "\"{printf.replace_control_chars(shown)}{if shown.size < word.size { "..." } else { "" }}\""
}

fn parse_order(night: Night, word: Str) -> Size? {
  night.orders().find_where(order => word.upper_ascii() == "{letter(order)}")
}

fn refuse_dropped(order: Size) -> never {
  refuse("{letter(order)} is dropped. Type restore {letter(order)} first.")
}

// Returns the job that a label names. A dropped order's job is refused.
fn parse_job(night: Night, word: Str) -> Size? {
  name = word.upper_ascii()
  for order in night.dropped {
    steps = night.dishes[order].steps().size
    if List.filled_by(steps, index => label(order, index)).has(name) { refuse_dropped(order) }
  }

  night.jobs.find_where(job => job.label == name)
}

// Returns the job that a label names, or all of an order's for its letter.
fn parse_jobs(night: Night, word: Str) -> List<Size> {
  if parse_job(night, word) is some(job) { return [job] }

  order = parse_order(night, word) else refuse(
    "{quoted(word)} isn't one of tonight's jobs or orders. Type help to see the commands."
  )
  if night.dropped.has(order) { refuse_dropped(order) }
  night.jobs_of(order)
}

fn parse_change(word: Str) -> Change {
  if word.bytes is ['+' | '-', ..] {
    :shift(word.to_int() else refuse("{quoted(word)} isn't a number of minutes, such as +5."))
  } else {
    :start_at(clock.parse(word) else refuse("{quoted(word)} isn't a time from 0:00 to 6:00."))
  }
}

fn parse_move(night: Night, words: [Str]) -> Move {
  jobs = parse_jobs(night, words[0])
  change = words.get(1)
    else refuse("Give it a time, as in {words[0].upper_ascii()} {clock.format(night.arrival)}.")
  Move { jobs, change: parse_change(change) }
}

fn parse_number(words: [Str]) -> puzzles.Number? {
  [word] = words else return none
  puzzles.Number.of(try word.to_int())
}

// Reads the letters that follow drop or restore.
fn parse_orders(night: Night, verb: Str, words: [Str]) -> Orders {
  orders = words.filter_map(word => parse_order(night, word))
  if words.is_empty() or orders.size < words.size {
    refuse("Give an order's letter, as in {verb} A.")
  }

  Set.of(orders)
}

pub fn parse(night: Night, line: Str) -> Command {
  claim (refuse called) == fails

  plain = line.lower_ascii().replace(",", " ")
  words = plain.words().list()
  match words {
    [] => :simple(:chart)
    ["?"] => :simple(:help)
    ["clear"] =>
      :moves([Move { jobs: List.filled_by(night.jobs.size, job => job), change: :clear }])
    ["clear", ..] =>
      :moves(words[1..].map(word => Move { jobs: parse_jobs(night, word), change: :clear }))
    ["drop", ..] => {
      dropped = night.dropped.union(parse_orders(night, "drop", words[1..]))
      if not night.can_drop(dropped) {
        refuse("You can drop two orders at most, and must keep one.")
      }

      :set_drops(dropped)
    }
    ["restore", ..] =>
      :set_drops(night.dropped.difference(parse_orders(night, "restore", words[1..])))
    ["night", ..] =>
      :go_to(parse_number(words[1..]) else refuse("Give a night's number, as in night 3."))
    ["hint", word] if parse_job(night, word) is some(job) => :hint_about(job)
    ["hint", _, ..] => refuse("Give one job, as in hint A1.")
    else => {
      word = Word.from_name(words[0])
        else return :moves(words.chunks(2).map(pair => parse_move(night, pair)))

      if words.size > 1 { refuse("Type {word.name} by itself.") }
      :simple(word)
    }
  }
}

fn later(night: Night, job: Size, from: Minute, minutes: Int) -> Minute {
  if minutes > clock.opening - from { refuse("{night.jobs[job].label} would start after 6:00.") }
  if minutes < -from {
    refuse("{night.jobs[job].label} would start before midnight.")
  }

  from + minutes
}

fn Move.apply(self, night: Night, edit plan: Plan) {
  match @change {
    :clear => for job in @jobs { plan[job] = none }
    :start_at(first) => {
      var offset = 0
      for job in @jobs {
        plan[job] = later(night, job, first, offset)
        offset += night.jobs[job].step.minutes + night.jobs[job].step.wait.least
      }
    }
    :shift(minutes) => {
      if @jobs.all(job => plan[job] is none) {
        refuse("{night.jobs[@jobs[0]].label} has no time to move yet.")
      }

      for job in @jobs {
        if plan[job] is some(start) { plan[job] = later(night, job, start, minutes) }
      }
    }
  }
}

// Returns a new plan, so that a line with a mistake in it changes nothing.
pub fn after(night: Night, take plan: Plan, moves: [Move]) -> Plan {
  for move in moves { move.apply(night, edit plan) }
  plan
}
