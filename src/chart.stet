// Draws the night, with two columns for every five minutes.
import ./clock { Minute, opening }
import ./night { Night, bakers, letter, start_of }
import ./referee { Clash, Resource, Span }
import ./rota

pub const legend = "= hands   # oven   ~ waiting   ! clash   (two columns are five minutes)"

const name_width = 11
const minutes_per_tick = 15

type Row { arrival: Minute, cells: List<u8> }

fn column(arrival: Minute, minute: Int) -> Int { ((minute - arrival) * 2).floor_div(5) }

fn ticks(night: Night) -> List<Int> {
  var minutes = List<Int>()
  for minute in Int(night.arrival).round_up(minutes_per_tick)..=opening by minutes_per_tick {
    minutes.push(minute)
  }

  minutes
}

fn Row.new(night: Night) -> Row {
  var row = Row { arrival: night.arrival, cells: List.filled(column(night.arrival, opening), ' ') }
  for minute in ticks(night) { row.paint(Span { from: minute, until: minute + 3 }, '.') }
  row
}

// A span's first column, and the one after its last. What's outside the night is cut off.
fn Row.columns(self, span: Span) -> (Int, Int) {
  (max(column(@arrival, span.from), 0), min(column(@arrival, span.until), @cells.size))
}

fn Row.paint_columns(edit self, first: Int, end: Int, fill: u8, label: Str) {
  for at in first..end { @cells[at] = label.get(at - first) else fill }
}

// Fills a span, beginning with its label.
fn Row.paint(edit self, span: Span, fill: u8, label: Str = "") {
  (first, end) = @columns(span)
  @paint_columns(first, end, fill, label)
}

// Marks at least one column, however short the span is, or far outside the night.
fn Row.flag(edit self, span: Span, mark: u8) {
  @paint(span, mark)
  @cells[column(@arrival, span.from).clamp(0, @cells.size - 1)] = mark
}

fn Row.line(self, name: Str) -> Text { "{name.pad_end(name_width)}|{@cells.utf8_lossy()}|" }

fn Row.paint_work(edit self, night: Night, job: Size, from: Int) {
  step = night.jobs[job].step
  fill: u8 = if step.need is :oven(_) { '#' } else { '=' }
  @paint(Span { from, until: from + step.minutes }, fill, night.jobs[job].label)
}

fn axis(night: Night) -> Text {
  var line = ""
  for minute in ticks(night) {
    line = line.pad_end(name_width + 1 + column(night.arrival, minute)) + clock.format(minute)
  }

  line
}

fn order_line(night: Night, plan: [Minute?], order: Size) -> Text {
  var row = Row(night)
  for job in night.jobs_of(order) {
    start = plan[job] else continue
    done = start + night.jobs[job].step.minutes
    row.paint(referee.waiting(night, plan, job, done), '~')
  }

  // The work goes on top, so that a wait can't hide a job that's out of order.
  for job in night.jobs_of(order) {
    if plan[job] is some(start) { row.paint_work(night, job, start) }
  }

  row.line("{letter(order)} {night.dishes[order].short_title}")
}

fn unit_name(night: Night, resource: Resource, unit: Size) -> Text {
  if unit >= resource.supply(night) { return "No {resource.name}!" }
  match resource {
    :baker => bakers[unit]
    :bowl => "Bowl {unit + 1}"
    :shelf => "Shelf {unit + 1}"
  }
}

// Has a row for each baker, bowl or shelf, and more rows for any jobs that they can't take.
fn resource_lines(night: Night, plan: [Minute?], resource: Resource) -> List<Text> {
  var rows = List.filled(resource.supply(night), Row(night))
  for booking in rota.bookings(night, plan, resource) {
    if booking.unit == rows.size { rows.push(Row(night)) }
    rows[booking.unit].paint(booking.span, '~')
    rows[booking.unit].paint_work(night, booking.job, booking.span.from)
  }

  List.filled_by(rows.size, unit => rows[unit].line(unit_name(night, resource, unit)))
}

// Trays that overlap at one heat share a spell. Spells at different heats overlap where they clash.
data Spell { heat: Int, span: Span }

fn spells(night: Night, plan: [Minute?]) -> List<Spell> {
  var found = List<Spell>()
  for tray in rota.bookings(night, plan, :shelf) {
    heat = night.heat_of(tray.job)
    if edit found.last_where(spell => spell.heat == heat) is some(last) {
      if tray.span.from < last.span.until {
        last.span.until = max(last.span.until, tray.span.until)
        continue
      }
    }

    found.push(Spell { heat, span: tray.span })
  }

  found
}

// Draws a spell in each run of its columns that no clash has marked, with its heat if that fits.
fn Row.paint_spell(edit self, spell: Spell) {
  label = "{spell.heat}"
  var (first, end) = @columns(spell.span)
  while first < end {
    width = @cells[first..end].find_or_end('?')
    @paint_columns(first, first + width, '-', if width >= label.size { label } else { "" })
    first += width + 1
  }
}

fn heat_line(night: Night, plan: [Minute?], clashes: [Clash]) -> Text {
  var row = Row(night)
  for clash in clashes {
    if clash is :overlap(:two_heats, _, span) { row.flag(span, '?') }
  }

  for spell in spells(night, plan) { row.paint_spell(spell) }
  row.line("Oven heat")
}

// `from` and `until` count the minutes since the job ended.
fn part_of_wait(night: Night, plan: [Minute?], job: Size, from: Int, until: Int) -> Span {
  done = start_of(plan, job) + night.jobs[job].step.minutes
  Span { from: done + from, until: done + until }
}

fn clash_span(night: Night, plan: [Minute?], clash: Clash) -> Span {
  match clash {
    :before_arrival(_) => Span { from: night.arrival, until: night.arrival }
    :misfit(job, _, _) => {
      start = start_of(plan, job)
      Span { from: start, until: start }
    }
    :overlap(_, _, span) => span
    :short_wait(job, waited) =>
      part_of_wait(night, plan, job, waited, night.jobs[job].step.wait.least)
    :long_wait(job, waited) =>
      part_of_wait(night, plan, job, night.jobs[job].step.wait.most, waited)
  }
}

pub fn draw(night: Night, plan: [Minute?]) -> List<Text> {
  rule = Row { arrival: night.arrival, cells: List.filled(column(night.arrival, opening), '-') }
  var lines: List<Text> = [axis(night)]
  for order in night.orders_left() { lines.push(order_line(night, plan, order)) }
  lines.push(rule.line(""))
  for resource in Resource.all { lines += resource_lines(night, plan, resource) }

  clashes = referee.clashes(night, plan)
  lines.push(heat_line(night, plan, clashes))
  if not clashes.is_empty() {
    var row = Row(night)
    for clash in clashes { row.flag(clash_span(night, plan, clash), '!') }
    lines.push(row.line("Clashes"))
  }

  lines
}
