import random
import ./model
import ./night { Plan }
import ./puzzles { Puzzle }
import ./samples { plan_after, plan_of }

test "a working night" {
  expect draw(Puzzle(2).night, plan_of("4:55 5:10 5:20 5:10 5:25 5:40")).join("\n") == """
                  5:00  5:15  5:30  5:45  6:00
    A Muffins  |A1====A2==A3######~~~~~~~~|
    B Scones   |  .   B1==~~B2====B3####~~|
               |--------------------------|
    Ana        |A1====A2==  B2====  .     |
    Ben        |  .   B1==    .     .     |
    Bowl 1     |A1====B1==~~  .     .     |
    Shelf 1    |  .     . A3######B3####  |
    Shelf 2    |  .     .     .     .     |
    Oven heat  |  .     . 180-----220---  |
    """
}

test "a night with too few bowls and two heats" {
  expect draw(Puzzle(2).night, plan_of("5:00 5:15 5:30 5:05 5:20 5:35")).join("\n") == """
                  5:00  5:15  5:30  5:45  6:00
    A Muffins  |  A1====A2==~~A3######~~~~|
    B Scones   |  . B1==~~B2====B3####~~~~|
               |--------------------------|
    Ana        |  A1====A2==  .     .     |
    Ben        |  . B1==. B2====    .     |
    Bowl 1     |  A1====.     .     .     |
    No bowl!   |  . B1==~~    .     .     |
    Shelf 1    |  .     .     A3######    |
    Shelf 2    |  .     .     . B3####    |
    Oven heat  |  .     .     --??????    |
    Clashes    |  . !!!!.     . !!!!!!    |
    """
}

test "a clash of one minute, or outside the night, is still marked" {
  night = Puzzle(1).night
  expect draw(night, plan_of("5:10 5:24 -")).last() == "Clashes    |  .  !  .     .     |"
  expect draw(night, plan_of("0:00 - -")).last() == "Clashes    |! .     .     .     |"
  expect draw(night, plan_of("- - 6:00")).last() == "Clashes    |  .     .     .    !|"
}

test "any plan for the longest night fits in 80 columns" (starts: [Minute?; 7]) {
  night = Night([:croissants, :tarts], 3 * 60 + 20, bowls: 1, shelves: 1)
  expect draw(night, starts).all(line => line.size <= 80)
}

// The columns at which a job's label is drawn, in the rows whose names begin with any of these.
fn label_columns(lines: [Text], names: [Str], label: Str) -> List<Int> {
  lines
    .filter(line => names.any(name => line.starts_with(name)))
    .filter_map(line => { line[name_width + 1..].find_bytes(label).map(at => Int(at)) })
}

test "at odd minutes, each job is drawn once, at its time, on a row that the kitchen has" {
  puzzle = Puzzle(each(1..11))
  night = puzzle.night
  var rng = random.new(puzzle.number)
  schedule = model.odd_schedule(puzzle, edit rng)
  lines = draw(night, schedule)
  expect not lines.any(line => line.starts_with("No ") or line.starts_with("Clashes"))
  for index, job in night.jobs {
    start = schedule[index] else panic("the schedule has a gap")
    once: List<Int> = [(start - night.arrival) * 2 / 5]
    is_baked = job.step.need is :oven(_)
    expect label_columns(lines, ["{letter(job.order)} "], job.label) == once
    expect label_columns(lines, ["Ana", "Ben"], job.label) == if is_baked { [] } else { once }
    expect label_columns(lines, ["Shelf"], job.label) == if is_baked { once } else { [] }
    expect label_columns(lines, ["Bowl"], job.label)
      == if job.step.need is :bowl { once } else { [] }
  }
}

fn heat_cells(night: Night, plan: [Minute?]) -> Text {
  lines = draw(night, plan)
  row = lines.first_where(line => line.starts_with("Oven heat")) else panic("there's no heat row")
  row[name_width + 1..row.size - 1]
}

// The cells of the heat row, after a line of moves on an empty board.
fn heats_after(number: puzzles.Number, line: Str) -> Text {
  night = Puzzle(number).night
  heat_cells(night, plan_after(night, line))
}

test "two heats are marked where they clash, and each heat is shown before and after" {
  expect heats_after(7, "B 3:33 E 4:01 F2 5:02")
    == "  .     .     .     .     .    220----?????200--  .     .     "
  expect heats_after(7, "B3 4:40 F2 4:50")
    == "  .     .     .     .     .   220-????220-  .     .     .     "
  expect heats_after(7, "F2 4:50 C3 5:05 E4 5:15 D3 5:20")
    == "  .     .     .     .     .     . 200-. 200---????180-  .     "
  expect heats_after(7, "F2 4:50 C3 5:05 E4 5:15 D3 5:20 F4 5:35")
    == "  .     .     .     .     .     . 200-. 200---????180-----    "
  expect heats_after(2, "A3 5:20 B3 5:35") == "  .     . 180---??220-    "
  expect heats_after(2, "A3 5:20 B3 5:40") == "  .     . 180-----220---  "
}

test "a clash of heats that's very short or off the chart has one mark" {
  expect heats_after(2, "A3 5:21 B3 5:40") == "  .     . 180-----?220--  "
  expect heats_after(2, "A3 5:20 B3 5:39") == "  .     . 180----?220--   "
  expect heats_after(2, "A3 5:45 B3 6:00") == "  .     .     .     180--?"
  expect heats_after(2, "A3 4:30 B3 4:35") == "? .     .     .     .     "
}

test "a spell with fewer than three columns is just dashes" {
  expect heats_after(2, "A3 5:20 B3 5:30") == "  .     . 180-????--.     "
  expect heats_after(2, "A3 5:20 B3 5:20") == "  .     . ??????--  .     "
  expect heats_after(2, "A3 5:22 B3 5:28") == "  .     . 180?????- .     "
  expect heats_after(2, "A3 5:20 B3 5:55") == "  .     . 180-----  .   --"
  expect heats_after(91, "C4 5:05 B3 5:10")
    == "  .     .     .     .     .     .     . --????200-.     .     "
}

// The jobs that are in the oven in a minute, with their heats.
fn trays_at(night: Night, plan: [Minute?], minute: Int) -> List<(Size, Int)> {
  var trays = List<(Size, Int)>()
  for index, job in night.jobs {
    start = plan[index] else continue
    if job.step.need is :oven(heat) and start <= minute < start + job.step.minutes {
      trays.push((index, heat))
    }
  }

  trays
}

type HeatCell = cold | mixed | steady(heat: Int, since: Int)

// Watches the oven minute by minute. A column shows its last minute, unless a clash begins in it.
fn watch_oven(night: Night, plan: [Minute?]) -> List<HeatCell> {
  var cells = List.filled((360 - night.arrival) * 2 / 5, HeatCell.cold), since = 0
  for minute in 0..7 * 60 {
    trays = trays_at(night, plan, minute)
    before = trays_at(night, plan, minute - 1)
    if not trays.any(tray => before.has(tray)) { since = minute }
    (_, heat) = trays.first() else continue
    is_mixed = trays.any(tray => tray.1 != heat)

    at = ((minute - night.arrival) * 2 / 5).clamp(0, cells.size - 1)
    ends_column = night.arrival <= minute < 360 and (minute + 1 - night.arrival) * 2 / 5 > at
    if is_mixed {
      if ends_column or trays != before { cells[at] = :mixed }
    } else if ends_column and cells[at] != :mixed {
      cells[at] = :steady(heat, since)
    }
  }

  cells
}

test "wherever the trays go, each heat is whole and true, and ? marks just the clashes of heat" {
  number = each(2, 4, 7, 91)
  night = Puzzle(number).night
  var rng = random.new(number)

  // The trays crowd around the chart's start or its end, or are spread over the night.
  (first, last) = each((night.arrival - 40, night.arrival + 30), (310, 360), (night.arrival, 360))
  for _ in 0..50 {
    plan: Plan =
      night.jobs.map(_ => if rng.below(4) == 0 { none } else { Minute(rng.between(first, last)) })
    var expected = ""
    for run in watch_oven(night, plan).chunks_by(cell => cell) {
      expected += match run[0] {
        :cold => " ".repeat(run.size)
        :mixed => "?".repeat(run.size)
        :steady(heat, _) if run.size >= 3 => "{heat}".pad_end(run.size, '-')
        :steady(_, _) => "-".repeat(run.size)
      }
    }

    expect heat_cells(night, plan).replace(".", " ") == expected
  }
}
