import random
import ./model
import ./puzzles { Puzzle }
import ./samples { plan_of }

test "a working night" {
  expect draw(Puzzle(2).night, plan_of("4:55 5:10 5:20 5:10 5:25 5:40")).join("\n") == """
                  5:00  5:15  5:30  5:45  6:00
    A Muffins  |A1====A2==A3######~~~~~~~~|
    B Scones   |  .   B1==~~B2====B3####~~|
               |--------------------------|
    Ana        |A1====A2==  B2====  .     |
    Ben        |  .   B1==    .     .     |
    Bowl 1     |A1====B1==~~  .     .     |
    Shelf 1    |  .     . A3######B3####  |
    Shelf 2    |  .     .     .     .     |
    Oven heat  |  .     . 180-----220---  |
    """
}

test "a night with too few bowls and two heats" {
  expect draw(Puzzle(2).night, plan_of("5:00 5:15 5:30 5:05 5:20 5:35")).join("\n") == """
                  5:00  5:15  5:30  5:45  6:00
    A Muffins  |  A1====A2==~~A3######~~~~|
    B Scones   |  . B1==~~B2====B3####~~~~|
               |--------------------------|
    Ana        |  A1====A2==  .     .     |
    Ben        |  . B1==. B2====    .     |
    Bowl 1     |  A1====.     .     .     |
    No bowl!   |  . B1==~~    .     .     |
    Shelf 1    |  .     .     A3######    |
    Shelf 2    |  .     .     . B3####    |
    Oven heat  |  .     .     ???-----    |
    Clashes    |  . !!!!.     . !!!!!!    |
    """
}

test "a clash of one minute, or outside the night, is still marked" {
  night = Puzzle(1).night
  expect draw(night, plan_of("5:10 5:24 -")).last() == "Clashes    |  .  !  .     .     |"
  expect draw(night, plan_of("0:00 - -")).last() == "Clashes    |! .     .     .     |"
  expect draw(night, plan_of("- - 6:00")).last() == "Clashes    |  .     .     .    !|"
}

test "any plan for the longest night fits in 80 columns" (starts: [Minute?; 7]) {
  night = Night([:croissants, :tarts], 3 * 60 + 20, bowls: 1, shelves: 1)
  expect draw(night, starts).all(line => line.size <= 80)
}

// The columns at which a job's label is drawn, in the rows whose names begin with any of these.
fn label_columns(lines: [Text], names: [Str], label: Str) -> List<Int> {
  lines
    .filter(line => names.any(name => line.starts_with(name)))
    .filter_map(line => { line[name_width + 1..].find_bytes(label).map(at => Int(at)) })
}

test "at odd minutes, each job is drawn once, at its time, on a row that the kitchen has" {
  puzzle = Puzzle(each(1..11))
  night = puzzle.night
  var rng = random.new(puzzle.number)
  schedule = model.odd_schedule(puzzle, edit rng)
  lines = draw(night, schedule)
  expect not lines.any(line => line.starts_with("No ") or line.starts_with("Clashes"))
  for index, job in night.jobs {
    start = schedule[index] else panic("the schedule has a gap")
    once: List<Int> = [(start - night.arrival) * 2 / 5]
    is_baked = job.step.need is :oven(_)
    expect label_columns(lines, ["{letter(job.order)} "], job.label) == once
    expect label_columns(lines, ["Ana", "Ben"], job.label) == if is_baked { [] } else { once }
    expect label_columns(lines, ["Shelf"], job.label) == if is_baked { once } else { [] }
    expect label_columns(lines, ["Bowl"], job.label)
      == if job.step.need is :bowl { once } else { [] }
  }
}
