// The tests of clashes, drops, hints and progress are in game_*.tests, and share these helpers.
import random
import ./chart
import ./model

pub const victory = "Six o'clock, and everything is warm!"

pub fn puzzle_of(game: Game) -> Frozen<Puzzle> { game.board.puzzle }

pub fn times_of(game: Game) -> Plan { game.board.plan }

// Types a line, and returns its reply.
pub fn say(edit game: Game, line: Str) -> Text {
  (game.reply(line) else panic("the game ended")).join("\n")
}

// A reply's Clashes row, if it has one, and all that's below the chart.
pub fn judge(edit game: Game, line: Str) -> Text {
  reply = say(edit game, line)
  (above, some(below)) = reply.cut_text("{chart.legend}\n\n") else panic("there's no chart")
  (above.lines().filter(row => row.starts_with("Clashes")) + [below]).join("\n")
}

// A night's line in the list of nights, or "" if it isn't there.
pub fn listed_night(edit game: Game, number: Int) -> Text {
  lines = say(edit game, "nights").lines()
  lines.first_where(line => line.starts_with("  night {number} ")) else ""
}

pub fn type_in(edit game: Game, schedule: Plan) -> Text {
  var line = ""
  for index, job in game.board.puzzle.night.jobs {
    line.add("{job.label} {clock.format(schedule[index] else panic("the schedule has a gap"))} ")
  }

  say(edit game, line)
}

// Winning

test "a night is won only when every job has a time and nothing clashes" {
  var game = Game(2)
  expect say(edit game, "A 4:55").ends_with("No clashes so far. Still to place: B1 B2 B3")
  clashing = say(edit game, "B 5:05")
  expect clashing.contains("! No bowl: from 5:05 to 5:10") and not clashing.contains(victory)
  expect say(edit game, "B +5").contains(victory)
}

test "a working schedule wins, though it isn't the game's own" {
  var game = Game(4)
  expect say(edit game, "B1 4:00 A1 4:10 B2 4:35 A2 4:50 D1 4:51 D2 5:06").contains("No clashes")
  expect say(edit game, "C1 4:36 C2 5:16")
    .contains("! Not ready: C2 (dimple the focaccia) starts at 5:16.")
  expect say(edit game, "B3 5:07 D3 5:16 A3 5:35").contains("Two heats")
  expect say(edit game, "D1 4:50 D2 5:05 D3 5:15 C1 4:35 C2 5:15 C3 5:35 B4 5:44").contains(victory)
  expect game.board.plan != game.board.puzzle.answer
}

test "a schedule that's typed in wins just when a plain judge says that it works" {
  set_time_limit(120s)
  var game = Game(each(2..11)), wins = 0
  puzzle = Puzzle(game.board.puzzle.number)
  var rng = random.new(puzzle.number)
  working = model.odd_schedule(puzzle, edit rng)
  expect type_in(edit game, working).contains(victory)
  for _ in 0..120 {
    schedule = model.nudged(working, edit rng)
    works = model.works(puzzle.night, schedule)
    reply = type_in(edit game, schedule)
    expect game.board.plan == schedule
    expect reply.contains(victory) == works
    expect reply.contains("\n! ") == not works
    if works { wins += 1 }
  }

  expect 5 <= wins <= 115  // Both answers have to come up.
}

test "the news of a win follows the board, through undo and a change of night" {
  var game = Game(1)
  expect not say(edit game, "answer").contains(victory)
  expect say(edit game, "A 5:10").contains(victory) and say(edit game, "show").contains(victory)
  expect not say(edit game, "A3 +1").contains(victory)
  expect say(edit game, "hint").starts_with("Dead end")
  expect say(edit game, "undo").contains(victory)
  expect not say(edit game, "next").contains(victory)
    and not say(edit game, "chart").contains(victory)
  expect say(edit game, "undo").contains(victory)
  expect not say(edit game, "clear A2").contains(victory)
}

test "typing in the answer wins" {
  var game = Game(each(1..11))
  moves = say(edit game, "answer").lines().filter(line => line.starts_with("  ") and line[2] != ' ')
  expect game.board.plan.all(start => start is none)
  expect say(edit game, moves.join(" ")).contains(victory)
}

// Commands, mistakes and undo

test "? is help, a time can be typed in several ways, and an empty line draws the chart" {
  var game = Game(1)
  expect say(edit game, "?") == screens.help
  won = say(edit game, "a1 510, A2 5.25 A3 05:40")
  drawn = say(edit game, "")
  expect drawn == say(edit game, "chart") and drawn.contains(victory)
  expect won == """
    A Scones
      A1 mix    10 min  hands, bowl  then rest 5-15 min    at 5:10
      A2 cut    15 min  hands        then stand 0-10 min   at 5:25
      A3 bake   15 min  oven 220     then cool 5-25 min    at 5:40

    {drawn}
    """
  expect say(edit game, "hint") == "Your schedule works. Type next for another night."
}

test "each mistake is named, and leaves nothing to undo" {
  var game = Game(2)
  expect say(edit game, "a1") == "Give it a time, as in A1 4:55."
  expect say(edit game, "A1 6:01") == "\"6:01\" isn't a time from 0:00 to 6:00."
  expect say(edit game, "A1 +x") == "\"+x\" isn't a number of minutes, such as +5."
  expect say(edit game, "A1 +5") == "A1 has no time to move yet."
  expect say(edit game, "A 5:36") == "A3 would start after 6:00."
  expect say(edit game, "A1 0:00 A1 -1") == "A1 would start before midnight."
  expect say(edit game, "A1 4:55 C1 5:00")
    == "\"c1\" isn't one of tonight's jobs or orders. Type help to see the commands."
  expect say(edit game, "night 0") == "Give a night's number, as in night 3."
  expect say(edit game, "undo 2") == "Type undo by itself."
  expect say(edit game, "undo") == "There's nothing to undo."
}

test "a line with a mistake changes nothing" {
  var game = Game(1)
  _ = say(edit game, each("A1 5:10 A9 5:00", "A1 5:10 A2 +5"))
  expect game == Game(1)
}

test "undo takes back a line at a time, and a change of night" {
  var game = Game(1)
  for line in ["A1 5:10 A2 5:25", "A2 5:25", "clear", "next"] { _ = say(edit game, line) }
  expect say(edit game, "undo").starts_with("Night 1: Just the scones")
  expect say(edit game, "undo").ends_with("Still to place: A3")
  expect say(edit game, "undo").ends_with("Still to place: A1 A2 A3")
  expect say(edit game, "undo") == "There's nothing to undo."
}

test "nothing follows the last night" {
  var game = Game(Int.max_value())
  expect say(edit game, "next") == "That was the last night."
}

// Random play

type Target = a | a1 | a2 | a3 | b | b1 | b2 | b3 | c3 | z

type Line =
  | place(Target, clock.Minute)
  | shift(Target, i8)
  | clear(Target)
  | drop(Target)
  | restore(Target)
  | hint(Target)
  | word(commands.Word)
  | noise(Text)

test "whatever is played, the reply fits in 80 columns" (lines: [Line; 8]) {
  var game = Game(3)
  for line in lines {
    reply = game.reply(match line {
      :place(target, minute) => "{target.name} {clock.format(minute)}"
      :shift(target, minutes) => "{target.name} {if minutes < 0 { "" } else { "+" }}{minutes}"
      :clear(target) => "clear {target.name}"
      :drop(target) => "drop {target.name}"
      :restore(target) => "restore {target.name}"
      :hint(target) => "hint {target.name}"
      :word(word) => "{word.name}"
      :noise(text) => text
    }) else return

    expect reply.all(row => row.char_count() <= 80)
  }
}

// Mostly moves that help, so that nights are won with and without drops.
fn random_line(game: Game, edit rng: random.Rng) -> Text {
  order = rng.below(game.board.puzzle.night.dishes.size)
  name = night.letter(order)
  match rng.below(16) {
    0 | 1 => "drop {name}"
    2 | 3 => "restore {name}"
    4 => "night {rng.between(1, 4)}"
    5 | 6 => "undo"
    7 => "clear {name}"
    8 => "{name} +{rng.between(1, 9)}"
    else => {
      whole = game.board.whole
      whole.night.jobs_of(order)
        .map(job => {
          "{whole.night.jobs[job].label} {clock.format(whole.answer[job] else panic("the answer has a gap"))}"
        })
        .join(" ")
    }
  }
}

test "in a long game, each night keeps its board and its best stars, and what's saved reads back" {
  set_time_limit(120s)
  var rng = random.new(each(0..4)), game = Game(3)
  var best = Map<Int, Int>(), boards = Map<Int, Board>(), wins = Set<Int>()
  for turn in 0..400 {
    line = random_line(game, edit rng)
    left = game.board.puzzle.number
    reply = say(edit game, line)
    number = game.board.puzzle.number
    if number != left and boards.get(number) is some(board) { expect game.board == board }
    boards[number] = game.board

    if model.works(game.board.puzzle.night, game.board.plan) {
      stars = 3 - say(edit game, "show").count("(dropped)")
      if reply.contains(chart.legend) { expect reply.ends_with("\nStars: {stars} of 3.") }
      best[number] = max(best.get(number) else 0, stars)
      wins.add(stars)
    } else {
      expect not reply.contains("Stars")
    }

    for listed in 1..=4 {
      expect listed_night(edit game, listed).count("*") == (best.get(listed) else 0)
    }

    saved = progress.decode(game.progress.encode()) else panic("a saved game was refused")
    expect Game(saved.night, saved) == Game { ..game, past: [] }
    if turn % 50 == 49 { game = Game(saved.night, saved) }
  }

  expect wins.size == 3  // Each number of stars has to come up.
}
