// A game takes a line and returns its reply.
import ./clock { Minute }
import ./commands { Command, Move }
import ./night { Orders, Plan }
import ./progress { Progress }
import ./puzzles { Puzzle }
import ./rules
import ./screens { Lines, good_news, paragraph, stack }

// `puzzle` is what's left of `whole` after the drops, and the plan has times for just its jobs.
type Board { whole: Frozen<Puzzle>, puzzle: Frozen<Puzzle>, plan: Plan }

pub type Game { board: Board, past: List<Board> = [], pub readonly progress: Progress }
  // What there is to save is never behind the board.
  claim @progress.is_at(@board.puzzle.number, @board.puzzle.night, @board.plan)

// Sets out a night as it was left.
fn Board.new(number: puzzles.Number, progress: Progress) -> Board {
  whole = Frozen.of(Puzzle(number))
  attempt = progress.attempts.get(number)
    else return Board { whole, puzzle: whole, plan: whole.night.blank_plan() }
  Board { whole, puzzle: Frozen.of(whole.without(attempt.dropped)), plan: attempt.plan }
}

fn Board.with_drops(self, dropped: Orders) -> Board {
  puzzle = Frozen.of(@whole.without(dropped))
  Board { whole: @whole, puzzle, plan: puzzle.night.carry_over(@puzzle.night, @plan) }
}

// It's empty for a dropped order.
fn Board.times_of(self, order: Size) -> List<Minute?> {
  @puzzle.night.jobs_of(order).map(job => @plan[job])
}

spec fn Board.is_won(self) -> Bool { rules.works(@puzzle.night, @plan) }

fn Board.order_list(self) -> Lines { screens.order_list(@puzzle, @plan) }

fn Board.chart_and_verdict(self) -> Lines { screens.chart_and_verdict(@puzzle.night, @plan) }

fn Board.show(self) -> Lines { stack([@order_list(), @chart_and_verdict()]) }

pub fn Game.new(number: puzzles.Number, take progress: Progress = Progress {}) -> Game {
  claim result.progress.follows(old progress, result.board.puzzle.night, result.board.plan)

  board = Board(number, progress)
  progress.record(board.puzzle.number, board.puzzle.night, board.plan)
  Game { board, progress }
}

pub fn Game.introduction(self) -> Lines {
  if @progress.attempts.has(@board.puzzle.number) { return @board.show() }

  example = "A1 {clock.format(@board.puzzle.night.arrival)}"
  stack([@board.order_list(), ["Type a job and its start time, as in {example}."]])
}

// Shows the cards of the orders that have changed, and then the night.
fn Game.changes_since(self, before: Board) -> Lines {
  night = @board.puzzle.night
  if before.puzzle.number != @board.puzzle.number { return @board.show() }

  orders = night.orders().filter(order => before.times_of(order) != @board.times_of(order))
  stack([screens.cards_of(night, @board.plan, orders), @board.chart_and_verdict()])
}

// Every change of the board comes through here. It returns the board that was there.
fn Game.set_board(edit self, take board: Board) -> Board {
  @progress.record(board.puzzle.number, board.puzzle.night, board.plan)
  replace(edit @board, board)
}

fn Game.advance(edit self, take board: Board) {
  claim @progress.follows(old @progress, @board.puzzle.night, @board.plan)

  if board == @board { return }
  before = @set_board(board)
  @past.push(before)
}

fn Game.play(edit self, moves: [Move]) -> Lines {
  before = copy @board
  @advance(Board { ..before, plan: commands.after(before.puzzle.night, before.plan, moves) })
  @changes_since(before)
}

fn Game.set_drops(edit self, dropped: Orders) -> Lines {
  before = copy @board
  @advance(before.with_drops(dropped))
  @changes_since(before)
}

fn Game.undo(edit self) -> Lines {
  board = @past.pop() else return ["There's nothing to undo."]
  undone = @set_board(board)
  @changes_since(undone)
}

fn Game.go_to(edit self, number: puzzles.Number) -> Lines {
  @advance(Board(number, @progress))
  @introduction()
}

fn Game.obey(edit self, command: Command) -> Lines? {
  claim (commands.refuse called) == fails
  claim if fails or command is :hint_about(_) | :simple(:hint) { identical(self, old self) }
  claim @progress.follows(old @progress, @board.puzzle.night, @board.plan)

  match command {
    :moves(moves) => @play(moves)
    :set_drops(dropped) => @set_drops(dropped)
    :go_to(number) => @go_to(number)
    :hint_about(job) => screens.hint_about(@board.puzzle.night, @board.plan, job)
    :simple(:show) => @board.show()
    :simple(:chart) => @board.chart_and_verdict()
    :simple(:undo) => @undo()
    :simple(:hint) => screens.hint(@board.puzzle.night, @board.plan)
    :simple(:answer) => screens.answer(@board.puzzle)
    :simple(:nights) => screens.nights(@progress)
    :simple(:next) => {
      @go_to(@board.puzzle.number.checked_add(1) else commands.refuse("That was the last night."))
    }
    :simple(:help) => screens.help.lines().map(line => "{line}")
    :simple(:quit) => none
  }
}

// Returns none when the player quits.
pub fn Game.reply(edit self, line: Str) -> Lines? {
  // Whatever is typed, there's no news of a win unless the times now on the board work.
  claim if screens.victory called or screens.no_hint_needed called { @board.is_won() }

  // Moves or drops that leave a working schedule get the news, and so does a look at the chart.
  claim if last commands.parse returned :moves(_) | :set_drops(_) | :simple(:show | :chart) {
    if commands.refuse never called and @board.is_won() {
      result is some(lines) and lines.has(good_news)
    }
  }

  // A night's stars are the most that a working schedule on its board has earned, and a line leaves
  // every other night's times, drops and stars alone.
  claim @progress.follows(old @progress, @board.puzzle.night, @board.plan)

  // Whatever is typed, no night loses a star.
  claim every number: puzzles.Number {
    @progress.stars_of(number) >= (old @progress).stars_of(number)
  }

  // Asking for a hint changes nothing: no time, drop or star, and nothing that undo takes back.
  claim if last commands.parse returned :hint_about(_) | :simple(:hint) {
    identical(self, old self)
  }

  // A line with a mistake in it changes nothing.
  claim if commands.refuse called { identical(self, old self) }

  @obey(commands.parse(@board.puzzle.night, line)) catch refusal { paragraph(refusal.reason) }
}
