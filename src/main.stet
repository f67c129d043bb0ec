import cli
import io
import ./game { Game }
import ./progress { Progress }
import ./puzzles
import ./save_file { SaveFile }
import ./screens

// A puzzle about fitting two bakers' jobs around rising dough and one oven.
data Options {
  night: puzzles.Number?,  // the night to start on, in place of the saved one or night 1
  save: cli.File?,         // keep your times, drops and stars in this file
}

Options is cli.Cli { night as "NIGHT", save as "--save FILE" }

// A blank line sets each reply apart from what's typed next.
fn print(lines: [Text]) { Console.print("{lines.join("\n")}\n") }

// Saves first, so that a screen never shows what a kill could still lose.
fn show(lines: screens.Lines, game: Game, edit file: SaveFile?) {
  is_unsaved = if edit file is some(open) { not open.keep(game.progress) } else { false }
  print(screens.stack([lines, if is_unsaved { [screens.not_saved] } else { [] }]))
}

fn main() -> u8 {
  options = cli.read<Options>("warm-at-six") catch e { return cli.report(e) }
  var file: SaveFile? = none, saved = Progress {}
  if options.save is some(name) {
    has_starting_night = options.night is not none
    (opened, found) = save_file.open(name.path(), has_starting_night) catch refusal {
      io.print_error("{name.text()} {refusal.message}")
      return 1
    }

    file = opened
    saved = found
  }

  var game = Game(options.night else saved.night, saved), input = io.stdin()
  print([screens.welcome])
  show(game.introduction(), game, edit file)
  loop {
    next = input.read_line() catch e { return io.report(1, "warm-at-six: {e}") }
    line = next else return 0
    reply = game.reply(line.utf8_lossy()) else return 0
    show(reply, game, edit file)
  }
}
