import cli
import io
import ./game { Game }
import ./puzzles
import ./screens

// A puzzle about fitting two bakers' jobs around rising dough and one oven.
data Options {
  night: puzzles.Number = 1,  // the night to start on
}

Options is cli.Cli { night as "NIGHT" }

// A blank line sets each reply apart from what's typed next.
fn print(lines: [Text]) { Console.print("{lines.join("\n")}\n") }

fn main() -> u8 {
  options = cli.read<Options>("warm-at-six") catch e { return cli.report(e) }
  var game = Game(options.night), input = io.stdin()
  print([screens.welcome])
  print(game.introduction())
  loop {
    next = input.read_line() catch e { return io.report(1, "warm-at-six: {e}") }
    line = next else return 0
    print(game.reply(line.utf8_lossy()) else return 0)
  }
}
