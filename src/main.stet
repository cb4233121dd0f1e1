// carousel [PUZZLE]
//
// Plays the game a line at a time, until the player quits or the input ends.
import cli
import io
import ./game { Game }
import ./levels { Level }

// The Carousel Breakout: arrange the horses so that they escape in the order that they wish.
data Options {
  puzzle: Level = 1,  // the puzzle to start with, from 1 to 10
}

Options is cli.Cli { puzzle as "PUZZLE" }

// A blank line ends each answer.
fn show(lines: [Text]) { Console.print("{lines.join("\n")}\n") }

fn main() -> u8 {
  options = cli.read<Options>("carousel") catch e { return cli.report(e) }
  var game = Game.new(options.puzzle), input = io.stdin()
  show(game.greeting())
  while not game.is_over {
    line = input.read_line() catch e { return io.report(1, "carousel: {e}") }
    show(game.respond((line else break).utf8_lossy()))
  }

  0
}
