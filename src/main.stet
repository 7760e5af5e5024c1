import cli
import io
import ./game { Game }

// Talk a tumbling space station into letting you dock. In the game, type "help".
data Options {}

Options is cli.Cli

fn main() -> u8 {
  _ = cli.read<Options>("station") catch e { return cli.report(e) }

  var visit = Game(), input = io.stdin()
  show(visit.opening())
  while visit.stage == :holding {
    line = input.read_line() catch e { return io.report(1, "station: {e}") }
    show(visit.play(if line is some(typed) { typed.utf8_lossy() } else { "quit" }))
  }

  0
}

fn show(text: Str) {
  for line in text.lines() { Console.print(line) }
}
