import cli
import io
import ./fuel { Fuel }
import ./game { Game }

// Talk a tumbling space station into letting you dock. In the game, type "help".
data Options {
  fuel: Text?,  // play with fuel for N turns, from 14 to 99, and lose once it's too little to dock
}

Options is cli.Cli { fuel as "--fuel N" }

fn main() -> u8 {
  var visit = chosen_game() catch e { return cli.report(e) }
  var input = io.stdin()
  show(visit.opening())
  while visit.stage == :holding {
    line = input.read_line() catch e { return io.report(1, "station: {e}") }
    show(visit.play(if line is some(typed) { typed.utf8_lossy() } else { "quit" }))
  }

  0
}

fn chosen_game() -> Game {
  typed = cli.read<Options>("station").fuel else return Game()

  // cli could read the number, but wouldn't give the range for one that's too large for an Int.
  if typed.to_int() is some(number) and Fuel.of(number) is some(amount) {
    return Game.on_fuel(amount)
  }

  fail cli.invalid("station", "--fuel has to be a whole number from 14 to 99")
}

fn show(text: Str) {
  for line in text.lines() { Console.print(line) }
}
