test "talking and waiting turn the station, and nothing else does" {
  var game = Game()
  for line in ["", "help", "xyzzy", "say 1", "ask cheese", "wait for 9", "wait for 1"] {
    _ = game.play(line)
  }

  expect game == Game()

  for line in ["ask crew", "say 1", "dock", "hello", "wait"] { _ = game.play(line) }
  expect game.turns == 5 and game.station.light == :wary

  expect game.play("wait for log").starts_with("You drift for 4 turns.\n")
  expect game.station.light == :curious
}
