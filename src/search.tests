import ./game { Game }
import ./visits { best_play, played, position_of, things_to_say, wander }

fn needed(game: Game) -> Int { turns_needed(position_of(game)) }

test "a new game needs 14 turns, and each turn of the best play leaves one fewer" {
  var game = Game()
  for line in best_play {
    expect needed(game) == 14 - game.turns
    _ = game.play(line)
  }

  expect game.stage == :docked and game.turns == 14
}

test "a missed light or a fear costs turns" {
  expect needed(played(Game(), ["wait for 4"])) == 12
  expect needed(played(Game(), ["wait for 3", "ask me", "ask storm"])) == 12
  expect needed(played(Game(), ["wait for 3", "ask me", "wait for 1"])) == 14
}

// Only the true count has this property in every game. The moves here are made in the real game.
test "the turns needed are one more than the best move leaves" (seed: u64, length: u8) {
  set_time_limit(120s)
  start = wander(seed, length)
  lines = things_to_say(start).map(((line, _)) => line) + ["wait"]
  left = lines.map(line => {
    game = played(start, [line])
    if game.stage == :docked { 0 } else { needed(game) }
  })

  expect left.min() == needed(start) - 1
}
