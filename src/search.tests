import ./game { Game }
import ./visits { best_play, played, position_of, things_to_say, wander }

fn way_from(game: Game) -> Way { shortest_way(game.station, game.notebook) }

fn needed(game: Game) -> Int {
  if game.stage == :docked { 0 } else { way_from(game).turns }
}

test "a new game needs 14 turns, and each turn of the best play leaves one fewer" {
  var game = Game()
  for line in best_play {
    expect needed(game) == 14 - game.turns
    _ = game.play(line)
  }

  expect game.stage == :docked and game.turns == 14
}

test "a missed light or a fear costs turns" {
  expect needed(played(Game(), ["wait for 4"])) == 12
  expect needed(played(Game(), ["wait for 3", "ask me", "ask storm"])) == 12
  expect needed(played(Game(), ["wait for 3", "ask me", "wait for 1"])) == 14
}

// Without eased goals, the search looks at 800,000 positions here.
test "it soon sees that four conclusions can't be stored in three turns" {
  game = played(Game(), [
    "ask station", "wait for 6", "ask crew", "wait for 1", "ask crew", "wait for 8", "say 3",
    "wait for 3", "ask me", "say 2", "wait for 2", "say 9", "wait for 5", "say 1", "say 9",
    "wait for 2", "ask me", "wait for 6", "say 8", "ask docking", "say 4", "wait", "say 19",
    "wait for 7",
  ])

  var search = Search {}
  expect search.nearest_goal(position_of(game)).turns == 8
  expect search.dead_ends.size < 1000
}

// Only the true count has this property in every game. The moves here are made in the real game.
test "the turns needed are one more than the best move leaves" (seed: u64, length: u8) {
  set_time_limit(120s)
  start = wander(seed, length)
  lines = things_to_say(start).map(((line, _)) => line) + ["wait"]
  expect lines.map(line => needed(played(start, [line]))).min() == needed(start) - 1
}

test "a way waits as long as it can" {
  expect way_from(Game()).first_move == Move { light: :fond, prompt: :ask(:pilot) }
  expect way_from(played(Game(), ["wait for 3", "ask me", "wait for 1", "say 4"])).first_move
    == Move { light: :wary, prompt: :ask(:crew) }
}

// The hint on fuel: the longest wait that keeps to a shortest way, and then the first line that
// does. This finds it by trying each wait and each line in the real game.
fn preferred_move(start: Game) -> Move? {
  turns = needed(start)
  for waits, light in reverse start.station.light.onward() {
    waited = played(start, ["wait for {light.number()}"])
    if waits + needed(waited) > turns { continue }

    for (line, prompt) in things_to_say(waited) {
      if waits + 1 + needed(played(waited, [line])) == turns { return Move { light, prompt } }
    }
  }

  none
}

test "a way begins with the longest wait, and then the first line that fits" (
  seed: u64,
  length: u8,
) {
  set_time_limit(120s)
  game = wander(seed, length)
  expect way_from(game).first_move == preferred_move(game)
}
