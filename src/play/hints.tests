// A player who types what the hints say always docks.
import random
import /src/facts { Fact }
import /src/fuel { Fuel }
import /src/game { Game }
import /src/sky { Light }
import /src/visits { convinced, hinted_lines, played, recognized, reply_to, wander, wander_on_fuel }

// Types just what the hints say. Returns how many it took to dock.
fn Game.follow_hints(edit self) -> Int {
  var hints = 0
  while @stage == :holding {
    hints += 1
    expect hints <= 40
    for line in hinted_lines(edit self) { _ = @play(line) }
  }

  expect @stage == :docked
  hints
}

test "the hints win a new game" {
  var game = Game()
  expect game.follow_hints() <= 25
}

test "a new game gets these ten hints, which take 46 turns" {
  var game = Game()
  hints: List<List<Text>> = [
    ["wait for 3", "ask me"],
    ["wait for 1", "say 4"],
    ["wait for 3", "ask crew"],
    ["wait for 1", "say 7"],
    ["wait for 1", "say 11"],
    ["wait for 1", "say 14"],
    ["wait for 1", "say 15"],
    ["say 14"],
    ["wait for 4", "say 20"],
    ["wait for 6", "dock"],
  ]

  for lines in hints {
    for at, line in lines {
      expect hinted_lines(edit game) == lines[at..]
      _ = game.play(line)
    }
  }

  expect game.stage == :docked and game.turns == 46
}

test "after a hint's wait, the next hint is the rest of it" {
  var game = recognized()
  expect reply_to(edit game, "hint") == "Try \"wait for 3\", and then \"ask crew\".\n"
  _ = game.play("wait for 3")
  expect reply_to(edit game, "hint") == "Try \"ask crew\".\n"
  expect reply_to(edit game, "ask crew").contains("[7] Six people live aboard me. (NAMES)")
}

test "the hints win after all three fears have been stirred up" {
  var game = convinced()
  for line in ["wait for 3", "say nearly forty", "ask station", "wait for 1"] {
    _ = game.play(line)
  }

  for said in ["seven years", "nearly forty", "04:10", "04:12", "nobody called", "whole crew"] {
    for _ in Light.all { _ = game.play("say {said}") }
  }

  expect Fact.all
    .filter(fact => fact.is_fear())
    .all(fear => game.notebook.number_of(fear) is not none)
  _ = game.follow_hints()
}

test "whatever has been said, the hints still win" (seed: u64, length: u8) {
  set_time_limit(120s)
  var game = wander(seed, length), proved_player = copy game
  _ = game.follow_hints()

  // Typing the hints makes the very moves that are proved to win.
  proved_player.win_by_hints()
  expect game == proved_player
}

// Asks for a hint before every line, and types just the first thing that it says.
fn Game.expect_win_line_by_line(edit self) {
  var lines = hinted_lines(edit self)
  for _ in 0..80 {
    _ = @play(lines[0])
    if @stage != :holding { break }

    next = hinted_lines(edit self)
    if lines is [_, rest] { expect next == [rest] }
    lines = next
  }

  expect @stage == :docked
}

test "whatever has been said, a hint's wait leads to the rest of it, and so to the berth" (
  seed: u64,
  length: u8,
) {
  set_time_limit(120s)
  start = wander(seed, length)
  for light in Light.all {
    var game = played(start, ["wait for {light.number()}"])
    game.expect_win_line_by_line()
  }
}

test "on fuel too, a hint's wait leads to the rest of it, and so to the berth" (
  seed: u64,
  fuel: Fuel,
) {
  set_time_limit(120s)
  var rng = random.new(seed)
  length = rng.below(20)
  var game = wander_on_fuel(edit rng, length, fuel)
  game.expect_win_line_by_line()
}
