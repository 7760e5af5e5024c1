// Ways to play, and games to start from, for the tests of several modules.
import random
import ./facts { Topic }
import ./fuel { Fuel }
import ./game { Game }
import ./position { Position }
import ./reason { Prompt }

pub fn played(take game: Game, lines: [Str]) -> Game {
  for line in lines { _ = game.play(line) }
  game
}

pub fn after(lines: [Str]) -> Game { played(Game(), lines) }

// What the line prints, without the status line that follows it.
pub fn reply_to(edit game: Game, line: Str) -> Text {
  copy game.play(line).cut_text("\n-- Light").0
}

// What's printed after any reply: the status line, or the last words of a game that has ended.
pub fn closing_of(game: Game) -> Text { (copy game).play("") }

// Expects that the line gets this reply, and changes nothing.
pub fn expect_refusal(edit game: Game, line: Str, reply: Str) {
  before = copy game
  expect game.play(line) == reply + closing_of(before)
  expect game == before
}

pub const taken_back = "You take it back.\n"

// The lines that a hint says to type, in order.
pub fn lines_to_type(hint: Str) -> List<Text> {
  parts = hint.split('"').list()
  List.filled_by(parts.size / 2, at => copy parts[2 * at + 1])
}

pub fn hinted_lines(edit game: Game) -> List<Text> { lines_to_type(reply_to(edit game, "hint")) }

// A way to dock in 14 turns, which is the fewest that a new game allows.
pub const best_play = [
  "wait for 3", "ask me", "ask crew", "ask lifeboat", "say 5", "ask docking", "say 8", "say 4",
  "ask storm", "say 16", "say 12", "say 20", "dock",
]

// A game in which EYES holds that the pilot is Tamsin, as note 6, and it's light 2.
pub fn recognized() -> Game { after(["wait for 3", "ask me", "wait for 1", "say 4"]) }

// A game in which PROCEDURE holds all that docking needs, and it's light 7.
pub fn convinced() -> Game {
  var game = after(["ask me", "ask storm", "ask crew", "ask me"])
  for said in ["hatch", "six people", "crew missing", "thruster", "own crew", "made port"] {
    _ = game.play("wait for 6")
    _ = game.play("say {said}")
  }

  game
}

// Most of these repeat notes, since those are what change the station.
pub fn aimless_line(edit rng: random.Rng, game: Game) -> Text {
  match rng.below(6) {
    0 => "ask {Topic.all[rng.below(Topic.all.size)].name}"
    1 => "wait"
    else => "say {1 + rng.below(game.notebook.notes.size + 1)}"
  }
}

// A long, aimless visit.
pub fn wander(seed: u64, length: u8) -> Game {
  var game = Game(), rng = random.new(seed)
  for _ in 0..length { _ = game.play(aimless_line(edit rng, game)) }
  game
}

// The same on fuel, but without any line that would lose the game.
pub fn wander_on_fuel(edit rng: random.Rng, length: Int, fuel: Fuel) -> Game {
  var game = Game.on_fuel(fuel)
  for _ in 0..length {
    next = played(game, [aimless_line(edit rng, game)])
    if next.stage == :holding { game = next }
  }

  game
}

pub fn position_of(game: Game) -> Position { Position(game.station, game.notebook) }

// All that can be said to the station, in the order that a hint on fuel prefers.
pub fn things_to_say(game: Game) -> List<(Text, Prompt)> {
  var lines: List<(Text, Prompt)> = [
    ("dock", :dock),
    ("ask me", :ask(:pilot)),
    ("ask crew", :ask(:crew)),
    ("ask docking", :ask(:docking)),
    ("ask lifeboat", :ask(:lifeboat)),
    ("ask storm", :ask(:storm)),
    ("ask station", :ask(:station)),
  ]

  for at, note in game.notebook.notes { lines.push(("say {at + 1}", :repeat(note.fact))) }
  lines
}
