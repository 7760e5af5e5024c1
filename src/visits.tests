// Games for the tests of several modules to start from.
import random
import ./facts { Topic }
import ./game { Game }
import ./position { Position }
import ./reason { Prompt }

// The owner's way to dock in 14 turns.
pub const best_play = [
  "wait for 3", "ask me", "ask crew", "ask lifeboat", "say 5", "ask docking", "say 8", "say 4",
  "ask storm", "say 16", "say 12", "say 20", "dock",
]

// Most of these repeat notes, since those are what change the station.
pub fn aimless_line(edit rng: random.Rng, game: Game) -> Text {
  match rng.below(6) {
    0 => "ask {Topic.all[rng.below(Topic.all.size)].name}"
    1 => "wait"
    else => "say {1 + rng.below(game.notebook.notes.size + 1)}"
  }
}

// A long, aimless visit.
pub fn wander(seed: u64, length: u8) -> Game {
  var game = Game(), rng = random.new(seed)
  for _ in 0..length { _ = game.play(aimless_line(edit rng, game)) }
  game
}

pub fn played(take game: Game, lines: [Str]) -> Game {
  for line in lines { _ = game.play(line) }
  game
}

pub fn position_of(game: Game) -> Position { Position(game.station, game.notebook) }

// All that can be said to the station, in the order that a hint on fuel prefers.
pub fn things_to_say(game: Game) -> List<(Text, Prompt)> {
  var lines: List<(Text, Prompt)> = [
    ("dock", :dock),
    ("ask me", :ask(:pilot)),
    ("ask crew", :ask(:crew)),
    ("ask docking", :ask(:docking)),
    ("ask lifeboat", :ask(:lifeboat)),
    ("ask storm", :ask(:storm)),
    ("ask station", :ask(:station)),
  ]

  for at, note in game.notebook.notes { lines.push(("say {at + 1}", :repeat(note.fact))) }
  lines
}
