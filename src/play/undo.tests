// What undo takes back, and when it's refused.
import random
import /src/fuel { Fuel }
import /src/game { Game }
import /src/visits {
  after, aimless_line, best_play, closing_of, expect_refusal, played, reply_to, taken_back,
}

const too_late = "You can't take that back: the station drew a conclusion from it.\n"

fn Game.expect_no_undo(edit self) {
  expect_refusal(edit self, "undo", "There's nothing that you can take back.\n")
}

test "undo is refused until a line has taken a turn" {
  var game = each(Game(), Game.on_fuel(24))
  game.expect_no_undo()
  _ = game.play("notes")
  game.expect_no_undo()
}

test "undo takes back a question's notes, and frees their numbers" {
  var game = after(["ask crew"])
  expect game.play("undo") == "{taken_back}\n-- Light 1 of 8, courteous: *EYES* PROCEDURE HOME --\n"
  expect game == Game()
  expect reply_to(edit game, "say 1").starts_with("That isn't in your notes.")
  expect reply_to(edit game, "ask docking").contains("[1] Crew may dock")
}

test "undo takes back the whole of a long wait, with its fuel and the lights that it showed" {
  var game = played(Game.on_fuel(24), ["ask crew"])
  expect game.play("wait for 7").ends_with("Fuel 18, 2 to spare --\n")
  expect game.play("undo")
    == "{taken_back}\n-- Light 2 of 8, curious: *LOG* EYES HOME -- Fuel 23, 10 to spare --\n"
  expect reply_to(edit game, "sky").count("?") == 6
}

test "undo goes back one step, and works again after another turn" {
  var game = after(["wait", "hello"])
  expect reply_to(edit game, "UNDO") == taken_back and game.turns == 1
  game.expect_no_undo()
  _ = game.play("ask me")
  expect reply_to(edit game, "undo") == taken_back and game.turns == 1
}

test "undo passes over lines that took no turn" {
  var game = played(Game.on_fuel(20), ["ask crew"])
  notes = game.play("notes")
  game = played(game, ["ask lifeboat", "notes", "wait for 3", "xyzzy", "say -1", ""])
  expect reply_to(edit game, "undo") == taken_back
  expect game.play("notes") == notes
}

test "undo leaves a conclusion from the line before" {
  var game = after(["ask crew", "wait for names", "say 1", "dock"])
  expect reply_to(edit game, "undo") == taken_back and game.station.light == :mourning
  expect reply_to(edit game, "notes")
    .ends_with("+  [5] The crew are missing. (NAMES, from 4 + 1)\n")
}

test "undo doesn't erase a conclusion, a second copy of one or a fear" {
  (line, stored) = each(
    ("say 1", "would be thirty-eight by now. (stored in GRIEF)"),
    ("ask storm", "I killed them. (stored in GRIEF)"),
  )

  var game = played(each(Game(), Game.on_fuel(24)), ["wait for 3"])
  expect game.play("ask me").contains("would be thirty-eight by now. (stored in NAMES)")
  expect_refusal(edit game, "undo", too_late)
  expect game.play(line).contains(stored)
  expect_refusal(edit game, "undo", too_late)
}

test "undo gives a conclusion as its reason just while that line is the last to take a turn" {
  var game = played(Game.on_fuel(24), ["wait for 4", "ask storm"])
  expect_refusal(edit game, "undo", too_late)
  _ = game.play("why 5")
  expect_refusal(edit game, "undo", too_late)
  _ = game.play("wait")
  expect reply_to(edit game, "undo") == taken_back
  game.expect_no_undo()
}

test "an undo that works counts as a hint, and a hint typed since the line stays counted" {
  var game = played(Game.on_fuel(16), ["wait for 3", "ask me", "wait", "hint", "undo", "undo"])
  game = played(game, best_play[2..best_play.size - 1])
  expect game.play("dock").ends_with("""
    You docked in 14 turns, and it reached 9 of its 11 true conclusions.

    Fuel left: 2. Hints taken: 2.

    """)
}

test "undo doesn't bring back a game that has ended" {
  var game =
    each(played(Game.on_fuel(14), ["wait for 5"]), after(best_play), after(["wait", "quit"]))
  expect game.stage != :holding
  game.expect_no_undo()
}

const free_lines = [
  "hint",
  "notes",
  "sky",
  "why 2",
  "xyzzy",
  "undo é",
  "",
  "wait 1",
  "hi, can you let me dock?",
  "say lifeboat launch",
]

// The plain game is never given an undo or a line that's taken back, and whether a line can be
// taken back is read from the screen.
test "a game with undos reads just like one without the lines that they took back" (
  seed: u64,
  fuel: Fuel?,
) {
  set_time_limit(120s)
  var game = fuel.map(amount => Game.on_fuel(amount)) else Game()
  var plain = copy game, without_last: Game? = none, has_stored = false
  var hints = 0, rng = random.new(seed)
  for _ in 0..40 {
    line = match rng.below(8) {
      0 | 1 => "undo"
      2 => copy free_lines[rng.below(free_lines.size)]
      3 => copy ["hello", "dock", "wait for {1 + rng.below(8)}"][rng.below(3)]
      else => aimless_line(edit rng, plain)
    }

    if line != "undo" {
      before = copy plain
      text = plain.play(line)
      expect game.play(line) == text
      if line == "hint" { hints += 1 }
      if not text.ends_with(closing_of(before)) {
        has_stored = text.contains("(stored in ")
        without_last = if has_stored { none } else { before }
      }
    } else if without_last.take() is some(kept) {
      plain = kept
      hints += 1
      expect game.play(line) == taken_back + closing_of(plain)
    } else if has_stored {
      expect_refusal(edit game, "undo", too_late)
    } else {
      game.expect_no_undo()
    }

    expect game.hints_taken == if fuel is none { 0 } else { hints }
    if game.stage != :holding { return }
  }
}
