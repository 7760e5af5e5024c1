// What a line does to the game when it opens with a greeting, nearly repeats a note, or isn't
// understood.
import /src/game { Game }
import /src/narration
import /src/visits { after, best_play, expect_refusal, played, recognized, reply_to, taken_back }

test "a question, a note or a request after a greeting is read as if it were alone" {
  var game = Game(), plain = Game()
  for (line, meaning) in [
    ("Hello, where is everyone?", "ask crew"),
    ("hi there, say 1", "say 1"),
    ("Hello, station", "hello"),
    ("hello, I am Tamsin", "hello"),
    ("hi quit", "hello"),
    ("Hail Kittiwake, every cabin is cold and empty", "say 1"),
    ("Hello, may I dock?", "dock"),
    ("Hello there, may I dock?", "dock"),
    ("Hello there, I don't want to dock", "I don't want to dock"),
  ] {
    expect game.play(line) == plain.play(meaning)
  }
}

const how_to_dock =
  "To ask for the berth, type \"dock\". To hear the rules, type \"ask docking\".\n"

test "a greeting before an unclear request doesn't lose a game that dock would win" {
  var game = played(Game.on_fuel(14), best_play[..best_play.size - 1])
  expect_refusal(edit game, "Hello Kittiwake Station, may I dock?", how_to_dock)
  expect_refusal(edit game, "Hello, can you let me dock?", how_to_dock)
  expect game.play("dock").ends_with("Fuel left: 0. Hints taken: 0.\n")
}

test "other greetings take their turns, and undo passes over one that's refused" {
  var game = after(["hello, I am Tamsin", "hi, wait 1", "Hello, how do I dock?"])
  expect game == after(["hello", "hello", "ask docking"])
  expect_refusal(edit game, "Hi there, I'd love to dock", how_to_dock)
  expect reply_to(edit game, "undo") == taken_back and game.station.light == :fond
}

const not_quite = "That isn't quite what it said. If you mean this, use its number.\n"

test "a note isn't heard without its until" {
  var game = after(["ask lifeboat"])
  note = "      [2] The lifeboat won't launch until everyone is strapped in."
  expect_refusal(edit game, "say the lifeboat won't launch", "{not_quite}{note} (noted)\n")
  expect game.play("say the lifeboat is gone").contains("in lock four. (you said)")
  for line in ["say the lifeboat won't launch until everyone is strapped in", "say launch"] {
    expect game.play(line).contains("{note} (you said)")
  }
}

test "a note isn't heard without its if, even after a greeting" {
  var game = after(["ask lifeboat", "wait for 6", "ask docking"])
  note = "      [3] Crew may dock, if the berth is free and I am safe to be near. (noted)\n"
  for line in ["say crew may dock", "Hello, crew may dock"] {
    expect_refusal(edit game, line, not_quite + note)
  }

  expect game.play("Crew may dock if the berth is free and you are safe to be near")
    .starts_with("\"That bears on docking.")
}

test "a note with a never is heard only in full, and undo passes over the other tries" {
  var game = played(recognized(), ["wait for 1", "ask me", "wait"])
  note = "      [9] Tamsin never left home. She is only late. (noted)\n"
  for phrase in ["Tamsin is never home", "Tamsin is late? Never!", "Tamsin never left home"] {
    expect_refusal(edit game, "say {phrase}", not_quite + note)
  }

  expect reply_to(edit game, "undo") == taken_back and game.station.light == :curious
  expect reply_to(edit game, "say Tamsin never left home, she is only late")
    == "\"Yes, but I've used that clue. Have you got another?\"\n"
}

test "telling it that you called doesn't make it think that nobody did" {
  var game = after(["wait for 3", "ask crew", "ask station"])
  for line in ["wait for 6", "say six people", "wait for 6", "say missing"] { _ = game.play(line) }
  before = copy game
  expect reply_to(edit game, "I called you") == """
    That isn't quite what it said. If you mean this, use its number.
          [4] Nobody has ever called. (noted)

    """
  expect game == before
}

test "a condition of the docking rule isn't taken for the rule" {
  var game = after(["ask docking"])
  _ = game.play(each("the berth is free", "I am crew"))
  expect game.turns == 1
}

test "a line with too many notes, or an unknown topic or light, is told what's wrong" {
  var game = after(["ask lifeboat", "ask crew"])
  expect_refusal(
    edit game,
    "say lock four",
    """
      Which one? Use its number.
            [1] The lifeboat is gone from its cradle in lock four. (noted)
            [4] At 04:10 the crew ran into lock four. (noted)

      """,
  )

  ways_to_wait = "You can wait one turn, for a light from 1 to 8, or for a bank by its name.\n"
  for (line, reply) in [
    ("say 1 and 2", "It can hold only one statement of yours at a time.\n"),
    ("ask cheese", "You can ask about: me, crew, docking, lifeboat, storm, station.\n"),
    ("wait for 9", ways_to_wait),
    ("wait three", ways_to_wait),
  ] {
    expect_refusal(edit game, line, reply)
  }
}

test "a question mark with no words gets the help" {
  var game = Game()
  expect reply_to(edit game, each("help", "?", "?!")) == narration.help and game == Game()
}
