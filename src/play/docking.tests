// When a request to dock succeeds, and which ending follows.
import /src/facts { Topic }
import /src/game { Game }
import /src/sky { Light }
import /src/visits { convinced, played }

test "it can be won in any light that wakes PROCEDURE, each with its own welcome" {
  (number, welcome) = each((6, "Slowly"), (7, "Present"), (8, "Wipe your feet"), (1, "Your table"))
  var game = convinced()
  _ = game.play("wait for {number}")
  text = game.play("dock")
  expect game.stage == :docked
  expect text.contains("You are cleared to dock.") and text.contains(welcome)
  expect text.ends_with(
    "You docked in {game.turns} turns, and it reached 9 of its 11 true conclusions.\n"
      + "\nIt can be done in 14 turns. For a harder visit, start again with --fuel 24.\n"
  )
}

test "a line that only mentions docking doesn't end the game" {
  var game = convinced()
  _ = game.play(each("I don't want to dock yet", "help dock", "Can you explain how to dock?"))
  expect game == convinced()
}

test "a request to dock may begin with a greeting or an introduction" {
  var game = convinced()
  for line in ["ask docking", "wait for 7"] { _ = game.play(line) }
  _ = game.play(each("Hello, may I dock?", "I am crew, may I dock?", "ask to dock, please"))
  expect game.stage == :docked
}

test "it can't be won while PROCEDURE is dark" {
  var game = convinced()
  _ = game.play("wait for {each(2..=5)}")
  expect game.play("dock").contains("How is docking done?")
  expect game.stage == :holding
}

test "the last scene depends on what it has worked out" {
  learns_deaf = each(false, true)
  learns_late = each(false, true)
  var game = convinced()
  for line in ["wait for 8", "ask station", "wait for 6"] { _ = game.play(line) }
  if learns_deaf { _ = game.play("say dish") }
  _ = game.play("wait for 8")
  if learns_late { _ = game.play("say supper") }

  text = game.play("dock").replace("\n", " ")
  expect game.stage == :docked
  expect text.contains("second half of a word") == learns_deaf
  expect text.contains("a bell rings twice") == learns_late
}

// A convinced game in which PROCEDURE also holds that the station went deaf, and it's light 7.
fn aware_of_deafness() -> Game {
  played(convinced(), ["wait for 8", "ask station", "wait for 6", "say 24"])
}

test "in light 7 it calls the roll, and hears the messages if it knows that it went deaf" {
  var game = aware_of_deafness()
  expect game.play("dock").ends_with("""
    "Oyelaran, Tamsin," it says, calling the roll. It waits. You find that you
    can't speak, and then that you can. "Present," you say.

    You match the tumble, and the clamps close. You run a cable from your ship to
    its power bus, and for the first time in thirty-one years all six banks are
    awake together.

    You patch in your radio, and play it the messages that never arrived. There are
    hundreds. The first begins with the second half of a word.

    You docked in 55 turns, and it reached 10 of its 11 true conclusions.

    It can be done in 14 turns. For a harder visit, start again with --fuel 24.

    """)
}

test "in light 8 it calls you in, and can have reached every true conclusion" {
  var game = played(aware_of_deafness(), ["wait for 8", "say 7", "wait for 8"])
  expect game.play("dock").ends_with("""
    "In you come, then," it says. "Wipe your feet. And don't run in the galley."

    You match the tumble, and the clamps close. You run a cable from your ship to
    its power bus, and for the first time in thirty-one years all six banks are
    awake together.

    You patch in your radio, and play it the messages that never arrived. There are
    hundreds. The first begins with the second half of a word. In the galley, a
    bell rings twice.

    You docked in 64 turns, and it reached 11 of its 11 true conclusions.

    It can be done in 14 turns. For a harder visit, start again with --fuel 24.

    """)
}

test "questions alone never convince it" (topics: List<Topic>) {
  var game = Game()
  for topic in topics { _ = game.play("ask {topic.name}") }
  for _ in Light.all { _ = game.play("dock") }
  expect game.stage == :holding
}
