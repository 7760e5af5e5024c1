// When a request to dock succeeds, and which ending follows.
import /src/facts { Topic }
import /src/game { Game }
import /src/sky { Light }
import /src/visits { convinced }

test "it can be won in any light that wakes PROCEDURE, each with its own welcome" {
  (number, welcome) = each((6, "Slowly"), (7, "Present"), (8, "Wipe your feet"), (1, "Your table"))
  var game = convinced()
  _ = game.play("wait for {number}")
  text = game.play("dock")
  expect game.stage == :docked
  expect text.contains("You are cleared to dock.") and text.contains(welcome)
  expect text.ends_with(
    "You docked in {game.turns} turns, and it reached 9 of its 11 true conclusions.\n"
      + "\nIt can be done in 14 turns. For a harder visit, start again with --fuel 24.\n"
  )
}

test "a line that only mentions docking doesn't end the game" {
  var game = convinced()
  _ = game.play(each("I don't want to dock yet", "help dock", "Can you explain how to dock?"))
  expect game == convinced()
}

test "a request to dock may begin with a greeting or an introduction" {
  var game = convinced()
  for line in ["ask docking", "wait for 7"] { _ = game.play(line) }
  _ = game.play(each("Hello, may I dock?", "I am crew, may I dock?", "ask to dock, please"))
  expect game.stage == :docked
}

test "it can't be won while PROCEDURE is dark" {
  var game = convinced()
  _ = game.play("wait for {each(2..=5)}")
  expect game.play("dock").contains("How is docking done?")
  expect game.stage == :holding
}

test "the last scene depends on what it has worked out" {
  learns_deaf = each(false, true)
  learns_late = each(false, true)
  var game = convinced()
  for line in ["wait for 8", "ask station", "wait for 6"] { _ = game.play(line) }
  if learns_deaf { _ = game.play("say dish") }
  _ = game.play("wait for 8")
  if learns_late { _ = game.play("say supper") }

  text = game.play("dock").replace("\n", " ")
  expect game.stage == :docked
  expect text.contains("second half of a word") == learns_deaf
  expect text.contains("a bell rings twice") == learns_late
}

test "questions alone never convince it" (topics: List<Topic>) {
  var game = Game()
  for topic in topics { _ = game.play("ask {topic.name}") }
  for _ in Light.all { _ = game.play("dock") }
  expect game.stage == :holding
}
