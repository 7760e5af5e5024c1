// Which lines turn the station, and how far. The tests on other subjects are in play/.
import ./visits { after, expect_refusal, played, reply_to, taken_back }

test "talking and waiting turn the station, and nothing else does" {
  var game = Game()
  for line in [
    "", "help", "notes", "sky", "hint", "xyzzy", "say 1", "ask cheese", "wait for 9", "wait for 1",
  ] {
    _ = game.play(line)
  }

  expect game == Game()

  for line in ["ask crew", "say 1", "dock", "hello", "wait"] { _ = game.play(line) }
  expect game.turns == 5 and game.station.light == :wary

  expect game.play("wait for log").starts_with("You drift for 4 turns.\n")
  expect game.station.light == :curious
}

test "the status line shows each light of the tumble, and then starts again" {
  var game = Game()
  for status in [
    "1 of 8, courteous: *EYES* PROCEDURE HOME",
    "2 of 8, curious: *LOG* EYES HOME",
    "3 of 8, fond: *NAMES* LOG HOME",
    "4 of 8, mourning: *GRIEF* NAMES LOG",
    "5 of 8, haunted: *EYES* GRIEF LOG",
    "6 of 8, wary: *PROCEDURE* EYES GRIEF",
    "7 of 8, solemn: *NAMES* PROCEDURE GRIEF",
    "8 of 8, motherly: *HOME* NAMES PROCEDURE",
    "1 of 8, courteous: *EYES* PROCEDURE HOME",
  ] {
    expect game.play("") == "\n-- Light {status} --\n"
    _ = game.play("wait")
  }
}

test "the chart fills in as the lights are seen" {
  var game = after(["wait"])
  expect reply_to(edit game, "sky").lines()[1..4]
    == ["    1  courteous  *EYES* PROCEDURE HOME", "  > 2  curious    *LOG* EYES HOME", "    3  ?"]

  _ = game.play("wait for 1")
  expect not reply_to(edit game, "sky").contains("?")
}

const how_to_wait = "To wait one turn, type \"wait\". To wait for a light, type \"wait for 7\".\n"

test "a wait with just a number burns no fuel, and says what to type" {
  var game = played(Game.on_fuel(20), ["wait"])
  for line in ["wait 1", "W 7", "wait 12"] { expect_refusal(edit game, line, how_to_wait) }
  expect game.play("wait").ends_with("Fuel 18, 6 to spare --\n")
}

test "other waits drift, and undo passes over one with just a number" {
  var game = after(["wait light 4", "wait until 5", "wait grief"])
  expect game.turns == 3 + 1 + 7
  expect_refusal(edit game, "wait 4", how_to_wait)
  expect reply_to(edit game, "undo") == taken_back and game.station.light == :haunted
}

test "no number is guessed at when it's all that follows a wait" (number: u64, zeros: u8) {
  var game = after(["ask crew"])
  for digits in [
    "{number}",
    "{number % 10}",
    "{"0".repeat(zeros)}{number}",
    "{number}".repeat(30),
  ] {
    for (opening, closing) in [("wait ", ""), ("w ", ""), ("  WAIT, [", "]."), ("W…", "?")] {
      expect_refusal(edit game, opening + digits + closing, how_to_wait)
    }
  }
}

test "a wait goes to any light that's named by more than a number" {
  light = each(Light.all)
  number = light.number()
  for rest in ["for {number}", "until {number}", "light {number}", "{number} light", light.name] {
    for verb in ["wait", "w"] { expect after(["{verb} {rest}"]).station.light == light }
  }
}
