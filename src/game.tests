fn after(lines: [Str]) -> Game {
  var game = Game()
  for line in lines { _ = game.play(line) }
  game
}

// What the line prints, without the status line that follows it.
fn Game.reply_to(edit self, line: Str) -> Text { copy @play(line).cut_text("\n-- Light").0 }

test "talking and waiting turn the station, and nothing else does" {
  var game = Game()
  for line in [
    "", "help", "notes", "sky", "xyzzy", "say 1", "ask cheese", "wait for 9", "wait for 1",
  ] {
    _ = game.play(line)
  }

  expect game == Game()

  for line in ["ask crew", "say 1", "dock", "hello", "wait"] { _ = game.play(line) }
  expect game.turns == 5 and game.station.light == :wary

  expect game.play("wait for log").starts_with("You drift for 4 turns.\n")
  expect game.station.light == :curious
}

test "the notes say where each statement is, and which are awake" {
  var game = after(["wait for 3", "ask me"])
  expect game.reply_to("notes") == """
    Your notes. Those with a + are in a bank that's lit now.
       +  [1] Tamsin Oyelaran is seven years old. (NAMES)
          [2] The little one split her eyebrow on the galley hatch. (HOME)
       +  [3] The debris storm was thirty-one years ago. (LOG)
       +  [4] Tamsin Oyelaran would be thirty-eight by now. (NAMES, from 1 + 3)

    """
}

test "why gives a conclusion's premises, even while they're dark" {
  var game = after(["wait for 3", "ask me", "wait for 6"])
  expect game.reply_to("why 4") == """
          [1] Tamsin Oyelaran is seven years old. (remembered)
          [3] The debris storm was thirty-one years ago. (remembered)
      so  [4] Tamsin Oyelaran would be thirty-eight by now. (concluded)

    """
  expect game.reply_to("why 1").starts_with("That's no conclusion.")
}

test "the chart fills in as the lights are seen" {
  var game = after(["wait"])
  expect game.reply_to("sky").lines()[1..4]
    == ["    1  courteous  *EYES* PROCEDURE HOME", "  > 2  curious    *LOG* EYES HOME", "    3  ?"]

  _ = game.play("wait for 1")
  expect not game.reply_to("sky").contains("?")
}
