// The limits that README.md owns up to. If you lift one, take it out of there too.
import /src/visits { after, convinced, played, recognized, reply_to }

test "only some of a note's pronouns are ignored" {
  var game = after(["ask crew", "wait for 3", "say 1"])
  for pronoun in ["I", "me", "my", "you", "your", "it"] {
    expect played(game, ["say {pronoun} are missing"]) == played(game, ["say the crew are missing"])
  }

  expect reply_to(edit game, "say they are missing").starts_with("That isn't in your notes.")
}

test "a word after \"ask me\", or a colon after a number, spoils a command" {
  var game = after(["ask crew"])
  expect reply_to(edit game, "ask me please").starts_with("You can ask about:")
  expect reply_to(edit game, "say 1:").starts_with("That isn't in your notes.")
  expect reply_to(edit game, "wait for 7:").starts_with("You can wait one turn,")
}

test "a keyword can spend a turn on the wrong thing" {
  game = after(["wait for 3", "ask me", "ask crew"])
  (line, taken_for) = each(
    ("Kittiwake, who am I?", "ask station"),
    ("how do I undo?", "ask me"),
    ("say seven", "say Tamsin Oyelaran is seven years old"),
    ("say the storm was one year ago", "say the debris storm was thirty-one years ago"),
  )

  misread = played(game, [line])
  expect misread == played(game, [taken_for]) and misread.turns == game.turns + 1
  expect (copy game).play(line) == (copy game).play(taken_for)
}

test "an account may say that all six died while it knows that you're Tamsin" {
  var game = played(recognized(), ["say 5", "say 5"])
  expect reply_to(edit game, "notes").contains("+  [6] The pilot is Tamsin")
  expect reply_to(edit game, "ask crew").contains("They died\n there, all together.")
}

test "it may say that it has to hold a condition that's already lit" {
  var game = convinced()
  expect played(game, ["dock"]).stage == :docked
  expect reply_to(edit game, "say the berth is free").starts_with("\"That bears on docking.")
}
