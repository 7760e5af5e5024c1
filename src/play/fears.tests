// When a fear arises, and what it takes to quiet one.
import /src/game { Game }
import /src/visits { after, played, recognized, reply_to }

test "it doesn't call you an impostor while it knows that you're Tamsin" {
  var game = recognized()
  expect game.play("wait for 6").contains("Tamsin. Identity noted.")
  expect reply_to(edit game, "say 1") == """
    "Insufficient. Answer me this."
          [1] Tamsin Oyelaran is seven years old. (you said)
          [?] How long has it been? (note 3, in the dark)

    """
}

// A game in which NAMES holds that the lifeboat made port, as note 15, and it's light 8.
fn reassured() -> Game {
  var game = recognized()
  for line in ["wait for 3", "ask crew", "wait for 5", "say 7", "say 11", "say 6"] {
    _ = game.play(line)
  }

  game
}

test "it doesn't think that it killed them while it knows that they made port" {
  var game = reassured()
  _ = game.play("wait for 4")
  expect reply_to(edit game, "ask storm").ends_with("""
         [18] At 04:12 I opened lock four to space. (GRIEF)
    "Nobody ordered it. It was my own idea."

    """)
}

test "it doesn't conclude that it saved them and that it killed them in one reply" {
  var game = reassured()
  for line in ["say 15", "wait for 2", "say 14", "wait for 5", "say 21", "wait for 3"] {
    _ = game.play(line)
  }

  expect reply_to(edit game, "say 22") == """
    "Why, then the story goes like this:"
         [22] At 04:12 I opened lock four to space. (you said)
         [21] I put myself between the storm and the lifeboat. (LOG)
         [15] The lifeboat made port. (NAMES)
      so [23] I saved them. I am safe to be near. (stored in NAMES)
    "It wasn't a terrible thing that I did. It was a door, and I held it open."

    """
}

test "a fear that's already stored still keeps the berth shut, until its own answer is lit" {
  var game = after(["wait for 3", "ask me", "wait for 6", "say 1", "wait for 1", "say 4"])
  _ = game.play("wait for 6")
  expect reply_to(edit game, "dock") == """
    "Denied."
          [8] Crew may dock, if the berth is free and I am safe to be near.
              (PROCEDURE)
          [7] The pilot is Tamsin, of my own crew. (EYES)
          [?] Is the berth free? (not worked out yet)
          [?] Am I safe to be near? (not worked out yet)
    "And I can't, while I think this."
          [6] The pilot is an impostor. (PROCEDURE, from 1 + 5)
          [?] How old ought you to be by now? (note 4, in the dark)

    """
}

test "a refusal doesn't blame a fear whose answer is lit" {
  var game = after(["wait for 3", "ask me", "ask storm", "wait for 6", "say 1"])
  expect reply_to(edit game, "dock") == """
    "I want to open the door. I may not."
         [11] Crew may dock, if the berth is free and I am safe to be near.
              (PROCEDURE)
          [?] Are you one of my crew? (not worked out yet)
          [?] Is the berth free? (not worked out yet)
          [?] Am I safe to be near? (not worked out yet)
    "And I can't, while I think this."
          [8] I killed them. (GRIEF, from 7 + 6)
          [?] Did anyone get away? (not worked out yet)

    """
}

test "a repeated fear sends you after its own answer" {
  var game = after(["wait for 3", "ask me", "wait for 6", "say 1", "wait for 6"])
  expect reply_to(edit game, "say 6") == """
    "Please don't. I can't put that down until I know one thing."
          [?] How old ought you to be by now? (note 4, in the dark)

    """
}

test "it fears that it was abandoned, until it knows that it went deaf" {
  var game =
    after(["wait for 3", "ask crew", "ask station", "wait for 6", "say 1", "wait for 6", "say 6"])
  expect reply_to(edit game, "say 9") == """
    "Then I am bound to say:"
          [9] The whole crew left in the lifeboat. (you said)
          [4] Nobody has ever called. (GRIEF)
      so [10] They left me, and chose never to call. (stored in NAMES)
    "Not once. I must have been a very poor home."
    "I would like to follow you there. I cannot yet."
          [9] The whole crew left in the lifeboat. (you said)
          [?] What was my last maneuver? (try: ask storm)
          [?] Is my hull sound? (try: ask station)
    "And another thing."
          [9] The whole crew left in the lifeboat. (you said)
          [?] Are you one of my crew? (not worked out yet)

    """
  expect reply_to(edit game, "say 10") == """
    "Please don't. I can't put that down until I know one thing."
          [?] Would I have heard a call? (not worked out yet)

    """

  game = played(game, ["ask station", "wait for 5", "say 12"])
  expect reply_to(edit game, "say 10") == """
    "I did think so, once. But I know better."
         [14] The voices didn't stop. I went deaf. (EYES, from 13 + 12 + 11)

    """
}
