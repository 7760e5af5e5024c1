import random
import ./game { Game }
import ./visits { aimless_line, best_play, hinted_lines, played, wander_on_fuel }

test "every amount of fuel starts a game, with all but 14 to spare" {
  fuel = each(14..=99)
  expect Game.on_fuel(fuel)
    .opening()
    .ends_with(
      "\n-- Light 1 of 8, courteous: *EYES* PROCEDURE HOME -- Fuel {fuel}, {fuel - 14} to spare --\n"
    )
}

test "every turn burns one unit, and other lines burn nothing" {
  var game = Game.on_fuel(24)
  for (line, gauge) in [
    ("notes", "24, 10"),
    ("say -1", "24, 10"),
    ("say 9", "24, 10"),
    ("wait for 1", "24, 10"),
    ("hello", "23, 10"),
    ("Hello there, may I dock?", "22, 10"),
    ("wait", "21, 9"),
    ("sky", "21, 9"),
    ("wait for 1", "16, 2"),
  ] {
    expect game.play(line).ends_with(" -- Fuel {gauge} to spare --\n")
  }
}

test "a turn that leaves too little gets its reply, and then the sums" {
  var game = played(Game.on_fuel(15), ["wait for 3", "ask me"])
  expect game.play("ask storm").ends_with("""
      so  [8] I killed them. (stored in GRIEF)
    "They were in there, and I opened it. Keep away from me."

    The sums no longer work. Turns needed: 12. Fuel left: 11.
    Before that turn, the hint was: Try "ask crew".
    You back away. Behind you, the station goes on turning.

    """)
  expect game.stage is :stranded(_)
}

test "a long wait stops at the turn that loses, and gives the hint from just before it" {
  var game = Game.on_fuel(14)
  expect game.play(each("wait for 6", "wait for procedure", "wait for 4")) == """
    You drift for 3 turns.
    "Whoever you are, speak softly. I'm saying their names."

    The sums no longer work. Turns needed: 12. Fuel left: 11.
    Before that turn, the hint was: Try "ask me".
    You back away. Behind you, the station goes on turning.

    """
}

test "the last unit is enough to dock" {
  game = played(Game.on_fuel(14), best_play)
  expect game.stage == :docked and game.tank?.left == 0
}

test "fuel changes nothing of the station, and ends the game just when no way fits" (
  seed: u64,
  fuel: Fuel,
) {
  set_time_limit(120s)
  var game = Game.on_fuel(fuel), ordinary = Game(), rng = random.new(seed)
  while game.stage == :holding {
    line = aimless_line(edit rng, game)
    (text, usual) = (game.play(line), ordinary.play(line))
    expect game.station == ordinary.station and game.notebook == ordinary.notebook

    left = fuel - ordinary.turns
    needed = search.shortest_way(ordinary.station, ordinary.notebook).turns
    expect (game.stage == :holding) == (needed <= left)
    if needed <= left {
      expect text == "{usual.trim_end()} Fuel {left}, {left - needed} to spare --\n"
    } else {
      sums = "The sums no longer work. Turns needed: {needed}. Fuel left: {left}."
      expect text.starts_with("{usual.cut_text("-- Light").0}{sums}\n")
    }
  }
}

test "the hints follow a shortest way, and the ending counts them" {
  var game = Game.on_fuel(20)
  expect game.play("hint").starts_with(`Try "wait for 3", and then "ask me".`)

  game = played(game, best_play[..best_play.size - 1] + ["wait"])
  expect game.play("hint").starts_with(`Try "wait for 8", and then "ask docking".`)

  game = played(game, ["wait for 8", "ask docking"])
  expect game.play("hint").starts_with(`Try "dock".`)
  expect game.play("dock").ends_with("""
    You docked in 17 turns, and it reached 9 of its 11 true conclusions.

    Fuel left: 3. Hints taken: 3.

    """)
}

test "a hint counts each time that it's typed, but not in a garbled line or a hail" {
  expect played(Game.on_fuel(14), ["hint", "hint", "hint é", "hello hint"]).hints_taken == 2
}

test "however muddled the station is, the hints keep the spare and dock" (seed: u64, length: u8) {
  set_time_limit(120s)
  var rng = random.new(seed)
  var game = wander_on_fuel(edit rng, length, 99), proved_player = copy game
  spare = game.tank?.spare()
  while game.stage == :holding {
    for line in hinted_lines(edit game) {
      expect game.stage == :holding and game.tank?.spare() == spare
      _ = game.play(line)
    }
  }

  expect game.stage == :docked and game.tank?.left == spare

  // Typing the hints makes the very moves that are proved to win.
  proved_player.win_by_hints_on_fuel()
  expect game.station == proved_player.station and game.notebook == proved_player.notebook
}
