import random
import ./facts { Fact, Topic }
import ./sky { Light }
import ./visits {
  after, aimless_line, best_play, closing_of, convinced, expect_refusal, hinted_lines, played,
  recognized, reply_to, taken_back, wander, wander_on_fuel,
}

test "talking and waiting turn the station, and nothing else does" {
  var game = Game()
  for line in [
    "", "help", "notes", "sky", "hint", "xyzzy", "say 1", "ask cheese", "wait for 9", "wait for 1",
  ] {
    _ = game.play(line)
  }

  expect game == Game()

  for line in ["ask crew", "say 1", "dock", "hello", "wait"] { _ = game.play(line) }
  expect game.turns == 5 and game.station.light == :wary

  expect game.play("wait for log").starts_with("You drift for 4 turns.\n")
  expect game.station.light == :curious
}

test "the status line shows each light of the tumble, and then starts again" {
  var game = Game()
  for status in [
    "1 of 8, courteous: *EYES* PROCEDURE HOME",
    "2 of 8, curious: *LOG* EYES HOME",
    "3 of 8, fond: *NAMES* LOG HOME",
    "4 of 8, mourning: *GRIEF* NAMES LOG",
    "5 of 8, haunted: *EYES* GRIEF LOG",
    "6 of 8, wary: *PROCEDURE* EYES GRIEF",
    "7 of 8, solemn: *NAMES* PROCEDURE GRIEF",
    "8 of 8, motherly: *HOME* NAMES PROCEDURE",
    "1 of 8, courteous: *EYES* PROCEDURE HOME",
  ] {
    expect game.play("") == "\n-- Light {status} --\n"
    _ = game.play("wait")
  }
}

test "the notes say where each statement is, and which are awake" {
  var game = after(["wait for 3", "ask me"])
  expect reply_to(edit game, "notes") == """
    Your notes. Those with a + are in a bank that's lit now.
       +  [1] Tamsin Oyelaran is seven years old. (NAMES)
          [2] The little one split her eyebrow on the galley hatch. (HOME)
       +  [3] The debris storm was thirty-one years ago. (LOG)
       +  [4] Tamsin Oyelaran would be thirty-eight by now. (NAMES, from 1 + 3)

    """
}

test "why gives a conclusion's premises, even while they're dark" {
  var game = after(["wait for 3", "ask me", "wait for 6"])
  expect reply_to(edit game, "why 4") == """
          [1] Tamsin Oyelaran is seven years old. (remembered)
          [3] The debris storm was thirty-one years ago. (remembered)
      so  [4] Tamsin Oyelaran would be thirty-eight by now. (concluded)

    """
  expect reply_to(edit game, "why 1").starts_with("That's no conclusion.")
}

test "the chart fills in as the lights are seen" {
  var game = after(["wait"])
  expect reply_to(edit game, "sky").lines()[1..4]
    == ["    1  courteous  *EYES* PROCEDURE HOME", "  > 2  curious    *LOG* EYES HOME", "    3  ?"]

  _ = game.play("wait for 1")
  expect not reply_to(edit game, "sky").contains("?")
}

test "it doesn't speak of the child while NAMES and HOME are dark" {
  var game = after(["wait for 3", "ask crew", "wait for 6", "say six people", "wait for 6"])
  text = reply_to(edit game, "say missing")
  expect text.contains("The whole crew left in the lifeboat. (stored in PROCEDURE)")
  expect text.contains("\"Every buckle fastened. Every last one.\"") and not text.contains("little")
}

test "its questions don't tell of its damage, its turn or its guilt while those are dark" {
  var game = after(["wait for 4", "ask storm", "wait for 7"])
  expect not reply_to(edit game, "say 04:12").contains("Why did I turn?")
  expect not reply_to(edit game, "say 04:13").contains("Where am I damaged?")

  game = convinced()
  _ = game.play("wait for 2")
  expect not reply_to(edit game, "say put myself").contains("I'm so sorry for")
}

const how_to_wait = "To wait one turn, type \"wait\". To wait for a light, type \"wait for 7\".\n"

test "a wait with just a number burns no fuel, and says what to type" {
  var game = played(Game.on_fuel(20), ["wait"])
  for line in ["wait 1", "W 7", "wait 12"] { expect_refusal(edit game, line, how_to_wait) }
  expect game.play("wait").ends_with("Fuel 18, 6 to spare --\n")
}

test "other waits drift, and undo passes over one with just a number" {
  var game = after(["wait light 4", "wait until 5", "wait grief"])
  expect game.turns == 3 + 1 + 7
  expect_refusal(edit game, "wait 4", how_to_wait)
  expect reply_to(edit game, "undo") == taken_back and game.station.light == :haunted
}

test "no number is guessed at when it's all that follows a wait" (number: u64, zeros: u8) {
  var game = after(["ask crew"])
  for digits in [
    "{number}",
    "{number % 10}",
    "{"0".repeat(zeros)}{number}",
    "{number}".repeat(30),
  ] {
    for (opening, closing) in [("wait ", ""), ("w ", ""), ("  WAIT, [", "]."), ("W…", "?")] {
      expect_refusal(edit game, opening + digits + closing, how_to_wait)
    }
  }
}

test "a wait goes to any light that's named by more than a number" {
  light = each(Light.all)
  number = light.number()
  for rest in ["for {number}", "until {number}", "light {number}", "{number} light", light.name] {
    for verb in ["wait", "w"] { expect after(["{verb} {rest}"]).station.light == light }
  }
}

test "it doesn't call you an impostor while it knows that you're Tamsin" {
  var game = recognized()
  expect game.play("wait for 6").contains("Tamsin. Identity noted.")
  expect reply_to(edit game, "say 1") == """
    "Insufficient. Answer me this."
          [1] Tamsin Oyelaran is seven years old. (you said)
          [?] How long has it been? (note 3, in the dark)

    """
}

// A game in which NAMES holds that the lifeboat made port, as note 15, and it's light 8.
fn reassured() -> Game {
  var game = recognized()
  for line in ["wait for 3", "ask crew", "wait for 5", "say 7", "say 11", "say 6"] {
    _ = game.play(line)
  }

  game
}

test "it doesn't think that it killed them while it knows that they made port" {
  var game = reassured()
  _ = game.play("wait for 4")
  expect reply_to(edit game, "ask storm").ends_with("""
         [18] At 04:12 I opened lock four to space. (GRIEF)
    "Nobody ordered it. It was my own idea."

    """)
}

test "it doesn't conclude that it saved them and that it killed them in one reply" {
  var game = reassured()
  for line in ["say 15", "wait for 2", "say 14", "wait for 5", "say 21", "wait for 3"] {
    _ = game.play(line)
  }

  expect reply_to(edit game, "say 22") == """
    "Why, then the story goes like this:"
         [22] At 04:12 I opened lock four to space. (you said)
         [21] I put myself between the storm and the lifeboat. (LOG)
         [15] The lifeboat made port. (NAMES)
      so [23] I saved them. I am safe to be near. (stored in NAMES)
    "It wasn't a terrible thing that I did. It was a door, and I held it open."

    """
}

test "a fear that's already stored still keeps the berth shut, until its own answer is lit" {
  var game = after(["wait for 3", "ask me", "wait for 6", "say 1", "wait for 1", "say 4"])
  _ = game.play("wait for 6")
  expect reply_to(edit game, "dock") == """
    "Denied."
          [8] Crew may dock, if the berth is free and I am safe to be near.
              (PROCEDURE)
          [7] The pilot is Tamsin, of my own crew. (EYES)
          [?] Is the berth free? (not worked out yet)
          [?] Am I safe to be near? (not worked out yet)
    "And I can't, while I think this."
          [6] The pilot is an impostor. (PROCEDURE, from 1 + 5)
          [?] How old ought you to be by now? (note 4, in the dark)

    """
}

test "a refusal doesn't blame a fear whose answer is lit" {
  var game = after(["wait for 3", "ask me", "ask storm", "wait for 6", "say 1"])
  expect reply_to(edit game, "dock") == """
    "I want to open the door. I may not."
         [11] Crew may dock, if the berth is free and I am safe to be near.
              (PROCEDURE)
          [?] Are you one of my crew? (not worked out yet)
          [?] Is the berth free? (not worked out yet)
          [?] Am I safe to be near? (not worked out yet)
    "And I can't, while I think this."
          [8] I killed them. (GRIEF, from 7 + 6)
          [?] Did anyone get away? (not worked out yet)

    """
}

test "a repeated fear sends you after its own answer" {
  var game = after(["wait for 3", "ask me", "wait for 6", "say 1", "wait for 6"])
  expect reply_to(edit game, "say 6") == """
    "Please don't. I can't put that down until I know one thing."
          [?] How old ought you to be by now? (note 4, in the dark)

    """
}

test "a conclusion names its premises when it's recalled, and when it's a premise itself" {
  var game = after(["wait for 3", "ask crew", "wait for 6", "say six people"])
  expect reply_to(edit game, "ask crew")
    .contains("[5] The crew are missing. (PROCEDURE, from 1 + 4)")

  for line in ["wait for 6", "say missing"] { _ = game.play(line) }
  expect reply_to(edit game, "why 10") == """
          [5] The crew are missing. (concluded, from 1 + 4)
          [8] The lifeboat is gone from its cradle in lock four. (remembered)
          [9] The lifeboat won't launch until everyone is strapped in. (remembered)
      so [10] The whole crew left in the lifeboat. (concluded)

    """
}

test "it can be won in any light that wakes PROCEDURE, each with its own welcome" {
  (number, welcome) = each((6, "Slowly"), (7, "Present"), (8, "Wipe your feet"), (1, "Your table"))
  var game = convinced()
  _ = game.play("wait for {number}")
  text = game.play("dock")
  expect game.stage == :docked
  expect text.contains("You are cleared to dock.") and text.contains(welcome)
  expect text.ends_with(
    "You docked in {game.turns} turns, and it reached 9 of its 11 true conclusions.\n"
      + "\nIt can be done in 14 turns. For a harder visit, start again with --fuel 24.\n"
  )
}

test "a line that only mentions docking doesn't end the game" {
  var game = convinced()
  _ = game.play(each("I don't want to dock yet", "help dock", "Can you explain how to dock?"))
  expect game == convinced()
}

test "a request to dock may begin with a greeting or an introduction" {
  var game = convinced()
  for line in ["ask docking", "wait for 7"] { _ = game.play(line) }
  _ = game.play(each("Hello, may I dock?", "I am crew, may I dock?", "ask to dock, please"))
  expect game.stage == :docked
}

test "it can't be won while PROCEDURE is dark" {
  var game = convinced()
  _ = game.play("wait for {each(2..=5)}")
  expect game.play("dock").contains("How is docking done?")
  expect game.stage == :holding
}

test "the last scene depends on what it has worked out" {
  learns_deaf = each(false, true)
  learns_late = each(false, true)
  var game = convinced()
  for line in ["wait for 8", "ask station", "wait for 6"] { _ = game.play(line) }
  if learns_deaf { _ = game.play("say dish") }
  _ = game.play("wait for 8")
  if learns_late { _ = game.play("say supper") }

  text = game.play("dock").replace("\n", " ")
  expect game.stage == :docked
  expect text.contains("second half of a word") == learns_deaf
  expect text.contains("a bell rings twice") == learns_late
}

// Types just what the hints say. Returns how many it took to dock.
fn Game.follow_hints(edit self) -> Int {
  var hints = 0
  while @stage == :holding {
    hints += 1
    expect hints <= 40
    for line in hinted_lines(edit self) { _ = @play(line) }
  }

  expect @stage == :docked
  hints
}

test "the hints win a new game" {
  var game = Game()
  expect game.follow_hints() <= 25
}

test "after a hint's wait, the next hint is the rest of it" {
  var game = recognized()
  expect reply_to(edit game, "hint") == "Try \"wait for 3\", and then \"ask crew\".\n"
  _ = game.play("wait for 3")
  expect reply_to(edit game, "hint") == "Try \"ask crew\".\n"
  expect reply_to(edit game, "ask crew").contains("[7] Six people live aboard me. (NAMES)")
}

test "the hints win after all three fears have been stirred up" {
  var game = convinced()
  for line in ["wait for 3", "say nearly forty", "ask station", "wait for 1"] {
    _ = game.play(line)
  }

  for said in ["seven years", "nearly forty", "04:10", "04:12", "nobody called", "whole crew"] {
    for _ in Light.all { _ = game.play("say {said}") }
  }

  expect Fact.all
    .filter(fact => fact.is_fear())
    .all(fear => game.notebook.number_of(fear) is not none)
  _ = game.follow_hints()
}

test "whatever has been said, the hints still win" (seed: u64, length: u8) {
  set_time_limit(120s)
  var game = wander(seed, length), proved_player = copy game
  _ = game.follow_hints()

  // Typing the hints makes the very moves that are proved to win.
  proved_player.win_by_hints()
  expect game == proved_player
}

// Asks for a hint before every line, and types just the first thing that it says.
fn Game.expect_win_line_by_line(edit self) {
  var lines = hinted_lines(edit self)
  for _ in 0..80 {
    _ = @play(lines[0])
    if @stage != :holding { break }

    next = hinted_lines(edit self)
    if lines is [_, rest] { expect next == [rest] }
    lines = next
  }

  expect @stage == :docked
}

test "whatever has been said, a hint's wait leads to the rest of it, and so to the berth" (
  seed: u64,
  length: u8,
) {
  set_time_limit(120s)
  start = wander(seed, length)
  for light in Light.all {
    var game = played(start, ["wait for {light.number()}"])
    game.expect_win_line_by_line()
  }
}

test "on fuel too, a hint's wait leads to the rest of it, and so to the berth" (
  seed: u64,
  fuel: Fuel,
) {
  set_time_limit(120s)
  var rng = random.new(seed)
  length = rng.below(20)
  var game = wander_on_fuel(edit rng, length, fuel)
  game.expect_win_line_by_line()
}

// The printed text with each wrapped row joined to the one that it continues.
fn unwrapped(text: Str) -> List<Text> {
  text.replace("\n          ", " ").lines().map(line => copy line.trim())
}

// The statement that this row quotes, with its number and the words in the brackets after it.
fn quoted(row: Str) -> (Int, Fact, Text)? {
  (label, rest) = row.trim_prefix("so ").trim_prefix("+ ").trim().cut(']')
  number = try (try label.strip_prefix("[")).to_int()
  (statement, source) = (try rest).cut_last('(')
  fact = Fact.all.first_where(fact => fact.statement == statement.trim()) else panic("{row}")
  (number, fact, copy (try source).trim_suffix(")"))
}

// This reads only the screen, as a player would, and so covers what the claims on Station don't.
test "on screen, every source is lit and every conclusion follows its premises" (
  seed: u64,
  length: u8,
) {
  set_time_limit(120s)
  start = wander(seed, length)
  status = closing_of(start)
  var lines = Topic.all.map(topic => "ask {topic.name}") + ["dock"]
  for at, _ in start.notebook.notes { lines.push("say {at + 1}") }

  for line in lines {
    var game = copy start
    rows = unwrapped(reply_to(edit game, line))
    for at, row in rows {
      is_conclusion = row.starts_with("so ")
      if not is_conclusion and (not row.starts_with("[") or row.starts_with("[?]")) { continue }

      (number, fact, brackets) = quoted(row) else panic("a quote has a number and a source")
      source = brackets.cut(',').0
      if is_conclusion {
        expect status.contains("*{source.trim_prefix("stored in ")}*")
        premises = fact.premises()
        for offset, premise in premises {
          expect rows[at - premises.size + offset].contains(premise.statement)
        }
      } else if source == "you said" {
        expect line == "say {number}"
      } else {
        expect status.contains(source)
      }
    }
  }
}

test "the notes are just what has been printed, with the same numbers and banks" (
  seed: u64,
  length: u8,
) {
  set_time_limit(120s)
  var game = Game(), rng = random.new(seed), heard = Map<Fact, List<Text>>()
  for _ in 0..length {
    line = if rng.below(8) == 0 { "dock" } else { aimless_line(edit rng, game) }
    for (number, fact, source) in unwrapped(reply_to(edit game, line))
        .filter_map(row => quoted(row)) {
      if source != "you said" {
        _ = heard.get_or_insert(fact, []).push_unique(source.trim_prefix("stored in ").cut(',').0)
      }

      expect heard.keys().get(number - 1) == fact
    }

    if game.stage != :holding { return }
  }

  var expected = List<(Int, Fact, Text)>()
  for at, fact in heard.keys() {
    numbers =
      fact.premises().map(premise => "{(heard.keys().find(premise) else panic("unheard")) + 1}")
    from = if numbers.is_empty() { "" } else { ", from {numbers.join(" + ")}" }
    expected.push((at + 1, fact, heard[fact].join(" ") + from))
  }

  expect unwrapped(reply_to(edit game, "notes")).filter_map(row => quoted(row)) == expected
}

test "any lines at all get a reply that fits the screen" (
  lines: List<Text>,
  seed: u64,
  length: u8,
) {
  set_time_limit(120s)
  var game = wander(seed, length)
  for line in lines + ["notes", "sky", "help", "hint", "hello", "why 5", "say lifeboat", "dock"] {
    if game.stage != :holding { return }
    text = game.play(line)
    expect text.ends_with("\n") and text.lines().all(row => row.size <= 79)
  }
}

test "questions alone never convince it" (topics: List<Topic>) {
  var game = Game()
  for topic in topics { _ = game.play("ask {topic.name}") }
  for _ in Light.all { _ = game.play("dock") }
  expect game.stage == :holding
}
