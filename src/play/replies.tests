// What the replies and the notes show of the station's memories and reasoning.
import random
import /src/facts { Fact, Topic }
import /src/game { Game }
import /src/visits { after, aimless_line, closing_of, convinced, played, reply_to, wander }

test "the notes say where each statement is, and which are awake" {
  var game = after(["wait for 3", "ask me"])
  expect reply_to(edit game, "notes") == """
    Your notes. Those with a + are in a bank that's lit now.
       +  [1] Tamsin Oyelaran is seven years old. (NAMES)
          [2] The little one split her eyebrow on the galley hatch. (HOME)
       +  [3] The debris storm was thirty-one years ago. (LOG)
       +  [4] Tamsin Oyelaran would be thirty-eight by now. (NAMES, from 1 + 3)

    """
}

test "why gives a conclusion's premises, even while they're dark" {
  var game = after(["wait for 3", "ask me", "wait for 6"])
  expect reply_to(edit game, "why 4") == """
          [1] Tamsin Oyelaran is seven years old. (remembered)
          [3] The debris storm was thirty-one years ago. (remembered)
      so  [4] Tamsin Oyelaran would be thirty-eight by now. (concluded)

    """
  expect reply_to(edit game, "why 1").starts_with("That's no conclusion.")
}

test "a conclusion names its premises when it's recalled, and when it's a premise itself" {
  var game = after(["wait for 3", "ask crew", "wait for 6", "say six people"])
  expect reply_to(edit game, "ask crew")
    .contains("[5] The crew are missing. (PROCEDURE, from 1 + 4)")

  for line in ["wait for 6", "say missing"] { _ = game.play(line) }
  expect reply_to(edit game, "why 10") == """
          [5] The crew are missing. (concluded, from 1 + 4)
          [8] The lifeboat is gone from its cradle in lock four. (remembered)
          [9] The lifeboat won't launch until everyone is strapped in. (remembered)
      so [10] The whole crew left in the lifeboat. (concluded)

    """
}

test "a second copy of a conclusion keeps its number and its premises, and names both banks" {
  var game = after(["ask crew", "wait for 3", "say 1"])
  expect reply_to(edit game, "say 1") == """
    "Then this, too, is so:"
          [4] Six people live aboard me. (NAMES)
          [1] Every cabin is cold and empty. (you said)
      so  [5] The crew are missing. (stored in GRIEF)
    "I knew that. Now I know it twice."

    """

  game = played(game, ["wait for 6", "say 5"])
  expect reply_to(edit game, "why 1") == """
    That's no conclusion. It has always remembered it.
          [1] Every cabin is cold and empty. (EYES)

    """
  expect reply_to(edit game, "why 8") == """
          [5] The crew are missing. (concluded, from 4 + 1)
          [6] The lifeboat is gone from its cradle in lock four. (remembered)
          [7] The lifeboat won't launch until everyone is strapped in. (remembered)
      so  [8] The whole crew left in the lifeboat. (concluded)

    """
  expect reply_to(edit game, "notes") == """
    Your notes. Those with a + are in a bank that's lit now.
          [1] Every cabin is cold and empty. (EYES)
       +  [2] Nobody has signed out. (PROCEDURE)
          [3] They are always late for supper. (HOME)
       +  [4] Six people live aboard me. (NAMES)
       +  [5] The crew are missing. (NAMES GRIEF, from 4 + 1)
          [6] The lifeboat is gone from its cradle in lock four. (EYES)
       +  [7] The lifeboat won't launch until everyone is strapped in. (PROCEDURE)
       +  [8] The whole crew left in the lifeboat. (PROCEDURE, from 5 + 6 + 7)

    """
}

test "it doesn't speak of the child while NAMES and HOME are dark" {
  var game = after(["wait for 3", "ask crew", "wait for 6", "say six people", "wait for 6"])
  text = reply_to(edit game, "say missing")
  expect text.contains("The whole crew left in the lifeboat. (stored in PROCEDURE)")
  expect text.contains("\"Every buckle fastened. Every last one.\"") and not text.contains("little")
}

test "its questions don't tell of its damage, its turn or its guilt while those are dark" {
  var game = after(["wait for 4", "ask storm", "wait for 7"])
  expect not reply_to(edit game, "say 04:12").contains("Why did I turn?")
  expect not reply_to(edit game, "say 04:13").contains("Where am I damaged?")

  game = convinced()
  _ = game.play("wait for 2")
  expect not reply_to(edit game, "say put myself").contains("I'm so sorry for")
}

// The printed text with each wrapped row joined to the one that it continues.
fn unwrapped(text: Str) -> List<Text> {
  text.replace("\n          ", " ").lines().map(line => copy line.trim())
}

// The statement that this row quotes, with its number and the words in the brackets after it.
fn quoted(row: Str) -> (Int, Fact, Text)? {
  (label, rest) = row.trim_prefix("so ").trim_prefix("+ ").trim().cut(']')
  number = try (try label.strip_prefix("[")).to_int()
  (statement, source) = (try rest).cut_last('(')
  fact = Fact.all.first_where(fact => fact.statement == statement.trim()) else panic("{row}")
  (number, fact, copy (try source).trim_suffix(")"))
}

// This reads only the screen, as a player would, and so covers what the claims on Station don't.
test "on screen, every source is lit and every conclusion follows its premises" (
  seed: u64,
  length: u8,
) {
  set_time_limit(120s)
  start = wander(seed, length)
  status = closing_of(start)
  var lines = Topic.all.map(topic => "ask {topic.name}") + ["dock"]
  for at, _ in start.notebook.notes { lines.push("say {at + 1}") }

  for line in lines {
    var game = copy start
    rows = unwrapped(reply_to(edit game, line))
    for at, row in rows {
      is_conclusion = row.starts_with("so ")
      if not is_conclusion and (not row.starts_with("[") or row.starts_with("[?]")) { continue }

      (number, fact, brackets) = quoted(row) else panic("a quote has a number and a source")
      source = brackets.cut(',').0
      if is_conclusion {
        expect status.contains("*{source.trim_prefix("stored in ")}*")
        premises = fact.premises()
        for offset, premise in premises {
          expect rows[at - premises.size + offset].contains(premise.statement)
        }
      } else if source == "you said" {
        expect line == "say {number}"
      } else {
        expect status.contains(source)
      }
    }
  }
}

test "the notes are just what has been printed, with the same numbers and banks" (
  seed: u64,
  length: u8,
) {
  set_time_limit(120s)
  var game = Game(), rng = random.new(seed), heard = Map<Fact, List<Text>>()
  for _ in 0..length {
    line = if rng.below(8) == 0 { "dock" } else { aimless_line(edit rng, game) }
    for (number, fact, source) in unwrapped(reply_to(edit game, line))
        .filter_map(row => quoted(row)) {
      if source != "you said" {
        _ = heard.get_or_insert(fact, []).push_unique(source.trim_prefix("stored in ").cut(',').0)
      }

      expect heard.keys().get(number - 1) == fact
    }

    if game.stage != :holding { return }
  }

  var expected = List<(Int, Fact, Text)>()
  for at, fact in heard.keys() {
    numbers =
      fact.premises().map(premise => "{(heard.keys().find(premise) else panic("unheard")) + 1}")
    from = if numbers.is_empty() { "" } else { ", from {numbers.join(" + ")}" }
    expected.push((at + 1, fact, heard[fact].join(" ") + from))
  }

  expect unwrapped(reply_to(edit game, "notes")).filter_map(row => quoted(row)) == expected
}

test "any lines at all get a reply that fits the screen" (
  lines: List<Text>,
  seed: u64,
  length: u8,
) {
  set_time_limit(120s)
  var game = wander(seed, length)
  for line in lines + ["notes", "sky", "help", "hint", "hello", "why 5", "say lifeboat", "dock"] {
    if game.stage != :holding { return }
    text = game.play(line)
    expect text.ends_with("\n") and text.lines().all(row => row.size <= 79)
  }
}
