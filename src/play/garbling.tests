// Which keys garble a line, and which are only spaces.
import /src/game { Game }
import /src/visits { after, reply_to }

const garbled = "The radio garbles that line. Type it again in plain words.\n"

test "a stray key doesn't repeat a note, quit or hail" {
  var game = after(["ask crew"])
  expect game.play(each("\u{1b}[3~", "say -1", "qé", "hello é"))
    == "{garbled}\n-- Light 2 of 8, curious: *LOG* EYES HOME --\n"
  expect game == after(["ask crew"])
}

test "curly quotes and an ellipsis aren't stray keys" {
  var game = after(["ask crew"]), plain = copy game
  expect game.play("“Every cabin is cold and empty…”") == plain.play("say 1")
  expect game.play("I’d like to dock") == plain.play("dock")
}

// Each of these does something in a game that has notes, whatever spaces are put around its words.
const working_lines = [
  "", "q", "say 1", "ask me", "hello", "wait for 3", "may I dock", "hi 2", "undo",
]

// Tries the keys at each place in each of those lines.
fn expect_garbles(keys: Str) {
  start = after(["ask crew"])
  var game = copy start
  for line in working_lines {
    for at in 0..=line.size {
      typed = line[..at] + keys + line[at..]
      expect (typed, reply_to(edit game, typed)) == (typed, garbled)
      expect game == start
    }
  }
}

const marks = "\t\r‘’“”–—…"

fn is_on_the_keys(key: Char) -> Bool { key is ' '..='~' or marks.char_list().has(key) }

test "a line with any stray character anywhere in it is garbled, and changes nothing" (key: Char) {
  if not is_on_the_keys(key) { expect_garbles("{key}") }
}

test "a line with a minus before any digit is garbled, and changes nothing" {
  expect_garbles("-{each(0..=9)}")
}

// This goes past the last of the marks, so it has all their neighbors.
test "just the stray characters garble a line" {
  var game = Game()
  for code in 0..0x2100 {
    key = Char.of(u32(code)) else panic("there's no surrogate this low")
    expect (code, reply_to(edit game, "why {key}") == garbled) == (code, not is_on_the_keys(key))
  }
}

test "a tab, a return, a curly quote, a dash, an ellipsis or any other hyphen is read as a space" {
  line = each(working_lines)
  for mark in marks.char_list().map(key => "{key}") + ["- ", " - "] {
    var game = after(["ask crew"]), plain = copy game
    expect game.play("{mark}{line.replace(" ", mark)}{mark}") == plain.play(line)
  }
}
