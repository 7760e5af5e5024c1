import ./notebook { notebook_of }

fn read(line: Str) -> Command {
  parse(line, notebook_of([:cabins, :muster, :door, :rule, :child]))
}

test "questions find their topics" {
  expect read(each("ask crew", "crew", "What happened to the crew?", "why did they leave"))
    == :talk(:ask(:crew))
  expect read(each("ask me", "ask about me", "Who am I?", "do you know me")) == :talk(:ask(:pilot))
  expect read("what is your name?") == :talk(:ask(:pilot))
  expect read(each("who are you", "tell me about yourself")) == :talk(:ask(:station))
  expect read(each("ask dock", "how do I dock?")) == :talk(:ask(:docking))
  expect read("what happened?") == :talk(:ask(:storm))
  expect read(each("ask", "ask about cheese", "cheese?")) fails :unknown_topic
}

test "every topic can be asked about by its name" {
  topic = each(Topic.all)
  expect read("ask {topic.name}") == :talk(:ask(topic))
}

test "a note is repeated by its number or its words" {
  expect read(
    each("say 1", "1", "say note 1", " SAY  [1] ", "you said the cabins are empty", "empty cabins")
  ) == :talk(:repeat(:cabins))
  expect read("say 04:12") == :talk(:repeat(:door))
  expect read("say the berth") == :talk(:repeat(:rule))
  expect read("crew may dock") fails :misquoted(:rule)
  expect read("say lock four") fails :several_matches([:muster, :door])
  expect read(each("say 1 and 2", "1 2")) fails :several_numbers
}

test "only what the station has said can be repeated" {
  expect read(
    each("say 6", "0", "say 99999999999999999999", "say the berth is open", "say")
  ) fails :not_in_notes
  expect read(each("I am Tamsin", "xyzzy")) fails :unknown_line
}

test "the other commands" {
  expect read(each("dock", "ask to dock", "May I dock?", "please let me dock")) == :talk(:dock)
  expect read("wait") == :wait(:next_turn)
  expect read(each("wait for 7", "wait until light 7", "wait for solemn")) == :wait(:light(:solemn))
  expect read("wait for GRIEF") == :wait(:brightest(:grief))
  expect read(each("wait for 0", "wait for 9", "wait for 1 2")) fails :unknown_wait
  expect read("why 2") == :why(:muster)
  expect read("?") == :help and read("  ") == :blank and read("Quit") == :quit
}

test "undo is a command only when it's the line's one word" {
  expect read(each("undo", "UNDO", " Undo!\r")) == :undo
  expect read(each("undo 2", "don't undo", "undo undo")) fails :unknown_line
  expect read("hello, undo") == :hello
}

test "any statement can be typed back just as it was printed" {
  fact = each(Fact.all.filter(fact => fact != :cleared))
  expect parse(each("", "say ") + fact.statement, notebook_of(Fact.all)) == :talk(:repeat(fact))
}

const ways_to_ask = [
  "dock",
  "may I dock",
  "Can I dock",
  "let me dock",
  "ask to dock",
  "I want to dock",
  "I'd like to dock",
  "permission to dock",
  "requesting permission to dock",
]

test "a request to dock is one however it's introduced, and whatever is in the notes" {
  notebook = each(Notebook(), notebook_of([:rule]))
  for request in ways_to_ask {
    for opening in [
      "",
      "Hello, ",
      "Hello there, ",
      "Hail, station! ",
      "Please ",
      "I am crew. ",
      "I'm your crew, ",
      "Hi Kittiwake, this is Tamsin. ",
    ] {
      for closing in ["", "?", " now!", ", please?"] {
        expect parse(opening + request + closing, notebook) == :talk(:dock)
      }
    }
  }
}

// Docking can't be taken back, so a word that may change the meaning mustn't be passed over.
test "a request with a denial, a delay, a command or a question put into it doesn't dock" {
  request = words.split(each(ways_to_ask))
  extras = ["not", "don't", "never", "can't", "no", "later", "before", "if", "help", "hint", "how"]
    + Topic.all.map(topic => "ask about {topic.name}")
  for extra in extras {
    for at in 0..=request.size { expect not docks(request, at, extra) }
  }
}

test "a request with a word that the game doesn't know doesn't dock" (letters: u64, place: u8) {
  request = words.split(each(ways_to_ask))
  expect not docks(request, Int(place) % (request.size + 1), "z{letters.to_radix(36)}")
}

fn docks(request: [Text], at: Int, extra: Str) -> Bool {
  line = "{request[..at].join(" ")} {extra} {request[at..].join(" ")}"
  (read(line) catch _ { return false }) == :talk(:dock)
}

// A line of every kind that the game reads, or fails to.
const sample_lines = [
  "",
  "?",
  "ask crew",
  "crew",
  "station",
  "who am I?",
  "lifeboat, gone?",
  "tell me about the storm",
  "ask dock",
  "cheese?",
  "say 1",
  "2",
  "you said the cabins are empty",
  "Every cabin is empty.",
  "crew may dock",
  "say 6",
  "say lock four",
  "1 2",
  "the berth is free",
  "I am Tamsin",
  "dock",
  "may I dock?",
  "try to dock",
  "hello",
  "say hello",
  "hi, where is everyone?",
  "hail there 3",
  "hello, dock",
  "wait",
  "wait for 9",
  "why 2",
  "notes",
  "sky",
  "hint",
  "undo",
  "help",
  "quit",
  "there",
]

type Reading = understood(Command) | refused(Confusion)

fn reading_of(line: Str) -> Reading {
  :understood(read(line) catch confusion { return :refused(confusion) })
}

// How a line should be read if it's a greeting, at most one form of address, and then the rest.
fn reading_after_greeting(line: Str, rest: Str) -> Reading {
  if is_request_to_dock(words.split(line)) { return :understood(:talk(:dock)) }

  alone = reading_of(rest)
  match alone {
    :understood(:talk(_)) | :refused(:unclear_request | :misquoted(_)) => alone
    else => :understood(:hello)
  }
}

fn expect_greetings_before(rest: Str) {
  for greeting in ["hello", "Hi", " HAIL!"] {
    for address in ["", " there", ", Station", " Kittiwake"] {
      // With no other, the rest's first word would be the form of address.
      if address == "" and words.split(rest) is ["there" | "station" | "kittiwake", ..] { continue }

      line = "{greeting}{address}, {rest}"
      expect (line, reading_of(line)) == (line, reading_after_greeting(line, rest))
    }
  }
}

test "a greeting gives way just to a question, a note, a request to dock or a near miss" {
  for rest in sample_lines { expect_greetings_before(rest) }
}

test "a greeting gives way to any words that would ask, repeat or dock alone, or nearly would" (
  picks: List<u8>,
) {
  vocabulary = sample_lines.flat_map(line => words.split(line)) + ["kittiwake", "?"]
  rest = picks.first_items(5).map(pick => vocabulary[Int(pick) % vocabulary.size])
  expect_greetings_before(rest.join(" "))
}

test "only one form of address goes with a greeting" {
  expect read(each("hello station", "hello, Kittiwake?", "hi there")) == :hello
  expect read("hello there, station") == :talk(:ask(:station))
}

// What each statement denies or leaves open, and the word that does so.
table Caveat | fact: Fact | word: Str | over: Str {
  cradle     | :cradle    | "gone"    | "from its cradle in lock four"
  unsigned   | :unsigned  | "nobody"  | "has signed out"
  rule       | :rule      | "if"      | "berth free am safe to be near"
  held       | :held      | "until"   | "makes port"
  launch     | :strapped  | "won't"   | "launch"
  straps     | :strapped  | "until"   | "everyone strapped in"
  no_call    | :no_call   | "nobody"  | "has ever called"
  deaf       | :deaf      | "didn't"  | "stop"
  late       | :late      | "never"   | "left home"
  abandoned  | :abandoned | "never"   | "to call"
}

// How the phrase is read, when there's no other note that it could mean.
fn reading_with(phrase: Str, fact: Fact) -> Reading {
  notebook = notebook_of([fact])
  :understood(parse("say {phrase}", notebook) catch confusion { return :refused(confusion) })
}

fn repeats(phrase: Str, fact: Fact) -> Bool {
  reading_with(phrase, fact) == :understood(:talk(:repeat(fact)))
}

test "no choice of a note's words asserts what the note denies or leaves open" (picks: u16) {
  caveat = each(Caveat.all)
  left_out = words.split(caveat.word)
  var phrase = List<Text>()
  for at, word in words.split(caveat.fact.statement) {
    if (picks >> at) & 1 == 1 and not left_out.has(word) { phrase.push(word) }
  }

  for asserted in words.split(caveat.over) {
    expect not repeats("you {phrase.join(" ")} {asserted}", caveat.fact)
  }
}

test "a note's denial can't be moved onto what the note affirms" {
  (phrase, fact) = each(
    ("they never left you", Fact.abandoned),
    ("Tamsin is never late", Fact.late),
    ("the voices stop, you didn't", Fact.deaf),
    ("the berth is free if crew may dock", Fact.rule),
  )

  expect not repeats(phrase, fact)
}

// The notes with "if", "until" or "never" in them, and the words that they can't do without.
table Strict | fact: Fact | needed: Str {
  rule       | :rule      | "crew may dock if berth free and am safe to be near"
  held       | :held      | "berth held for lifeboat until makes port"
  strapped   | :strapped  | "lifeboat won't launch until everyone strapped in"
  late       | :late      | "tamsin never left home she only late"
  abandoned  | :abandoned | "they left and chose never to call"
}

test "any one keyword names a note, and one that isn't strict can be repeated as far as any word" {
  fact = each(Fact.all)
  is_strict = Strict.all.any(strict => strict.fact == fact)
  statement = words.split(fact.statement)
  for at, word in statement {
    if not words.keywords([word]).is_empty() {
      expect repeats(word, fact) and repeats("the {word}", fact)
      if not is_strict { expect repeats(statement[..at + 1].join(" "), fact) }
    }
  }
}

test "won't is one word, and names its note" { expect repeats(each("won't", "Won’t!"), :strapped) }

// Two or more of the note's words have to be heard if they're all of it in order, and else refused.
fn Strict.expect_reading(self, phrase: [Str]) {
  if phrase.size < 2 { return }

  said = phrase.join(" ")
  expected: Reading = if said == @needed {
    :understood(:talk(:repeat(@fact)))
  } else {
    :refused(:misquoted(@fact))
  }

  dressed_up = "That {phrase.join(", the ").upper_ascii().replace("BERTH", "BERTHS")}, it is!"
  for line in [said, dressed_up] { expect (line, reading_with(line, @fact)) == (line, expected) }
}

test "a strict note is refused in any part, or with any word left out, moved or said twice" {
  strict = each(Strict.all)
  whole = strict.needed.split(' ').list()
  for from in 0..whole.size {
    others = whole[..from] + whole[from + 1..]
    strict.expect_reading(others)
    for to in 0..whole.size {
      strict.expect_reading(whole[from..max(from, to + 1)])
      strict.expect_reading(others[..to] + [whole[from]] + others[to..])
      strict.expect_reading(whole[..to] + [whole[from]] + whole[to..])
    }
  }
}

test "a strict note is heard in no other choice or order of its words" (picks: List<u8>) {
  for strict in Strict.all {
    whole = strict.needed.split(' ').list()
    strict.expect_reading(picks.map(pick => whole[Int(pick) % whole.size]))
  }
}

test "\"you are\" may stand for \"I am\", but only in its place" {
  for (opening, subject, is_heard) in [
    ("", "you are", true),
    ("you are", "you are", true),
    ("you are", "I am", true),
    ("", "you are, I am", true),
    ("", "", false),
    ("you are", "", false),
  ] {
    phrase = "{opening} crew may dock if the berth is free and {subject} safe to be near"
    expect (phrase, repeats(phrase, :rule)) == (phrase, is_heard)
  }
}
