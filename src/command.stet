// Works out what the player means by a line.
import ./facts { Fact, Topic }
import ./notebook { Notebook }
import ./reason { Prompt }
import ./sky { Bank, Light }
import ./words

pub type Command =
  | talk(Prompt)
  | hello
  | wait(Until)
  | why(Fact)
  | notes
  | sky
  | hint
  | undo
  | help
  | quit
  | blank

pub type Until = next_turn | light(Light) | brightest(Bank)

// A line that isn't understood costs no turn.
pub type Confusion =
  | garbled
  | unknown_line
  | unknown_topic
  | unknown_wait
  | unclear_wait
  | unclear_request
  | not_in_notes
  | several_numbers
  | several_matches(List<Fact>)
  | misquoted(Fact)

// The first row with a word of the question wins, so "what happened to the crew?" is about the
// crew.
table Cue | topic: Topic | words: Str {
  boat    | :lifeboat    | "lifeboat boat cradle launch escape"
  people  | :crew        | "crew everyone everybody anyone people they them family cabin cabins voices supper"
  berth   | :docking     | "dock docking berth procedure procedures rule rules clearance"
  past    | :storm       | "storm debris accident happened lock thrusters past long"
  hull    | :station     | "station yourself kittiwake hull holes damage dish antenna call calls called"
  name    | :pilot       | "me myself i pilot name tamsin oyelaran child face scar eyebrow"
  you     | :station     | "you your"
}

const question_words = words.split("ask who what where when why how do does did is are was were")

pub fn parse(line: Str, notebook: Notebook) -> Command {
  // However it's worded, a line can only repeat or ask why of a statement that's in the notes.
  claim if succeeds and result is :talk(:repeat(fact)) | :why(fact) { notebook.has(fact) }

  if words.is_garbled(line) { fail Confusion.garbled }

  typed = words.split(line)
  if typed.is_empty() {
    return if line.contains("?") { :help } else { :blank }
  }

  has_question_mark = line.trim().ends_with("?")
  if opens_with_greeting(typed) {
    parse_after_greeting(without_greetings(typed), has_question_mark, notebook)
  } else {
    parse_words(typed, has_question_mark, notebook)
  }
}

const greetings = words.split("hello hi hail")

fn opens_with_greeting(typed: [Text]) -> Bool { typed is [first, ..] and greetings.has(first) }

// Takes off each opening greeting, with at most one form of address.
fn without_greetings(typed: [Text]) -> [Text] {
  var rest = typed
  while opens_with_greeting(rest) {
    rest = if rest is [_, "there" | "station" | "kittiwake", ..] { rest[2..] } else { rest[1..] }
  }

  rest
}

// A greeting gives way to a question, a note or a request to dock, and to nothing else. That
// includes a misquoted note and an unclear request, which are refused as they would be alone.
fn parse_after_greeting(rest: [Text], has_question_mark: Bool, notebook: Notebook) -> Command {
  if rest.is_empty() { return :hello }

  alone = parse_words(rest, has_question_mark, notebook) catch confusion {
    if confusion is :unclear_request | :misquoted(_) { fail confusion }
    return :hello
  }

  if alone is :talk(_) { alone } else { :hello }
}

fn parse_words(typed: [Text], has_question_mark: Bool, notebook: Notebook) -> Command {
  claim if succeeds and result is :talk(:repeat(fact)) | :why(fact) { notebook.has(fact) }

  if is_request_to_dock(typed) { return :talk(:dock) }

  match typed {
    ["quit" | "exit" | "q"] => :quit
    ["hint"] => :hint
    ["undo"] => :undo
    ["help" | "h"] => :help
    ["notes" | "notebook" | "n"] => :notes
    ["sky" | "chart"] => :sky
    ["say", "hello"] => :hello
    ["wait" | "w", ..] => :wait(parse_until(typed[1..]))
    ["why", number] if is_number(number) => :why(find_note(typed[1..], notebook))
    // In "ask me about the storm", "me" isn't the topic, as it is in "ask me" alone.
    ["tell", "me", ..] | ["ask", "me", _, ..] => :talk(:ask(find_topic(typed[2..])))
    ["say" | "repeat" | "tell", ..] => :talk(:repeat(find_note(typed[1..], notebook)))
    ["you", "said", ..] => :talk(:repeat(find_note(typed[2..], notebook)))
    else => :talk(parse_speech(typed, has_question_mark, notebook))
  }
}

// Reads a line that doesn't begin with a command, as a question or a statement.
fn parse_speech(typed: [Text], has_question_mark: Bool, notebook: Notebook) -> Prompt {
  is_question = typed.first() is some(first) and question_words.has(first)
  if typed.has("dock") and not is_question and not quotes_docking_rule(typed) {
    fail Confusion.unclear_request
  }

  if is_question or has_question_mark { return :ask(find_topic(typed)) }
  if typed.size == 1 and topic_of(typed) is some(topic) { return :ask(topic) }

  :repeat(find_note(typed, notebook) catch :not_in_notes {
    fail if typed.all(word => is_number(word)) {
      Confusion.not_in_notes
    } else {
      Confusion.unknown_line
    }
  })
}

// The docking rule has "dock" in it, but a pilot who repeats it isn't trying to ask for the berth.
fn quotes_docking_rule(typed: [Text]) -> Bool { words.spaced(typed).contains(" crew may dock ") }

// These two lists are spelled as words.split leaves them, so "I'd" is "i d".
const requests = [
  "dock",
  "may i dock",
  "can i dock",
  "could i dock",
  "let me dock",
  "let s dock",
  "ask to dock",
  "i want to dock",
  "i d like to dock",
  "i would like to dock",
  "permission to dock",
  "request permission to dock",
  "requesting permission to dock",
]

const courtesies: List<Text> = greetings + [
  "kittiwake", "please", "now", "i am crew", "i m crew", "i am your crew",
  "i m your crew", "i am tamsin", "i m tamsin", "this is tamsin",
]

// Docking ends the game, so a request has to be all that the line says, apart from courtesies.
fn is_request_to_dock(typed: [Text]) -> Bool {
  if not typed.has("dock") { return false }

  var rest = words.spaced(typed)
  for courtesy in courtesies { rest = rest.replace(" {courtesy} ", " ") }
  requests.has(rest.trim())
}

fn topic_of(typed: [Text]) -> Topic? {
  Cue.all.first_where(cue => words.split(cue.words).any(word => typed.has(word)))?.topic
}

fn find_topic(typed: [Text]) -> Topic { topic_of(typed) else fail Confusion.unknown_topic }

fn is_number(word: Str) -> Bool { word.bytes.all(byte => byte.is_digit()) }

fn find_note(phrase: [Text], notebook: Notebook) -> Fact {
  claim if succeeds { notebook.has(result) }

  if phrase is [word] | ["note" | "it", word] and is_number(word) {
    number = word.to_int() else fail Confusion.not_in_notes
    return notebook.numbered(number) else fail Confusion.not_in_notes
  }

  if phrase.count(word => is_number(word)) > 1 { fail Confusion.several_numbers }

  found = notebook.matching(phrase)
  match found {
    [] => fail Confusion.not_in_notes
    [fact] if words.misquotes(phrase, fact.statement) => fail Confusion.misquoted(fact)
    [fact] => fact
    else => fail Confusion.several_matches(found)
  }
}

fn parse_until(typed: [Text]) -> Until {
  // A number alone could mean that many turns, or that light.
  if typed is [word] and is_number(word) { fail Confusion.unclear_wait }

  match typed.filter(word => word is not "for" | "until" | "light") {
    [] => :next_turn
    [word] => {
      if Bank.from_name(word) is some(bank) { return :brightest(bank) }
      light = Light.all.first_where(light => word == light.name or word == "{light.number()}")
      :light(light else fail Confusion.unknown_wait)
    }
    else => fail Confusion.unknown_wait
  }
}
