// Lays out the game as lines of plain text.
import unicode/wrapping
import ./facts { Fact, Topic }
import ./fuel { Tank }
import ./mind { Memory }
import ./move { Move }
import ./notebook { Notebook }
import ./remarks
import ./sky { Light }
import ./voice { Line }

const width = 79

// Wraps the text, and indents its later lines to clear the prefix.
pub fn paragraph(text: Str, prefix: Str = "") -> Text {
  var out = ""
  for at, row in wrapping.at_spaces(text, F64(width - prefix.size), word => F64(word.size)) {
    lead = if at == 0 { copy prefix } else { " ".repeat(prefix.size) }
    out.add("{lead}{row}\n")
  }

  out
}

pub fn lit_banks(light: Light) -> Text {
  "*{light.brightest.label}* {light.second.label} {light.third.label}"
}

pub fn status(light: Light, tank: Tank?) -> Text {
  gauge = tank.map(reading => " Fuel {reading.left}, {reading.spare()} to spare --") else ""
  "-- Light {light.number()} of 8, {light.name}: {lit_banks(light)} --{gauge}\n"
}

fn number(notebook: Notebook, fact: Fact) -> Int {
  proved require notebook.has(fact)
  claim never panics

  notebook.number_of(fact) else panic("a statement is noted before it's shown")
}

pub fn quote(notebook: Notebook, fact: Fact, source: Str, mark: Str = "") -> Text {
  proved require notebook.has(fact)

  label = "[{number(notebook, fact)}]"
  prefix = "{mark.pad_start(4)} {label.pad_start(4)} "
  if prefix.size + fact.statement.size + " ({source})".size <= width {
    return "{prefix}{fact.statement} ({source})\n"
  }

  // The source gets a line of its own, so that it isn't split.
  paragraph(fact.statement, prefix) + paragraph("({source})", " ".repeat(prefix.size))
}

// Adds a conclusion's premises to the banks that hold it, as in "LOG, from 3 + 5".
pub fn with_premises(notebook: Notebook, fact: Fact, banks: Str) -> Text {
  proved require notebook.has_premises_of(fact)

  if not fact.is_conclusion() { return copy banks }
  numbers = fact.premises().map(premise => "{number(notebook, premise)}")
  "{banks}, from {numbers.join(" + ")}"
}

pub spec fn can_show(notebook: Notebook, line: Line) -> Bool {
  match line {
    :recalled(memory) | :concluded(memory) => notebook.has(memory.fact)
    :premise(premise) => notebook.has(premise.fact)
    :speech(_) | :lacking(_) => true
  }
}

pub fn reply(notebook: Notebook, lines: [Line]) -> Text {
  proved require notebook.is_complete() and every line in lines { can_show(notebook, line) }

  lines
    .map(line => match line {
      :speech(text) => paragraph("{text}\"", "\"")
      :recalled(Memory { fact, bank }) =>
        quote(notebook, fact, with_premises(notebook, fact, bank.label))
      :premise(premise) => quote(notebook, premise.fact, match premise.source {
        :said => "you said"
        :lit(bank) => bank.label
      })
      :concluded(Memory { fact, bank }) => quote(notebook, fact, "stored in {bank.label}", "so")
      :lacking(fact) => paragraph("{remarks.question(fact)} ({lead(notebook, fact)})", "      [?] ")
    })
    .join("")
}

// The pilot's own idea of where to get a fact that the station lacks.
fn lead(notebook: Notebook, fact: Fact) -> Text {
  if notebook.number_of(fact) is some(noted) { return "note {noted}, in the dark" }
  if fact.is_conclusion() { "not worked out yet" } else { "try: ask {topic_word(fact.topic)}" }
}

fn topic_word(topic: Topic) -> Str {
  if topic == :pilot { "me" } else { topic.name }
}

// Lists every note with the banks that it's known to be in, and marks those that are awake.
pub fn notes(notebook: Notebook, light: Light) -> Text {
  proved require notebook.is_complete()

  if notebook.notes.is_empty() { return "You have no notes yet. Ask the station something.\n" }

  var out = "Your notes. Those with a + are in a bank that's lit now.\n"
  for note in notebook.notes {
    banks = with_premises(notebook, note.fact, note.banks.map(bank => bank.label).join(" "))
    mark = if note.banks.any(bank => light.shines_on(bank)) { "+" } else { "" }
    out.add(quote(notebook, note.fact, banks, mark))
  }

  out
}

pub fn why(notebook: Notebook, fact: Fact) -> Text {
  proved require notebook.is_complete() and notebook.has(fact)

  if fact.origin() is some(bank) {
    return "That's no conclusion. It has always remembered it.\n"
      + quote(notebook, fact, bank.label)
  }

  var out = ""
  for premise in fact.premises() {
    how = if premise.is_conclusion() { "concluded" } else { "remembered" }
    out.add(quote(notebook, premise, with_premises(notebook, premise, how)))
  }

  out + quote(notebook, fact, "concluded", "so")
}

// Shows the lights that the pilot has seen after this many turns, and leaves the rest to be
// learned.
pub fn chart(now: Light, turns: Int) -> Text {
  var out = "The tumble, as far as you've seen it. The brightest bank is in stars.\n"
  for at, light in sky.first_light.onward() {
    pointer = if light == now { ">" } else { " " }
    seen = if at <= turns { "{light.name.pad_end(10)} {lit_banks(light)}" } else { "?" }
    out.add("  {pointer} {light.number()}  {seen}\n")
  }

  out
}

pub fn advice(notebook: Notebook, now: Light, move: Move) -> Text {
  proved require if move.prompt is :repeat(fact) { notebook.has(fact) }

  line = match move.prompt {
    :ask(topic) => "ask {topic_word(topic)}"
    :repeat(fact) => "say {number(notebook, fact)}"
    :dock => "dock"
  }

  wait = if move.light == now { "" } else { "\"wait for {move.light.number()}\", and then " }
  "Try {wait}\"{line}\".\n"
}
