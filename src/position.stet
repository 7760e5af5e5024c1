// All that decides how a game can go on: the light, what each bank holds and what's in the notes.
//
// This has the rules of reason.stet and voice.stet over again, without the words or the lists, so
// that a search can afford them. A change to those rules has to be made here too.
import ./fact_set { FactSet }
import ./facts { Fact, Topic }
import ./notebook { Notebook }
import ./reason { Prompt }
import ./sky { Bank, Light }
import ./station { Station }

pub type Position { pub readonly light: Light, notes: FactSet, banks: [FactSet; 6] }

const conclusions = Fact.all.filter(fact => fact.is_conclusion())
const helpful_conclusions = conclusions.filter(fact => is_helpful(fact))
const premise_sets = Fact.all.map(fact => FactSet.of(fact.premises()))
const topic_sets = Topic.all.map(topic => FactSet.of(Fact.all.filter(fact => fact.topic == topic)))

// Whether docking could ever rest on this fact.
fn is_helpful(fact: Fact) -> Bool { not fact.is_fear() and fact is not :late | :cleared }

fn premises_of(fact: Fact) -> FactSet { premise_sets[Int(fact)] }

fn facts_on(topic: Topic) -> FactSet { topic_sets[Int(topic)] }

pub fn Position.new(station: Station, notebook: Notebook) -> Position {
  var banks = [FactSet(); 6]
  for memory in station.memories {
    banks[Int(memory.bank)] = banks[Int(memory.bank)].plus(memory.fact)
  }

  Position { light: station.light, notes: FactSet.of(notebook.notes.map(note => note.fact)), banks }
}

fn Position.held_by(self, bank: Bank) -> FactSet { @banks[Int(bank)] }

fn Position.awake(self) -> FactSet {
  @held_by(@light.brightest).union(@held_by(@light.second)).union(@held_by(@light.third))
}

// Whether a request to dock would succeed now.
pub fn Position.is_convinced(self) -> Bool { draws(@awake(), :dock, :cleared) }

pub fn Position.allows(self, prompt: Prompt) -> Bool {
  if prompt is :repeat(fact) { @notes.has(fact) } else { true }
}

pub fn Position.after_waiting(self) -> Position { Position { ..self, light: @light.next() } }

pub fn Position.after(self, prompt: Prompt) -> Position {
  awake = @awake()
  var drawn = FactSet()
  var mentioned = if prompt is :ask(topic) { facts_on(topic) } else { FactSet() }
  for fact in conclusions {
    if not brings_up(prompt, fact) { continue }

    is_drawn = draws(awake, prompt, fact)
    if is_drawn { drawn = drawn.plus(fact) }

    // An unfinished argument quotes its lit premises too.
    if is_drawn or (prompt is not :ask(_) and not fact.is_fear()) {
      mentioned = mentioned.union(premises_of(fact))
    }
  }

  @after_learning(drawn, mentioned.intersection(awake))
}

fn Position.after_learning(self, drawn: FactSet, quoted: FactSet) -> Position {
  var banks = @banks
  banks[Int(@light.brightest)] = @held_by(@light.brightest).union(drawn)
  Position { light: @light.next(), notes: @notes.union(drawn).union(quoted), banks }
}

fn brings_up(prompt: Prompt, fact: Fact) -> Bool {
  match prompt {
    :ask(topic) => fact != :cleared and fact.topic == topic
    :repeat(said) => fact != :cleared and premises_of(fact).has(said)
    :dock => fact == :cleared
  }
}

// Unlike the station, this may draw what the brightest bank already holds, which changes nothing.
fn draws(awake: FactSet, prompt: Prompt, fact: Fact) -> Bool {
  if not follows(awake, prompt, fact) { return false }

  answer = fact.answer() else return true
  not awake.has(answer)
    and not follows(awake, prompt, answer)
    and not fact.contradictions().any(other => awake.has(other))
}

fn follows(awake: FactSet, prompt: Prompt, fact: Fact) -> Bool {
  brings_up(prompt, fact) and match prompt {
    :ask(_) => awake.has_all(premises_of(fact)) and not awake.has(fact)
    :repeat(said) =>
      awake.plus(said).has_all(premises_of(fact)) and not (fact.is_fear() and awake.has(fact))
    :dock => awake.has_all(premises_of(fact)) and not has_open_fear(awake)
  }
}

fn has_open_fear(awake: FactSet) -> Bool {
  Fact.all.any(fact => awake.has(fact) and fact.answer() is some(answer) and not awake.has(answer))
}

// With luck, all that's lit gets noted, no fear arises, and a question draws its conclusions even
// while copies are lit. So knowing more can only help, which isn't true of a real turn.
pub fn Position.after_lucky(self, prompt: Prompt) -> Position {
  awake = @awake()
  in_mind = if prompt is :repeat(said) { awake.plus(said) } else { awake }
  var drawn = FactSet()
  for fact in helpful_conclusions {
    if brings_up(prompt, fact) and in_mind.has_all(premises_of(fact)) { drawn = drawn.plus(fact) }
  }

  @after_learning(drawn, awake)
}

// The next position if the pilot were that lucky, and could say everything at once.
pub fn Position.after_everything(self) -> Position {
  awake = @awake()
  var drawn = FactSet()
  for fact in helpful_conclusions {
    dark = premises_of(fact).difference(awake)
    if not dark.has_several() and @notes.has_all(dark) { drawn = drawn.plus(fact) }
  }

  @after_learning(drawn, awake)
}
