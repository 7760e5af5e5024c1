// All that decides how a game can go on: the light, what each bank holds and what's in the notes.
//
// This has the rules of reason.stet and voice.stet over again, without the words or the lists, so
// that a search can afford them. A change to those rules has to be made here too.
part proofs/matching, proofs/position

import ./fact_set { FactSet }
import ./facts { Fact, Topic }
import ./mind { Memory, Mind }
import ./notebook { Notebook }
import ./reason { Prompt }
import ./sky { Bank, Light }
import ./station { Station }

pub type Position { pub readonly light: Light, notes: FactSet, banks: [FactSet; 6] }

pub spec fn Position.holds(self, fact: Fact, bank: Bank) -> Bool {
  @banks[Int(bank)].contains(fact)
}

pub spec fn Position.has_note(self, fact: Fact) -> Bool { @notes.contains(fact) }

pub spec fn Position.stands_for(self, station: Station, notebook: Notebook) -> Bool {
  opaque
  @light == station.light
    and (every fact: Fact { @has_note(fact) == notebook.has(fact) })
    and every fact: Fact, bank: Bank {
      @holds(fact, bank) == station.memories.has(Memory { fact, bank })
    }
}

pub spec fn Position.drifted(self, turns: Int) -> Position {
  Position { ..self, light: sky.light_after(@light, turns) }
}

const conclusions = Fact.all.filter(fact => fact.is_conclusion())
const helpful_conclusions = conclusions.filter(fact => is_helpful(fact))
const premise_sets = Fact.all.map(fact => FactSet.of(fact.premises()))
const topic_sets = Topic.all.map(topic => FactSet.of(Fact.all.filter(fact => fact.topic == topic)))

// Whether docking could ever rest on this fact.
fn is_helpful(fact: Fact) -> Bool { not fact.is_fear() and fact is not :late | :cleared }

fn premises_of(fact: Fact) -> FactSet {
  claim every premise: Fact { result.contains(premise) == fact.premises().has(premise) }

  premise_sets[Int(fact)]
}

fn facts_on(topic: Topic) -> FactSet {
  claim every fact: Fact { result.contains(fact) == (fact.topic == topic) }

  topic_sets[Int(topic)]
}

pub fn Position.new(station: Station, notebook: Notebook) -> Position {
  claim never panics
  claim terminates
  claim result.stands_for(station, notebook)

  var banks = [FactSet(); 6]
  for at, memory in station.memories {
    invariant every fact: Fact, bank: Bank {
      banks[Int(bank)].contains(fact) == station.memories[..at].has(Memory { fact, bank })
    }

    banks[Int(memory.bank)] = banks[Int(memory.bank)].plus(memory.fact)
  }

  Position { light: station.light, notes: FactSet.of(notebook.notes.map(note => note.fact)), banks }
}

fn Position.held_by(self, bank: Bank) -> FactSet { @banks[Int(bank)] }

fn Position.awake(self) -> FactSet {
  claim every fact: Fact {
    result.contains(fact)
      == (@holds(fact, @light.brightest)
        or @holds(fact, @light.second)
        or @holds(fact, @light.third))
  }

  @held_by(@light.brightest).union(@held_by(@light.second)).union(@held_by(@light.third))
}

// Whether a request to dock would succeed now.
pub fn Position.is_convinced(self) -> Bool {
  claim never panics
  claim terminates
  claim result == would_clear(@awake())

  draws(@awake(), :dock, :cleared)
}

pub fn Position.allows(self, prompt: Prompt) -> Bool {
  if prompt is :repeat(fact) { @notes.has(fact) } else { true }
}

pub fn Position.after_waiting(self) -> Position { Position { ..self, light: @light.next() } }

pub fn Position.after(self, prompt: Prompt) -> Position {
  claim never panics
  claim terminates
  claim result.light == @light.next()
  claim every fact: Fact {
    @leads_to(
      result,
      fact,
      would_draw(@awake(), prompt, fact),
      would_mention(@awake(), prompt, fact),
    )
  }

  awake = @awake()
  var drawn = FactSet()
  var mentioned = if prompt is :ask(topic) { facts_on(topic) } else { FactSet() }
  for at, fact in conclusions {
    invariant every other: Fact {
      drawn.contains(other) == (conclusions[..at].has(other) and would_draw(awake, prompt, other))
    }

    invariant every other: Fact {
      mentioned.contains(other)
        == (prompt == :ask(other.topic)
          or any done in conclusions[..at] { would_cite(awake, prompt, done, other) })
    }

    if not brings_up(prompt, fact) { continue }

    is_drawn = draws(awake, prompt, fact)
    if is_drawn { drawn = drawn.plus(fact) }

    // An unfinished argument quotes its lit premises too.
    is_unfinished =
      prompt is not :ask(_) and not fact.is_fear() and not awake.has_all(premises_of(fact))
    if is_drawn or is_unfinished { mentioned = mentioned.union(premises_of(fact)) }
  }

  @after_learning(drawn, mentioned)
}

fn Position.after_learning(self, drawn: FactSet, mentioned: FactSet) -> Position {
  claim result.light == @light.next()
  claim every fact: Fact {
    @leads_to(result, fact, drawn.contains(fact), mentioned.contains(fact))
  }

  quoted = mentioned.intersection(@awake())
  var banks = @banks
  banks[Int(@light.brightest)] = @held_by(@light.brightest).union(drawn)
  Position { light: @light.next(), notes: @notes.union(drawn).union(quoted), banks }
}

fn brings_up(prompt: Prompt, fact: Fact) -> Bool {
  claim result == would_bring_up(prompt, fact)

  match prompt {
    :ask(topic) => fact != :cleared and fact.topic == topic
    :repeat(said) => fact != :cleared and premises_of(fact).has(said)
    :dock => fact == :cleared
  }
}

// Unlike the station, this may draw what the brightest bank already holds, which changes nothing.
fn draws(awake: FactSet, prompt: Prompt, fact: Fact) -> Bool {
  claim if fact.is_conclusion() { result == would_draw(awake, prompt, fact) }

  if not follows(awake, prompt, fact) { return false }

  answer = fact.answer() else return true
  not awake.has(answer)
    and not follows(awake, prompt, answer)
    and not fact.contradictions().any(other => awake.has(other))
}

fn follows(awake: FactSet, prompt: Prompt, fact: Fact) -> Bool {
  claim result == would_follow(awake, prompt, fact)

  brings_up(prompt, fact) and match prompt {
    :ask(_) => awake.has_all(premises_of(fact)) and not awake.has(fact)
    :repeat(said) =>
      awake.plus(said).has_all(premises_of(fact)) and not (fact.is_fear() and awake.has(fact))
    :dock => awake.has_all(premises_of(fact)) and not has_open_fear(awake)
  }
}

fn has_open_fear(awake: FactSet) -> Bool {
  claim result == not is_calm(awake)

  Fact.all.any(fact => awake.has(fact) and fact.answer() is some(answer) and not awake.has(answer))
}

// With luck, all that's lit gets noted, no fear arises, and a question draws its conclusions even
// while copies are lit. So knowing more can only help, which isn't true of a real turn.
pub fn Position.after_lucky(self, prompt: Prompt) -> Position {
  claim never panics
  claim terminates
  claim result.light == @light.next()
  claim every fact: Fact {
    @leads_to(result, fact, may_draw(@awake(), prompt, fact), true)
  }

  awake = @awake()
  in_mind = if prompt is :repeat(said) { awake.plus(said) } else { awake }
  var drawn = FactSet()
  for at, fact in helpful_conclusions {
    invariant every other: Fact {
      drawn.contains(other)
        == (helpful_conclusions[..at].has(other) and may_draw(awake, prompt, other))
    }

    if brings_up(prompt, fact) and in_mind.has_all(premises_of(fact)) { drawn = drawn.plus(fact) }
  }

  @after_learning(drawn, awake)
}

// The next position if the pilot were that lucky, and could say everything at once.
pub fn Position.after_everything(self) -> Position {
  claim never panics
  claim terminates
  claim result.light == @light.next()
  claim every fact: Fact {
    @leads_to(result, fact, is_in_reach(@awake(), @notes, fact), true)
  }

  awake = @awake()
  var drawn = FactSet()
  for at, fact in helpful_conclusions {
    invariant every other: Fact {
      drawn.contains(other)
        == (helpful_conclusions[..at].has(other) and is_in_reach(awake, @notes, other))
    }

    if lacks_at_most_a_note(awake, @notes, fact) { drawn = drawn.plus(fact) }
  }

  @after_learning(drawn, awake)
}

fn lacks_at_most_a_note(awake: FactSet, notes: FactSet, fact: Fact) -> Bool {
  claim if fact.is_conclusion() and is_helpful(fact) { result == is_in_reach(awake, notes, fact) }

  dark = premises_of(fact).difference(awake)
  prove every premise: Fact {
    dark.contains(premise) == (fact.premises().has(premise) and not awake.contains(premise))
  }

  not dark.has_several() and notes.has_all(dark)
}
