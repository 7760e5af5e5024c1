// What each kind of turn does to a position, fact by fact, and why the kinder ones lose nothing.
part of position

// What a turn does with one fact, given whether it's drawn and whether it's mentioned.
spec fn Position.leads_to(
  self,
  next: Position,
  fact: Fact,
  is_drawn: Bool,
  is_mentioned: Bool,
) -> Bool {
  next.has_note(fact) == (@has_note(fact) or is_drawn or (is_mentioned and @awake().contains(fact)))
    and every bank: Bank {
      next.holds(fact, bank) == (@holds(fact, bank) or (is_drawn and bank == @light.brightest))
    }
}

spec fn would_bring_up(prompt: Prompt, fact: Fact) -> Bool {
  match prompt {
    :ask(topic) => fact != :cleared and fact.topic == topic
    :repeat(said) => fact != :cleared and fact.premises().has(said)
    :dock => fact == :cleared
  }
}

spec fn has_grounds(awake: FactSet, prompt: Prompt, fact: Fact) -> Bool {
  would_bring_up(prompt, fact)
    and every premise in fact.premises() { awake.contains(premise) or prompt == :repeat(premise) }
}

spec fn is_calm(awake: FactSet) -> Bool {
  (awake.contains(:grown) or not awake.contains(:impostor))
    and (awake.contains(:escaped) or not awake.contains(:killed))
    and (awake.contains(:deaf) or not awake.contains(:abandoned))
}

spec fn would_clear(awake: FactSet) -> Bool {
  awake.contains(:rule)
    and awake.contains(:tamsin)
    and awake.contains(:berth_free)
    and awake.contains(:saved)
    and is_calm(awake)
}

spec fn would_follow(awake: FactSet, prompt: Prompt, fact: Fact) -> Bool {
  opaque
  has_grounds(awake, prompt, fact) and match prompt {
    :ask(_) => not awake.contains(fact)
    :repeat(_) => not (fact.is_fear() and awake.contains(fact))
    :dock => is_calm(awake)
  }
}

spec fn would_draw(awake: FactSet, prompt: Prompt, fact: Fact) -> Bool {
  opaque
  fact.is_conclusion()
    and would_follow(awake, prompt, fact)
    and not (fact.answer() is some(answer)
      and (awake.contains(answer) or would_follow(awake, prompt, answer)))
    and every other in fact.contradictions() { not awake.contains(other) }
}

spec fn would_wonder(awake: FactSet, prompt: Prompt, fact: Fact) -> Bool {
  prompt is not :ask(_)
    and not fact.is_fear()
    and any premise in fact.premises() { not awake.contains(premise) }
}

spec fn would_cite(awake: FactSet, prompt: Prompt, fact: Fact, premise: Fact) -> Bool {
  opaque
  fact.premises().has(premise)
    and would_bring_up(prompt, fact)
    and (would_draw(awake, prompt, fact) or would_wonder(awake, prompt, fact))
}

spec fn would_mention(awake: FactSet, prompt: Prompt, fact: Fact) -> Bool {
  prompt == :ask(fact.topic) or any conclusion: Fact { would_cite(awake, prompt, conclusion, fact) }
}

spec fn may_draw(awake: FactSet, prompt: Prompt, fact: Fact) -> Bool {
  opaque
  fact.is_conclusion() and is_helpful(fact) and has_grounds(awake, prompt, fact)
}

// At most one premise is dark, and that one is in the notes.
spec fn is_in_reach(awake: FactSet, notes: FactSet, fact: Fact) -> Bool {
  opaque
  fact.is_conclusion() and is_helpful(fact) and every premise in fact.premises() {
    awake.contains(premise)
      or (notes.contains(premise)
        and every other in fact.premises() { other == premise or awake.contains(other) })
  }
}

// Whether this has all that's helpful in the other position, and no fear that the other lacks.
pub spec fn Position.covers(self, other: Position) -> Bool {
  opaque
  @light == other.light
    and (every fact: Fact {
      if is_helpful(fact) and other.has_note(fact) { @has_note(fact) }
    })
    and (every fact: Fact, bank: Bank {
      if is_helpful(fact) and other.holds(fact, bank) { @holds(fact, bank) }
    })
    and every fact: Fact, bank: Bank {
      if fact.is_fear() and @holds(fact, bank) { other.holds(fact, bank) }
    }
}

spec fn has_all_help(more: FactSet, less: FactSet) -> Bool {
  every fact: Fact {
    if is_helpful(fact) and less.contains(fact) { more.contains(fact) }
  }
}

proof fn help_rests_on_help() {
  claim every fact: Fact, premise: Fact {
    if fact.premises().has(premise) { is_helpful(premise) }
  }
}

pub proof fn covering_convinces(best: Position, real: Position) {
  require best.covers(real) and real.is_convinced()
  claim best.is_convinced()
}

pub proof fn covering_is_transitive(best: Position, middle: Position, real: Position) {
  require best.covers(middle) and middle.covers(real)
  claim best.covers(real)
}

pub proof fn waiting_keeps_cover(best: Position, real: Position) {
  require best.covers(real)
  claim best.after_waiting().covers(real.after_waiting())
  claim best.after_everything().covers(real.after_waiting())
}

pub proof fn luck_keeps_cover(best: Position, real: Position, prompt: Prompt) {
  require best.covers(real) and real.allows(prompt)
  claim best.after_lucky(prompt).covers(real.after(prompt))

  help_rests_on_help()
  prove has_all_help(best.awake(), real.awake())
  prove every fact: Fact {
    if is_helpful(fact) and would_draw(real.awake(), prompt, fact) {
      may_draw(best.awake(), prompt, fact)
    }
  }
}

// A note that only the real position has is of no help, so a wait does as well.
pub proof fn waiting_covers_other_notes(best: Position, real: Position, prompt: Prompt) {
  require best.covers(real) and real.allows(prompt) and not best.allows(prompt)
  claim best.after_waiting().covers(real.after(prompt))

  help_rests_on_help()
  prove prompt is :repeat(said) and not is_helpful(said)
  prove every fact: Fact { not would_draw(real.awake(), prompt, fact) }
  prove every fact: Fact { not would_mention(real.awake(), prompt, fact) }
  prove every fact: Fact { real.leads_to(real.after(prompt), fact, false, false) }
  prove real.after_waiting().covers(real.after(prompt))
  waiting_keeps_cover(best, real)
  covering_is_transitive(best.after_waiting(), real.after_waiting(), real.after(prompt))
}

pub proof fn everything_covers_luck(position: Position, prompt: Prompt) {
  require position.allows(prompt)
  claim position.after_everything().covers(position.after_lucky(prompt))

  prove every fact: Fact {
    if may_draw(position.awake(), prompt, fact) {
      is_in_reach(position.awake(), position.notes, fact)
    }
  }
}

pub proof fn everything_keeps_cover(best: Position, real: Position) {
  require best.covers(real)
  claim best.after_everything().covers(real.after_everything())

  help_rests_on_help()
  prove has_all_help(best.awake(), real.awake()) and has_all_help(best.notes, real.notes)
  prove every fact: Fact {
    if is_in_reach(real.awake(), real.notes, fact) { is_in_reach(best.awake(), best.notes, fact) }
  }
}

pub spec fn Position.wakes(self, fact: Fact) -> Bool {
  any bank: Bank { @light.shines_on(bank) and @holds(fact, bank) }
}

pub proof fn talking_loses_nothing(position: Position, prompt: Prompt) {
  claim every fact: Fact {
    if position.has_note(fact) { position.after(prompt).has_note(fact) }
  }

  claim every fact: Fact, bank: Bank {
    if position.holds(fact, bank) { position.after(prompt).holds(fact, bank) }
  }
}

pub proof fn asking_works(position: Position, fact: Fact) {
  require position.wakes(fact)
  claim position.after(:ask(fact.topic)).has_note(fact)
}

pub proof fn repeating_works(position: Position, said: Fact, fact: Fact) {
  require not fact.is_fear() and fact != :cleared and fact.premises().has(said)
  require every premise in fact.premises() { premise == said or position.wakes(premise) }
  claim position.after(:repeat(said)).has_note(fact)
  claim position.after(:repeat(said)).holds(fact, position.light.brightest)

  prove would_draw(position.awake(), :repeat(said), fact)
}
