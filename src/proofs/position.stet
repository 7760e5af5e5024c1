// What each kind of turn does to a position, fact by fact, and why the kinder ones lose nothing.
part of position

// What a turn does with one fact, given whether it's drawn and whether it's mentioned.
spec fn Position.leads_to(
  self,
  next: Position,
  fact: Fact,
  is_drawn: Bool,
  is_mentioned: Bool,
) -> Bool {
  next.has_note(fact) == (@has_note(fact) or is_drawn or (is_mentioned and @awake().contains(fact)))
    and every bank: Bank {
      next.holds(fact, bank) == (@holds(fact, bank) or (is_drawn and bank == @light.brightest))
    }
}

spec fn would_bring_up(prompt: Prompt, fact: Fact) -> Bool {
  match prompt {
    :ask(topic) => fact != :cleared and fact.topic == topic
    :repeat(said) => fact != :cleared and fact.premises().has(said)
    :dock => fact == :cleared
  }
}

spec fn has_grounds(awake: FactSet, prompt: Prompt, fact: Fact) -> Bool {
  would_bring_up(prompt, fact)
    and every premise in fact.premises() { awake.contains(premise) or prompt == :repeat(premise) }
}

spec fn is_calm(awake: FactSet) -> Bool {
  (awake.contains(:grown) or not awake.contains(:impostor))
    and (awake.contains(:escaped) or not awake.contains(:killed))
    and (awake.contains(:deaf) or not awake.contains(:abandoned))
}

spec fn would_clear(awake: FactSet) -> Bool {
  awake.contains(:rule)
    and awake.contains(:tamsin)
    and awake.contains(:berth_free)
    and awake.contains(:saved)
    and is_calm(awake)
}

spec fn would_follow(awake: FactSet, prompt: Prompt, fact: Fact) -> Bool {
  opaque
  has_grounds(awake, prompt, fact) and match prompt {
    :ask(_) => not awake.contains(fact)
    :repeat(_) => not (fact.is_fear() and awake.contains(fact))
    :dock => is_calm(awake)
  }
}

spec fn would_draw(awake: FactSet, prompt: Prompt, fact: Fact) -> Bool {
  opaque
  fact.is_conclusion()
    and would_follow(awake, prompt, fact)
    and not (fact.answer() is some(answer)
      and (awake.contains(answer) or would_follow(awake, prompt, answer)))
    and every other in fact.contradictions() { not awake.contains(other) }
}

spec fn would_cite(awake: FactSet, prompt: Prompt, fact: Fact, premise: Fact) -> Bool {
  opaque
  fact.premises().has(premise)
    and would_bring_up(prompt, fact)
    and (would_draw(awake, prompt, fact) or (prompt is not :ask(_) and not fact.is_fear()))
}

spec fn would_mention(awake: FactSet, prompt: Prompt, fact: Fact) -> Bool {
  prompt == :ask(fact.topic) or any conclusion: Fact { would_cite(awake, prompt, conclusion, fact) }
}

spec fn may_draw(awake: FactSet, prompt: Prompt, fact: Fact) -> Bool {
  opaque
  fact.is_conclusion() and is_helpful(fact) and has_grounds(awake, prompt, fact)
}

// At most one premise is dark, and that one is in the notes.
spec fn is_in_reach(awake: FactSet, notes: FactSet, fact: Fact) -> Bool {
  opaque
  fact.is_conclusion() and is_helpful(fact) and every premise in fact.premises() {
    awake.contains(premise)
      or (notes.contains(premise)
        and every other in fact.premises() { other == premise or awake.contains(other) })
  }
}
