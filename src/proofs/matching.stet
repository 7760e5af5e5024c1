// Why a position changes just as the game does.
part of position

// Whether a reply should leave this fact in the notes, if it's not there yet.
pub spec fn should_note(mind: Mind, prompt: Prompt, fact: Fact) -> Bool {
  opaque
  reason.should_draw(mind, prompt, fact)
    or (reason.is_lit(mind, fact)
      and (prompt == :ask(fact.topic) or reason.is_pondered(mind, prompt, fact) or any drawn: Fact {
        reason.should_draw(mind, prompt, drawn) and drawn.premises().has(fact)
      }))
}

// Whether the mind is this position's lit banks.
spec fn Position.has_mind(self, mind: Mind) -> Bool {
  mind.light == @light
    and (every fact: Fact { @awake().contains(fact) == reason.is_lit(mind, fact) })
    and every fact: Fact {
      @holds(fact, @light.brightest) == mind.memories.has(Memory { fact, bank: @light.brightest })
    }
}

// Whether each lit conclusion is in the notes, along with its premises.
spec fn Position.is_well_noted(self) -> Bool {
  every fact: Fact {
    if fact.is_conclusion() and @awake().contains(fact) {
      @has_note(fact) and every premise in fact.premises() { @has_note(premise) }
    }
  }
}

proof fn draws_match(position: Position, mind: Mind, prompt: Prompt, fact: Fact) {
  require position.has_mind(mind)
  claim reason.should_draw(mind, prompt, fact)
      == (would_draw(position.awake(), prompt, fact)
        and (fact == :cleared or not position.holds(fact, position.light.brightest))) by {
    cases fact
  }
}

proof fn notes_match(position: Position, mind: Mind, prompt: Prompt, fact: Fact) {
  require position.has_mind(mind) and position.is_well_noted()
  claim position.after(prompt).has_note(fact)
    == (position.has_note(fact) or should_note(mind, prompt, fact))

  draws_match(position, mind, prompt, fact)
  if not position.has_note(fact) {
    prove every other: Fact {
      would_cite(position.awake(), prompt, other, fact)
        == (other.premises().has(fact)
          and (reason.should_draw(mind, prompt, other)
            or reason.is_unfinished(mind, prompt, other)))
    } by {
      prove if other.premises().has(fact) {
        other.is_conclusion() and not position.awake().contains(other)
      }
    }
  }
}

pub proof fn talking_matches(
  position: Position,
  station: Station,
  notebook: Notebook,
  prompt: Prompt,
) {
  require position.stands_for(station, notebook) and notebook.is_complete()
  require every memory in station.memories {
    memory.fact.origin() is not none or notebook.has(memory.fact)
  }

  claim every fact: Fact {
    position.after(prompt).has_note(fact)
      == (notebook.has(fact) or should_note(station.mind(), prompt, fact))
  }

  claim every fact: Fact, bank: Bank {
    position.after(prompt).holds(fact, bank)
      == (station.memories.has(Memory { fact, bank })
        or (bank == station.light.brightest and reason.should_draw(station.mind(), prompt, fact)))
  }

  mind = station.mind()
  prove position.has_mind(mind)
  prove position.is_well_noted()
  prove every fact: Fact {
    position.after(prompt).has_note(fact)
      == (position.has_note(fact) or should_note(mind, prompt, fact))
  } by {
    notes_match(position, mind, prompt, fact)
  }

  prove every fact: Fact, bank: Bank {
    position.after(prompt).holds(fact, bank)
      == (position.holds(fact, bank)
        or (bank == position.light.brightest and reason.should_draw(mind, prompt, fact)))
  } by {
    draws_match(position, mind, prompt, fact)
  }
}

pub proof fn conviction_matches(position: Position, station: Station, notebook: Notebook) {
  require position.stands_for(station, notebook)
  claim position.is_convinced() == station.is_convinced()

  prove every fact: Fact {
    position.awake().contains(fact) == station.wakes(fact, station.light)
  }
}

pub proof fn one_position_stands_for(
  first: Position,
  second: Position,
  station: Station,
  notebook: Notebook,
) {
  require first.stands_for(station, notebook) and second.stands_for(station, notebook)
  claim first == second

  fact_set.same_facts_are_equal(first.notes, second.notes)
  prove every at in 0..Bank.all.size { first.banks[at] == second.banks[at] } by {
    prove every fact: Fact {
      first.holds(fact, Bank.all[at]) == second.holds(fact, Bank.all[at])
    }

    fact_set.same_facts_are_equal(first.banks[at], second.banks[at])
  }
}
