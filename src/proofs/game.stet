// Why the notes keep in step with the station.
part of game

// What Station.hear claims of the conclusions that it returns.
spec fn are_drawn_from(conclusions: [reason.Conclusion], awake: mind.Mind, prompt: Prompt) -> Bool {
  (every fact: Fact {
    conclusions.any(drawn => drawn.fact == fact) == reason.should_draw(awake, prompt, fact)
  })
    and every drawn in conclusions {
      drawn.premises.map(premise => premise.fact) == drawn.fact.premises()
        and every premise in drawn.premises { reason.is_true_to_source(awake, prompt, premise) }
    }
}

spec fn stores(conclusions: [reason.Conclusion], before: Station, after: Station) -> Bool {
  bank = before.light.brightest
  after.memories == before.memories + conclusions.map(drawn => Memory { fact: drawn.fact, bank })
}

// What voice.reply claims of the lines that it returns.
spec fn is_reply(
  lines: [Line],
  awake: mind.Mind,
  prompt: Prompt,
  conclusions: [reason.Conclusion],
) -> Bool {
  (every drawn in conclusions { voice.states(lines, awake, drawn) })
    and (every line in lines {
      (voice.is_from_mind(line, awake, prompt) and voice.is_to_the_point(line, awake, prompt))
        or any drawn in conclusions { voice.is_from_argument(line, awake, drawn) }
    })
    and (if prompt is :ask(topic) { voice.recalls_all(lines, awake, topic) })
    and if prompt is not :dock or (conclusions.is_empty() and reason.is_lit(awake, :rule)) {
      voice.ponders_all(lines, awake, prompt)
    }
}

proof fn hearing_teaches(
  prompt: Prompt,
  conclusions: [reason.Conclusion],
  before: Station,
  after: Station,
) {
  require are_drawn_from(conclusions, before.mind(), prompt) and stores(conclusions, before, after)
  claim learns(:talk(prompt), before, after)
}

// Once the station has heard a prompt and its reply has been noted down, the notes are again true
// and complete, and have gained just what they should.
proof fn notes_keep_step(
  before: Game,
  prompt: Prompt,
  conclusions: [reason.Conclusion],
  lines: [Line],
  station: Station,
  notebook: Notebook,
) {
  require if prompt is :repeat(said) { before.notebook.has(said) }
  require are_drawn_from(conclusions, before.station.mind(), prompt)
  require is_reply(lines, before.station.mind(), prompt, conclusions)
  require stores(conclusions, before.station, station)
  require notes_down(lines, before.notebook, notebook)

  claim every memory: Memory {
    if notebook.lists(memory) { station.memories.has(memory) }
  }

  claim every drawn in conclusions { notebook.has(drawn.fact) }
  claim notebook.is_complete()
  claim takes_just_the_notes(prompt, before.station, before.notebook, notebook)

  // The station holds all that this reply quotes.
  prove every line in lines {
    if line.memory() is some(memory) { station.memories.has(memory) }
  }

  reply_quotes_what_it_should(before.station.mind(), prompt, conclusions, lines)
  quotes_become_notes(before, prompt, lines, notebook)

  // The reply has each new conclusion and its premises, so the notes do too.
  prove every drawn in conclusions {
    every premise in drawn.premises { notebook.has(premise.fact) }
  }

  notes_are_complete(notebook, station)
}

// Notes that are all true, and that have every conclusion's premises, can't lack a premise.
proof fn notes_are_complete(notebook: Notebook, station: Station) {
  require every memory: Memory {
    if notebook.lists(memory) { station.memories.has(memory) }
  }

  require every memory in station.memories { notebook.has_premises_of(memory.fact) }
  claim notebook.is_complete()

  prove every note in notebook.notes {
    notebook.lists(Memory { fact: note.fact, bank: note.banks[0] })
  }
}

// This leaves out the facts that must be in the notes already.
spec fn quotes_what_it_should(lines: [Line], awake: mind.Mind, prompt: Prompt) -> Bool {
  opaque
  every fact: Fact {
    prompt == :repeat(fact)
      or (fact.is_conclusion() and reason.is_lit(awake, fact))
      or quotes(lines, fact) == position.should_note(awake, prompt, fact)
  }
}

proof fn reply_quotes_what_it_should(
  awake: mind.Mind,
  prompt: Prompt,
  conclusions: [reason.Conclusion],
  lines: [Line],
) {
  require are_drawn_from(conclusions, awake, prompt) and is_reply(lines, awake, prompt, conclusions)
  claim quotes_what_it_should(lines, awake, prompt)

  prove every drawn in conclusions { reason.should_draw(awake, prompt, drawn.fact) }

  prove every line in lines {
    if line.memory() is some(memory)
        and not (memory.fact.is_conclusion() and reason.is_lit(awake, memory.fact)) {
      position.should_note(awake, prompt, memory.fact)
    }
  }

  prove every fact: Fact {
    if voice.cites(lines, fact) { quotes(lines, fact) or prompt == :repeat(fact) }
  }

  prove every drawn in conclusions { quotes(lines, drawn.fact) }
  prove every drawn in conclusions {
    every premise in drawn.fact.premises() { voice.cites(lines, premise) }
  }

  prove every fact: Fact {
    if reason.is_pondered(awake, prompt, fact) and not fact.is_conclusion() {
      voice.cites(lines, fact)
    }
  }
}

proof fn quotes_become_notes(before: Game, prompt: Prompt, lines: [Line], after: Notebook) {
  require quotes_what_it_should(lines, before.station.mind(), prompt)
  require if prompt is :repeat(said) { before.notebook.has(said) }
  require every fact: Fact {
    after.has(fact) == (before.notebook.has(fact) or quotes(lines, fact))
  }

  claim takes_just_the_notes(prompt, before.station, before.notebook, after)

  prove every fact: Fact {
    if fact.is_conclusion() and reason.is_lit(before.station.mind(), fact) {
      before.notebook.has(fact)
    }
  }
}

// No note is lost, and a question gets a note of everything on its topic that was lit.
proof fn talking_misses_no_note(
  prompt: Prompt,
  station: Station,
  before: Notebook,
  after: Notebook,
) {
  require takes_just_the_notes(prompt, station, before, after)
  claim every fact: Fact {
    if before.has(fact) or (prompt == :ask(fact.topic) and station.wakes(fact, station.light)) {
      after.has(fact)
    }
  }
}

proof fn position_keeps_step(action: Command, before: Game, after: Game) {
  require learns(action, before.station, after.station)
  require if action is :talk(prompt) {
    after.turns == before.turns + 1
      and takes_just_the_notes(prompt, before.station, before.notebook, after.notebook)
  } else {
    after.notebook == before.notebook
  }

  claim moves_as_searched(action, before, after)

  start = before.position()
  if action is :talk(prompt) {
    position.talking_matches(start, before.station, before.notebook, prompt)
    prove after.station.light == start.light.next()
    position.one_position_stands_for(
      after.position(),
      start.after(prompt),
      after.station,
      after.notebook,
    )
  } else {
    later = start.drifted(after.turns - before.turns)
    position.one_position_stands_for(after.position(), later, after.station, after.notebook)
  }
}
