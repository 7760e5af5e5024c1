// Why the notes keep in step with the station.
part of game

// Notes that are all true, and that have every conclusion's premises, can't lack a premise.
proof fn notes_are_complete(notebook: Notebook, station: Station) {
  require every memory: Memory {
    if notebook.lists(memory) { station.memories.has(memory) }
  }

  require every memory in station.memories { notebook.has_premises_of(memory.fact) }
  claim notebook.is_complete()

  prove every note in notebook.notes {
    notebook.lists(Memory { fact: note.fact, bank: note.banks[0] })
  }
}
