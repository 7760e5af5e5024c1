// Why nothing that the pilot says can make the ordinary game impossible to win. The program never
// calls these functions. They stand for a player who does what each hint says.
part of game

// From any game without fuel, following the hints comes to an end, and ends in the berth.
pub fn Game.win_by_hints(edit self) {
  proved require @tank is none
  claim never panics except [count_one]
  claim terminates
  claim @stage == :docked

  while @stage != :docked {
    decreases if @stage == :docked { 0 } else { 1 + left_to_learn(@station, @notebook) }

    @take_hint()
  }
}

// So does asking for a hint before every line, and typing just the first thing that it says.
pub fn Game.win_line_by_line(edit self) {
  proved require @tank is none
  claim never panics except [count_one]
  claim terminates
  claim @stage == :docked

  while @stage != :docked {
    decreases if @stage == :docked {
      0
    } else {
      2 * left_to_learn(@station, @notebook) + if @is_told_to_wait() { 2 } else { 1 }
    }

    if @is_told_to_wait() { @wait_as_hinted() } else { @take_hint() }
  }
}

fn Game.is_told_to_wait(self) -> Bool {
  planner.next_move(@station, @notebook).light != @station.light
}

fn Game.wait_as_hinted(edit self) {
  proved require @tank is none
  claim @tank is none and @stage == old @stage
  claim never panics except [count_one]
  claim terminates
  claim @station.memories == (old @station).memories and @notebook == old @notebook

  // After a hint's wait, the hint is the same move, with no wait.
  claim planner.next_move(@station, @notebook) == planner.next_move(old @station, old @notebook)
  claim not @is_told_to_wait()

  move = planner.next_move(@station, @notebook)
  _ = @perform(:wait(:light(move.light)))
}

fn Game.take_hint(edit self) {
  proved require @tank is none
  claim @tank is none
  claim never panics except [count_one]
  claim terminates
  claim @stage == :docked
    or left_to_learn(@station, @notebook) < left_to_learn(old @station, old @notebook)

  move = planner.next_move(@station, @notebook)
  _ = @perform(:wait(:light(move.light)))

  // Waiting changes nothing but the light, so the move is still of use.
  prove @station.light == move.light and @station.memories == (old @station).memories
  prove planner.is_useful(move, @station, @notebook)
  spec waited = @station
  _ = @perform(:talk(move.prompt))

  prove if move.prompt is :repeat(said) {
    every fact: Fact {
      if planner.can_draw(fact, said, move.light, waited) {
        @station.memories.has(Memory { fact, bank: move.light.brightest })
      }
    }
  } by {
    if move.prompt is :repeat(said) { repeating_works(said, waited, @station) }
  }

  // A useful move that doesn't dock adds a note or a memory.
  proof talking_misses_no_note(move.prompt, waited, old @notebook, @notebook)
  prove @stage == :docked or has_learned(old @station, old @notebook, @station, @notebook)
  prove @stage == :docked
      or left_to_learn(@station, @notebook) < left_to_learn(old @station, old @notebook) by {
    if @stage != :docked {
      learning_leaves_less(old @station, old @notebook, @station, @notebook)
    }
  }
}

proof fn repeating_works(said: Fact, before: Station, after: Station) {
  require learns(:talk(:repeat(said)), before, after)
  claim every fact: Fact {
    if planner.can_draw(fact, said, before.light, before) {
      after.memories.has(Memory { fact, bank: before.light.brightest })
    }
  }

  awake = before.mind()
  prove every fact: Fact {
    if planner.can_draw(fact, said, before.light, before)
        and not before.memories.has(Memory { fact, bank: before.light.brightest }) {
      reason.should_draw(awake, :repeat(said), fact)
    }
  } by {
    unfold reason.should_draw(awake, :repeat(said), fact)
  }
}

// The notes that haven't been taken, and the places in the banks that haven't been filled.
spec fn left_to_learn(station: Station, notebook: Notebook) -> Int {
  opaque

  claim result >= 0

  Fact.all.count(fact => not notebook.has(fact))
    + all_memories().count(memory => not station.memories.has(memory))
}

spec fn all_memories() -> [Memory] {
  opaque

  claim every memory: Memory { result.has(memory) }

  prove every memory: Memory {
    Bank.all.has(memory.bank) and places_in(memory.bank).has(memory)
  }

  Bank.all.flat_map(bank => places_in(bank))
}

spec fn places_in(bank: Bank) -> [Memory] {
  opaque

  claim every memory: Memory { memory.bank != bank or result.has(memory) }

  Fact.all.map(fact => Memory { fact, bank })
}

// Nothing has been lost, and there's a new note or a new memory.
spec fn has_learned(
  earlier: Station,
  noted: Notebook,
  station: Station,
  notebook: Notebook,
) -> Bool {
  (every fact: Fact { notebook.has(fact) or not noted.has(fact) })
    and (every memory: Memory {
      station.memories.has(memory) or not earlier.memories.has(memory)
    })
    and ((any fact: Fact { notebook.has(fact) and not noted.has(fact) }) or any memory: Memory {
      station.memories.has(memory) and not earlier.memories.has(memory)
    })
}

proof fn learning_leaves_less(
  earlier: Station,
  noted: Notebook,
  station: Station,
  notebook: Notebook,
) {
  require has_learned(earlier, noted, station, notebook)
  claim left_to_learn(station, notebook) < left_to_learn(earlier, noted)

  // Neither count can rise, and the one with the new item falls.
  counts_fewer(Fact.all, fact => not notebook.has(fact), fact => not noted.has(fact))

  // The prover finds this half by itself, but the argument needs both.
  counts_fewer(
    all_memories(),
    memory => not station.memories.has(memory),
    memory => not earlier.memories.has(memory),
  )
}

proof fn counts_fewer<T: Exact>(items: [T], narrow: fn(T) -> Bool, wide: fn(T) -> Bool) {
  require every item in items { wide(item) or not narrow(item) }
  claim items.count(narrow) <= items.count(wide)
  claim if any item in items { wide(item) and not narrow(item) } {
    items.count(narrow) < items.count(wide)
  }
}
