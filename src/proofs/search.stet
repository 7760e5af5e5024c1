// Why the search always ends. The sure way in proofs/planner.stet is open from every position, and
// takes at most one tumble for each fact.
part of search

spec fn sure_turns(settled: Int) -> Int { sky.period * (Fact.all.size + 1 - settled) }

// The first memories are in place, and so are this many facts of the sure way, with their notes.
spec fn has_settled(start: Position, count: Int) -> Bool {
  every fact: Fact {
    if Int(fact) < count and planner.is_planned(fact) {
      start.has_note(fact) and start.holds(fact, planner.sure_bank(fact))
    } else {
      fact.is_conclusion() or start.holds(fact, planner.sure_bank(fact))
    }
  }
}

proof fn some_way_docks(start: Position, settled: Int) {
  require 0 <= settled <= Fact.all.size and has_settled(start, settled)
  decreases Fact.all.size - settled
  claim can_dock_within(start, sure_turns(settled))

  if settled == Fact.all.size {
    waits = sky.turns_between(start.light, :wary)
    prove convinces(start.drifted(waits), 0)
    waiting_first(start, waits, 1)
  } else if not planner.is_planned(Fact.all[settled]) {
    some_way_docks(start, settled + 1)
  } else {
    move = sure_move(Fact.all[settled])
    waits = sky.turns_between(start.light, move.light)
    there = start.drifted(waits)
    sure_move_settles(there, Fact.all[settled])
    some_way_docks(there.after(move.prompt), settled + 1)
    talking_first(there, move.prompt, sure_turns(settled + 1))
    waiting_first(start, waits, sure_turns(settled + 1) + 1)
  }
}

// Lights 3 and 6 have no bank in common, so one of them wakes any first memory.
spec fn sure_move(fact: Fact) -> Move {
  opaque
  if fact.origin() is some(bank) {
    Move { light: if Light.wary.shines_on(bank) { :wary } else { :fond }, prompt: :ask(fact.topic) }
  } else {
    Move { light: planner.sure_light(fact), prompt: :repeat(planner.sure_premise(fact)) }
  }
}

proof fn sure_move_settles(start: Position, fact: Fact) {
  require planner.is_planned(fact) and has_settled(start, Int(fact))
  require start.light == sure_move(fact).light
  claim start.allows(sure_move(fact).prompt)
  claim has_settled(start.after(sure_move(fact).prompt), Int(fact) + 1)

  // The earlier facts stay settled.
  position.talking_loses_nothing(start, sure_move(fact).prompt)
  if fact.is_conclusion() {
    planner.sure_way_works(fact)
    position.repeating_works(start, planner.sure_premise(fact), fact)
  } else {
    // A first memory only has to be asked about.
    position.asking_works(start, fact)
  }
}

proof fn talking_first(start: Position, prompt: Prompt, turns: Int) {
  require start.allows(prompt) and can_dock_within(start.after(prompt), turns)
  claim can_dock_within(start, turns + 1)

  prove every earlier in 0..turns {
    if convinces(start.after(prompt), earlier) { convinces(start, earlier + 1) }
  }
}

proof fn waiting_first(start: Position, waits: Int, turns: Int) {
  require waits >= 0 and can_dock_within(start.drifted(waits), turns)
  decreases waits
  claim can_dock_within(start, waits + turns)

  if waits > 0 {
    prove every earlier in 0..turns {
      if convinces(start.drifted(waits), earlier) {
        convinces(start.drifted(waits - 1), earlier + 1)
      }
    }

    waiting_first(start, waits - 1, turns + 1)
  }
}

// Each of a best way's waits leaves exactly one turn fewer needed.
pub proof fn waiting_keeps_to(way: Way, start: Position, waits: Int) {
  require way.is_best_from(start)
    and 0 <= waits <= sky.turns_between(start.light, way.first_move.light)
  claim needs(start.drifted(waits), way.turns - waits)

  if can_dock_within(start.drifted(waits), way.turns - waits - 1) {
    waiting_first(start, waits, way.turns - waits - 1)
  }
}

// So does its first prompt, unless that docks.
pub proof fn talking_keeps_to(way: Way, start: Position, waits: Int) {
  require way.is_best_from(start) and waits == sky.turns_between(start.light, way.first_move.light)
  claim start.drifted(waits).is_convinced() == (way.turns - waits == 1)
  claim if way.turns - waits == 1 {
    way.first_move.prompt is :dock
  } else {
    needs(start.drifted(waits).after(way.first_move.prompt), way.turns - waits - 1)
  }

  waiting_keeps_to(way, start, waits)
  there = start.drifted(waits)
  prove convinces(there, 0) == there.is_convinced()
  if can_dock_within(there.after(way.first_move.prompt), way.turns - waits - 2) {
    talking_first(there, way.first_move.prompt, way.turns - waits - 2)
  }
}
