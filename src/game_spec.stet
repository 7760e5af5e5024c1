// What each command should do to a game, in the terms that the claims in game.stet use. None of
// this is built into the program.
part of game

// Whether a command other than undo took its turns and their fuel, taught just what the rules call
// for, and kept each note's number. It docks if it asks to while the station is convinced.
spec fn follows_the_rules(action: Command, before: Game, after: Game) -> Bool {
  keeps_time(action, before, after)
    and burns_fuel(before, after)
    and keeps_a_step(before, after)
    and moves_as_searched(action, before, after)
    and learns(action, before.station, after.station)
    and after.has_come_to(stage_after(action, before.station, before.stage))
    and after.notebook.keeps_numbers_of(before.notebook)
    and if action is :talk(prompt) {
      takes_just_the_notes(prompt, before.station, before.notebook, after.notebook)
    } else {
      after.notebook == before.notebook
    }
}

// Whether an undo brought back the step that was kept, for one hint on fuel, or else had to be
// refused and changed nothing.
spec fn undoes(before: Game, after: Game) -> Bool {
  if before.stage == :holding
      and before.earlier is some(kept)
      and kept.station.memories == before.station.memories {
    after == Game { ..kept.value, hints_taken: after.hints_taken }
      and after.hints_taken == before.hints_taken + if after.tank is none { 0 } else { 1 }
  } else {
    after == before
  }
}

// Whether this is the number of turns that the command takes, if it's given in this light.
spec fn takes(action: Command, start: Light, turns: Int) -> Bool {
  opaque
  match action {
    :talk(_) | :hello | :wait(:next_turn) => turns == 1
    :wait(:light(wanted)) => 0 <= turns < sky.period and sky.light_after(start, turns) == wanted
    :wait(:brightest(bank)) => 0 <= turns < sky.period
      and sky.light_after(start, turns).brightest == bank
      and every sooner in 0..turns { sky.light_after(start, sooner).brightest != bank }
    :why(_) | :notes | :sky | :hint | :undo | :help | :quit | :blank => turns == 0
  }
}

// Whether the command took its turns, or else was a wait that the loss of the game cut short.
spec fn keeps_time(action: Command, before: Game, after: Game) -> Bool {
  turns = after.turns - before.turns
  takes(action, before.station.light, turns)
    or (after.stage is :stranded(_)
      and turns > 0
      and any planned in turns..sky.period { takes(action, before.station.light, planned) })
}

// While a game on fuel goes on, each turn burns one unit, and the gauge stays true.
spec fn burns_fuel(before: Game, after: Game) -> Bool {
  had = before.tank else return after.tank is none
  tank = after.tank else return false
  before.stage != :holding
    or (tank.left == had.left - (after.turns - before.turns)
      and (after.has_true_gauge() or not before.has_true_gauge()))
}

// Whether the later station has just the memories that this command leaves the earlier one with.
spec fn learns(action: Command, before: Station, after: Station) -> Bool {
  opaque
  :talk(prompt) = action else return after.memories == before.memories
  every memory: Memory {
    after.memories.has(memory)
      == (before.memories.has(memory)
        or (memory.bank == before.light.brightest
          and reason.should_draw(before.mind(), prompt, memory.fact)))
  }
}

// Whether the later notes have just the earlier ones, and those that the prompt's reply calls for.
spec fn takes_just_the_notes(
  prompt: Prompt,
  station: Station,
  before: Notebook,
  after: Notebook,
) -> Bool {
  opaque
  every fact: Fact {
    after.has(fact) == (before.has(fact) or position.should_note(station.mind(), prompt, fact))
  }
}

spec fn stage_after(action: Command, station: Station, stage: Stage) -> Stage {
  if action == :talk(:dock) and station.is_convinced() { return :docked }
  if action is :quit { :left } else { stage }
}

// Whether the game is at this stage, except that it's lost if it would go on with too little fuel.
spec fn Game.has_come_to(self, stage: Stage) -> Bool {
  if stage == :holding and @tank is some(tank) and tank.left < tank.way.turns {
    @stage is :stranded(shortfall)
      and shortfall.needed == tank.way.turns
      and shortfall.left == tank.left
  } else {
    @stage == stage
  }
}

// Whether the command did to the game's position just what the search takes it to do.
spec fn moves_as_searched(action: Command, before: Game, after: Game) -> Bool {
  after.position()
    == if action is :talk(prompt) {
      before.position().after(prompt)
    } else {
      before.position().drifted(after.turns - before.turns)
    }
}

// Whether a line that took turns became the one to take back, and any other was passed over.
spec fn keeps_a_step(before: Game, after: Game) -> Bool {
  if after.turns == before.turns { return after.earlier == before.earlier }
  after.earlier is some(kept) and kept.value == Game { ..before, earlier: none }
}

// Whether the later notes have just the earlier ones, and the memories that these lines quote.
spec fn notes_down(lines: [Line], before: Notebook, after: Notebook) -> Bool {
  (every memory: Memory {
    after.lists(memory) == (before.lists(memory) or any line in lines { line.memory() == memory })
  }) and every fact: Fact { after.has(fact) == (before.has(fact) or quotes(lines, fact)) }
}

spec fn quotes(lines: [Line], fact: Fact) -> Bool {
  any line in lines { line.memory() is some(memory) and memory.fact == fact }
}

spec fn Game.is_short_of_fuel(self) -> Bool { @tank is some(tank) and tank.left < tank.way.turns }

spec fn Game.position(self) -> Position { Position(@station, @notebook) }

pub spec fn Game.has_true_gauge(self) -> Bool {
  @tank is some(tank) and tank.way.is_best_from(@position())
}

// This includes the gauge that an undo would bring back.
pub spec fn Game.has_true_gauges(self) -> Bool {
  @has_true_gauge() and if @earlier is some(earlier) { earlier.value.has_true_gauge() }
}
