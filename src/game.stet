// One visit to the station: takes the player's lines, and returns the text to print. The spec
// functions that its claims name are in game_spec.stet.
part game_spec, proofs/game, proofs/undo, proofs/winning, proofs/winning_on_fuel

import ./command { Command, Until }
import ./ending
import ./facts { Fact }
import ./fuel { Fuel, Shortfall, Tank }
import ./mind { Memory }
import ./narration
import ./notebook { Notebook }
import ./planner
import ./position { Position }
import ./reason { Prompt }
import ./screen
import ./search
import ./sky { Bank, Light }
import ./station { Station }
import ./voice { Line }
import ./words

pub type Stage = holding | docked | left | stranded(Shortfall)

pub type Game {
  pub readonly station: Station,
  pub readonly notebook: Notebook,
  pub readonly turns: Int = 0,
  pub readonly stage: Stage = :holding,
  pub readonly tank: Tank? = none,    // the ordinary game has none
  pub readonly hints_taken: Int = 0,  // counted only on fuel
  earlier: Frozen<Game>? = none,      // before the last line that took turns, until an undo
}
  // The light depends on nothing but the number of turns, and repeats every eight.
  claim @turns >= 0 and @station.light.number() == @turns % 8 + 1
  // Each note is something that the station really holds, in every bank that the note names.
  claim every memory: Memory {
    if @notebook.lists(memory) { @station.memories.has(memory) }
  }
  // It has no conclusion that the pilot wasn't told of, along with all its premises.
  claim @notebook.is_complete()
  claim every memory in @station.memories {
    memory.fact.origin() is not none or @notebook.has(memory.fact)
  }
  // A game goes on only with fuel to spare, and can't be lost without a tank.
  claim if @stage == :holding { not @is_short_of_fuel() }
  claim if @stage is :stranded(shortfall) {
    @is_short_of_fuel() and shortfall.hint.is_allowed_by(@notebook)
  }
  claim if @tank is some(tank) { tank.way.first_move.is_allowed_by(@notebook) }
  // Just one step is kept, and it's from an earlier turn. If this game goes on, so did that one.
  claim if @earlier is some(earlier) {
    earlier.earlier is none
      and earlier.turns < @turns
      and (earlier.stage == :holding or @stage != :holding)
  }

pub fn Game.new() -> Game { Game { station: Station(), notebook: Notebook() } }

pub fn Game.on_fuel(amount: Fuel) -> Game {
  claim result.stage == :holding and result.has_true_gauges() and result.tank?.left == amount

  start = Game()
  Game { ..start, tank: Tank(amount, start.station, start.notebook) }
}

pub fn Game.opening(self) -> Text { "{narration.opening}\n{@greeting()}{@status()}" }

pub fn Game.play(edit self, line: Str) -> Text {
  // Every line gets a reply.
  claim never panics except [count_one]
  claim terminates

  // No line of any kind docks the ship unless the station was convinced when it was typed.
  claim if @stage == :docked and old @stage != :docked { (old @station).is_convinced() }

  // No line erases, alters or moves a memory, and only the bank that was the brightest gains any.
  claim @station.has_grown_from(old @station)

  // No line makes a note of anything that the reply doesn't quote.
  claim before Notebook.record(_, memory) {
    last voice.reply returned lines and any spoken in lines { spoken.memory() == memory }
  }

  // A line that's understood does just what its command should. Any other changes nothing at all.
  claim if command.parse(line, old @notebook) returns action {
    if action is :undo { undoes(old self, self) } else { follows_the_rules(action, old self, self) }
  } else {
    self == old self
  }

  // A game that has ended stays ended.
  claim if old @stage != :holding { @stage != :holding }

  claim if old @stage == :holding and (old self).has_true_gauges() { @has_true_gauges() }

  // The pilot is never left playing a game that can't be won, nor turned away from one that can.
  claim if old @stage == :holding
      and (old self).has_true_gauges()
      and @stage is :holding | :stranded(_) {
    @tank is some(tank) and (@stage == :holding) == search.can_dock_within(@position(), tank.left)
  }

  // A garbled line is never one that's understood.
  claim if words.is_garbled(line) { self == old self }

  action = command.parse(line, @notebook) catch confusion {
    return narration.explain(confusion, @notebook) + @status()
  }

  text = @perform(action)
  text + @closing()
}

fn Game.perform(edit self, action: Command) -> Text {
  proved require if action is :talk(:repeat(fact)) | :why(fact) { @notebook.has(fact) }
  claim @station.has_grown_from(old @station)
  claim if action is :undo { undoes(old self, self) }
  claim if action is not :undo { follows_the_rules(action, old self, self) }
  claim never panics except [count_one]
  claim terminates

  before = Game { ..self, earlier: none }
  text = match action {
    :talk(prompt) => @talk(prompt)
    :hello => {
      greeting = @greeting()
      @turn()
      greeting
    }
    :wait(until) => @wait(until)
    :why(fact) => screen.why(@notebook, fact)
    :notes => screen.notes(@notebook, @station.light)
    :sky => screen.chart(@station.light, @turns)
    :hint => @give_hint()
    :undo => return @undo()
    :help => narration.help
    :blank => ""
    :quit => {
      @stage = :left
      narration.farewell
    }
  }

  if @turns > before.turns { @earlier = Frozen.of(before) }

  proof position_keeps_step(action, old self, self)
  text
}

fn Game.talk(edit self, prompt: Prompt) -> Text {
  // The only statements that the station ever hears repeated are those in the notes.
  proved require if prompt is :repeat(fact) { @notebook.has(fact) }

  // It takes one turn, which may end the game.
  claim @turns == old @turns + 1
  claim burns_fuel(old self, self)
  claim @has_come_to(stage_after(:talk(prompt), old @station, old @stage))

  // The station and the notes gain just what the rules call for, and lose nothing.
  claim learns(:talk(prompt), old @station, @station)
  claim @station.has_grown_from(old @station)
  claim takes_just_the_notes(prompt, old @station, old @notebook, @notebook)
  claim @notebook.keeps_numbers_of(old @notebook)

  // Nothing goes into the notes unless the station's reply has just quoted it.
  claim before Notebook.record(_, memory) {
    last voice.reply returned lines and any spoken in lines { spoken.memory() == memory }
  }

  // The reply comes from the banks that were lit when the line was typed, and is the one that's
  // shown.
  claim before voice.reply(mind, heard, drawn) {
    mind == (old @station).mind()
      and heard == prompt
      and last Station.hear returned found
      and drawn == found
  }

  claim before screen.reply(_, shown) { last voice.reply returned lines and shown == lines }

  awake = @station.mind()
  conclusions = @station.hear(prompt)
  lines = voice.reply(awake, prompt, conclusions)
  note_down(edit @notebook, lines)
  proof hearing_teaches(prompt, conclusions, old @station, @station)
  proof notes_keep_step(old self, prompt, conclusions, lines, @station, @notebook)

  var text = screen.reply(@notebook, lines)
  is_cleared = conclusions.any(conclusion => conclusion.fact == :cleared)
  if is_cleared { text.add(ending.scene(@station, count_one(@turns))) }
  @turn()

  // This comes after the turn, so that a ship that docks on its last unit isn't stranded.
  if is_cleared { @stage = :docked }
  text
}

fn note_down(edit notebook: Notebook, lines: [Line]) {
  claim notebook.keeps_numbers_of(old notebook)
  claim notes_down(lines, old notebook, notebook)

  for line in lines {
    if line.memory() is some(memory) { notebook.record(memory) }
  }
}

fn Game.wait(edit self, until: Until) -> Text {
  claim keeps_time(:wait(until), old self, self)
  claim burns_fuel(old self, self)
  claim @station.memories == (old @station).memories
  claim @notebook == old @notebook and @has_come_to(old @stage)

  turns = match until {
    :next_turn => 1
    :light(wanted) => @station.light.turns_until(wanted)
    :brightest(bank) => @station.light.turns_until_brightest(bank)
  }

  if turns == 0 { return narration.no_need_to_wait }

  prove takes(:wait(until), @station.light, turns) and turns < sky.period
  var taken = 0
  while taken < turns {
    invariant 0 <= taken <= turns and @turns == old @turns + taken and @stage == old @stage

    @turn()
    taken += 1
    if @stage is :stranded(_) { break }
  }

  narration.drift(taken) + @greeting()
}

fn Game.turn(edit self) {
  claim @turns == old @turns + 1
  claim @station.light == (old @station).light.next()
  claim @station.memories == (old @station).memories and @notebook == old @notebook
  claim @has_come_to(old @stage)
  claim burns_fuel(old self, self)
  claim if old @stage == :holding and @tank is not none { @has_true_gauge() }

  light = @station.light
  @station.turn()
  @turns = count_one(@turns)
  if @stage == :holding and edit @tank is some(tank) {
    missed = tank.way.first_move
    tank.burn(@station, @notebook)
    if tank.spare() < 0 {
      @stage = :stranded(Shortfall { needed: tank.way.turns, left: tank.left, hint: missed, light })
    }
  }
}

// This has a function to itself since it's all that could panic, after 2^63 turns or hints.
fn count_one(count: Int) -> Int { count + 1 }

fn Game.give_hint(edit self) -> Text {
  claim self == Game { ..old self, hints_taken: @hints_taken }

  @count_hint()
  move = match @tank {
    some(tank) => tank.way.first_move  // the search has already found it, for the gauge
    none => planner.next_move(@station, @notebook)
  }

  screen.advice(@notebook, @station.light, move)
}

fn Game.count_hint(edit self) {
  if @tank is not none { @hints_taken = count_one(@hints_taken) }
}

fn Game.undo(edit self) -> Text {
  claim undoes(old self, self)

  // It says that there's nothing to take back only when that's so.
  claim (result == narration.nothing_to_take_back)
    == (old @earlier is none or old @stage != :holding)

  earlier = copy @earlier else return narration.nothing_to_take_back
  if @stage != :holding { return narration.nothing_to_take_back }

  // No memory is ever erased, so a line at which the station stored one has to stand.
  if earlier.station.memories != @station.memories { return narration.conclusion_stands }

  self = Game { ..earlier.value, hints_taken: @hints_taken }
  @count_hint()
  narration.taken_back
}

fn Game.closing(self) -> Text {
  match @stage {
    :holding => @status()
    :stranded(shortfall) => narration.loss(shortfall, @notebook)
    :docked => ending.postscript(@tank, @hints_taken)
    :left => ""
  }
}

fn Game.status(self) -> Text { "\n{screen.status(@station.light, @tank)}" }

fn Game.greeting(self) -> Text { screen.reply(@notebook, [voice.greeting(@station.mind())]) }
