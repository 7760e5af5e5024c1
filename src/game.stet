// One visit to the station: takes the player's lines, and returns the text to print.
import ./command { Command, Until }
import ./ending
import ./hint
import ./mind { Memory }
import ./narration
import ./notebook { Notebook }
import ./reason { Prompt }
import ./screen
import ./station { Station }
import ./voice { Line }

pub type Stage = holding | docked | left

pub type Game {
  pub readonly station: Station,
  pub readonly notebook: Notebook,
  pub readonly turns: Int = 0,
  pub readonly stage: Stage = :holding,
}

pub fn Game.new() -> Game { Game { station: Station(), notebook: Notebook() } }

pub fn Game.opening(self) -> Text { "{narration.opening}\n{@greeting()}{@status()}" }

pub fn Game.play(edit self, line: Str) -> Text {
  // No line of any kind docks the ship unless the station was convinced when it was typed.
  claim if @stage == :docked and old @stage != :docked { (old @station).is_convinced() }

  action = command.parse(line, @notebook) catch confusion {
    return narration.explain(confusion, @notebook) + @status()
  }

  text = @perform(action)
  if @stage == :holding { text + @status() } else { text }
}

fn Game.status(self) -> Text { "\n{screen.status(@station.light)}" }

fn Game.greeting(self) -> Text { screen.reply(@notebook, [voice.greeting(@station.mind())]) }

fn Game.perform(edit self, action: Command) -> Text {
  match action {
    :talk(prompt) => @talk(prompt)
    :hello => {
      text = @greeting()
      @turn()
      text
    }
    :wait(until) => @wait(until)
    :why(fact) => screen.why(@notebook, fact)
    :notes => screen.notes(@notebook, @station.light)
    :sky => screen.chart(@station.light, @turns)
    :hint => screen.advice(@notebook, @station.light, hint.next_move(@station, @notebook))
    :help => narration.help
    :blank => ""
    :quit => {
      @stage = :left
      narration.farewell
    }
  }
}

fn Game.turn(edit self) {
  @station.turn()
  @turns += 1
}

fn Game.talk(edit self, prompt: Prompt) -> Text {
  claim @stage
    == if prompt is :dock and (old @station).is_convinced() { :docked } else { old @stage }

  awake = @station.mind()
  conclusions = @station.hear(prompt)
  lines = voice.reply(awake, prompt, conclusions)
  for memory in lines.filter_map(line => memory_in(line)) { @notebook.record(memory) }

  var text = screen.reply(@notebook, lines)
  if conclusions.any(conclusion => conclusion.fact == :cleared) {
    @stage = :docked
    text.add(ending.scene(@station, @turns + 1))
  }

  @turn()
  text
}

// The memory that this line lets the pilot overhear.
fn memory_in(line: Line) -> Memory? {
  match line {
    :recalled(memory) | :concluded(memory) => memory
    :premise(premise) => match premise.source {
      :lit(bank) => Memory { fact: premise.fact, bank }
      :said => none
    }
    :speech(_) | :lacking(_) => none
  }
}

fn Game.wait(edit self, until: Until) -> Text {
  ahead = @station.light.onward()
  found = match until {
    :next_turn => some(1)
    :light(wanted) => ahead.find(wanted)
    :brightest(bank) => ahead.find_where(light => light.brightest == bank)
  }

  turns = found else panic("a tumble has every light, and makes every bank the brightest")
  if turns == 0 { return "That's the light now.\n" }

  for _ in 0..turns { @turn() }
  "You drift for {turns.with_noun("turn", "turns")}.\n{@greeting()}"
}
