// What the search for a way to dock asks, and the quick ways to tell that the answer is no.
import ./facts { Fact, Topic }
import ./position { Position }
import ./reason { Prompt }
import ./sky { Light }

// To dock from this position after exactly this many other turns. That fixes the light at docking,
// which rules out far more than a limit on the turns would.
//
// An eased goal has kinder rules. Every line is lucky, and the pilot may say everything at once
// whenever the brightest bank will be dark at docking. That leaves few choices to try, and still
// shows the usual trouble, which is too few turns that store a conclusion where it's needed.
pub data Goal { position: Position, turns: Int, is_eased: Bool = false }

const all_prompts = [Prompt.dock]
  + Topic.all.map(topic => Prompt.ask(topic))
  + Fact.all.map(fact => Prompt.repeat(fact))

// What's left of the goal after a turn that leads to this position.
pub fn Goal.by_way_of(self, position: Position) -> Goal {
  Goal { ..self, position, turns: @turns - 1 }
}

// Whether it could be reached by saying everything at once, at every turn.
pub fn Goal.is_hopeful(self) -> Bool {
  var best = @position
  for _ in 0..@turns { best = best.after_everything() }
  best.is_convinced()
}

pub fn Goal.next_goals(self) -> List<Goal> {
  if @allows_everything() { return [@by_way_of(@position.after_everything())] }

  var goals: List<Goal> = [@by_way_of(@position.after_waiting())]
  for prompt in all_prompts {
    if @position.allows(prompt) { _ = goals.push_unique(@after(prompt)) }
  }

  goals
}

fn Goal.after(self, prompt: Prompt) -> Goal {
  @by_way_of(if @is_eased { @position.after_lucky(prompt) } else { @position.after(prompt) })
}

fn Goal.allows_everything(self) -> Bool {
  at_docking = Light.all[(Int(@position.light) + @turns.floor_mod(8)) % 8]
  @is_eased and not at_docking.shines_on(@position.light.brightest)
}
