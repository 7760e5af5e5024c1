// What the search for a way to dock asks, and the quick ways to tell that the answer is no.
part proofs/goals

import ./facts { Fact, Topic }
import ./position { Position }
import ./reason { Prompt }
import ./sky { Light }

// Whether some play takes exactly this many turns, and leaves the station ready to clear the pilot.
pub spec fn convinces(position: Position, turns: Int) -> Bool {
  decreases max(turns, 0)

  if turns <= 0 { return turns == 0 and position.is_convinced() }
  convinces(position.after_waiting(), turns - 1) or any prompt: Prompt {
    position.allows(prompt) and convinces(position.after(prompt), turns - 1)
  }
}

// To dock from this position after exactly this many other turns. That fixes the light at docking,
// which rules out far more than a limit on the turns would.
//
// An eased goal has kinder rules. Every line is lucky, and the pilot may say everything at once
// whenever the brightest bank will be dark at docking. That leaves few choices to try, and still
// shows the usual trouble, which is too few turns that store a conclusion where it's needed.
pub data Goal { position: Position, turns: Size, is_eased: Bool = false }

pub spec fn Goal.is_reachable(self) -> Bool {
  opaque
  if @is_eased { convinces_if_eased(@position, @turns) } else { convinces(@position, @turns) }
}

const all_prompts = [Prompt.dock]
  + Topic.all.map(topic => Prompt.ask(topic))
  + Fact.all.map(fact => Prompt.repeat(fact))

pub const max_choices = all_prompts.size + 1

// What's left of the goal after a turn that leads to this position.
pub fn Goal.by_way_of(self, position: Position) -> Goal {
  proved require @turns > 0

  Goal { ..self, position, turns: @turns - 1 }
}

// Whether it could be reached by saying everything at once, at every turn.
pub fn Goal.is_hopeful(self) -> Bool {
  claim never panics
  claim terminates
  claim if @is_reachable() { result }
  claim if @turns == 0 and result { @is_reachable() }

  proof reachable_is_hopeful(self)
  var best = @position
  for done in 0..@turns {
    invariant convinces_at_best(best, @turns - done) == convinces_at_best(@position, @turns)

    best = best.after_everything()
  }

  best.is_convinced()
}

pub fn Goal.next_goals(self) -> List<Goal> {
  proved require @turns > 0
  claim never panics
  claim terminates
  claim result.size <= max_choices
  claim every next in result { next.turns == @turns - 1 and next.is_eased == @is_eased }
  claim @is_reachable() == any next in result { next.is_reachable() }

  if @is_eased and not stores_for_docking(@position.light, @turns) {
    return [@by_way_of(@position.after_everything())]
  }

  var goals: List<Goal> = [@by_way_of(@position.after_waiting())]
  prove every prompt: Prompt { all_prompts.has(prompt) }
  for at, prompt in all_prompts {
    invariant (any next in goals { next.is_reachable() })
      == (@by_way_of(@position.after_waiting()).is_reachable()
        or any tried in all_prompts[..at] { @is_reachable_by(tried) })

    if @position.allows(prompt) { _ = goals.push_unique(@after(prompt)) }
  }

  proof reachable_by_a_turn(self)
  goals
}

fn Goal.after(self, prompt: Prompt) -> Goal {
  proved require @turns > 0

  @by_way_of(if @is_eased { @position.after_lucky(prompt) } else { @position.after(prompt) })
}

// Whether the brightest bank will be lit after this many turns.
fn stores_for_docking(light: Light, turns: Size) -> Bool {
  light.after(turns).shines_on(light.brightest)
}
