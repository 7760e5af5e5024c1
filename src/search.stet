// Finds the shortest ways to dock. Like the hints, this is the narrator's work.
import ./facts { Fact, Topic }
import ./position { Position }
import ./reason { Prompt }

// To dock from this position after exactly this many other turns. That fixes the light at docking,
// which rules out far more than a limit on the turns would.
data Goal { position: Position, turns: Int }

type Search { dead_ends: Set<Goal> = Set() }

const all_prompts = [Prompt.dock]
  + Topic.all.map(topic => Prompt.ask(topic))
  + Fact.all.map(fact => Prompt.repeat(fact))

// The fewest turns in which any play could dock, counting the one that docks.
pub fn turns_needed(position: Position) -> Int {
  var search = Search {}, turns = 0
  while not search.can_reach(Goal { position, turns }) { turns += 1 }
  turns + 1
}

// This goes depth first, since a goal that can be reached at all usually can in many ways.
fn Search.can_reach(edit self, start: Goal) -> Bool {
  var seen = replace(edit @dead_ends, Set()), pending: List<Goal> = [start]
  while pending.pop() is some(goal) {
    if not is_hopeful(goal) or not seen.add(goal) { continue }
    if goal.turns == 0 { return true }

    for position in next_positions(goal.position) {
      pending.push(Goal { position, turns: goal.turns - 1 })
    }
  }

  // Only a search that fails has finished with all that it saw.
  @dead_ends = seen
  false
}

fn is_hopeful(goal: Goal) -> Bool {
  var best = goal.position
  for _ in 0..goal.turns { best = best.at_best() }
  best.is_convinced()
}

fn next_positions(position: Position) -> List<Position> {
  var positions: List<Position> = [position.after_waiting()]
  for prompt in all_prompts {
    if position.allows(prompt) { _ = positions.push_unique(position.after(prompt)) }
  }

  positions
}
