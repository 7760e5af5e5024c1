// Finds the shortest ways to dock. Like the hints, this is the narrator's work.
import ./facts { Fact, Topic }
import ./hint { Move }
import ./notebook { Notebook }
import ./position { Position }
import ./reason { Prompt }
import ./station { Station }

// The turns include the one that docks.
pub data Way { turns: Int, first_move: Move }

// To dock from this position after exactly this many other turns. That fixes the light at docking,
// which rules out far more than a limit on the turns would.
data Goal { position: Position, turns: Int }

type Search { dead_ends: Set<Goal> = Set() }

const requests = [Prompt.dock] + Topic.all.map(topic => Prompt.ask(topic))
const all_prompts = requests + Fact.all.map(fact => Prompt.repeat(fact))

// Of the shortest ways, this takes one that first waits longest, and then the preferred prompt.
pub fn shortest_way(station: Station, notebook: Notebook) -> Way {
  var search = Search {}
  nearest = search.nearest_goal(Position(station, notebook))
  goal = search.after_longest_wait(nearest)
  prompt = search.first_prompt(goal, prompts_by_preference(notebook))
  Way { turns: nearest.turns + 1, first_move: Move { light: goal.position.light, prompt } }
}

fn prompts_by_preference(notebook: Notebook) -> List<Prompt> {
  requests + notebook.notes.map(note => Prompt.repeat(note.fact))
}

fn Search.nearest_goal(edit self, position: Position) -> Goal {
  var turns = 0
  while not @can_reach(Goal { position, turns }) { turns += 1 }
  Goal { position, turns }
}

fn Search.after_longest_wait(edit self, start: Goal) -> Goal {
  var goal = start
  while goal.turns > 0 {
    later = Goal { position: goal.position.after_waiting(), turns: goal.turns - 1 }
    if not @can_reach(later) { break }
    goal = later
  }

  goal
}

fn Search.first_prompt(edit self, goal: Goal, prompts: [Prompt]) -> Prompt {
  if goal.turns == 0 { return :dock }

  for prompt in prompts {
    if @can_reach(Goal { position: goal.position.after(prompt), turns: goal.turns - 1 }) {
      return prompt
    }
  }

  panic("a way that doesn't begin with a wait begins with a prompt")
}

// This goes depth first, since a goal that can be reached at all usually can in many ways.
fn Search.can_reach(edit self, start: Goal) -> Bool {
  var seen = replace(edit @dead_ends, Set()), pending: List<Goal> = [start]
  while pending.pop() is some(goal) {
    if not is_hopeful(goal) or not seen.add(goal) { continue }
    if goal.turns == 0 { return true }

    for position in next_positions(goal.position) {
      pending.push(Goal { position, turns: goal.turns - 1 })
    }
  }

  // Only a search that fails has finished with all that it saw.
  @dead_ends = seen
  false
}

fn is_hopeful(goal: Goal) -> Bool {
  var best = goal.position
  for _ in 0..goal.turns { best = best.at_best() }
  best.is_convinced()
}

fn next_positions(position: Position) -> List<Position> {
  var positions: List<Position> = [position.after_waiting()]
  for prompt in all_prompts {
    if position.allows(prompt) { _ = positions.push_unique(position.after(prompt)) }
  }

  positions
}
