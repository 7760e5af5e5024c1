// Finds the shortest ways to dock. Like the hints, this is the narrator's work.
import ./facts { Topic }
import ./goals { Goal }
import ./hint { Move }
import ./notebook { Notebook }
import ./position { Position }
import ./reason { Prompt }
import ./station { Station }

// The turns include the one that docks.
pub data Way { turns: Int, first_move: Move }

type Search { dead_ends: Set<Goal> = Set() }

// Of the shortest ways, this takes one that first waits longest, and then the preferred prompt.
pub fn shortest_way(station: Station, notebook: Notebook) -> Way {
  var search = Search {}
  nearest = search.nearest_goal(Position(station, notebook))
  goal = search.after_longest_wait(nearest)
  prompt = search.first_prompt(goal, prompts_by_preference(notebook))
  Way { turns: nearest.turns + 1, first_move: Move { light: goal.position.light, prompt } }
}

fn prompts_by_preference(notebook: Notebook) -> List<Prompt> {
  [Prompt.dock]
    + Topic.all.map(topic => Prompt.ask(topic))
    + notebook.notes.map(note => Prompt.repeat(note.fact))
}

fn Search.nearest_goal(edit self, position: Position) -> Goal {
  var turns = 0
  while not @can_reach(Goal { position, turns }) { turns += 1 }
  Goal { position, turns }
}

fn Search.after_longest_wait(edit self, start: Goal) -> Goal {
  var goal = start
  while goal.turns > 0 {
    later = goal.by_way_of(goal.position.after_waiting())
    if not @can_reach(later) { break }
    goal = later
  }

  goal
}

fn Search.first_prompt(edit self, goal: Goal, prompts: [Prompt]) -> Prompt {
  if goal.turns == 0 { return :dock }

  for prompt in prompts {
    if @can_reach(goal.by_way_of(goal.position.after(prompt))) { return prompt }
  }

  panic("a way that doesn't begin with a wait begins with a prompt")
}

fn Search.can_reach(edit self, start: Goal) -> Bool {
  var walk = Walk(start)
  while walk.next_open_goal(edit @dead_ends) is some(goal) {
    if goal.turns == 0 { return true }
    if @can_reach_eased(goal) { walk.expand() } else { walk.skip() }
  }

  false
}

fn Search.can_reach_eased(edit self, start: Goal) -> Bool {
  var walk = Walk(Goal { ..start, is_eased: true })
  while walk.next_open_goal(edit @dead_ends) is some(goal) {
    if goal.turns == 0 { return true }
    walk.expand()
  }

  false
}

// A depth-first walk, since a goal that can be reached at all usually can in many ways. An expanded
// goal stays on the stack, below the goals that it leads to, until they've all failed.
type Walk { stack: List<Entry> }
data Entry { goal: Goal, is_expanded: Bool = false }

fn Walk.new(start: Goal) -> Walk { Walk { stack: [Entry { goal: start }] } }

// Drops the goals that have failed, and returns the one that's then on top.
fn Walk.next_open_goal(edit self, edit dead_ends: Set<Goal>) -> Goal? {
  while @stack.last() is some(top) {
    if top.is_expanded {
      dead_ends.add(top.goal)
    } else if top.goal.is_hopeful() and not dead_ends.has(top.goal) {
      return top.goal
    }

    @skip()
  }

  none
}

fn Walk.skip(edit self) { _ = @stack.pop() }

fn Walk.expand(edit self) {
  top = @stack.size - 1
  @stack[top].is_expanded = true
  @stack.append(@stack[top].goal.next_goals().map(goal => Entry { goal }))
}
