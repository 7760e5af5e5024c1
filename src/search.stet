// Finds a shortest way to dock, which gives a game on fuel both its gauge and its hints. The
// ordinary game gets its hints from planner.stet. This is the narrator's work, so it may look into
// dark banks.
part proofs/search

import ./facts { Fact, Topic }
import ./goals { Goal, convinces }
import ./move { Move }
import ./notebook { Notebook }
import ./planner
import ./position { Position }
import ./reason { Prompt }
import ./sky { Bank, Light }
import ./station { Station }
import ./walks { Walk, are_unreachable }

// The turns include the one that docks.
pub data Way { turns: Int, first_move: Move }

pub spec fn can_dock_within(position: Position, turns: Int) -> Bool {
  any earlier in 0..turns { convinces(position, earlier) }
}

// Whether some play docks in this many turns, and none in fewer.
pub spec fn needs(position: Position, turns: Int) -> Bool {
  turns >= 1 and convinces(position, turns - 1) and not can_dock_within(position, turns - 1)
}

pub spec fn Way.is_best_from(self, start: Position) -> Bool {
  opaque
  waits = sky.turns_between(start.light, @first_move.light)
  needs(start, @turns)
    and is_longest_wait(waits, start, @turns)
    and begins_a_way(@first_move.prompt, start.drifted(waits), @turns - waits)
}

// Whether a way that docks in this many turns can begin with these waits, but not with one more.
pub spec fn is_longest_wait(waits: Int, start: Position, turns: Int) -> Bool {
  0 <= waits < min(turns, sky.period)
    and (every done in 0..=waits { convinces(start.drifted(done), turns - 1 - done) })
    and not convinces(start.drifted(waits).after_waiting(), turns - 2 - waits)
}

pub spec fn begins_a_way(prompt: Prompt, position: Position, turns: Int) -> Bool {
  if turns == 1 { return prompt is :dock and position.is_convinced() }
  position.allows(prompt) and convinces(position.after(prompt), turns - 2)
}

type Search { dead_ends: Set<Goal> = Set() }
  claim are_unreachable(@dead_ends)

// Of the shortest ways, this takes one that first waits longest, and then the preferred prompt.
pub fn shortest_way(station: Station, notebook: Notebook) -> Way {
  claim never panics
  claim terminates
  claim result.is_best_from(Position(station, notebook))
  claim result.turns >= 1
  claim result.first_move.is_allowed_by(notebook)

  start = Position(station, notebook)
  proof some_way_docks(start, 0)

  var search = Search {}
  nearest = search.nearest_goal(start)
  goal = search.after_longest_wait(nearest)
  prompt = search.first_prompt(goal, prompts_by_preference(notebook))
  Way { turns: nearest.turns + 1, first_move: Move { light: goal.position.light, prompt } }
}

fn prompts_by_preference(notebook: Notebook) -> List<Prompt> {
  claim every prompt: Prompt {
    result.has(prompt) == if prompt is :repeat(fact) { notebook.has(fact) } else { true }
  }

  [Prompt.dock]
    + Topic.all.map(topic => Prompt.ask(topic))
    + notebook.notes.map(note => Prompt.repeat(note.fact))
}

fn Search.nearest_goal(edit self, position: Position) -> Goal {
  proved require can_dock_within(position, sure_turns(0))
  claim never panics
  claim terminates
  claim result.position == position and not result.is_eased and needs(position, result.turns + 1)

  var turns = 0
  while not @can_reach(Goal { position, turns }) {
    invariant 0 <= turns < sure_turns(0) and not can_dock_within(position, turns)
    decreases sure_turns(0) - turns

    turns += 1
  }

  Goal { position, turns }
}

fn Search.after_longest_wait(edit self, start: Goal) -> Goal {
  proved require not start.is_eased and needs(start.position, start.turns + 1)
  claim never panics
  claim terminates
  claim not result.is_eased and result.is_reachable()
  claim result.position == start.position.drifted(start.turns - result.turns)
  claim is_longest_wait(start.turns - result.turns, start.position, start.turns + 1)
  claim not convinces(result.position.after_waiting(), result.turns - 1)

  // A whole tumble would come back to the start with turns to spare, so no wait is that long.
  prove start.position.drifted(0) == start.position
    and start.position.drifted(sky.period) == start.position
  var goal = start
  while goal.turns > 0 {
    later = goal.by_way_of(goal.position.after_waiting())
    if not @can_reach(later) { break }
    goal = later
  }

  goal
}

fn Search.first_prompt(edit self, goal: Goal, prompts: [Prompt]) -> Prompt {
  proved require not goal.is_eased and goal.is_reachable()
  proved require not convinces(goal.position.after_waiting(), goal.turns - 1)
  proved require every prompt: Prompt { prompts.has(prompt) == goal.position.allows(prompt) }
  claim never panics
  claim terminates
  claim begins_a_way(result, goal.position, goal.turns + 1)

  if goal.turns == 0 { return :dock }

  prove any prompt: Prompt {
    goal.position.allows(prompt) and convinces(goal.position.after(prompt), goal.turns - 1)
  }

  for at, prompt in prompts {
    invariant every tried in prompts[..at] {
      not convinces(goal.position.after(tried), goal.turns - 1)
    }

    if @can_reach(goal.by_way_of(goal.position.after(prompt))) { return prompt }
  }

  panic("a way that doesn't begin with a wait begins with a prompt")
}

fn Search.can_reach(edit self, start: Goal) -> Bool {
  proved require not start.is_eased
  claim never panics
  claim terminates
  claim result == start.is_reachable()

  var walk = Walk(start)
  while walk.next_open_goal(edit @dead_ends) is some(goal) {
    decreases walk.work_left()

    if goal.turns == 0 { return true }
    if @can_reach_eased(goal) { walk.expand() } else { walk.skip() }
  }

  false
}

fn Search.can_reach_eased(edit self, start: Goal) -> Bool {
  claim never panics
  claim terminates
  claim result or not start.is_reachable()

  eased = Goal { ..start, is_eased: true }
  prove if start.is_reachable() and not start.is_eased { eased.is_reachable() } by {
    goals.easing_loses_nothing(start.position, start.position, start.turns)
  }

  var walk = Walk(eased)
  while walk.next_open_goal(edit @dead_ends) is some(goal) {
    decreases walk.work_left()

    if goal.turns == 0 { return true }
    walk.expand()
  }

  false
}
