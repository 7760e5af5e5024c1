// A depth-first walk over goals, since one that can be reached at all usually can in many ways.
import ./goals { Goal }

data Entry { goal: Goal, is_expanded: Bool = false }

// An expanded goal stays on the stack, below the goals that it leads to, until they've all failed.
pub type Walk { pub readonly start: Goal, stack: List<Entry> }
  claim every entry in @stack { entry.goal.is_eased == @start.is_eased }
  claim @start.is_reachable() == has_reachable(@stack, 0)
  claim every at, entry in @stack {
    if entry.is_expanded and entry.goal.is_reachable() { has_reachable(@stack, at + 1) }
  }

spec fn has_reachable(stack: [Entry], from: Size) -> Bool {
  any at in from..stack.size { stack[at].goal.is_reachable() }
}

pub spec fn are_unreachable(dead_ends: Set<Goal>) -> Bool {
  every goal: Goal {
    if dead_ends.has(goal) { not goal.is_reachable() }
  }
}

pub spec fn Walk.current(self) -> Goal? {
  if @stack.last() is some(top) and not top.is_expanded { top.goal } else { none }
}

pub spec fn Walk.work_left(self) -> Int {
  claim result >= 0

  @stack.sum(entry => work_for(entry))
}

spec fn work_for(entry: Entry) -> Int {
  claim result >= 0

  if entry.is_expanded { 0 } else { tree_size(entry.goal.turns) }
}

spec fn tree_size(turns: Int) -> Int {
  claim result >= 1

  if turns <= 0 { 1 } else { 1 + goals.max_choices * tree_size(turns - 1) }
}

pub fn Walk.new(start: Goal) -> Walk { Walk { start, stack: [Entry { goal: start }] } }

// Drops the goals that have failed, and returns the one that's then on top.
pub fn Walk.next_open_goal(edit self, edit dead_ends: Set<Goal>) -> Goal? {
  proved require are_unreachable(dead_ends)
  claim never panics
  claim terminates
  claim are_unreachable(dead_ends)
  claim @start == old @start and @work_left() <= (old self).work_left()
  claim result == @current()
  claim if result is some(goal) {
    goal.turns > 0 or @start.is_reachable()
  } else {
    not @start.is_reachable()
  }

  while @stack.last() is some(top) {
    invariant are_unreachable(dead_ends)

    if top.is_expanded {
      dead_ends.add(top.goal)
    } else if top.goal.is_hopeful() and not dead_ends.has(top.goal) {
      return top.goal
    }

    _ = @stack.pop()
  }

  none
}

pub fn Walk.skip(edit self) {
  proved require @current() is some(goal) and not goal.is_reachable()
  claim @start == old @start and @work_left() < (old self).work_left()

  _ = @stack.pop()
}

pub fn Walk.expand(edit self) {
  proved require @current() is some(goal) and goal.turns > 0
  claim never panics
  claim @start == old @start and @work_left() < (old self).work_left()

  top = @stack.size - 1
  entries = @stack[top].goal.next_goals().map(goal => Entry { goal })
  spec each_work = tree_size(@stack[top].goal.turns - 1)
  prove every entry in entries { work_for(entry) == each_work }
  prove entries.sum(entry => work_for(entry)) <= entries.size * each_work
  prove entries.size * each_work <= goals.max_choices * each_work
  prove @stack[top].goal.is_reachable() == has_reachable(entries, 0)
  @stack[top].is_expanded = true
  @stack.append(entries)
  prove @stack[top].goal.is_reachable() == has_reachable(@stack, top + 1)
}
