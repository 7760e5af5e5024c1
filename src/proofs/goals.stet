// Why the quick ways to say no are never wrong.
part of goals

spec fn convinces_if_eased(position: Position, turns: Size) -> Bool {
  decreases turns

  if turns == 0 { return position.is_convinced() }
  if not stores_for_docking(position.light, turns) {
    return convinces_if_eased(position.after_everything(), turns - 1)
  }

  convinces_if_eased(position.after_waiting(), turns - 1) or any prompt: Prompt {
    position.allows(prompt) and convinces_if_eased(position.after_lucky(prompt), turns - 1)
  }
}

spec fn convinces_at_best(position: Position, turns: Int) -> Bool {
  if turns <= 0 {
    position.is_convinced()
  } else {
    convinces_at_best(position.after_everything(), turns - 1)
  }
}

// An eased game can follow any real one, turn for turn, and cover it all the way.
pub proof fn easing_loses_nothing(best: Position, real: Position, turns: Size) {
  require best.covers(real) and convinces(real, turns)
  decreases turns
  claim convinces_if_eased(best, turns)

  if turns == 0 {
    position.covering_convinces(best, real)
  } else if convinces(real.after_waiting(), turns - 1) {
    position.waiting_keeps_cover(best, real)
    easing_loses_nothing(best.after_waiting(), real.after_waiting(), turns - 1)
    easing_loses_nothing(best.after_everything(), real.after_waiting(), turns - 1)
  } else {
    prove every prompt: Prompt {
      if real.allows(prompt) and convinces(real.after(prompt), turns - 1) {
        convinces_if_eased(best, turns)
      }
    } by {
      position.luck_keeps_cover(best, real, prompt)
      next = if best.allows(prompt) { best.after_lucky(prompt) } else { best.after_waiting() }
      if best.allows(prompt) {
        position.everything_covers_luck(best, prompt)
      } else {
        position.waiting_covers_other_notes(best, real, prompt)
        position.waiting_keeps_cover(best, best)
      }

      position.covering_is_transitive(best.after_everything(), next, real.after(prompt))
      easing_loses_nothing(next, real.after(prompt), turns - 1)
      easing_loses_nothing(best.after_everything(), real.after(prompt), turns - 1)
    }
  }
}

// In the same way, saying everything at every turn covers any eased game.
proof fn saying_everything_loses_nothing(best: Position, eased: Position, turns: Size) {
  require best.covers(eased) and convinces_if_eased(eased, turns)
  decreases turns
  claim convinces_at_best(best, turns)

  position.everything_keeps_cover(best, eased)
  if turns == 0 {
    position.covering_convinces(best, eased)
  } else if not stores_for_docking(eased.light, turns) {
    saying_everything_loses_nothing(best.after_everything(), eased.after_everything(), turns - 1)
  } else if convinces_if_eased(eased.after_waiting(), turns - 1) {
    position.waiting_keeps_cover(best, eased)
    saying_everything_loses_nothing(best.after_everything(), eased.after_waiting(), turns - 1)
  } else {
    prove every prompt: Prompt {
      if eased.allows(prompt) and convinces_if_eased(eased.after_lucky(prompt), turns - 1) {
        convinces_at_best(best, turns)
      }
    } by {
      position.everything_covers_luck(eased, prompt)
      saying_everything_loses_nothing(best.after_everything(), eased.after_lucky(prompt), turns - 1)
    }
  }
}

proof fn reachable_is_hopeful(goal: Goal) {
  claim if goal.is_reachable() { convinces_at_best(goal.position, goal.turns) }

  if goal.is_reachable() {
    if not goal.is_eased {
      easing_loses_nothing(goal.position, goal.position, goal.turns)
    }

    saying_everything_loses_nothing(goal.position, goal.position, goal.turns)
  }
}

proof fn reachable_by_a_turn(goal: Goal) {
  require goal.turns > 0
    and (not goal.is_eased or stores_for_docking(goal.position.light, goal.turns))
  claim goal.is_reachable()
    == (goal.by_way_of(goal.position.after_waiting()).is_reachable()
      or any prompt: Prompt { goal.is_reachable_by(prompt) })

  unfold convinces_if_eased(goal.position, goal.turns)
  unfold convinces(goal.position, goal.turns)
}

spec fn Goal.is_reachable_by(self, prompt: Prompt) -> Bool {
  opaque
  @turns > 0 and @position.allows(prompt) and @after(prompt).is_reachable()
}
