import ./visits { convinced, played, position_of, things_to_say, wander }

test "every move changes a position just as it changes the game" (seed: u64, length: u8) {
  set_time_limit(120s)
  start = wander(seed, length)
  before = position_of(start)
  expect before.after_waiting() == position_of(played(start, ["wait"]))
  expect before.after_waiting() == position_of(played(start, ["hello"]))
  expect before.is_convinced() == (played(start, ["dock"]).stage == :docked)
  for (line, prompt) in things_to_say(start) {
    expect (line, before.after(prompt)) == (line, position_of(played(start, [line])))
  }
}

test "a refusal that's only for a fear doesn't put the docking rule in the notes" {
  game = played(convinced(), ["ask station"])
  refused = played(game, ["dock"])
  expect refused.notebook.number_of(:rule) is none
  expect position_of(game).after(:dock) == position_of(refused)
}
