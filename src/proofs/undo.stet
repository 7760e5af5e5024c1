// Why an undo leaves no trace of the line that it takes back. As in winning.stet, this function
// stands for a player, and the program never calls it.
part of game

// Types a slip, then any lines that take no turn, and then undo. Returns false if it doesn't get
// that far, because the lines aren't of those kinds.
pub fn Game.slip_and_undo(edit self, slip: Str, free_lines: [Text]) -> Bool {
  // Unless the game has ended or the station has stored something, all is as it was at first.
  claim if result and @stage == :holding and @station.memories == (old @station).memories {
    self == Game { ..old self, hints_taken: @hints_taken, earlier: none }
  }

  start = @turns
  _ = @play(slip)
  slipped = @turns
  if slipped <= start { return false }

  for line in free_lines {
    invariant @turns == slipped and keeps_a_step(old self, self)

    _ = @play(line)
    if @turns != slipped { return false }
  }

  _ = @perform(:undo)
  true
}
