// The docking itself. The light chooses the station's welcome, and what it has worked out by then
// chooses the last scene.
import ./facts { Fact }
import ./fuel { Tank }
import ./screen
import ./sky { Light }
import ./station { Station }

pub fn scene(station: Station, turns: Int) -> Text {
  sound = Fact.all.filter(fact => fact.is_conclusion() and not fact.is_fear())
  reached = sound.filter(fact => station.memories.any(memory => memory.fact == fact))
  paragraphs = [
    welcome(station.light),
    "You match the tumble, and the clamps close. You run a cable from your ship to its power bus, "
      + "and for the first time in thirty-one years all six banks are awake together.",
    last_scene(reached.has(:deaf), reached.has(:late)),
    "You docked in {turns} turns, and it reached {reached.size} of its {sound.size} true conclusions.",
  ]

  paragraphs.map(text => "\n{screen.paragraph(text)}").join("")
}

// The score for a visit on fuel, or else an invitation to one.
pub fn postscript(tank: Tank?, hints_taken: Int) -> Text {
  match tank {
    some(used) => "\nFuel left: {used.left}. Hints taken: {hints_taken}.\n"
    none => "\nIt can be done in {fuel.fewest_turns} turns. "
      + "For a harder visit, start again with --fuel 24.\n"
  }
}

fn welcome(light: Light) -> Text { welcome_by(light.shines_on(:names), light.shines_on(:grief)) }

table welcome_by(has_names: Bool, has_grief: Bool) -> Text {
  true  | true  => "\"Oyelaran, Tamsin,\" it says, calling the roll. It waits. You find that you "
    + "can't speak, and then that you can. \"Present,\" you say."
  true  | false => "\"In you come, then,\" it says. \"Wipe your feet. And don't run in the galley.\""
  false | true  =>
    "\"Approach approved,\" it says. \"Slowly. Slower than that. I have only just got "
      + "you back.\""
  false | false => "\"Your table is ready,\" it says, and turns on every landing light that still works."
}

table last_scene(knows_it_went_deaf: Bool, knows_you_are_late: Bool) -> Text {
  true  | true  => "You patch in your radio, and play it the messages that never arrived. There are "
    + "hundreds. The first begins with the second half of a word. In the galley, a bell rings twice."
  true  | false => "You patch in your radio, and play it the messages that never arrived. There are "
    + "hundreds. The first begins with the second half of a word."
  false | true  => "In the galley, a bell rings twice. It still wonders why nobody ever called, but "
    + "it's too polite to ask before you've eaten."
  false | false =>
    "It's quiet for a long time. \"There's one thing that I still don't understand,\" "
      + "it says. \"Why did nobody call?\" You take off your helmet. There is time now to explain."
}
