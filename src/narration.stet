// The words that aren't the station's: the opening, the help, the replies to wait, undo and quit, a
// loss, and what a misread line gets.
import ./command { Confusion }
import ./fuel { Shortfall }
import ./notebook { Notebook }
import ./screen

pub const opening = """
  THE STATION HALF REMEMBERS

  Kittiwake Station has been tumbling alone since you were small. It has one
  berth, and you have come a long way to ask for it.

  Its mind is in six banks, each wired to its own solar panel. Only the three in
  sunlight are awake, and it turns every time you speak. It won't take your word
  for anything, but it will take its own: ask it questions, and repeat its
  answers when other banks are listening.

  Try "ask crew", "ask me" or "dock". Type "help" for the rest.

  """

pub const help = """
  These take one turn. The station answers in the light that's shown, then turns.
    ask TOPIC    me, crew, docking, lifeboat, storm or station
    say 3        repeat note 3 to it, or use its words: say the cabins are empty
    dock         ask for the berth
    hello        hail it
    wait         let it turn. "wait for 7" and "wait for grief" go on until
                 light 7, or until GRIEF is the brightest
  These are free.
    notes        all that it has said, and which banks hold it
    why 3        the premises of note 3
    sky          the tumble, as far as you've seen it
    hint         a next move, if you're stuck
    undo         take back your last line that took any turns, unless it drew a
                 conclusion: the station never forgets one
    help, quit

  It reasons from its lit banks and the one line you have just said. What it
  concludes goes into the brightest bank, shown in *stars*, and sleeps whenever
  that bank does. To get a conclusion into another bank, repeat one of its
  premises while that bank is the brightest and the other premises are lit.

  For a harder visit, start with --fuel N, from 14 to 99. Every turn then burns
  one unit, even a wait. The status line shows your fuel, and how much of it the
  shortest way to dock would leave to spare. If that falls below zero, you lose.
  On fuel, a hint begins a shortest way, and your hints are counted. Each undo
  that works counts as one.

  """

pub const no_need_to_wait = "That's the light now.\n"

pub fn drift(turns: Int) -> Text { "You drift for {turns.with_noun("turn", "turns")}.\n" }

pub const taken_back = "You take it back.\n"
pub const nothing_to_take_back = "There's nothing that you can take back.\n"
pub const conclusion_stands = "You can't take that back: the station drew a conclusion from it.\n"

pub const farewell = "You back away. Behind you, the station goes on turning.\n"

pub fn loss(shortfall: Shortfall, notebook: Notebook) -> Text {
  proved require shortfall.hint.is_allowed_by(notebook)

  "\nThe sums no longer work. Turns needed: {shortfall.needed}. Fuel left: {shortfall.left}.\n"
    + "Before that turn, the hint was: {screen.advice(notebook, shortfall.light, shortfall.hint)}"
    + farewell
}

pub fn explain(confusion: Confusion, notebook: Notebook) -> Text {
  proved require if confusion is :several_matches(facts) {
    every fact in facts { notebook.has(fact) }
  }

  proved require if confusion is :misquoted(fact) { notebook.has(fact) }

  match confusion {
    :garbled => "The radio garbles that line. Type it again in plain words.\n"
    :unknown_line => screen.paragraph(
      "The station trusts only its own words. Ask it something, or repeat a note. \"help\" says how."
    )
    :unknown_topic => "You can ask about: me, crew, docking, lifeboat, storm, station.\n"
    :unknown_wait => "You can wait one turn, for a light from 1 to 8, or for a bank by its name.\n"
    :unclear_wait => "To wait one turn, type \"wait\". To wait for a light, type \"wait for 7\".\n"
    :unclear_request =>
      "To ask for the berth, type \"dock\". To hear the rules, type \"ask docking\".\n"
    :not_in_notes => "That isn't in your notes. You can only use what the station has said.\n"
    :several_numbers => "It can hold only one statement of yours at a time.\n"
    :several_matches(facts) => "Which one? Use its number.\n"
      + facts.map(fact => screen.quote(notebook, fact, "noted")).join("")
    :misquoted(fact) => "That isn't quite what it said. If you mean this, use its number.\n"
      + screen.quote(notebook, fact, "noted")
  }
}
